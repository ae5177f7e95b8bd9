// The rules that every change to the saved data has to follow. Each is guarded as the server runs,
// and `proved require` has the prover show that no mutation can break it.
import server/saved_state { Tx }
import ./roles { Role }
import ./state { State }

fn is_by_staff(tx: Tx) -> Bool { tx.role >= Role.staff.rank() }

pub fn for_names(before: State, after: State, edit tx: Tx) {
  only_own = after.names.all_changes(before.names, (id, _, _) => id == tx.user_id)
  tx.guard_rule("only staff can set someone else's name", only_own or is_by_staff(tx))
}

pub fn for_topics(before: State, after: State, edit tx: Tx) {
  is_allowed = after.topics.all_changes(before.topics, (_, _, topic) => {
    is_by_staff(tx) and topic is not none
  })

  kept = tx.keeps_rule("only staff change topics, and nobody deletes one", is_allowed)
  proved require kept
}

pub fn for_questions(before: State, after: State, edit tx: Tx) {
  is_allowed = after.questions.all_changes(before.questions, (_, _, question) => {
    is_by_staff(tx) and question is not none
  })

  kept = tx.keeps_rule("only staff change questions, and nobody deletes one", is_allowed)
  proved require kept
}

pub fn for_threads(before: State, after: State, edit tx: Tx) {
  is_own = after.threads.all_changes(before.threads, (_, old_thread, new_thread) => {
    thread = new_thread else return false
    previous = old_thread else return thread.asker_id == tx.user_id
    thread.asker_id == previous.asker_id
      and (thread.problem == previous.problem or thread.asker_id == tx.user_id)
  })

  kept_own = tx.keeps_rule("only its asker writes a thread's problem", is_own)
  proved require kept_own
}
