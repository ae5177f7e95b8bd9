// The tests behind `State.rules`. Each compares the saved data before a change with the data after
// it, and returns whether the change is allowed.
import server/saved_state { Tx }
import ./roles { Role }
import ./state { State }

fn is_by_staff(tx: Tx) -> Bool { tx.role >= Role.staff.rank() }

pub fn own_name(before: State, after: State, tx: Tx) -> Bool {
  is_by_staff(tx) or after.names.all_changes(before.names, (id, _, _) => id == tx.user_id)
}

pub fn staff_keep_topics(before: State, after: State, tx: Tx) -> Bool {
  after.topics.all_changes(before.topics, (_, _, topic) => is_by_staff(tx) and topic is not none)
}

pub fn staff_keep_questions(before: State, after: State, tx: Tx) -> Bool {
  after.questions.all_changes(before.questions, (_, _, question) => {
    is_by_staff(tx) and question is not none
  })
}

pub fn own_problem(before: State, after: State, tx: Tx) -> Bool {
  after.threads.all_changes(before.threads, (_, old_thread, new_thread) => {
    thread = new_thread else return false
    previous = old_thread else return thread.asker_id == tx.user_id
    thread.asker_id == previous.asker_id
      and (thread.problem == previous.problem or thread.asker_id == tx.user_id)
  })
}

pub fn own_message(before: State, after: State, tx: Tx) -> Bool {
  after.messages.all_changes(before.messages, (_, old_message, new_message) => {
    new_message?.author_id == tx.user_id
      and (old_message is none or old_message?.author_id == tx.user_id)
  })
}

pub fn staff_ask(before: State, after: State, tx: Tx) -> Bool {
  after.details.all_changes(before.details, (_, old_detail, new_detail) => {
    detail = new_detail else return false
    previous = old_detail else return detail.asked_in is none or is_by_staff(tx)
    detail.question_id == previous.question_id
      and detail.wording == previous.wording
      and detail.asked_in == previous.asked_in
  })
}

pub fn asker_answers(before: State, after: State, tx: Tx) -> Bool {
  after.details.all_changes(before.details, (key, old_detail, new_detail) => {
    new_detail?.answer == old_detail?.answer or after.threads.get(key.0)?.asker_id == tx.user_id
  })
}

pub fn staff_close(before: State, after: State, tx: Tx) -> Bool {
  after.threads.all_changes(before.threads, (_, old_thread, new_thread) => {
    match (old_thread?.status == :closed, new_thread?.status == :closed) {
      (false, true) => is_by_staff(tx)
      (true, false) => is_by_staff(tx) or old_thread?.asker_id == tx.user_id
      else => true
    }
  })
}

pub fn marked_at_closing(before: State, after: State, tx: Tx) -> Bool {
  after.details.all_changes(before.details, (key, old_detail, new_detail) => {
    detail = new_detail else return true
    detail.is_helpful == (old_detail?.is_helpful else false)
      or (is_by_staff(tx) and not is_closed(before, key.0) and is_closed(after, key.0))
  })
}

pub fn closed_is_settled(before: State, after: State) -> Bool {
  after.details.all_changes(before.details, (key, old_detail, new_detail) => {
    is_just_marked = old_detail is not none and new_detail?.answer == old_detail?.answer
    is_just_marked or not (is_closed(before, key.0) or is_closed(after, key.0))
  })
}

fn is_closed(db: State, thread_id: Str) -> Bool { db.threads.get(thread_id)?.status == :closed }
