// Correcting an answer. The new words take its place, and the old ones are kept.
import calls { Edit }
import server/backend { Tx, User }
import ./access
import ./details { Key }
import ./rows { Body, Corrections, Detail, Note, Thread }
import ./state { State }
import ./turns

const max_corrections = 3

export mutation correct(
  user: User,
  edit db: State,
  edit tx: Tx,
  id: Text,
  detail_id: Text,
  change: Edit<Note>,
) -> Note {
  thread = access.thread(db, user, id, :correct)
  key: Key = (id, detail_id)
  detail = db.details.get(key) else fail calls.not_found("There's no such answer.")
  replaced = detail.answer else fail calls.invalid("That question hasn't been answered yet.")

  // This comes before any comparison, which would tell the asker what a removed answer says.
  if refusal(db, key, detail) is some(reason) { fail calls.invalid(reason) }
  answer = change.over(replaced)
  if answer.is_blank() { fail calls.invalid("A correction can't be blank.") }
  if answer == replaced { fail calls.invalid("That's what your answer already says.") }

  earlier = db.corrections.get(key)?.earlier else []
  db.corrections.put(key, Corrections { earlier: earlier + [replaced], last_at: tx.now })
  db.details.put(key, Detail { ..detail, answer })
  db.threads.put(id, turns.after(thread, :asker_writes, tx.now))
  answer
}

// The page offers a correction just where this is true.
pub fn is_offered(db: State, user: User, thread: Thread, key: Key, detail: Detail) -> Bool {
  access.allowed(user, thread).has(:correct)
    and detail.answer is not none
    and refusal(db, key, detail) is none
}

// Returns why not even its asker can correct this answer, or none if they can.
fn refusal(db: State, key: Key, detail: Detail) -> Text? {
  if db.removed_texts.has(key) {
    return "This answer has been removed, so it can't be corrected."
  }

  if detail.is_helpful {
    return "Staff marked this answer as helpful, so it can't be corrected."
  }

  if (db.corrections.read(key, it => it.earlier.size) else 0) >= max_corrections {
    return "An answer can only be corrected {max_corrections} times."
  }

  none
}

// Oldest first. They're part of the answer's text, so they go when that's removed.
export query earlier_versions(user: User, db: State, id: Text, detail_id: Text) -> List<Body> {
  _ = access.thread(db, user, id, :read)
  if db.removed_texts.has((id, detail_id)) and not access.is_staff(user) {
    fail calls.forbidden("This answer has been removed.")
  }

  db.corrections.get((id, detail_id))?.earlier else []
}
