// Closing a thread, and reopening it.
import calls { Seen }
import server/backend { Tx, User }
import ./access
import ./conversation { add_message }
import ./details
import ./rows { Note }
import ./state { State }
import ./turns

// `seen` is the revision that staff were shown, so they can't close over a reply that they haven't
// read. `helpful_ids` are the details that helped.
export mutation close(
  user: User,
  edit db: State,
  edit tx: Tx,
  id: Text,
  seen: Seen<Int>,
  helpful_ids: List<Text>,
  note: Note,
) {
  thread = access.thread(db, user, id, :close)
  seen.check_unchanged(thread.revision)
  if helpful_ids.any(detail_id => db.details.get((id, detail_id))?.answer is none) {
    fail calls.invalid("Only an answer in this thread can be marked as helpful.")
  }

  details.mark(edit db.details, id, helpful_ids)
  db.threads.put(id, turns.after(thread, :close, tx.now))
  _ = add_message(edit db, edit tx, user, id, :closed, note)
}

export mutation reopen(user: User, edit db: State, edit tx: Tx, id: Text, seen: Seen<Int>) {
  thread = access.thread(db, user, id, :reopen)
  seen.check_unchanged(thread.revision)
  db.threads.put(id, turns.after(thread, :reopen, tx.now))
  _ = add_message(edit db, edit tx, user, id, :reopened, "")
}
