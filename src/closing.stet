// Closing a thread, and reopening it.
import calls { Seen }
import server/backend { Tx, User }
import ./access
import ./details
import ./messages
import ./rows { Note, PartKey }
import ./state { State }
import ./turns

// `seen` is the revision that staff were shown, so they can't close over a reply that they haven't
// read. `helpful_ids` are the details that helped.
export mutation close(
  user: User,
  edit db: State,
  edit tx: Tx,
  id: Text,
  seen: Seen<Int>,
  helpful_ids: List<Text>,
  note: Note,
) {
  spec are_answers = every detail_id in helpful_ids {
    (old db).details.row((id, detail_id))?.answer is not none
  }

  claim succeeds
    == (access.is_open_to(old db, user, id, :close)
      and is_current(old db, id, seen)
      and are_answers)
  claim if succeeds { db.threads.row(id)?.status == :closed }
  claim if succeeds {
    every key: PartKey {
      if key.0 == id { details.is_marked_as_listed(db.details, key, helpful_ids) }
    }
  }

  thread = access.thread(db, user, id, :close)
  seen.check_unchanged(thread.revision)
  if helpful_ids.any(detail_id => db.details.get((id, detail_id))?.answer is none) {
    fail calls.invalid("Only an answer in this thread can be marked as helpful.")
  }

  details.mark(edit db.details, id, helpful_ids)
  db.threads.put(id, turns.after(thread, :close, tx.now))
  _ = messages.add(edit db, edit tx, user, id, :closed, note)
}

export mutation reopen(user: User, edit db: State, edit tx: Tx, id: Text, seen: Seen<Int>) {
  claim succeeds == (access.is_open_to(old db, user, id, :reopen) and is_current(old db, id, seen))
  claim if succeeds { db.threads.row(id)?.status == :needs_staff }

  thread = access.thread(db, user, id, :reopen)
  seen.check_unchanged(thread.revision)
  db.threads.put(id, turns.after(thread, :reopen, tx.now))
  _ = messages.add(edit db, edit tx, user, id, :reopened, "")
}

spec fn is_current(db: State, id: Str, seen: Seen<Int>) -> Bool {
  db.threads.row(id)?.revision == seen.value
}
