// Removing what shouldn't be there, and restoring it. No words are touched, so none can be lost.
import calls
import server/backend { Tx, User }
import ./access
import ./rows { Reason, Removal, Thread }
import ./state { State }

export mutation remove_thread(user: User, edit db: State, edit tx: Tx, id: Text, reason: Reason) {
  thread = access.thread(db, user, id, :remove)
  removal = record(tx, thread.asker_id, reason)
  db.threads.put(id, Thread { ..thread, removal, revision: thread.revision + 1 })
}

export mutation restore_thread(user: User, edit db: State, id: Text) {
  thread = access.thread(db, user, id, :restore)
  db.threads.put(id, Thread { ..thread, removal: none, revision: thread.revision + 1 })
}

pub fn record(tx: Tx, author_id: Str, reason: Reason) -> Removal {
  if reason.is_blank() and author_id != tx.user_id {
    fail calls.invalid("Say why you're removing it.", field: "reason")
  }

  Removal { by_id: tx.user_id, at: tx.now, reason }
}
