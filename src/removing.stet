// Removing what shouldn't be there, and restoring it. No words are touched, so none can be lost.
import calls
import server/backend { Staff, Tx, User }
import ./access
import ./roles { Role }
import ./rows { Reason, Removal, Thread }
import ./state { State }
import ./texts

export mutation remove_thread(user: User, edit db: State, edit tx: Tx, id: Text, reason: Reason) {
  claim succeeds
    == (access.is_open_to(old db, user, id, :remove)
      and (not reason.is_blank() or (old db).threads.row(id)?.asker_id == tx.user_id))
  claim if succeeds { db.threads.row(id)?.removal?.reason == reason }

  thread = access.thread(db, user, id, :remove)
  removal = record(tx, thread.asker_id, reason)
  db.threads.put(id, Thread { ..thread, removal, revision: thread.revision + 1 })
}

export mutation restore_thread(user: User, edit db: State, id: Text) {
  claim succeeds == access.is_open_to(old db, user, id, :restore)
  claim if succeeds { db.threads.row(id)?.removal is none }

  // Nothing else comes back with it.
  claim db.threads.differs_only_at((old db).threads, id)
  claim identical(db.removed_texts, (old db).removed_texts)

  thread = access.thread(db, user, id, :restore)
  db.threads.put(id, Thread { ..thread, removal: none, revision: thread.revision + 1 })
}

export mutation remove_text(
  user: User,
  edit db: State,
  edit tx: Tx,
  id: Text,
  text_id: Text,
  reason: Reason,
) {
  spec author = texts.author_of(old db, id, text_id)
  claim succeeds
    == (author is not none
      and (user.role >= Role.staff.rank() or author == user.id)
      and (not reason.is_blank() or author == tx.user_id)
      and not (old db).removed_texts.has((id, text_id)))
  claim if succeeds { db.removed_texts.row((id, text_id))?.reason == reason }

  author_id = texts.find(db, id, text_id).author_id
  if not access.is_staff_or_author(user, author_id) {
    fail calls.forbidden("Only its author or staff can remove that.")
  }

  if db.removed_texts.has((id, text_id)) { fail calls.invalid("That has already been removed.") }
  db.removed_texts.put((id, text_id), record(tx, author_id, reason))
  revise(edit db, id)
}

export mutation restore_text(_: Staff, edit db: State, id: Text, text_id: Text) {
  claim succeeds == (old db).removed_texts.has((id, text_id))
  claim not db.removed_texts.has((id, text_id))

  // Nothing else comes back with it.
  claim db.removed_texts.differs_only_at((old db).removed_texts, (id, text_id))
  claim every other: Text {
    db.threads.row(other)?.removal == (old db).threads.row(other)?.removal
  }

  if not db.removed_texts.has((id, text_id)) { fail calls.invalid("That isn't removed.") }
  db.removed_texts.remove((id, text_id))
  revise(edit db, id)
}

// The only way to the words of a text that's removed.
export query read_text(_: Staff, db: State, id: Text, text_id: Text) -> Text {
  texts.find(db, id, text_id).words
}

fn revise(edit db: State, id: Str) {
  _ = db.threads.update(id, thread => { thread.revision += 1 })
}

pub fn record(tx: Tx, author_id: Str, reason: Reason) -> Removal {
  if reason.is_blank() and author_id != tx.user_id {
    fail calls.invalid("Say why you're removing it.", field: "reason")
  }

  Removal { by_id: tx.user_id, at: tx.now, reason }
}
