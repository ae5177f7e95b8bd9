// Clearing up after a spammer. Each thread and reply gets a record of its own, so that it can be
// restored by itself.
import calls { Seen }
import server/backend { Staff, Tx }
import ./removing
import ./roles { Role }
import ./rows { Reason }
import ./state { State }

// How much of someone's writing isn't removed yet.
pub data Counts { threads: Int, replies: Int }

export query count(_: Staff, db: State, person_id: Text) -> Counts {
  Counts { threads: threads_of(db, person_id).size, replies: replies_of(db, person_id).size }
}

// `told` is what staff were told that this would remove.
export mutation remove_all(
  _: Staff,
  edit db: State,
  edit tx: Tx,
  person_id: Text,
  told: Seen<Counts>,
  reason: Reason,
) {
  person = tx.members.get(person_id) else fail calls.not_found("There's no such person.")
  if person.role >= Role.staff.rank() {
    fail calls.forbidden("That's only for a researcher's writing.")
  }

  (thread_ids, reply_keys) = (threads_of(db, person_id), replies_of(db, person_id))
  told.check_unchanged(Counts { threads: thread_ids.size, replies: reply_keys.size })
  if thread_ids.is_empty() and reply_keys.is_empty() {
    fail calls.invalid("They have nothing left to remove.")
  }

  removal = removing.record(tx, person_id, reason)
  for id in thread_ids {
    _ = db.threads.update(id, thread => {
      thread.removal = removal
      thread.revision += 1
    })
  }

  for key in reply_keys {
    db.removed_texts.put(key, removal)
    removing.revise(edit db, key.0)
  }
}

fn threads_of(db: State, person_id: Str) -> List<Text> {
  db.threads.all_with_key(it => it.asker, person_id).keys()
}

fn replies_of(db: State, person_id: Str) -> List<(Text, Text)> {
  db.messages
    .all_with_key(it => it.author, person_id)
    .keys()
    .filter(key => not db.removed_texts.has(key))
}
