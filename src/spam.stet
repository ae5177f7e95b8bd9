// Clearing up after a spammer. Each thread and reply gets a record of its own, so that it can be
// restored by itself.
import calls { Seen }
import server/backend { Staff, Tx }
import server/store
import ./removing
import ./roles { Role }
import ./rows { PartKey, Reason, Removal, Thread }
import ./state { State, ThreadIndexes }

type Threads = store.Table<Text, Thread, store.InMemory, ThreadIndexes>
type RemovedTexts = store.Table<PartKey, Removal>

// How much of someone's writing isn't removed yet.
pub data Counts { threads: Int, replies: Int }

export query count(_: Staff, db: State, person_id: Text) -> Counts {
  Counts { threads: threads_of(db, person_id).size, replies: replies_of(db, person_id).size }
}

// `told` is what staff were told that this would remove.
export mutation remove_all(
  _: Staff,
  edit db: State,
  edit tx: Tx,
  person_id: Text,
  told: Seen<Counts>,
  reason: Reason,
) {
  // All of their threads and replies go, and nothing of anyone else's.
  claim if succeeds {
    every id: Text {
      if (old db).threads.row(id) is some(was) {
        if was.asker_id == person_id and was.removal is none {
          db.threads.row(id)?.removal?.reason == reason
        } else {
          db.threads.row(id)?.removal == was.removal
        }
      }
    }
  }

  claim if succeeds {
    every key: PartKey {
      if is_standing_reply(old db, person_id, key) {
        db.removed_texts.row(key)?.reason == reason
      } else {
        db.removed_texts.row(key) == (old db).removed_texts.row(key)
      }
    }
  }

  person = tx.members.get(person_id) else fail calls.not_found("There's no such person.")
  if person.role >= Role.staff.rank() {
    fail calls.forbidden("That's only for a researcher's writing.")
  }

  (thread_ids, reply_keys) = (threads_of(db, person_id), replies_of(db, person_id))
  told.check_unchanged(Counts { threads: thread_ids.size, replies: reply_keys.size })
  if thread_ids.is_empty() and reply_keys.is_empty() {
    fail calls.invalid("They have nothing left to remove.")
  }

  removal = removing.record(tx, person_id, reason)
  remove_threads(edit db.threads, thread_ids, removal)
  revise_threads(edit db.threads, reply_keys.map(key => key.0))
  remove_texts(edit db.removed_texts, reply_keys, removal)
}

fn threads_of(db: State, person_id: Str) -> List<Text> {
  claim every id: Text {
    result.has(id)
      == (db.threads.row(id) is some(it) and it.asker_id == person_id and it.removal is none)
  }

  db.threads.all_with_key(it => it.asker, person_id).keys()
}

fn replies_of(db: State, person_id: Str) -> List<PartKey> {
  claim every key: PartKey { result.has(key) == is_standing_reply(db, person_id, key) }

  keys = db.messages.all_with_key(it => it.author, person_id).keys()
  keys.filter(key => not db.removed_texts.has(key))
}

spec fn is_standing_reply(db: State, person_id: Str, key: PartKey) -> Bool {
  db.messages.row(key) is some(message)
    and message.author_id == person_id
    and message.event is :replied | :asked(_)
    and not message.text.is_blank()
    and db.removed_texts.row(key) is none
}

// ## The edits, which each say exactly what they do, so that `State.rules` can be proved of them

fn remove_threads(edit threads: Threads, ids: [Text], removal: Removal) {
  claim removes_just_threads(old threads, threads, ids, removal)

  for done, id in ids {
    invariant removes_just_threads(old threads, threads, ids[..done], removal)

    var thread = threads.get(id) else panic("a thread is never deleted")
    thread.revision += 1
    thread.removal = removal
    threads.put(id, thread)
  }
}

spec fn removes_just_threads(was: Threads, now: Threads, ids: [Text], removal: Removal) -> Bool {
  now.has_same_origin(was) and every id: Text {
    if ids.has(id) {
      was.row(id) is some(earlier)
        and now.row(id) is some(thread)
        and identical(thread, Thread { ..earlier, removal, revision: thread.revision })
        and thread.revision > earlier.revision
    } else {
      identical(now.row(id), was.row(id))
    }
  }
}

fn revise_threads(edit threads: Threads, ids: [Text]) {
  claim revises_just(old threads, threads, ids)

  for done, id in ids {
    invariant revises_just(old threads, threads, ids[..done])

    var thread = threads.get(id) else panic("a thread is never deleted")
    thread.revision += 1
    threads.put(id, thread)
  }
}

spec fn revises_just(was: Threads, now: Threads, ids: [Text]) -> Bool {
  now.has_same_origin(was) and every id: Text {
    if ids.has(id) {
      was.row(id) is some(earlier)
        and now.row(id) is some(thread)
        and identical(thread, Thread { ..earlier, revision: thread.revision })
        and thread.revision > earlier.revision
    } else {
      identical(now.row(id), was.row(id))
    }
  }
}

fn remove_texts(edit removed: RemovedTexts, keys: [PartKey], removal: Removal) {
  claim removes_just_texts(old removed, removed, keys, removal)

  for done, key in keys {
    invariant removes_just_texts(old removed, removed, keys[..done], removal)

    removed.put(key, removal)
  }
}

spec fn removes_just_texts(
  was: RemovedTexts,
  now: RemovedTexts,
  keys: [PartKey],
  removal: Removal,
) -> Bool {
  now.has_same_origin(was) and every key: PartKey {
    identical(now.row(key), if keys.has(key) { some(removal) } else { was.row(key) })
  }
}
