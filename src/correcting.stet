// Correcting an answer. The new words take its place, and the old ones are kept.
import calls { Edit }
import server/backend { Tx, User }
import ./access
import ./roles { Role }
import ./rows { Body, Corrections, Detail, Note, PartKey, Thread }
import ./state { State }
import ./turns
import ./up_front

const max_corrections = 3

export mutation correct(
  user: User,
  edit db: State,
  edit tx: Tx,
  id: Text,
  detail_id: Text,
  change: Edit<Note>,
) -> Note {
  spec present = (old db).details.row((id, detail_id))?.answer
  spec sent = change.over(present else "") catch _ { "" }  // It's blank if the form was stale.
  claim succeeds
    == (can_be_corrected(old db, user, (id, detail_id)) and not sent.is_blank() and present != sent)

  // It takes the answer's place, and touches no other answer, or anything else about this one.
  claim if succeeds {
    (old db).details.row((id, detail_id)) is some(was)
      and db.details.row((id, detail_id)) is some(now)
      and now.answer == sent
      and identical(now, Detail { ..was, answer: now.answer })
  }

  claim db.details.differs_only_at((old db).details, (id, detail_id))
  claim db.corrections.differs_only_at((old db).corrections, (id, detail_id))

  claim if succeeds {
    (old db).threads.row(id) is some(was)
      and db.threads.row(id) is some(now)
      and now.status == :needs_staff
      and now.active_at == tx.now
      and not now.is_in_round()
      and now.rounds == was.rounds
  }

  // No topic learns anything from it, and it writes nothing that an allowance counts.
  claim every topic_id: Text {
    every question_id: Text {
      up_front.times_needed(db, topic_id, question_id)
        == up_front.times_needed(old db, topic_id, question_id)
    }
  }

  claim identical(db.questions, (old db).questions) and identical(db.messages, (old db).messages)
  claim db.threads.differs_only_at((old db).threads, id)

  thread = access.thread(db, user, id, :correct)
  key: PartKey = (id, detail_id)
  detail = db.details.get(key) else fail calls.not_found("There's no such answer.")
  replaced = detail.answer else fail calls.invalid("That question hasn't been answered yet.")

  // This comes before any comparison, which would tell the asker what a removed answer says.
  if refusal(db, key, detail) is some(reason) { fail calls.invalid(reason) }
  answer = change.over(replaced)
  if answer.is_blank() { fail calls.invalid("A correction can't be blank.") }
  if answer == replaced { fail calls.invalid("That's what your answer already says.") }

  earlier = db.corrections.get(key)?.earlier else []
  db.corrections.put(key, Corrections { earlier: earlier + [replaced], last_at: tx.now })
  db.details.put(key, Detail { ..detail, answer })
  db.threads.put(id, turns.after(thread, :asker_corrects, tx.now))
  prove every topic_id: Text {
    every question_id: Text {
      up_front.times_needed(db, topic_id, question_id)
        == up_front.times_needed(old db, topic_id, question_id)
    }
  } by {
    up_front.tallies_agree(old db, db, topic_id, question_id)
  }

  answer
}

// The page offers a correction just where this is true.
pub fn is_offered(db: State, user: User, thread: Thread, key: PartKey, detail: Detail) -> Bool {
  proved require identical(db.threads.row(key.0), some(thread))
  proved require identical(db.details.row(key), some(detail))
  claim result == can_be_corrected(db, user, key)

  access.allowed(user, thread).has(:correct)
    and detail.answer is not none
    and refusal(db, key, detail) is none
}

// Returns why not even its asker can correct this answer, or none if they can.
fn refusal(db: State, key: PartKey, detail: Detail) -> Text? {
  if db.removed_texts.has(key) {
    return "This answer has been removed, so it can't be corrected."
  }

  if detail.is_helpful {
    return "Staff marked this answer as helpful, so it can't be corrected."
  }

  if (db.corrections.read(key, it => it.earlier.size) else 0) >= max_corrections {
    return "An answer can only be corrected {max_corrections} times."
  }

  none
}

// Oldest first. They're part of the answer's text, so they go when that's removed.
export query earlier_versions(user: User, db: State, id: Text, detail_id: Text) -> List<Body> {
  claim succeeds
    == (access.is_open_to(db, user, id, :read)
      and (db.removed_texts.row((id, detail_id)) is none or user.role >= Role.staff.rank()))
  claim if succeeds {
    result == (db.corrections.row((id, detail_id))?.earlier else [])
  }

  _ = access.thread(db, user, id, :read)
  if db.removed_texts.has((id, detail_id)) and not access.is_staff(user) {
    fail calls.forbidden("This answer has been removed.")
  }

  db.corrections.get((id, detail_id))?.earlier else []
}

// ## The rule, in terms of the saved rows

pub spec fn can_be_corrected(db: State, user: User, key: PartKey) -> Bool {
  db.threads.row(key.0) is some(thread)
    and thread.asker_id == user.id
    and thread.status != :closed
    and thread.removal is none
    and db.details.row(key) is some(detail)
    and detail.answer is not none
    and not detail.is_helpful
    and db.removed_texts.row(key) is none
    and (db.corrections.row(key)?.earlier.size else 0) < 3
}
