// What people write in a thread once it's posted.
import calls
import server/backend { Tx, User }
import ./access
import ./allowance
import ./chasing
import ./details
import ./messages
import ./overtaking
import ./questions { Answer }
import ./rows { Detail, Note, PartKey }
import ./state { State }
import ./turns

// `begun_at` is the thread's revision as its writer began. A reply that has none is never
// overtaken.
pub data Reply { text: Note = "", question_ids: List<Text> = [], begun_at: Int? = none }

export mutation reply(user: User, edit db: State, edit tx: Tx, id: Text, written: Reply) {
  spec is_overtaken = written.begun_at is some(begun_at)
    and (old db).threads.row(id) is some(saved)
    and overtaking.is_overtaken(user, saved, begun_at)

  claim if is_overtaken { fails and identical(db, old db) }
  claim if written.question_ids.is_empty() {
    succeeds
      == (access.is_open_to(old db, user, id, :reply)
        and not is_overtaken
        and not written.text.is_blank()
        and allowance.has_room(old db, user, :replies, tx.now))
  }

  claim if succeeds {
    any message_id: Text {
      (old db).messages.row((id, message_id)) is none
        and db.messages.row((id, message_id))?.text == written.text
    }
  }

  // The questions that are chased are just those that were picked, and can be.
  claim if succeeds {
    every key: PartKey {
      if (old db).details.row(key) is some(detail) {
        (db.details.row(key)?.chased_in != detail.chased_in)
          == (key.0 == id
            and written.question_ids.has(detail.question_id)
            and chasing.can_be_chased(old db, key))
      }
    }
  }

  // The asker never gets a second field for a question that's waiting, and nor can a new question
  // be chased straight away.
  claim if succeeds {
    every key: PartKey {
      if (old db).details.row(key) is none and db.details.row(key) is some(detail) {
        details.waiting((old db).details, key.0, detail.question_id) is none
          and not chasing.can_be_chased(db, key)
      }
    }
  }

  if written.begun_at is some(revision) {
    overtaking.check(user, access.thread(db, user, id, :reply), revision)
  }

  if not written.question_ids.is_empty() { return ask(edit db, edit tx, user, id, written) }
  if written.text.is_blank() { fail calls.invalid("Write a reply first.") }
  say(edit db, edit tx, user, id, written.text)
}

fn say(edit db: State, edit tx: Tx, user: User, id: Str, text: Note) {
  thread = access.thread(db, user, id, :reply)
  allowance.check(db, user, :replies, tx.now)
  db.threads.put(id, turns.after(thread, access.reply_turn(user, thread), tx.now))
  spec counted = allowance.recent_replies(db, user.id, tx.now)
  message_id = messages.add(edit db, edit tx, user, id, :replied, text)
  proof pigeonhole(
    allowance.recent_replies(db, user.id, tx.now),
    it => it,
    counted + [(id, message_id)],
  )
}

fn ask(edit db: State, edit tx: Tx, user: User, id: Str, written: Reply) {
  saved = access.thread(db, user, id, :ask)

  // A colleague may have just asked the same thing, and the asker shouldn't get it twice.
  new_ids = Set.of(
    written.question_ids.filter(question_id => details.waiting(db.details, id, question_id) is none)
  )
  chased = chasing.chaseable(db, id, saved)
    .filter(((_, detail)) => written.question_ids.has(detail.question_id))
  if new_ids.is_empty() and chased.is_empty() {
    if written.text.is_blank() {
      fail calls.invalid("That has been asked, and is still waiting for an answer.")
    }

    return say(edit db, edit tx, user, id, written.text)
  }

  for (_, detail) in chased {
    questions.check_is_in_use(questions.find(db, detail.question_id))
  }

  thread = turns.after(saved, access.asking_turn(user, saved), tx.now)
  db.threads.put(id, thread)
  message_id = messages.add(edit db, edit tx, user, id, :asked(thread.rounds), written.text)
  asked = details_to_ask(db, new_ids, message_id)
  details.chase(edit db.details, chased, message_id)
  details.add(edit db.details, edit tx, id, asked)
}

fn details_to_ask(db: State, question_ids: Set<Text>, message_id: Str) -> List<Detail> {
  claim if succeeds { result.size == question_ids.size }
  claim if succeeds {
    every detail in result {
      db.questions.row(detail.question_id) is some(question)
        and not question.is_retired
        and detail.wording == question.wording
        and detail.asked_in == message_id
        and detail.chased_in.is_empty()
        and detail.answer is none
        and not detail.is_helpful
    }
  }

  question_ids.map(question_id => Detail {
    question_id,
    wording: questions.wording_to_ask(db, question_id),
    asked_in: message_id,
  })
}

// The asker may leave some questions blank, and come back to them.
export mutation answer(user: User, edit db: State, edit tx: Tx, id: Text, answers: List<Answer>) {
  claim if succeeds {
    every given in answers {
      given.text.is_blank() or details.has_answer(db.details, id, given)
    }
  }

  thread = access.thread(db, user, id, :answer)
  if answers.all(given => given.text.is_blank()) {
    fail calls.invalid("Answer at least one question.")
  }

  details.fill_in(edit db.details, id, answers)
  db.threads.put(id, turns.after(thread, :asker_answers, tx.now))
}
