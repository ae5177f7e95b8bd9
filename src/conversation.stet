// What people write in a thread once it's posted.
import calls
import server/backend { Tx, User }
import ./access
import ./questions { Answer }
import ./rows { Detail, Event, Message, Note }
import ./state { State }
import ./turns

pub data Reply { text: Note = "", question_ids: List<Text> = [] }

export mutation reply(user: User, edit db: State, edit tx: Tx, id: Text, written: Reply) {
  if not written.question_ids.is_empty() { return ask(edit db, edit tx, user, id, written) }
  if written.text.is_blank() { fail calls.invalid("Write a reply first.") }
  say(edit db, edit tx, user, id, written.text)
}

fn say(edit db: State, edit tx: Tx, user: User, id: Str, text: Note) {
  thread = access.thread(db, user, id, :reply)
  db.threads.put(id, turns.after(thread, access.reply_move(user, thread), tx.now))
  _ = add_message(edit db, edit tx, user, id, :replied, text)
}

fn ask(edit db: State, edit tx: Tx, user: User, id: Str, written: Reply) {
  thread = turns.after(access.thread(db, user, id, :ask), :staff_ask, tx.now)

  // A colleague may have just asked the same thing, and the asker shouldn't get it twice.
  new_ids =
    Set.of(written.question_ids.filter(question_id => unanswered_id(db, id, question_id) is none))
  if new_ids.is_empty() {
    if written.text.is_blank() {
      fail calls.invalid("That has been asked, and is still waiting for an answer.")
    }

    return say(edit db, edit tx, user, id, written.text)
  }

  db.threads.put(id, thread)
  message_id = add_message(edit db, edit tx, user, id, :asked(thread.rounds), written.text)
  for question_id in new_ids {
    wording = questions.wording_to_ask(db, question_id)
    db.details.insert((id, tx.new_id()), Detail { question_id, wording, asked_in: message_id })
  }
}

// The asker may leave some questions blank, and come back to them.
export mutation answer(user: User, edit db: State, edit tx: Tx, id: Text, answers: List<Answer>) {
  thread = access.thread(db, user, id, :answer)
  if answers.all(given => given.text.is_blank()) {
    fail calls.invalid("Answer at least one question.")
  }

  for given in answers {
    if given.text.is_blank() { continue }
    detail_id = unanswered_id(db, id, given.question_id)
      else fail calls.invalid("“{given.wording}” isn't waiting for an answer.")
    _ = db.details.update((id, detail_id), detail => {
      // They may have begun this answer for an earlier asking, in other words.
      if detail.wording != given.wording {
        fail calls.invalid("“{given.wording}” has been reworded. Clear your answer to see how.")
      }

      detail.answer = given.text
    })
  }

  db.threads.put(id, turns.after(thread, :asker_writes, tx.now))
}

// Returns the id of the detail in which this question is waiting for an answer, if there is one.
fn unanswered_id(db: State, thread_id: Str, question_id: Str) -> Text? {
  for row in db.details.all().under(thread_id) {
    detail = row.value()
    if detail.question_id == question_id and detail.answer is none { return row.key().1 }
  }

  none
}

// Returns the message's id.
pub fn add_message(
  edit db: State,
  edit tx: Tx,
  user: User,
  thread_id: Str,
  event: Event,
  text: Note,
) -> Text {
  id = tx.new_id()
  message = Message {
    author_id: user.id,
    is_from_staff: access.is_staff(user),
    at: tx.now,
    event,
    text,
  }

  db.messages.insert((thread_id, id), message)
  id
}
