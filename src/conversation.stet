// What people write in a thread once it's posted.
import server/backend { Tx, User }
import ./access
import ./rows { Body, Event, Message, Note }
import ./state { State }
import ./turns

export mutation reply(user: User, edit db: State, edit tx: Tx, id: Text, text: Body) {
  thread = access.thread(db, user, id)
  db.threads.put(id, turns.after(thread, access.reply_move(user, thread), tx.now))
  _ = add_message(edit db, edit tx, user, id, :replied, text)
}

// Returns the message's id.
pub fn add_message(
  edit db: State,
  edit tx: Tx,
  user: User,
  thread_id: Str,
  event: Event,
  text: Note,
) -> Text {
  id = tx.new_id()
  message = Message {
    author_id: user.id,
    is_from_staff: access.is_staff(user),
    at: tx.now,
    event,
    text,
  }

  db.messages.insert((thread_id, id), message)
  id
}
