// A thread's messages record its replies, and who asked, closed, reopened or moved it.
import server/backend { Tx, User }
import ./access
import ./rows { Event, Message, Note }
import ./state { State }

// Returns the message's id.
pub fn add(
  edit db: State,
  edit tx: Tx,
  user: User,
  thread_id: Str,
  event: Event,
  text: Note,
) -> Text {
  id = tx.new_id()
  message = Message {
    author_id: user.id,
    is_from_staff: access.is_staff(user),
    at: tx.now,
    event,
    text,
  }

  db.messages.insert((thread_id, id), message)
  id
}
