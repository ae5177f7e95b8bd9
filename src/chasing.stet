// Which of a thread's waiting questions staff may ask again.
import ./details { Key }
import ./rows { Detail, Thread }
import ./state { State }

// The waiting questions whose asker has replied or answered since they were last asked.
pub fn chaseable(db: State, id: Str, thread: Thread) -> List<(Key, Detail)> {
  saved = db.details.all().under(id).to_list()
  saved.filter(((_, detail)) => detail.answer is none and has_written_since(db, id, thread, detail))
}

// Answers have no time. But a round ends just when the asker writes, so they have unless the round
// in which the question was last asked is still under way.
fn has_written_since(db: State, id: Str, thread: Thread, detail: Detail) -> Bool {
  message_id = detail.last_asked_in() else return false
  not thread.is_in_round() or db.messages.get((id, message_id))?.event != :asked(thread.rounds)
}
