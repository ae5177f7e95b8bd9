// Which of a thread's waiting questions staff may ask again.
import ./rows { Detail, PartKey, Thread }
import ./state { State }

// The waiting questions whose asker has replied or answered since they were last asked.
pub fn chaseable(db: State, id: Str, thread: Thread) -> List<(PartKey, Detail)> {
  proved require identical(db.threads.row(id), some(thread))
  claim every found in result {
    found.0.0 == id
      and identical(db.details.row(found.0), some(found.1))
      and can_be_chased(db, found.0)
  }

  claim every key: PartKey {
    if key.0 == id and can_be_chased(db, key) {
      any found in result { found.0 == key }
    }
  }

  saved = db.details.all().under(id).to_list()
  saved.filter(((_, detail)) => detail.answer is none and has_written_since(db, id, thread, detail))
}

// Answers have no time. But a round ends just when the asker writes, so they have unless the round
// in which the question was last asked is still under way.
fn has_written_since(db: State, id: Str, thread: Thread, detail: Detail) -> Bool {
  message_id = detail.last_asked_in() else return false
  not thread.is_in_round() or db.messages.get((id, message_id))?.event != :asked(thread.rounds)
}

// ## The rule, in terms of the saved rows

pub spec fn can_be_chased(db: State, key: PartKey) -> Bool {
  db.threads.row(key.0) is some(thread)
    and db.details.row(key) is some(detail)
    and detail.answer is none
    and detail.last_asked_in() is some(message_id)
    and not (thread.is_in_round()
      and db.messages.row((key.0, message_id))?.event == :asked(thread.rounds))
}
