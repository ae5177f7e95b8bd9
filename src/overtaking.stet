// A reply is overtaken if something that its writer has to know happens while they're writing it.
// Its Send is then stopped, and they're told what.
import calls
import server/backend { User }
import /share/overtaken
import ./access
import ./roles { Role }
import ./rows { Thread }

// `begun_at` is the revision that the user's screen showed as they began.
pub fn check(user: User, thread: Thread, begun_at: Int) {
  claim fails == is_overtaken(user, thread, begun_at)

  message = warning(user, thread, begun_at) else return
  fail calls.invalid(message).with_code(overtaken.code_for(thread.revision))
}

fn warning(user: User, thread: Thread, begun_at: Int) -> Text? {
  match access.reply_turn(user, thread) {
    :asker_replies => warning_for_asker(thread, begun_at)
    :staff_reply => warning_for_staff(thread, begun_at)
    else => none
  }
}

fn warning_for_asker(thread: Thread, begun_at: Int) -> Text? {
  if thread.status != :closed or thread.latest.closed <= begun_at { return none }
  "This thread was closed while you were writing, so nothing was posted. "
    + "Reopen it and send, or send again to leave it closed."
}

fn warning_for_staff(thread: Thread, begun_at: Int) -> Text? {
  var news = List<Text>()
  if thread.latest.replied > begun_at { news.push("replied") }
  if thread.latest.answered > begun_at { news.push("answered a question") }
  if thread.latest.corrected > begun_at { news.push("corrected an answer") }
  if news.is_empty() { return none }
  "The asker {news.join(" and ")} while you were writing, so nothing was posted. "
    + "Read that, and send again."
}

// ## The rule, in terms of the saved rows

pub spec fn is_overtaken(user: User, thread: Thread, begun_at: Int) -> Bool {
  if user.id == thread.asker_id {
    return thread.status == :closed and thread.latest.closed > begun_at
  }

  last_written = max(thread.latest.replied, max(thread.latest.answered, thread.latest.corrected))
  user.role >= Role.staff.rank() and last_written > begun_at
}
