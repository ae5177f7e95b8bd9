// How much a researcher may write in a day. It's worked out from what they've written, so a call
// that saves nothing uses none of it, and there's no count for a restart to lose.
import calls
import server/backend { User }
import ./access
import ./state { State }

const period = 24h

pub table Allowance | limit: Int | noun: Str | verb: Str {
  threads           | 10         | "threads" | "post"
  replies           | 100        | "replies" | "reply"
}

pub fn check(db: State, user: User, allowance: Allowance, now: Moment) {
  if access.is_staff(user) { return }
  free_at = used_up_until(db, user.id, allowance, now) else return
  used = "You've used up your allowance of {allowance.limit} {allowance.noun} in 24 hours."
  fail calls.forbidden("{used} You can {allowance.verb} again at \{time}.")
    .with_value("time", "{free_at.round_up(1s)}")
}

// Returns when they can next write, or none if they can now. Someone who was staff may be well over
// the limit, so this counts back from their newest.
fn used_up_until(db: State, user_id: Str, allowance: Allowance, now: Moment) -> Moment? {
  written_at = match allowance {
    :threads => {
      ids = counted_threads(db, user_id, now)
      db.threads.get(try ids.get(ids.size - allowance.limit))?.posted_at
    }
    :replies => {
      keys = counted_replies(db, user_id, now)
      db.messages.get(try keys.get(keys.size - allowance.limit))?.at
    }
  }

  (written_at else panic("an index only has rows that exist")) + period
}

// These two are oldest first. If the clock is set back, what's dated later than `now` still counts.
pub fn counted_threads(db: State, user_id: Str, now: Moment) -> List<Text> {
  db.threads.all_by(it => it.posted).under(user_id).after((user_id, now - period)).keys()
}

pub fn counted_replies(db: State, user_id: Str, now: Moment) -> List<(Text, Text)> {
  db.messages.all_by(it => it.replied).under(user_id).after((user_id, now - period)).keys()
}
