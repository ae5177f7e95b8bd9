// How much a researcher may write in a day. It's worked out from what they've written, so a call
// that saves nothing uses none of it, and there's no count for a restart to lose.
import calls
import server/backend { User }
import ./access
import ./roles { Role }
import ./rows { PartKey }
import ./state { State }

const period = 24h

pub table Allowance | limit: Int | noun: Str | verb: Str {
  threads           | 10         | "threads" | "post"
  replies           | 100        | "replies" | "reply"
}

pub fn check(db: State, user: User, allowance: Allowance, now: Moment) {
  claim succeeds == has_room(db, user, allowance, now)

  if access.is_staff(user) { return }
  free_at = used_up_until(db, user.id, allowance, now) else return
  used = "You've used up your allowance of {allowance.limit} {allowance.noun} in 24 hours."
  fail calls.forbidden("{used} You can {allowance.verb} again at \{time}.")
    .with_value("time", "{free_at.round_up(1s)}")
}

// Returns when they can next write, or none if they can now. Someone who was staff may be well over
// the limit, so this counts back from their newest.
fn used_up_until(db: State, user_id: Str, allowance: Allowance, now: Moment) -> Moment? {
  written_at = match allowance {
    :threads =>
      db.threads.get(try from_end(counted_threads(db, user_id, now), allowance.limit))?.posted_at
    :replies =>
      db.messages.get(try from_end(counted_replies(db, user_id, now), allowance.limit))?.at
  }

  (written_at else panic("an index only has rows that exist")) + period
}

fn from_end<K: Key + Copy>(keys: Set<K>, place: Int) -> K? {
  if keys.size < place { none } else { keys.key_at(keys.size - place) }
}

// These two are oldest first. If the clock is set back, what's dated later than `now` still counts.
pub fn counted_threads(db: State, user_id: Str, now: Moment) -> Set<Text> {
  spec recent = recent_threads(db, user_id, now)
  claim result.size == recent.size

  since = now - period
  ids = db.threads.all_by(it => it.posted).under(user_id).after((user_id, since)).keys()
  prove every id: Text {
    if db.threads.row(id) is some(thread)
        and thread.asker_id == user_id
        and thread.posted_at > since {
      ids.has(id)
    }
  }

  prove every id in ids { recent.has(id) }
  counted = Set.of(ids)
  proof same_size(counted.keys(), recent)
  counted
}

pub fn counted_replies(db: State, user_id: Str, now: Moment) -> Set<PartKey> {
  spec recent = recent_replies(db, user_id, now)
  claim result.size == recent.size

  since = now - period
  keys = db.messages.all_by(it => it.replied).under(user_id).after((user_id, since)).keys()
  prove every key: PartKey {
    if db.messages.row(key) is some(message)
        and message.event == :replied
        and message.author_id == user_id
        and message.at > since {
      keys.has(key)
    }
  }

  counted = Set.of(keys)
  proof same_size(counted.keys(), recent)
  counted
}

// Two lists with the same items, and no repeats, are the same size.
proof fn same_size<K: Exact>(first: [K], second: [K]) {
  require first.all_distinct(it => it), every key in first { second.has(key) }
  require second.all_distinct(it => it), every key in second { first.has(key) }
  claim first.size == second.size

  pigeonhole(first, it => it, second)
  pigeonhole(second, it => it, first)
}

// ## The allowance, in terms of the saved rows

pub spec fn has_room(db: State, user: User, allowance: Allowance, now: Moment) -> Bool {
  user.role >= Role.staff.rank() or match allowance {
    :threads => recent_threads(db, user.id, now).size < 10
    :replies => recent_replies(db, user.id, now).size < 100
  }
}

pub spec fn recent_threads(db: State, user_id: Str, now: Moment) -> [Text] {
  opaque

  claim result.all_distinct(it => it)
  claim every id: Text {
    result.has(id)
      == (db.threads.row(id) is some(thread)
        and thread.asker_id == user_id
        and thread.posted_at > now - 24h)
  }

  db.threads.contents()
    .filter((_, it) => it.asker_id == user_id and it.posted_at > now - 24h)
    .keys()
}

pub spec fn recent_replies(db: State, user_id: Str, now: Moment) -> [PartKey] {
  opaque

  claim result.all_distinct(it => it)
  claim every key: PartKey {
    result.has(key)
      == (db.messages.row(key) is some(message)
        and message.event == :replied
        and message.author_id == user_id
        and message.at > now - 24h)
  }

  db.messages.contents()
    .filter((_, it) => it.event == :replied and it.author_id == user_id and it.at > now - 24h)
    .keys()
}
