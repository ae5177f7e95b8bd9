// How a thread's status, its count of rounds and its milestones follow from what people do in it.
import ./rows { Milestones, Status, Thread }

// `asker_asks` is staff asking a question in a thread of their own. That's a reply of the asker's,
// but it doesn't end a round.
pub type Turn =
  | asker_replies
  | asker_answers
  | asker_corrects
  | asker_asks
  | staff_ask
  | staff_reply
  | peer_replies
  | close
  | reopen

// The first row that matches wins.
table status_after(status: Status, turn: Turn) -> Status {
  _            | :close                    => :closed
  _            | :reopen                   => :needs_staff
  :closed      | _                         => :closed
  _            | :asker_replies or :asker_answers or :asker_corrects => :needs_staff
  _            | :staff_ask or :asker_asks => :needs_details
  :needs_staff | :staff_reply              => :replied
  _            | _                         => status
}

pub fn after(thread: Thread, turn: Turn, now: Moment) -> Thread {
  claim if not asks(turn) { result.rounds == thread.rounds }

  status = status_after(thread.status, turn)
  is_waiting = status == :needs_details
  ends_round = turn is :asker_replies | :asker_answers | :asker_corrects
  revision = thread.revision + 1
  Thread {
    ..thread,
    status,
    rounds: if is_waiting and not thread.is_in_round() { thread.rounds + 1 } else { thread.rounds },
    is_round_paused: thread.is_in_round() and not is_waiting and not ends_round,
    active_at: now,
    revision,
    latest: milestones_after(thread.latest, turn, revision),
  }
}

// overtaking.stet goes by these to stop a reply.
fn milestones_after(latest: Milestones, turn: Turn, revision: Int) -> Milestones {
  match turn {
    :asker_replies | :asker_asks => Milestones { ..latest, replied: revision }
    :asker_answers => Milestones { ..latest, answered: revision }
    :asker_corrects => Milestones { ..latest, corrected: revision }
    :close => Milestones { ..latest, closed: revision }
    :staff_ask | :staff_reply | :peer_replies | :reopen => latest
  }
}

// ## The rounds of a whole history

// Only the prover uses this. It shows that a thread has a round for each time that staff asked when
// the asker had had the last word, whatever else happened in between.
pub fn replay(posted: Thread, turns: [Turn], now: Moment) -> Thread {
  require posted.status == :needs_staff and posted.rounds == 0 and not posted.is_round_paused
  claim result.rounds == rounds_in(turns)

  // Staff can't be charted as going back and forth more often than the asker came back to them.
  claim result.rounds <= turns.count(writes_back) + 1

  var thread = copy posted
  for done, turn in turns {
    invariant thread.rounds == rounds_in(turns[..done])
    invariant thread.is_in_round() == staff_asked_last(turns[..done])
    invariant (thread.status == :closed) == ends_closed(turns[..done])
    invariant thread.rounds
      <= turns[..done].count(writes_back) + (if thread.is_in_round() { 1 } else { 0 })

    thread = after(thread, turn, now)
  }

  thread
}

// Chasing goes by this: whatever follows a question, its round is still under way just if the asker
// hasn't written since.
pub fn replay_from_question(asked: Thread, turns: [Turn], now: Moment) -> Thread {
  require asked.is_in_round()
  claim (result.is_in_round() and result.rounds == asked.rounds) == not turns.any(writes_back)

  var thread = copy asked
  for done, turn in turns {
    invariant thread.rounds >= asked.rounds
    invariant (thread.is_in_round() and thread.rounds == asked.rounds)
      == not turns[..done].any(writes_back)

    thread = after(thread, turn, now)
  }

  thread
}

spec fn asks(turn: Turn) -> Bool { turn is :staff_ask | :asker_asks }

spec fn writes_back(turn: Turn) -> Bool {
  turn is :asker_replies | :asker_answers | :asker_corrects
}

spec fn rounds_in(turns: [Turn]) -> Int {
  last = turns.last() else return 0
  earlier = turns[..turns.size - 1]
  is_new = asks(last) and not ends_closed(earlier) and not staff_asked_last(earlier)
  rounds_in(earlier) + (if is_new { 1 } else { 0 })
}

// Whether staff have asked since the asker last wrote. A closed thread takes no questions.
spec fn staff_asked_last(turns: [Turn]) -> Bool {
  last = turns.last() else return false
  earlier = turns[..turns.size - 1]
  if writes_back(last) { return false }
  (asks(last) and not ends_closed(earlier)) or staff_asked_last(earlier)
}

spec fn ends_closed(turns: [Turn]) -> Bool {
  last = turns.last() else return false
  last == :close or (last != :reopen and ends_closed(turns[..turns.size - 1]))
}
