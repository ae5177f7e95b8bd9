// How a thread's status and its count of rounds follow from what people do in it.
import ./rows { Status, Thread }

pub type Move = asker_writes | staff_ask | staff_reply | peer_replies | close | reopen

// The first row that matches wins.
table status_after(status: Status, move: Move) -> Status {
  _            | :close        => :closed
  _            | :reopen       => :needs_staff
  :closed      | _             => :closed
  _            | :asker_writes => :needs_staff
  _            | :staff_ask    => :needs_details
  :needs_staff | :staff_reply  => :replied
  _            | _             => status
}

pub fn after(thread: Thread, move: Move, now: Moment) -> Thread {
  claim if move != :staff_ask { result.rounds == thread.rounds }

  status = status_after(thread.status, move)
  starts_round = status == :needs_details and thread.status != :needs_details
  rounds = if starts_round { thread.rounds + 1 } else { thread.rounds }
  Thread { ..thread, status, rounds, active_at: now, revision: thread.revision + 1 }
}

// Asking again is a new round if the asker has written in between, and isn't if anyone else has.
pub proof fn a_round_is_one_exchange(thread: Thread, between: Move, now: Moment) {
  require thread.status == :needs_details

  spec rounds = after(after(thread, between, now), :staff_ask, now).rounds
  claim if between == :asker_writes { rounds == thread.rounds + 1 }
  claim if between is :staff_ask | :staff_reply | :peer_replies { rounds == thread.rounds }
}
