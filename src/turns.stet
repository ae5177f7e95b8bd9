// How a thread's status follows from what people do in it.
import ./rows { Status, Thread }

pub type Move = asker_writes | staff_reply | peer_replies

// The first row that matches wins.
table status_after(status: Status, move: Move) -> Status {
  :closed      | _             => :closed
  _            | :asker_writes => :needs_staff
  :needs_staff | :staff_reply  => :replied
  _            | _             => status
}

pub fn after(thread: Thread, move: Move, now: Moment) -> Thread {
  Thread { ..thread, status: status_after(thread.status, move), active_at: now }
}
