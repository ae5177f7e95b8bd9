// Who may do what in a thread. Queries and mutations get their thread from here, and don't test the
// user themselves.
import calls
import server/backend { User }
import ./roles { Role }
import ./rows { Thread }
import ./state { State }
import ./turns { Move }

pub fn is_staff(user: User) -> Bool { user.role >= Role.staff.rank() }

// Everyone who is signed in may read every thread.
pub fn thread(db: State, _user: User, id: Str) -> Thread {
  db.threads.get(id) else fail calls.not_found("There's no such thread.")
}

// In a thread of their own, staff reply as its asker.
pub fn reply_move(user: User, saved: Thread) -> Move {
  if saved.asker_id == user.id { return :asker_writes }
  if is_staff(user) { :staff_reply } else { :peer_replies }
}
