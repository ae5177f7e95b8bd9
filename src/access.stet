// Who may do what in a thread. Queries and mutations get their thread from here, and don't test the
// user themselves.
import calls
import server/backend { User }
import ./rows { Thread }
import ./state { State }

// Everyone who is signed in may read every thread.
pub fn thread(db: State, _user: User, id: Str) -> Thread {
  db.threads.get(id) else fail calls.not_found("There's no such thread.")
}
