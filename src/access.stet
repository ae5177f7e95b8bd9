// Who may do what in a thread. Queries and mutations get their thread from here, and don't test the
// user themselves.
import calls
import server/backend { User }
import ./roles { Role }
import ./rows { Thread }
import ./state { State }
import ./turns { Turn }

pub fn is_staff(user: User) -> Bool { user.role >= Role.staff.rank() }

// These are who may remove a text, and see why it was removed.
pub fn is_staff_or_author(user: User, author_id: Str) -> Bool {
  is_staff(user) or user.id == author_id
}

pub type Action = read | reply | ask | answer | correct | close | reopen | move | remove | restore

// Returns why the user may not do this, or none if they may.
fn refusal(user: User, saved: Thread, action: Action) -> Text? {
  is_asker = saved.asker_id == user.id
  if saved.removal is some(removal) {
    if not is_staff(user) {
      return removal_notice(if is_asker { removal.reason } else { "" })
    }

    if action is :remove { return "This thread has already been removed." }
    if action is not :read | :restore { return "This thread has been removed. Restore it first." }
    return none
  }

  Text(try reasons(action, is_staff(user), is_asker, saved.status == :closed))
}

// This is all that a researcher is sent of a removed thread, whatever they try to do in it.
fn removal_notice(reason: Str) -> Text {
  notice = "This thread has been removed."
  if reason.is_blank() { notice } else { "{notice}\nReason: {reason}" }
}

// For a thread that isn't removed. The first row that matches wins.
table reasons(action: Action, staff: Bool, asker: Bool, closed: Bool) -> Str? {
  :ask            | false | _     | _     => "Only staff can ask a clarifying question."
  :answer         | _     | false | _     => "Only the person who posted this problem can answer."
  :ask or :answer | _     | _     | true  => "This thread has been closed. Reopen it first."
  :correct        | _     | false | _     => "Only the person who gave an answer can correct it."
  :correct        | _     | _     | true  => "This thread has been closed. Reopen it first."
  :close          | false | _     | _     => "Only staff can close a thread."
  :close          | _     | _     | true  => "This thread has already been closed."
  :reopen         | false | false | _     => "Only its asker or staff can reopen a thread."
  :reopen         | _     | _     | false => "This thread is already open."
  :move           | false | _     | _     => "Only staff can move a thread."
  :remove         | false | _     | _     => "Only staff can remove a thread."
  :restore        | false | _     | _     => "Only staff can restore a thread."
  :restore        | _     | _     | _     => "This thread isn't removed."
  _               | _     | _     | _     => none
}

// The page offers just these, so it never shows a button that the server would refuse.
pub fn allowed(user: User, saved: Thread) -> List<Action> {
  claim every action: Action { result.has(action) == may(user, saved, action) }

  Action.all.filter(action => refusal(user, saved, action) is none)
}

// Returns the thread if the user may do this in it. Otherwise the page shows why they may not.
pub fn thread(db: State, user: User, id: Str, action: Action) -> Thread {
  claim succeeds == is_open_to(db, user, id, action)
  claim if succeeds { identical(db.threads.row(id), some(result)) }

  saved = db.threads.get(id) else fail calls.not_found("There's no such thread.")
  if refusal(user, saved, action) is some(reason) { fail calls.forbidden(reason) }
  saved
}

// In a thread of their own, staff reply as its asker.
pub fn reply_turn(user: User, saved: Thread) -> Turn {
  if saved.asker_id == user.id { return :asker_replies }
  if is_staff(user) { :staff_reply } else { :peer_replies }
}

pub fn asking_turn(user: User, saved: Thread) -> Turn {
  if saved.asker_id == user.id { :asker_asks } else { :staff_ask }
}

// ## Who may do what, as NOTES.md says it

pub spec fn is_open_to(db: State, user: User, id: Str, action: Action) -> Bool {
  db.threads.row(id) is some(saved) and may(user, saved, action)
}

spec fn may(user: User, saved: Thread, action: Action) -> Bool {
  (by_staff, by_asker) = (user.role >= Role.staff.rank(), user.id == saved.asker_id)
  if saved.removal is not none { return by_staff and action is :read | :restore }
  match action {
    :read | :reply => true
    :ask | :close => by_staff and saved.status != :closed
    :answer | :correct => by_asker and saved.status != :closed
    :reopen => (by_staff or by_asker) and saved.status == :closed
    :move | :remove => by_staff
    :restore => false
  }
}
