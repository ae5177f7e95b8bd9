// The staff's list of accounts. For anyone else the query is refused, and they get the error page.
import calls
import widgets/toasts
import ../../src/account
import ../../src/people { Person }
import ../../src/roles { Role }
import ../../src/spam { Counts }
import ./layout { Field, Shell }
import ./removal_dialog { RemovalDialog }

view PeopleScreen() at "/people" in Shell {
  live everyone = await Server.people.list()
  live is_admin = await Server.account.is_admin()

  <title>"People"</title>
  <h1>"People"</h1>
  <ul class="list">
    for person in @everyone { <PersonRow person={person} is_admin={@is_admin}/> }
  </ul>
  <h2>"Invite someone"</h2>
  <form
    class="card"
    on.submit={
      await Server.people.invite(form)
      form.reset()
    }
  >
    <Field label="Their name" name="name" required autocomplete="off"/>
    <Field label="Their email" name="email" type="email" required autocomplete="off"/>
    <label>
      "Their role"
      <select name="role">
        for role in Role.all.filter(it => @is_admin or it is :member) key role {
          <option value={role}>{role.name}</option>
        }
      </select>
    </label>
    if @is_admin {
      <p class="muted">"An admin can demote or disable any other admin, including you."</p>
    }
    <button class="primary">"Invite"</button>
  </form>
}

view PersonRow(person: Person, is_admin: Bool) {
  var is_clearing = false

  <li tabindex="-1">
    <div>
      "{person.name} ({person.email})"
      <small>
        {person.role.name}
        if person.is_invited { ", invited" }
      </small>
    </div>
    if person.role is :member and not person.is_invited {
      <button aria-label="Remove writing by {person.email}" on.click={@is_clearing = true}>
        "Remove writing"
      </button>
      if @is_clearing {
        <Clearing person={person} on.close={@is_clearing = false}/>
      }
    }
    if person.may_change {
      for role in Role.all.filter(it => is_admin and it != person.role) key role {
        <button
          aria-label="Make {person.email} {role.name}"
          on.click={await Server.people.set_role(person.id, role)}
        >
          "Make {role.name}"
        </button>
      }
      verb = if person.is_disabled { "Enable" } else { "Disable" }
      <button
        aria-label="{verb} {person.email}"
        on.click={await Server.people.set_disabled(person.id, not person.is_disabled)}
      >
        {verb}
      </button>
      if person.is_invited {
        <button
          aria-label="Delete {person.email}"
          on.click={await Server.people.withdraw(person.id)}
        >
          "Delete"
        </button>
      }
    }
  </li>
}

view Clearing(person: Person, on.close) {
  live counted = Server.spam.count(person.id)

  if @counted.failure is some(error) { <p role="alert">{error.message}</p> }
  if @counted is some(counts) {
    <ClearingDialog person={person} counts={counts} on.close={on.close()}/>
  }
}

view ClearingDialog(person: Person, counts: Counts, on.close) {
  live decision = calls.deciding_on(counts)
  live amount = "{counts.threads.with_noun("thread", "threads")} and {counts.replies.with_noun("reply", "replies")}"

  <RemovalDialog
    title="Remove all of {person.name}'s writing?"
    needs_reason={true}
    on.remove={
      await Server.spam.remove_all(person.id, @decision.seen, value.reason)
      toasts.show("Their threads and replies have been removed.")
    }
    on.close={on.close()}
  >
    <p>"This will remove {@amount}."</p>
    <p>"Staff can restore each one by itself."</p>
  </RemovalDialog>
}
