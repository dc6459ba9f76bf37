// The shipowner's own people. For anyone else the query is refused, and they get the error page.
import widgets/toasts
import ../../share/direction { isolated, isolated_address }
import ../../src/account
import ../../src/people { Person }
import ../../src/roles { Role }
import ./layout { Field, Shell }

view PeopleScreen() at "/people" in Shell {
  live everyone = await Server.people.list()
  live is_admin = await Server.account.is_admin()

  <title>"Office"</title>
  <main class="flow narrow">
    <hgroup>
      <h1>"The office"</h1>
      <p>
        "Staff and admins act for the shipowner, and see every port call. A member sees none. Invite a customer's people from "
        <a href="/customers">"Customers"</a> "."
      </p>
    </hgroup>
    <ul class="list">
      for person in @everyone { <PersonRow person={person} is_admin={@is_admin}/> }
    </ul>
    if @is_admin { <InviteForm/> }
  </main>
}

view InviteForm() {
  <h2>"Invite a colleague"</h2>
  <form
    class="card"
    on.submit={
      await Server.people.invite(form)
      form.reset()
    }
  >
    <Field label="Their name" name="name" required autocomplete="off"/>
    <Field label="Their email" name="email" type="email" required autocomplete="off"/>
    <label>
      "Their role"
      <select name="role">
        for role in [Role.staff, Role.admin] { <option value={role}>{role.name}</option> }
      </select>
    </label>
    <p class="muted">"An admin can demote or disable any other admin, including you."</p>
    <button class="primary">"Invite"</button>
  </form>
}

view PersonRow(person: Person, is_admin: Bool) {
  <li tabindex="-1">
    <div>
      "{isolated(person.name)} ({isolated_address(person.email)})"
      <small>
        {person.role.name}
        if person.is_invited { ", invited" }
      </small>
    </div>
    if person.may_change {
      for role in Role.all.filter(it => is_admin and it != person.role) key role {
        <button
          aria-label="Make {person.email} {role.name}"
          on.click={tell_of_withdrawn(person, await Server.people.set_role(person.id, role))}
        >
          "Make {role.name}"
        </button>
      }
      verb = if person.is_disabled { "Enable" } else { "Disable" }
      <button
        aria-label="{verb} {person.email}"
        on.click={tell_of_withdrawn(
          person,
          await Server.people.set_disabled(person.id, not person.is_disabled),
        )}
      >
        {verb}
      </button>
      if person.is_invited {
        <button
          aria-label="Delete {person.email}"
          on.click={await Server.people.withdraw(person.id)}
        >
          "Delete"
        </button>
      }
    }
  </li>
}

// Nothing else has these addresses now, so the notice stays until it's dismissed, even on
// Customers.
fn tell_of_withdrawn(sender: Person, addresses: [Text]) {
  if addresses.is_empty() { return }
  listed = addresses.map(email => isolated_address(email)).join(", ")
  notice: Text =
    "Invitations that {isolated_address(sender.email)} had sent were withdrawn: {listed}."
  toasts.show(notice, kind: :warning, duration: 0s)
}
