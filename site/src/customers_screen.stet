// The office's list of customers.
import avatar { Avatar }
import editing { Draft }
import icons { Icon }
import widgets/dialog
import widgets/menus
import widgets/toasts
import ../../share/direction { isolated }
import ../../src/customers { Contact, Customer }
import ../../src/people
import ./account_badge { AccountBadge }
import ./layout { Field, Shell }

view CustomersScreen() at "/customers" in Shell {
  live companies = await Server.customers.list()

  <title>"Customers"</title>
  <main class="flow">
    <header>
      <hgroup>
        <h1>"Customers"</h1>
        <p>"Each customer's people see that customer's port calls, and no others."</p>
      </hgroup>
      <form
        class="row"
        on.submit={
          _ = await Server.customers.add(form)
          form.reset()
        }
      >
        <div>
          <input name="name" aria-label="Company name" placeholder="Company name" required/>
        </div>
        <button class="primary">"Add customer"</button>
      </form>
    </header>
    if @companies.is_empty() {
      <div class="empty">
        <Icon name={icons.building_2}/>
        <h2>"No customers yet"</h2>
        <p>"Add the company whose cargo you load, and then invite its people."</p>
      </div>
    }
    <div class="customers">
      for customer in @companies { <CustomerCard customer={customer}/> }
    </div>
  </main>
}

view CustomerCard(customer: Customer) {
  var is_renaming = false
  var is_inviting = false

  <article class="card stack">
    <div class="row">
      <h2>{isolated(customer.name)}</h2>
      <button
        class="ghost small end"
        aria-label="Rename {customer.name}"
        on.click={@is_renaming = true}
      >
        "Rename"
      </button>
    </div>
    if customer.people.is_empty() {
      <p class="muted">"Nobody can answer for this customer yet."</p>
    } else {
      <ul class="list">
        for person in customer.people { <ContactRow customer_id={customer.id} person={person}/> }
      </ul>
    }
    <button aria-label="Invite someone from {customer.name}" on.click={@is_inviting = true}>
      <Icon name={icons.user_plus}/>"Invite someone"
    </button>
    if @is_inviting {
      <InviteDialog customer={customer} on.close={@is_inviting = false}/>
    }
    if @is_renaming {
      <RenameDialog key={customer.id} customer={customer} on.close={@is_renaming = false}/>
    }
  </article>
}

view ContactRow(customer_id: Str, person: Contact) {
  <li>
    <Avatar name={person.name}/>
    <div class="who">{isolated(person.name)} <small>{person.email}</small></div>
    <AccountBadge is_invited={person.is_invited} is_disabled={person.is_disabled}/>
    <menus.Menu class="ghost icon" aria-label="Manage {person.email}">
      view label() { <Icon name={icons.ellipsis}/> }
      if person.is_invited {
        <menus.MenuItem
          on.click={
            await Server.customers.invite(customer_id, person.name, person.email)
            toasts.show("A new link is on its way.", kind: :success)
          }
        >
          "Invite again"
        </menus.MenuItem>
        <menus.MenuItem on.click={await Server.people.withdraw(person.id)}>
          "Cancel invitation"
        </menus.MenuItem>
      } else {
        <menus.MenuItem
          on.click={_ = await Server.people.set_disabled(person.id, not person.is_disabled)}
        >
          if person.is_disabled { "Enable" } else { "Disable" }
        </menus.MenuItem>
      }
    </menus.Menu>
  </li>
}

view InviteDialog(customer: Customer, on.close) {
  <dialog.Dialog aria-label="Invite someone" on.close={on.close()}>
    <form
      on.submit={
        await Server.customers.invite(customer.id, form)
        on.close()
      }
    >
      <h2>"Invite someone from {isolated(customer.name)}"</h2>
      <p class="muted">
        "They'll see all of this customer's port calls, and can settle periods for it."
      </p>
      <Field label="Their name" name="name" required autocomplete="off" autofocus/>
      <Field label="Their email" name="email" type="email" required autocomplete="off"/>
      <footer>
        <button type="button" on.click={on.close()}>"Cancel"</button>
        <button class="primary">"Send invitation"</button>
      </footer>
    </form>
  </dialog.Dialog>
}

view RenameDialog(customer: Customer, on.close) {
  var draft = Draft.of(customer.name)

  <dialog.Dialog aria-label="Rename a customer" on.close={on.close()}>
    <form
      edits={edit @draft}
      key={customer.id}
      on.submit={
        await Server.customers.rename(customer.id, form)
        on.close()
      }
    >
      <h2>"Rename {isolated(customer.name)}"</h2>
      <Field label="New name" value={edit @draft} required autofocus/>
      <footer>
        <button type="button" on.click={on.close()}>"Cancel"</button>
        <button class="primary">"Save"</button>
      </footer>
    </form>
  </dialog.Dialog>
}
