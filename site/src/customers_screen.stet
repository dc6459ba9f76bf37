// The office's list of customers.
import editing { Draft }
import icons { Icon }
import widgets/dialog
import ../../src/customers { Customer }
import ./layout { Field, Shell }

view CustomersScreen() at "/" in Shell {
  live companies = await Server.customers.list()

  <title>"Customers"</title>
  <main class="flow">
    <header>
      <hgroup>
        <h1>"Customers"</h1>
        <p>"Each customer's people see that customer's port calls, and no others."</p>
      </hgroup>
      <form
        class="row"
        on.submit={
          _ = await Server.customers.add(form)
          form.reset()
        }
      >
        <div>
          <input name="name" aria-label="Company name" placeholder="Company name" required/>
        </div>
        <button class="primary">"Add customer"</button>
      </form>
    </header>
    if @companies.is_empty() {
      <div class="empty">
        <Icon name={icons.building_2}/>
        <h2>"No customers yet"</h2>
        <p>"Add the company whose cargo you load, and then invite its people."</p>
      </div>
    }
    <div class="customers">
      for customer in @companies { <CustomerCard customer={customer}/> }
    </div>
  </main>
}

view CustomerCard(customer: Customer) {
  var is_renaming = false

  <article class="card stack">
    <div class="row">
      <h2>{customer.name}</h2>
      <button
        class="ghost small end"
        aria-label="Rename {customer.name}"
        on.click={@is_renaming = true}
      >
        "Rename"
      </button>
    </div>
    if @is_renaming {
      <RenameDialog key={customer.id} customer={customer} on.close={@is_renaming = false}/>
    }
  </article>
}

view RenameDialog(customer: Customer, on.close) {
  var draft = Draft.of(customer.name)

  <dialog.Dialog aria-label="Rename a customer" on.close={on.close()}>
    <form
      edits={edit @draft}
      key={customer.id}
      on.submit={
        await Server.customers.rename(customer.id, form)
        on.close()
      }
    >
      <h2>"Rename {customer.name}"</h2>
      <Field label="New name" value={edit @draft} required autofocus/>
      <footer>
        <button type="button" on.click={on.close()}>"Cancel"</button>
        <button class="primary">"Save"</button>
      </footer>
    </form>
  </dialog.Dialog>
}
