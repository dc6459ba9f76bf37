// What the server saves, and the rules that it follows. Rows are held in memory, and each change is
// synced to a log on disk before the reply is sent.
import server/members
import server/saved_state
import server/store
import ./roles { Role }

// A form shows the message that follows each `where`.
pub type UserName = Text
  where not it.is_blank() and it.char_count() <= 100, "Enter a name of up to 100 characters."

pub type CustomerName = Text
  where not it.is_blank() and it.char_count() <= 100, "Enter a company of up to 100 characters."

// A company whose cargo the ships load.
pub data Customer { name: CustomerName }

// Someone who acts for a customer.
pub data Contact { customer_id: Text, email: Text }

pub data ContactIndexes { customer: store.Index<Text> }

pub ContactIndexes is store.Indexes<Text, Contact> {
  fn add_keys(edit self, _user_id: Text, contact: Contact) { @customer.add(contact.customer_id) }
}

pub type State {
  pub names: store.Table<Text, UserName> = store.Table(),      // by user id
  pub customers: store.Table<Text, Customer> = store.Table(),  // by id

  // By user id.
  pub contacts: store.Table<Text, Contact, store.InMemory, ContactIndexes> = store.Table(),
}

pub State is store.Tables

pub const database = saved_state.Database<State>.new()

// Users sign in with an email address that they've shown is theirs. Their session is in a cookie.
pub const store_options: saved_state.Options = saved_state.Options {
  members: members.Options {
    token_transport: :cookie,
    names: :confirmed_emails,
    // So that an admin who leaves can be removed by another. Any admin can then demote or disable
    // the rest, so say that in your README.
    top_role: Role.admin.rank(),
  },
}

pub State is saved_state.Stored {
  keeps_members = true
  keeps_jobs = true
  staff_role = Role.staff.rank()  // The lowest rank for an export that takes `Staff`.

  // This runs after every change, whichever mutation, job or sign-up made it. If a rule is broken,
  // nothing is saved. Each `proved require` has the prover show that no mutation can break one.
  fn rules(before: State, after: State, edit tx: saved_state.Tx) {
    State { names, customers, contacts } = after
    is_office = tx.role >= Role.staff.rank()

    only_own_name = names.all_changes(before.names, (member_id, _, _) => member_id == tx.user_id)
    tx.guard_rule("only the office can set someone else's name", only_own_name or is_office)

    same_customers = customers.all_changes(before.customers, (_, _, _) => false)
      and contacts.all_changes(before.contacts, (_, _, _) => false)
    kept_customers = tx.keeps_rule("only the office manages customers", is_office or same_customers)
    proved require kept_customers
  }
}
