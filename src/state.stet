// What the server saves, and the rules that it follows. Rows are held in memory, and each change is
// synced to a log on disk before the reply is sent.
part period_rules

import server/members
import server/private_rows { Private }
import server/saved_state
import server/store
import ../share/period { Period }
import ../share/port_call { PortCall }
import ../share/sides { Side, Signature }
import ./roles { Role }

// A form shows the message that follows each `where`.
pub type UserName = Text
  where not it.is_blank() and it.char_count() <= 100, "Enter a name of up to 100 characters."

pub type CustomerName = Text
  where not it.is_blank() and it.char_count() <= 100, "Enter a company of up to 100 characters."

// A company whose cargo the ships load.
pub data Customer { name: CustomerName }

// Someone who acts for a customer.
pub data Contact { customer_id: Text, email: Text }

pub data ContactIndexes { customer: store.Index<Text> }

pub ContactIndexes is store.Indexes<Text, Contact> {
  fn add_keys(edit self, _user_id: Text, contact: Contact) { @customer.add(contact.customer_id) }
}

pub data PortCallIndexes { customer: store.Index<Text> }

pub PortCallIndexes is store.Indexes<Text, Private<PortCall>> {
  fn add_keys(edit self, _id: Text, call: Private<PortCall>) { @customer.add(call.owner) }
}

// The `owner` of each private row is the id of the customer that it's about.
pub type State {
  pub names: store.Table<Text, UserName> = store.Table(),      // by user id
  pub customers: store.Table<Text, Customer> = store.Table(),  // by id

  // By user id.
  pub contacts: store.Table<Text, Contact, store.InMemory, ContactIndexes> = store.Table(),

  // By id.
  pub port_calls: store.Table<Text, Private<PortCall>, store.InMemory, PortCallIndexes> =
    store.Table(),

  // By the port call's id and the period's number.
  pub periods: store.Table<(Text, Int), Private<Period>> = store.Table(),
}

pub State is store.Tables

// The side that someone is on in a customer's claims, or none if they have no part in them.
pub fn State.side_of(self, user_id: Str, rank: Int, customer_id: Str) -> Side? {
  if rank >= Role.staff.rank() { return :owner }
  if @contacts.get(user_id)?.customer_id == customer_id { :customer } else { none }
}

pub const database = saved_state.Database<State>.new()

// Users sign in with an email address that they've shown is theirs. Their session is in a cookie.
pub const store_options: saved_state.Options = saved_state.Options {
  members: members.Options {
    token_transport: :cookie,
    names: :confirmed_emails,
    // So that an admin who leaves can be removed by another. Any admin can then demote or disable
    // the rest, so say that in your README.
    top_role: Role.admin.rank(),
  },
}

pub State is saved_state.Stored {
  keeps_members = true
  keeps_jobs = true
  staff_role = Role.staff.rank()  // The lowest rank for an export that takes `Staff`.

  // This runs after every change, whichever mutation, job or sign-up made it. If a rule is broken,
  // nothing is saved. Each `proved require` has the prover show that no mutation can break one.
  fn rules(before: State, after: State, edit tx: saved_state.Tx) {
    State { names, customers, contacts, port_calls, periods } = after
    is_office = tx.role >= Role.staff.rank()

    only_own_name = names.all_changes(before.names, (member_id, _, _) => member_id == tx.user_id)
    tx.guard_rule("only the office can set someone else's name", only_own_name or is_office)

    same_customers = customers.all_changes(before.customers, (_, _, _) => false)
      and contacts.all_changes(before.contacts, (_, _, _) => false)
    kept_customers = tx.keeps_rule("only the office manages customers", is_office or same_customers)
    proved require kept_customers

    entered_by_office = port_calls.all_new_values(
      before.port_calls,
      stored => inside(stored).entry,
      entry => is_office and is_signed_by_caller(entry.by, tx, :owner),
    )
    kept_entries =
      tx.keeps_rule("only the office enters or corrects a port call", entered_by_office)
    proved require kept_entries

    same_customer = port_calls.all_changes(before.port_calls, (_, earlier, later) => {
      earlier is none or later is none or earlier?.owner == later?.owner
    })

    kept_customer = tx.keeps_rule("a port call never moves to another customer", same_customer)
    proved require kept_customer

    keeps_entries = port_calls.all_changes(before.port_calls, (_, earlier, later) => {
      (was, now) = (inside(earlier else return true), inside(later else return true))
      now.earlier == was.earlier + [was.entry]
        or (now.entry == was.entry and now.earlier == was.earlier)
    })

    kept_corrections = tx.keeps_rule("every correction stays on the record", keeps_entries)
    proved require kept_corrections

    only_sides = periods.all_changes(
      before.periods,
      ((id, _), _, _) => before.callers_side(tx, id) is not none,
    )
    kept_sides = tx.keeps_rule("only a port call's two sides change its periods", only_sides)
    proved require kept_sides

    only_open = periods.all_old_rows(before.periods, stored => inside(stored).outcome is :open)
    kept_locks = tx.keeps_rule("a settled or withdrawn period is locked", only_open)
    proved require kept_locks

    own_offers = periods.all_changes(before.periods, ((id, _), earlier, later) => {
      keeps_every_offer(period_in(earlier), period_in(later), tx, before.callers_side(tx, id))
    })

    kept_offers = tx.keeps_rule("no offer is forged or erased", own_offers)
    proved require kept_offers

    both_accept = periods.all_changes(before.periods, ((id, _), earlier, later) => {
      is_settled_by_both(period_in(earlier), period_in(later), tx, before.callers_side(tx, id))
    })

    kept_settling = tx.keeps_rule("both sides accept the same version", both_accept)
    proved require kept_settling

    own_withdrawals = periods.all_changes(before.periods, ((id, _), _, later) => {
      is_withdrawn_by_its_side(period_in(later), tx, before.callers_side(tx, id))
    })

    kept_withdrawals = tx.keeps_rule("a side withdraws only what it raised", own_withdrawals)
    proved require kept_withdrawals

    within_stay = periods.all_changes(before.periods, ((id, _), _, later) => {
      after.has_room_for(id, period_in(later) else return true)
    })

    still_within = port_calls.all_changes(before.port_calls, (id, _, _) => {
      periods.all().under(id).values().all(stored => after.has_room_for(id, inside(stored)))
    })

    tx.guard_rule("every period lies within the time in port", within_stay and still_within)
  }
}

// The rules look inside every customer's rows. A claim in main.stet keeps other code from this.
fn inside<T>(stored: Private<T>) -> read T {
  stored.read(private_rows.read_as(stored.owner)) else never
}

fn is_signed_by_caller(signature: Signature, tx: saved_state.Tx, side: Side?) -> Bool {
  signature.person_id == tx.user_id and signature.side == side
}
