// What the server saves, and the rules that it follows. Rows are held in memory, and each change is
// synced to a log on disk before the reply is sent.
part filing
part period_rules
part port_call_rules

import server/backend_uploads { SavedFile }
import server/members
import server/private_rows { Private }
import server/saved_state { Tx }
import server/store
import ../share/period { Period }
import ../share/port_call { PortCall, SignOff }
import ../share/sides { Side, Signature }
import ./roles { Role }

// A form shows the message that follows each `where`.
pub type UserName = Text
  where not it.is_blank() and it.char_count() <= 100, "Enter a name of up to 100 characters."

pub type CustomerName = Text
  where not it.is_blank() and it.char_count() <= 100, "Enter a company of up to 100 characters."

// A company whose cargo the ships load. `renamed_from` is the name that it had until its first
// rename, leaving out any that a release without this field made.
pub data Customer { name: CustomerName, renamed_from: CustomerName? = none }

// Its name on the claims that closed before a claim saved one of its own.
pub fn Customer.first_name(self) -> CustomerName { @renamed_from else @name }

// Someone who acts for a customer.
pub data Contact { customer_id: Text, email: Text }

pub data ContactIndexes { customer: store.Index<Text> }

pub ContactIndexes is store.Indexes<Text, Contact> {
  fn add_keys(edit self, _user_id: Text, contact: Contact) { @customer.add(contact.customer_id) }
}

pub data PortCallIndexes { customer: store.Index<Text> }

pub PortCallIndexes is store.Indexes<Text, Private<PortCall>> {
  fn add_keys(edit self, _id: Text, call: Private<PortCall>) { @customer.add(call.owner) }
}

pub data Document { number: Int, contents: SavedFile, by: Signature }

// The `owner` of each private row is the id of the customer that it's about.
pub type State {
  pub names: store.Table<Text, UserName> = store.Table(),      // by user id
  pub customers: store.Table<Text, Customer> = store.Table(),  // by id

  // By user id.
  pub contacts: store.Table<Text, Contact, store.InMemory, ContactIndexes> = store.Table(),

  // The user id of whoever last sent each unused invitation, by the id of the person invited. Those
  // from before this table have no row.
  pub invited_by: store.Table<Text, Text> = store.Table(),

  // By id.
  pub port_calls: store.Table<Text, Private<PortCall>, store.InMemory, PortCallIndexes> =
    store.Table(),

  // By the port call's id and the row's number.
  pub periods: store.Table<(Text, Int), Private<Period>> = store.Table(),
  pub documents: store.Table<(Text, Int), Private<Document>> = store.Table(),
}

pub State is store.Tables

// The side that someone is on in a customer's claims, or none if they have no part in them.
pub fn State.side_of(self, user_id: Str, rank: Int, customer_id: Str) -> Side? {
  // The rules and the queries both call this, so only these claims would notice a mistake in it.
  claim (result == :owner) == (rank >= Role.staff.rank())
  claim (result == :customer)
    == (rank < Role.staff.rank()
      and @contacts.get(user_id) is some(contact)
      and contact.customer_id == customer_id)

  if rank >= Role.staff.rank() { return :owner }
  if @contacts.get(user_id)?.customer_id == customer_id { :customer } else { none }
}

// The name that a port call gives its customer.
pub fn State.customer_on(self, call: PortCall, customer_id: Str) -> Text? {
  customer = try @customers.get(customer_id)
  if call.sign_off?.second is none { return customer.name }
  call.closed_for else customer.first_name()
}

pub const database = saved_state.Database<State>.new()

// Users sign in with an email address that they've shown is theirs. Their session is in a cookie.
pub const store_options: saved_state.Options = saved_state.Options {
  members: members.Options {
    token_transport: :cookie,
    names: :confirmed_emails,
    // So that an admin who leaves can be removed by another. Any admin can then demote or disable
    // the rest, so say that in your README.
    top_role: Role.admin.rank(),
  },
}

pub State is saved_state.Stored {
  keeps_members = true
  keeps_jobs = true
  keeps_files = true
  staff_role = Role.staff.rank()  // The lowest rank for an export that takes `Staff`.

  // This runs after every change, whichever mutation, job or sign-up made it. If a rule is broken,
  // nothing is saved. Each `proved require` has the prover show that no mutation can break one.
  fn rules(before: State, after: State, edit tx: Tx) {
    // A new table won't compile until it's listed here, as a reminder to give it a rule.
    State {
      names,
      customers: _,
      contacts: _,
      invited_by: _,
      port_calls: _,
      periods: _,
      documents: _,
    } = after

    only_own_name = names.all_changes(before.names, (member_id, _, _) => member_id == tx.user_id)
    tx.guard_rule("only the office can set someone else's name", only_own_name or is_office(tx))

    kept_customers = tx.keeps_rule(
      "only the office manages customers",
      office_manages_customers(before, after, tx),
    )
    proved require kept_customers

    kept_contacts = tx.keeps_rule(
      "a person never moves to another customer",
      contacts_keep_their_customers(before, after),
    )
    proved require kept_contacts

    tx.guard_rule(
      "whoever sent an unused invitation still has the right to",
      senders_may_invite(after, id => tx.members.get(id)),
    )

    kept_entries = tx.keeps_rule(
      "only the office enters or corrects a port call",
      office_makes_entries(before, after, tx),
    )
    proved require kept_entries

    kept_owners = tx.keeps_rule(
      "a port call never moves to another customer",
      port_calls_keep_their_customers(before, after),
    )
    proved require kept_owners

    kept_corrections =
      tx.keeps_rule("every correction stays on the record", corrections_are_kept(before, after))
    proved require kept_corrections

    kept_sides = tx.keeps_rule(
      "only a port call's two sides change its periods",
      only_sides_change_periods(before, after, tx),
    )
    proved require kept_sides

    kept_locks = tx.keeps_rule(
      "a settled or withdrawn period is locked",
      only_open_periods_change(before, after),
    )
    proved require kept_locks

    kept_offers =
      tx.keeps_rule("no offer is forged or erased", offers_are_genuine(before, after, tx))
    proved require kept_offers

    kept_settling =
      tx.keeps_rule("both sides accept the same version", both_sides_settle(before, after, tx))
    proved require kept_settling

    kept_withdrawals = tx.keeps_rule(
      "a side withdraws only what it raised",
      sides_withdraw_their_own(before, after, tx),
    )
    proved require kept_withdrawals

    kept_closed =
      tx.keeps_rule("a closed claim never changes", closed_claims_are_fixed(before, after))
    proved require kept_closed

    kept_names = tx.keeps_rule(
      "a closed claim keeps the name that its customer had",
      closed_claims_keep_their_names(before, after),
    )
    proved require kept_names

    kept_signed =
      tx.keeps_rule("no period changes under a signature", changes_cancel_signatures(before, after))
    proved require kept_signed

    kept_signing =
      tx.keeps_rule("both sides sign the same charge", both_sides_sign(before, after, tx))
    proved require kept_signing

    kept_signatures = tx.keeps_rule(
      "only a correction or a new period cancels a signature",
      signatures_stay(before, after),
    )
    proved require kept_signatures

    kept_canceled = tx.keeps_rule(
      "every canceled signature stays on the record",
      canceled_signatures_are_kept(before, after),
    )
    proved require kept_canceled

    kept_documents = tx.keeps_rule(
      "documents are only added, to an open claim",
      documents_are_added(before, after, tx),
    )
    proved require kept_documents

    tx.guard_rule(
      "every period lies within the time in port",
      periods_fit_their_stays(before, after),
    )

    tx.guard_rule(
      "the excepted time is where the weekend and the holidays fall",
      excepted_time_follows_entries(before, after),
    )

    kept_deletions = tx.keeps_rule(
      "only the office deletes a port call, and only an untouched one",
      office_deletes_untouched(before, after, tx),
    )
    proved require kept_deletions

    kept_void = tx.keeps_rule("a void port call never changes", void_calls_are_fixed(before, after))
    proved require kept_void

    kept_voiding = tx.keeps_rule(
      "only the office voids a port call, and that changes nothing else on it",
      office_voids(before, after, tx),
    )
    proved require kept_voiding

    settled_are_kept = settled_calls_are_not_voided(before, after)
    tx.guard_rule("a port call with a settled period isn't voided", settled_are_kept)

    zones_are_kept = periods_keep_their_zones(before, after)
    tx.guard_rule("the time zone is fixed under an open or settled period", zones_are_kept)

    offers_are_kept = offers_keep_their_meaning(before, after)
    tx.guard_rule("the clause isn't switched on under an open or settled period", offers_are_kept)

    // A change can only keep those three if it's shown every period, so the proofs rest on the
    // filing.
    if not tx.skips_proof {
      proved require if before.is_well_filed() { settled_are_kept }
      proved require if before.is_well_filed() { zones_are_kept }
      proved require if before.is_well_filed() { offers_are_kept }
    }
  }

  // These run after every change too, and a new release tests them on the rows that it starts with.
  fn invariants(before: State, after: State, edit checks: saved_state.Checks) {
    kept_filing = checks.keeps_rule(
      "periods and documents are filed under their port call's customer",
      rows_go_with_their_port_calls(before, after),
    )
    proved require kept_filing

    kept_numbers = checks.keeps_rule(
      "periods and documents are filed under their own numbers",
      rows_are_under_their_numbers(before, after),
    )
    proved require kept_numbers

    kept_companies =
      checks.keeps_rule("a port call's customer exists", customers_exist(before, after))
    proved require kept_companies

    proved require if before.is_well_filed() and checks.have_passed() { after.is_well_filed() }

    // The page works out even a closed claim's charge afresh, so a release that would get another
    // figure for one mustn't start.
    checks.guard_rule("only the final charge is signed", signed_charges_are_final(before, after))
  }
}

pub proof fn new_state_is_valid() { claim State {}.is_well_filed() }

fn office_manages_customers(before: State, after: State, tx: Tx) -> Bool {
  are_unchanged = after.customers.all_changes(before.customers, (_, _, _) => false)
    and after.contacts.all_changes(before.contacts, (_, _, _) => false)
  is_office(tx) or are_unchanged
}

fn contacts_keep_their_customers(before: State, after: State) -> Bool {
  after.contacts.all_changes(before.contacts, (_, earlier, later) => {
    earlier is none or later is none or earlier?.customer_id == later?.customer_id
  })
}

// A change to an account alters no row here, so this looks at every unused invitation.
fn senders_may_invite(db: State, member: fn(Str) -> members.Member?) -> Bool {
  for row in db.invited_by.all() {
    sender = member(row.value()) else return false
    least = if db.contacts.has(row.key()) { Role.staff } else { Role.admin }
    if sender.disabled or sender.role < least.rank() { return false }
  }

  true
}

// ## What the rules share

// The rules look inside every customer's rows. A claim in main.stet keeps other code from this.
fn inside<T>(stored: Private<T>) -> read T {
  stored.read(private_rows.read_as(stored.owner)) else never
}

fn is_office(tx: Tx) -> Bool { tx.role >= Role.staff.rank() }

fn State.callers_side(self, tx: Tx, call_id: Str) -> Side? {
  @side_of(tx.user_id, tx.role, (try @port_calls.get(call_id)).owner)
}

fn is_signed_by_caller(signature: Signature, tx: Tx, side: Side?) -> Bool {
  signature.person_id == tx.user_id
    and signature.email == (tx.members.get(tx.user_id)?.name else "")
    and signature.side == side
}

fn are_opposite(one: Signature, other: Signature) -> Bool {
  one.side != other.side and one.person_id != other.person_id
}
