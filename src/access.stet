// Who may see and do what. Queries and mutations get their rows from these functions, and don't
// test the user themselves.
import calls
import server/backend { Staff, Tx, User }
import server/private_rows { Private }
import server/store
import ../share/claim_file { Attachment, ClaimFile }
import ../share/period { Period }
import ../share/port_call { VoidLine }
import ../share/sides { Side, Signature }
import ./account
import ./roles { Role }
import ./state { Customer, Document, State }

// Only the office may look a customer up.
pub fn customer(db: State, _: Staff, id: Str) -> Customer {
  db.customers.get(id) else fail calls.not_found("There's no such customer.")
}

// The only way for a query or a mutation to look inside a customer's row. It doesn't know which
// port calls are void, so other files use the functions below.
pub fn reveal_to<T>(db: State, user: User, stored: Private<T>) -> read T? {
  from stored

  claim (result is not none)
    == (user.role >= Role.staff.rank() or db.contacts.get(user.id)?.customer_id == stored.owner)

  if db.side_of(user.id, user.role, stored.owner) is none { return none }
  stored.read(private_rows.read_as(stored.owner))
}

// The rule, for claims. It doesn't call `side_of`, so a slip there can't change it.
pub spec fn may_see(db: State, user: User, call_id: Str) -> Bool {
  db.port_calls.row(call_id) is some(stored)
    and (user.role >= Role.staff.rank()
      or (db.contacts.row(user.id)?.customer_id == stored.owner
        and db.call_at(call_id)?.voided is none))
}

// The rule for the one line that a customer's people keep of a void port call.
pub spec fn is_line_for(db: State, user: User, call_id: Str, line: VoidLine) -> Bool {
  user.role < Role.staff.rank()
    and db.port_calls.row(call_id) is some(stored)
    and db.contacts.row(user.id)?.customer_id == stored.owner
    and db.call_at(call_id) is some(call)
    and call.entry.particulars.vessel == line.vessel
    and call.voided?.by == line.voided_by
}

// What's left of a port call for its customer's people, if it's void.
fn void_line(db: State, user: User, call_id: Str) -> VoidLine? {
  if user.role >= Role.staff.rank() { return none }
  stored = try db.port_calls.get(call_id)
  call = try reveal_to(db, user, stored)
  VoidLine { vessel: call.entry.particulars.vessel, voided_by: (try call.voided).by }
}

pub fn void_lines(db: State, user: User) -> List<VoidLine> {
  ids_for_customer(db, user).filter_map(id => void_line(db, user, id))
}

fn ids_for_customer(db: State, user: User) -> List<Text> {
  contact = db.contacts.get(user.id) else return []
  db.port_calls.all_with_key(it => it.customer, contact.customer_id).keys()
}

// The ids of the port calls that the user may see.
pub fn port_call_ids(db: State, user: User) -> List<Text> {
  claim every id: Text { result.has(id) == may_see(db, user, id) }

  if user.role >= Role.staff.rank() { return db.port_calls.all().keys() }
  ids_for_customer(db, user).filter(id => void_line(db, user, id) is none)
}

// To a customer, another's port call or a void one gets the same answer as one that doesn't exist.
pub fn open_file(db: State, user: User, id: Str) -> ClaimFile {
  claim if succeeds { is_as_saved(db, user, id, result) }

  // Whoever asks gets all of its periods and documents, and none of another port call's.
  claim if succeeds and db.is_well_filed() { db.has_just(id, result.periods) }
  claim if succeeds and db.is_well_filed() { are_attached(db, id, result.documents) }

  claim succeeds == may_see(db, user, id)

  stored = db.port_calls.get(id) else fail no_such_port_call()
  side = db.side_of(user.id, user.role, stored.owner) else fail no_such_port_call()
  call = reveal_to(db, user, stored) else fail no_such_port_call()
  if side is :customer and call.voided is not none { fail no_such_port_call() }
  name = db.customer_on(call, stored.owner) else panic("customers are never removed")
  periods = rows_under(db, user, db.periods, id)
  documents = rows_under(db, user, db.documents, id).map(attachment)
  ClaimFile { id, customer_id: stored.owner, customer: name, side, call, periods, documents }
}

spec fn is_as_saved(db: State, user: User, id: Str, file: ClaimFile) -> Bool {
  file.id == id
    and identical(db.port_calls.row(id), some(Private(file.customer_id, file.call)))
    and db.side_of(user.id, user.role, file.customer_id) == file.side
    and db.customer_on(file.call, file.customer_id) == file.customer
}

// A port call's rows in one table, leaving out any that the user may not see.
fn rows_under<T: store.Row + Copy + Owned>(
  db: State,
  user: User,
  rows: store.Table<(Text, Int), Private<T>>,
  call_id: Str,
) -> List<T> {
  claim every found in result {
    any number: Int {
      rows.row((call_id, number)) is some(row)
        and reveal_to(db, user, row) is some(saved)
        and identical(saved, found)
    }
  }

  claim every number: Int {
    if rows.row((call_id, number)) is some(row) and reveal_to(db, user, row) is some(saved) {
      any found in result { identical(saved, found) }
    }
  }

  state.filed_under(rows, call_id).filter_map(row => copy reveal_to(db, user, row))
}

spec fn are_attached(db: State, call_id: Str, listed: [Attachment]) -> Bool {
  opaque

  are_its_own = every it in listed {
    any number: Int {
      db.document_at(call_id, number) is some(saved) and attachment(saved) == it
    }
  }

  are_its_own and every number: Int {
    if db.document_at(call_id, number) is some(saved) { listed.has(attachment(saved)) }
  }
}

fn attachment(document: Document) -> Attachment {
  Attachment { number: document.number, name: document.contents.name, by: document.by }
}

// The user ids of the people who act for a port call's customer.
pub fn representative_ids(db: State, user: User, call_id: Str) -> List<Text> {
  claim succeeds == may_see(db, user, call_id)
  claim if succeeds {
    every id: Text {
      result.has(id) == (db.contacts.row(id)?.customer_id == db.port_calls.row(call_id)?.owner)
    }
  }

  file = open_file(db, user, call_id)
  db.contacts.all_with_key(it => it.customer, file.customer_id).keys()
}

pub fn file_to_change(db: State, user: User, id: Str) -> ClaimFile {
  claim if succeeds {
    is_as_saved(db, user, id, result) and result.call.voided is none
  }

  claim if succeeds and db.is_well_filed() { db.has_just(id, result.periods) }

  file = open_file(db, user, id)
  if file.is_void() {
    fail calls.invalid("This port call is void, so nothing on it can change.")
  }

  file
}

pub fn file_to_correct(db: State, user: User, id: Str) -> ClaimFile {
  claim if succeeds {
    is_as_saved(db, user, id, result) and result.call.voided is none and result.side is :owner
  }

  claim if succeeds and db.is_well_filed() { db.has_just(id, result.periods) }

  file = file_to_change(db, user, id)
  if file.side is not :owner {
    fail calls.forbidden("Only the shipowner can change a port call.")
  }

  file
}

pub fn period(db: State, user: User, call_id: Str, number: Int) -> Period {
  claim if succeeds { identical(db.period_at(call_id, number), some(result)) }

  if void_line(db, user, call_id) is none
      and db.periods.get((call_id, number)) is some(stored)
      and reveal_to(db, user, stored) is some(found) {
    return found
  }

  fail calls.not_found("There's no such period.")
}

pub fn document(db: State, user: User, call_id: Str, number: Int) -> Document {
  claim if succeeds { db.document_at(call_id, number) == result }
  claim if db.is_well_filed() {
    succeeds == (may_see(db, user, call_id) and db.documents.has((call_id, number)))
  }

  if void_line(db, user, call_id) is not none { fail calls.not_found() }
  stored = db.documents.get((call_id, number)) else fail calls.not_found()
  reveal_to(db, user, stored) else fail calls.not_found()
}

fn no_such_port_call() -> calls.CallError { calls.not_found("There's no such port call.") }

pub fn signature(db: State, tx: Tx, side: Side) -> Signature {
  Signature {
    side,
    person_id: tx.user_id,
    name: account.name_of(db, tx.user_id),
    email: tx.members.get(tx.user_id)?.name else panic("whoever is signed in is a member"),
    at: tx.now,
  }
}
