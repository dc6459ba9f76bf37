// The companies whose cargo the ships load. Only the office manages them.
import calls { Edit }
import unicode
import server/backend { After, Staff, Tx }
import server/members
import server/password_reset
import ../share/direction { check_can_be_quoted }
import ./access
import ./account { UserName }
import ./account_mail
import ./state { database, State }

pub type CustomerName = state.CustomerName

pub data Customer { key id: Text, name: CustomerName, people: List<Contact> }
pub data Contact { key id: Text, name: Text, email: Text, is_invited: Bool, is_disabled: Bool }

export query list(_: Staff) -> List<Customer> {
  db = database.state()
  customers = db.customers.all().map(row => Customer {
    id: row.key(),
    name: row.value().name,
    people: people_of(db, row.key()),
  })

  customers.sorted_by(customer => unicode.name_key(customer.name))
}

fn people_of(db: State, customer_id: Str) -> List<Contact> {
  ids = db.contacts.all_with_key(it => it.customer, customer_id).keys()
  ids.filter_map(id => database.members().get(id)).map(member => Contact {
    id: member.id,
    name: account.name_of(db, member.id),
    email: member.name,
    is_invited: member.invited,
    is_disabled: member.disabled,
  })
}

export mutation add(_: Staff, edit db: State, edit tx: Tx, name: CustomerName) -> Text {
  id = tx.new_id()
  check_name_is_free(db, id, name)
  db.customers.insert(id, state.Customer { name })
  id
}

export mutation rename(
  staff: Staff,
  edit db: State,
  id: Text,
  change: Edit<CustomerName>,
) -> CustomerName {
  customer = access.customer(db, staff, id)
  name = change.over(customer.name)
  check_can_be_quoted(name, customer.name)
  check_name_is_free(db, id, name)
  db.customers.put(id, state.Customer { name, renamed_from: customer.first_name() })
  name
}

// With two customers of one name, a port call could be shown to the wrong one.
fn check_name_is_free(db: State, id: Str, name: Str) {
  wanted = as_it_reads(name)
  for row in db.customers.all() {
    if row.key() != id and as_it_reads(row.value().name) == wanted {
      fail calls.invalid("There's already a customer with that name.")
    }
  }
}

// Leaves out case, what a reader can't see, and the accents on Greek letters.
fn as_it_reads(name: Str) -> Text {
  visible = unicode.split_where(name, unicode.is_default_ignorable).join("")
  without_greek_accents(unicode.name_key(unicode.words(visible).join(" ")))
}

// Greek drops them when a word is written in capitals, and other languages keep theirs.
fn without_greek_accents(name: Str) -> Text {
  var kept = "", is_on_greek = false
  for c in unicode.nfd(name).chars {
    is_mark = unicode.mark_category(c) is not none
    if not is_mark { is_on_greek = unicode.script(c) is :greek }
    if not (is_mark and is_on_greek) { kept.push_char(c) }
  }

  kept
}

// Mails someone a link, by which they come to act for this customer. Until they've used it,
// inviting them again sends a new one.
export mutation invite(
  _: Staff,
  customer_id: Text,
  name: UserName,
  email: Text,
) -> After<Invitation, ()> {
  account_mail.check_can_send()
  After(Invitation { customer_id, name, email })
}

data Invitation { customer_id: Text, name: UserName, email: Text }

Invitation is backend.Change {
  fn save(self, staff: Staff, edit db: State, edit tx: Tx) {
    _ = access.customer(db, staff, @customer_id)
    member = password_reset.invite(edit tx, @email, members.as_staff(staff), database)
    is_known = db.names.has(member.id) or db.contacts.has(member.id)
    if is_known and db.contacts.get(member.id)?.customer_id != @customer_id {
      fail calls.invalid("They've already been invited to act for another company.")
    }

    db.names.put(member.id, @name)
    db.contacts.put(member.id, state.Contact { customer_id: @customer_id, email: member.name })
    db.invited_by.put(member.id, tx.user_id)
  }
}
