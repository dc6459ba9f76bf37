// The companies whose cargo the ships load. Only the office manages them.
import calls { Edit }
import unicode
import server/backend { Staff, Tx }
import ./access
import ./state { State }

pub type CustomerName = state.CustomerName

pub data Customer { key id: Text, name: CustomerName }

export query list(_: Staff, db: State) -> List<Customer> {
  customers = db.customers.all().map(row => Customer { id: row.key(), name: row.value().name })
  customers.sorted_by(customer => unicode.name_key(customer.name))
}

export mutation add(_: Staff, edit db: State, edit tx: Tx, name: CustomerName) -> Text {
  id = tx.new_id()
  check_name_is_free(db, id, name)
  db.customers.insert(id, state.Customer { name })
  id
}

export mutation rename(
  staff: Staff,
  edit db: State,
  id: Text,
  change: Edit<CustomerName>,
) -> CustomerName {
  name = change.over(access.customer(db, staff, id).name)
  check_name_is_free(db, id, name)
  db.customers.put(id, state.Customer { name })
  name
}

// With two customers of one name, a port call could be shown to the wrong one.
fn check_name_is_free(db: State, id: Str, name: Str) {
  for row in db.customers.all() {
    if row.key() != id and unicode.name_key(row.value().name) == unicode.name_key(name) {
      fail calls.invalid("There's already a customer with that name.")
    }
  }
}
