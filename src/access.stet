// Who may see and do what. Queries and mutations get their rows from these functions, and don't
// test the user themselves.
import calls
import server/backend { Staff }
import ./state { Customer, State }

// Only the office may look a customer up.
pub fn customer(db: State, _: Staff, id: Str) -> Customer {
  db.customers.get(id) else fail calls.not_found("There's no such customer.")
}
