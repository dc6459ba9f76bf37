// These tests break each rule in `State.rules` on purpose. The mutations never do, so nothing else
// would notice if a rule were weakened or removed.
import ../share/port_call { Entry, Particulars }
import ../share/terms { terms_for }

fn signed(person_id: Str, side: Side) -> Signature {
  Signature { side, person_id, name: person_id, at: Moment.epoch() }
}

fn sample_call(by: Signature = signed("eleni", :owner), minutes: Int = 1_000) -> PortCall {
  terms = terms_for(minutes, 10, 1_440)
  PortCall {
    entry: Entry {
      particulars: Particulars { vessel: "Niki", port_name: "Volos", cargo: "Wheat", terms },
      by,
    },
  }
}

// Nils and Nora act for Nordgrain, which has one port call, and Amir acts for Atlas.
fn sample_state() -> State {
  var db = State {}
  for (id, customer_id) in [("nils", "nordgrain"), ("nora", "nordgrain"), ("amir", "atlas")] {
    db.contacts.put(id, Contact { customer_id, email: "{id}@example.com" })
  }

  put_call(edit db, sample_call())
  db
}

fn put_call(edit db: State, call: PortCall) {
  db.port_calls.put("call", Private("nordgrain", call))
}

// Returns the rule that stops `user_id` from making this edit. Only Eleni is in the office.
fn broken_rule(before: State, user_id: Str, make_edit: fn(edit State)) -> Text? {
  role = if user_id == "eleni" { Role.admin } else { Role.member }
  var after = copy before, tx = saved_state.fake_tx(user_id, Moment.epoch(), role.rank())
  make_edit(edit after)
  saved_state.run_rules(before, after, edit tx)
  tx.broken_rule.map(rule => "{rule.text()}")
}

test "only the office can set someone else's name" {
  expect broken_rule(State {}, each("nils", "eleni"), db => db.names.put("nils", "Nils")) is none
  expect broken_rule(State {}, "amir", db => db.names.put("nils", "Nils"))
    == "only the office can set someone else's name"
}

test "only the office manages customers" {
  titan = Customer { name: "Titan" }
  expect broken_rule(State {}, "eleni", db => db.customers.put("titan", titan)) is none
  expect broken_rule(State {}, "nils", db => db.customers.put("titan", titan))
    == "only the office manages customers"

  spy = Contact { customer_id: "titan", email: "nils@example.com" }
  expect broken_rule(State {}, "nils", db => db.contacts.put("nils", spy))
    == "only the office manages customers"
}

test "only the office enters or corrects a port call" {
  expect broken_rule(sample_state(), "eleni", db => put_call(edit db, sample_call(minutes: 900)))
    is none

  shorter = sample_call(signed(each("nils", "eleni"), :owner), minutes: 900)
  expect broken_rule(sample_state(), "nils", db => put_call(edit db, shorter))
    == "only the office enters or corrects a port call"
}

test "a port call never moves to another customer" {
  moved = Private("atlas", sample_call())
  expect broken_rule(sample_state(), "eleni", db => db.port_calls.put("call", moved))
    == "a port call never moves to another customer"
}
