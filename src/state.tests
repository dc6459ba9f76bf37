// These tests break each rule in `State.rules` on purpose. The mutations never do, so nothing else
// would notice if a rule were weakened or removed.

// Returns the rule that stops `user_id` from making this edit. Only Eleni is in the office.
fn broken_rule(before: State, user_id: Str, make_edit: fn(edit State)) -> Text? {
  role = if user_id == "eleni" { Role.admin } else { Role.member }
  var after = copy before, tx = saved_state.fake_tx(user_id, Moment.epoch(), role.rank())
  make_edit(edit after)
  saved_state.run_rules(before, after, edit tx)
  tx.broken_rule.map(rule => "{rule.text()}")
}

test "only the office can set someone else's name" {
  expect broken_rule(State {}, each("nils", "eleni"), db => db.names.put("nils", "Nils")) is none
  expect broken_rule(State {}, "amir", db => db.names.put("nils", "Nils"))
    == "only the office can set someone else's name"
}

test "only the office manages customers" {
  titan = Customer { name: "Titan" }
  expect broken_rule(State {}, "eleni", db => db.customers.put("titan", titan)) is none
  expect broken_rule(State {}, "nils", db => db.customers.put("titan", titan))
    == "only the office manages customers"

  spy = Contact { customer_id: "titan", email: "nils@example.com" }
  expect broken_rule(State {}, "nils", db => db.contacts.put("nils", spy))
    == "only the office manages customers"
}
