// What `State.rules` asks of each change to a port call. `earlier` is none for one that's being
// added, and `later` for one that's being removed.
part of state

fn office_makes_entries(before: State, after: State, tx: Tx) -> Bool {
  after.port_calls.all_changes(before.port_calls, (_, earlier, later) => {
    now = inside(later else return true)
    if is_office(tx) and is_signed_by_caller(now.entry.by, tx, :owner) { return true }
    now.entry == inside(earlier else return false).entry
  })
}

fn port_calls_keep_their_customers(before: State, after: State) -> Bool {
  after.port_calls.all_changes(before.port_calls, (_, earlier, later) => {
    earlier is none or later is none or earlier?.owner == later?.owner
  })
}

fn corrections_are_kept(before: State, after: State) -> Bool {
  after.port_calls.all_changes(before.port_calls, (_, earlier, later) => {
    (was, now) = (inside(earlier else return true), inside(later else return true))
    now.earlier == was.earlier + [was.entry]
      or (now.entry == was.entry and now.earlier == was.earlier)
  })
}
