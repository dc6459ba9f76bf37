// How the tables agree with one another. A customer is shown only the rows that are filed under
// them, so a misfiled period would have the two sides see different charges.
part of state

// This is true of every State that's served, so other proofs may rest on it.
pub spec fn State.is_well_filed(self) -> Bool {
  every key: (Text, Int) {
    (if @periods.row(key) is some(stored) { @port_calls.row(key.0)?.owner == stored.owner })
      and (if @documents.row(key) is some(stored) { @port_calls.row(key.0)?.owner == stored.owner })
  }
}

// One port call's rows in a table.
pub fn filed_under<V: store.Row + Copy + Owned>(
  rows: store.Table<(Text, Int), V>,
  call_id: Str,
) -> List<V> {
  claim every found in result {
    any number: Int { identical(rows.row((call_id, number)), some(found)) }
  }

  claim every number: Int {
    if rows.row((call_id, number)) is some(row) {
      any found in result { identical(found, row) }
    }
  }

  // A proof can't tell which keys `values` took its rows from.
  keys = rows.all().under(call_id).keys()
  prove every key in keys { identical(rows.row((call_id, key.1)), rows.row(key)) }
  keys.map(key => rows.get(key) else never)
}

// ## The saved rows, as claims read them

pub spec fn State.call_at(self, id: Str) -> PortCall? { inside(try @port_calls.row(id)) }

pub spec fn State.period_at(self, call_id: Str, number: Int) -> Period? {
  inside(try @periods.row((call_id, number)))
}

pub spec fn State.document_at(self, call_id: Str, number: Int) -> Document? {
  inside(try @documents.row((call_id, number)))
}

// Whether these are all of a port call's periods, and only its own.
pub spec fn State.has_just(self, call_id: Str, periods: [Period]) -> Bool {
  opaque

  are_its_own = every period in periods {
    any number: Int { @period_at(call_id, number) == period }
  }

  are_its_own and every number: Int {
    if @period_at(call_id, number) is some(period) { periods.has(period) }
  }
}

// ## What `State.invariants` tests

fn rows_go_with_their_port_calls(before: State, after: State) -> Bool {
  periods_do = after.periods.all_changes(before.periods, ((id, _), _, later) => {
    later is none or later?.owner == after.port_calls.get(id)?.owner
  })

  documents_do = after.documents.all_changes(before.documents, ((id, _), _, later) => {
    later is none or later?.owner == after.port_calls.get(id)?.owner
  })

  none_left_behind = after.port_calls.all_changes(before.port_calls, (id, earlier, later) => {
    earlier is none or earlier?.owner == later?.owner or after.has_nothing_under(id)
  })

  periods_do and documents_do and none_left_behind
}

fn State.has_nothing_under(self, call_id: Str) -> Bool {
  @periods.count_under(call_id) == 0 and @documents.count_under(call_id) == 0
}

// The page asks for a row by the number that's inside it.
fn rows_are_under_their_numbers(before: State, after: State) -> Bool {
  periods_are = after.periods.all_changes(before.periods, ((_, number), _, later) => {
    inside(later else return true).number == number
  })

  documents_are = after.documents.all_changes(before.documents, ((_, number), _, later) => {
    inside(later else return true).number == number
  })

  periods_are and documents_are
}

fn customers_exist(before: State, after: State) -> Bool {
  after.port_calls.all_new_values(
    before.port_calls,
    call => call.owner,
    id => after.customers.has(id),
  ) and after.customers.all_changes(before.customers, (_, _, later) => later is not none)
}
