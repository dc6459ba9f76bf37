// What `State.rules` asks of each change to a period. `earlier` is none for one that's being added,
// and `later` for one that's being removed. These call nothing in share/period.stet, so a slip
// there can't weaken a rule here.
part of state

fn only_sides_change_periods(before: State, after: State, tx: Tx) -> Bool {
  after.periods.all_changes(
    before.periods,
    ((id, _), _, _) => before.callers_side(tx, id) is not none,
  )
}

fn only_open_periods_change(before: State, after: State) -> Bool {
  after.periods.all_old_rows(before.periods, stored => inside(stored).outcome is :open)
}

// A new offer is the caller's own, and the one that it replaces is kept.
fn offers_are_genuine(before: State, after: State, tx: Tx) -> Bool {
  after.periods.all_changes(before.periods, ((id, _), earlier, later) => {
    now = inside(later else return false)
    side = before.callers_side(tx, id)
    is_callers = is_signed_by_caller(now.offer.by, tx, side)
    was = inside(
      earlier else return is_callers and now.earlier.is_empty() and now.raised_by == side
    )
    if now.cause != was.cause or now.raised_by != was.raised_by { return false }
    if now.offer == was.offer { return now.earlier == was.earlier }
    is_callers and now.earlier == was.earlier + [was.offer]
  })
}

// The caller accepts the very offer that was on the table, which the other side made.
fn both_sides_settle(before: State, after: State, tx: Tx) -> Bool {
  after.periods.all_changes(before.periods, ((id, _), earlier, later) => {
    now = inside(later else return true)
    :settled(accepted) = now.outcome else return true
    was = inside(earlier else return false)
    now.offer == was.offer
      and is_signed_by_caller(accepted, tx, before.callers_side(tx, id))
      and are_opposite(accepted, was.offer.by)
  })
}

fn sides_withdraw_their_own(before: State, after: State, tx: Tx) -> Bool {
  after.periods.all_changes(before.periods, ((id, _), _, later) => {
    now = inside(later else return true)
    :withdrawn(by) = now.outcome else return true
    is_signed_by_caller(by, tx, before.callers_side(tx, id)) and by.side == now.raised_by
  })
}

// A change to either a period or its port call could break this.
fn periods_fit_their_stays(before: State, after: State) -> Bool {
  periods_fit = after.periods.all_changes(before.periods, ((id, _), _, later) => {
    after.has_room_for(id, inside(later else return true))
  })

  stays_fit = after.port_calls.all_changes(before.port_calls, (id, _, _) => {
    after.periods_of(id).all(period => after.has_room_for(id, period))
  })

  periods_fit and stays_fit
}

// A period is saved as instants and shown by the port's clock, so a new zone would shift its times.
fn periods_keep_their_zones(before: State, after: State) -> Bool {
  after.port_calls.all_changes(before.port_calls, (id, earlier, later) => {
    (was, now) = (inside(earlier else return true), inside(later else return true))
    if now.entry == was.entry { return true }
    now.entry.particulars.terms.zone == was.entry.particulars.terms.zone
      or before.has_only_withdrawn(id)
  })
}

// An offer that was made without the clause was meant to apply on demurrage too.
fn offers_keep_their_meaning(before: State, after: State) -> Bool {
  after.port_calls.all_changes(before.port_calls, (id, earlier, later) => {
    (was, now) = (inside(earlier else return true), inside(later else return true))
    was.entry.particulars.terms.has_clause
      or not now.entry.particulars.terms.has_clause
      or before.has_only_withdrawn(id)
  })
}

fn State.has_only_withdrawn(self, call_id: Str) -> Bool {
  claim result == every number: Int {
    if @period_at(call_id, number) is some(p) { p.outcome is :withdrawn(_) }
  }

  @periods_of(call_id).all(period => period.outcome is :withdrawn(_))
}

fn State.has_room_for(self, call_id: Str, period: Period) -> Bool {
  stored = @port_calls.get(call_id) else return false
  (stay, span) = (inside(stored).entry.particulars.terms.stay, period.offer.stretch.span)
  period.outcome is :withdrawn(_) or (stay.from <= span.from and span.to <= stay.to)
}

fn State.periods_of(self, call_id: Str) -> List<Period> {
  claim @has_just(call_id, result)

  filed_under(@periods, call_id).map(stored => copy inside(stored))
}
