// What `State.rules` asks of each change to a period. `earlier` is none for one that's being added,
// and `later` for one that's being removed. None of this is shared with share/period.stet, so a
// slip there can't weaken a rule here.
part of state

fn period_in(stored: Private<Period>?) -> Period? { inside(try stored) }

fn State.callers_side(self, tx: saved_state.Tx, call_id: Str) -> Side? {
  @side_of(tx.user_id, tx.role, (try @port_calls.get(call_id)).owner)
}

// A new offer is the caller's own, and the one that it replaces is kept.
fn keeps_every_offer(earlier: Period?, later: Period?, tx: saved_state.Tx, side: Side?) -> Bool {
  now = later else return false
  is_callers = is_signed_by_caller(now.offer.by, tx, side)
  was = earlier else return is_callers and now.earlier.is_empty() and now.raised_by == side
  if now.cause != was.cause or now.raised_by != was.raised_by { return false }
  if now.offer == was.offer { return now.earlier == was.earlier }
  is_callers and now.earlier == was.earlier + [was.offer]
}

// The caller accepts the very offer that was on the table, which the other side made.
fn is_settled_by_both(earlier: Period?, later: Period?, tx: saved_state.Tx, side: Side?) -> Bool {
  now = later else return true
  :settled(accepted) = now.outcome else return true
  was = earlier else return false
  now.offer == was.offer
    and is_signed_by_caller(accepted, tx, side)
    and accepted.side != was.offer.by.side
    and accepted.person_id != was.offer.by.person_id
}

fn is_withdrawn_by_its_side(later: Period?, tx: saved_state.Tx, side: Side?) -> Bool {
  now = later else return true
  :withdrawn(by) = now.outcome else return true
  is_signed_by_caller(by, tx, side) and by.side == now.raised_by
}

fn State.has_room_for(self, call_id: Str, period: Period) -> Bool {
  stored = @port_calls.get(call_id) else return false
  (stay, span) = (inside(stored).entry.particulars.terms.stay, period.offer.stretch.span)
  period.outcome is :withdrawn(_) or (stay.from <= span.from and span.to <= stay.to)
}
