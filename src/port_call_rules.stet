// What `State.rules` asks of each change to a port call. `earlier` is none for one that's being
// added, and `later` for one that's being removed.
part of state

fn office_makes_entries(before: State, after: State, tx: Tx) -> Bool {
  after.port_calls.all_changes(before.port_calls, (_, earlier, later) => {
    now = inside(later else return true)
    if is_office(tx) and is_signed_by_caller(now.entry.by, tx, :owner) { return true }
    now.entry == inside(earlier else return false).entry
  })
}

fn port_calls_keep_their_customers(before: State, after: State) -> Bool {
  after.port_calls.all_changes(before.port_calls, (_, earlier, later) => {
    earlier is none or later is none or earlier?.owner == later?.owner
  })
}

fn corrections_are_kept(before: State, after: State) -> Bool {
  after.port_calls.all_changes(before.port_calls, (_, earlier, later) => {
    now = inside(later else return true)
    was = inside(earlier else return now.earlier.is_empty())
    now.earlier == was.earlier + [was.entry]
      or (now.entry == was.entry and now.earlier == was.earlier)
  })
}

// Only a new entry is tested, since an older one keeps what was found under the zone's rules then.
fn excepted_time_follows_entries(before: State, after: State) -> Bool {
  after.port_calls.all_changes(before.port_calls, (_, earlier, later) => {
    entry = inside(later else return true).entry
    if earlier is some(stored) and inside(stored).entry == entry { return true }
    entry.particulars.terms.excepted == entry.particulars.terms.find_excepted()
  })
}

fn office_deletes_untouched(before: State, after: State, tx: Tx) -> Bool {
  after.port_calls.all_changes(before.port_calls, (id, earlier, later) => {
    if later is not none { return true }
    was = inside(earlier else return true)
    was_never_signed = was.sign_off is none and was.canceled.is_empty()
    is_office(tx) and was_never_signed and before.has_nothing_under(id)
  })
}

fn closed_claims_are_fixed(before: State, after: State) -> Bool {
  after.port_calls.all_old_rows(
    before.port_calls,
    stored => inside(stored).sign_off?.second is none,
  )
}

// With the rule above, this also fixes a closed claim's periods.
fn changes_cancel_signatures(before: State, after: State) -> Bool {
  after.periods.all_changes(before.periods, ((id, _), _, _) => {
    after.port_calls.get(id) is some(stored) and inside(stored).sign_off is none
  })
}

// A claim has its customer's name of the day as it closes, and no later change to the customer
// shows on it.
fn closed_claims_keep_their_names(before: State, after: State) -> Bool {
  close_as_named = after.port_calls.all_changes(before.port_calls, (_, _, later) => {
    stored = later else return true
    after.customer_on(inside(stored), stored.owner) == after.customers.get(stored.owner)?.name
  })

  stay_as_named = after.customers.all_changes(before.customers, (id, earlier, later) => {
    if earlier is none or later is none { return true }
    before.port_calls.all_with_key(it => it.customer, id).values().all(stored => {
      call = inside(stored)
      call.sign_off?.second is none or after.customer_on(call, id) == before.customer_on(call, id)
    })
  })

  close_as_named and stay_as_named
}

// Each signature is the caller's, and the second goes under just what the other side signed.
fn both_sides_sign(before: State, after: State, tx: Tx) -> Bool {
  after.port_calls.all_changes(before.port_calls, (id, earlier, later) => {
    now = inside(later else return true)
    SignOff { charge, first, second } = now.sign_off else return true
    was = inside(earlier else return false)
    if now.entry != was.entry { return false }

    // Voiding signs nothing, and leaves a waiting signature on the record.
    if now.voided is not none and now.sign_off == was.sign_off { return true }

    side = before.callers_side(tx, id)
    closing = second else return is_signed_by_caller(first, tx, side)
    was.sign_off == SignOff { charge, first }
      and is_signed_by_caller(closing, tx, side)
      and are_opposite(first, closing)
  })
}

// A signature that stops standing is listed as canceled, and that list changes in no other way.
fn canceled_signatures_are_kept(before: State, after: State) -> Bool {
  after.port_calls.all_changes(before.port_calls, (_, earlier, later) => {
    now = inside(later else return true)
    was = inside(earlier else return now.canceled.is_empty())
    if was.sign_off is some(signed) and now.sign_off?.first != signed.first {
      now.canceled == was.canceled + [signed]
    } else {
      now.canceled == was.canceled
    }
  })
}

// Nobody can take a signature back while the claim stands as it was signed.
fn signatures_stay(before: State, after: State) -> Bool {
  after.port_calls.all_changes(before.port_calls, (id, earlier, later) => {
    (was, now) = (inside(earlier else return true), inside(later else return true))
    was.sign_off is none
      or now.sign_off?.first == was.sign_off?.first
      or now.entry.particulars != was.entry.particulars
      or after.periods.count_under(id) > before.periods.count_under(id)
  })
}

fn signed_charges_are_final(before: State, after: State) -> Bool {
  after.port_calls.all_changes(before.port_calls, (id, _, later) => {
    call = inside(later else return true)
    signed = call.sign_off else return true
    standing = after.periods_of(id).filter(period => period.outcome is not :withdrawn(_))
    standing.all(period => period.outcome is :settled(_))
      and signed.charge
        == call.entry.particulars.terms.charge(standing.map(period => period.offer.stretch))
  })
}

fn documents_are_added(before: State, after: State, tx: Tx) -> Bool {
  after.documents.all_changes(before.documents, ((id, _), earlier, later) => {
    document = inside(later else return false)
    call = before.port_calls.get(id) else return false
    earlier is none
      and is_signed_by_caller(document.by, tx, before.callers_side(tx, id))
      and inside(call).sign_off?.second is none
  })
}

// ## Voiding

fn void_calls_are_fixed(before: State, after: State) -> Bool {
  after.port_calls.all_old_rows(before.port_calls, stored => inside(stored).voided is none)
    and after.periods.all_changes(before.periods, ((id, _), _, _) => not after.is_void(id))
    and after.documents.all_changes(before.documents, ((id, _), _, _) => not after.is_void(id))
}

fn State.is_void(self, call_id: Str) -> Bool {
  @port_calls.get(call_id) is some(stored) and inside(stored).voided is not none
}

fn office_voids(before: State, after: State, tx: Tx) -> Bool {
  after.port_calls.all_changes(before.port_calls, (_, earlier, later) => {
    now = inside(later else return true)
    voided = now.voided else return true
    was = inside(earlier else return false)
    is_office(tx)
      and is_signed_by_caller(voided.by, tx, :owner)
      and now == PortCall { ..was, voided }
  })
}

fn settled_calls_are_not_voided(before: State, after: State) -> Bool {
  after.port_calls.all_changes(before.port_calls, (id, _, later) => {
    inside(later else return true).voided is none or before.has_nothing_settled(id)
  })
}

fn State.has_nothing_settled(self, call_id: Str) -> Bool {
  claim result == every number: Int {
    if @period_at(call_id, number) is some(p) { p.outcome is not :settled(_) }
  }

  @periods_of(call_id).all(period => period.outcome is not :settled(_))
}
