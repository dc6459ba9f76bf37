// What the claims of `accept_all` mean, and the proof that it leaves what `accept` would.
part of periods

// Each of these periods has been accepted under that signature, and nothing else has changed.
spec fn only_these_settled(
  before: State,
  after: State,
  call_id: Str,
  offers: [OfferId],
  by: Signature,
) -> Bool {
  identical(after, State { ..before, periods: after.periods }) and every key: (Text, Int) {
    if key.0 == call_id and any it in offers { it.number == key.1 } {
      is_newly_settled(before, after, call_id, key.1, by)
    } else {
      identical(after.periods.row(key), before.periods.row(key))
    }
  }
}

spec fn is_newly_settled(
  before: State,
  after: State,
  call_id: Str,
  number: Int,
  by: Signature,
) -> Bool {
  before.call_at(call_id) is some(call)
    and call.sign_off is none
    and call.voided is none
    and after.periods.row((call_id, number))?.owner == before.port_calls.row(call_id)?.owner
    and before.period_at(call_id, number) is some(was)
    and after.period_at(call_id, number) is some(now)
    and was.number == number
    and was.outcome is :open
    and by.side != was.offer.by.side
    and by.person_id != was.offer.by.person_id
    and identical(now, Period { ..was, outcome: :settled(by) })
}

spec fn callers_signature(db: State, user: User, tx: Tx, call_id: Str) -> Signature? {
  row = try db.port_calls.row(call_id)
  access.signature(db, tx, try db.side_of(user.id, user.role, row.owner))
}

spec fn may_accept_all(db: State, user: User, person_id: Str, questions: Questions) -> Bool {
  offers = questions.offers
  offers.size > 0
    and (every it in offers { may_accept(db, user, person_id, questions.about(it)) })
    and every i in 0..offers.size {
      every j in 0..i { offers[j].number != offers[i].number }
    }
}

spec fn would_all_leave(db: State, user: User, questions: Questions, charge: Usd) -> Bool {
  access.open_file(db, user, questions.call_id) returns file
    and leaves(file, on_the_table(db, questions.call_id, questions.offers), charge)
}

spec fn on_the_table(db: State, call_id: Str, offers: [OfferId]) -> [Stretch] {
  offers.filter_map(it => db.period_at(call_id, it.number)?.offer.stretch)
}

// Working the charge out with these offers added gives what it is once they're settled.
proof fn settling_all_leaves_it(
  before: State,
  after: State,
  user: User,
  id: Str,
  file: ClaimFile,
  offers: [OfferId],
  by: Signature,
  charge: Usd,
) {
  require before.is_well_filed() and before.has_just(id, file.periods)
  require before.call_at(id) == file.call
  require only_these_settled(before, after, id, offers, by)
  require leaves(file, on_the_table(before, id, offers), charge)
  claim has_charge(after, user, id, charge)

  if access.open_file(after, user, id) returns later {
    contract = file.call.entry.particulars.terms
    expected = settled_in(file.periods) + on_the_table(before, id, offers)
    prove after.is_well_filed()
    prove every it in offers {
      before.period_at(id, it.number) is some(p) and expected.has(p.offer.stretch)
    }

    prove every p in later.periods {
      file.periods.has(p) or any it in offers { after.period_at(id, it.number) == p }
    }

    prove every p in later.periods {
      if p.outcome is :settled(_) { expected.has(p.offer.stretch) }
    }

    prove every p in file.periods {
      if p.outcome is :settled(_) { later.periods.has(p) }
    }

    prove every it in offers {
      after.period_at(id, it.number) is some(p) and later.periods.has(p)
    }

    prove every it in on_the_table(before, id, offers) { settled_in(later.periods).has(it) }
    prove every it in settled_in(file.periods) { settled_in(later.periods).has(it) }
    terms.more_periods_owe_no_more(contract, expected, settled_in(later.periods))
    terms.more_periods_owe_no_more(contract, settled_in(later.periods), expected)
    prove identical(later.call.entry.particulars.terms, contract)
  }
}

// ## One at a time

// From the same rows, this accepts the offers all at once, and also one at a time in any order. If
// both go through, they leave the same periods and the same charge. Nothing calls it.
pub fn all_at_once_is_one_at_a_time(
  user: User,
  edit together: State,
  edit apart: State,
  edit tx: Tx,
  seen: Seen<Questions>,
  charge: Usd,
  in_turn: [(OfferId, Usd)],
) {
  spec id = seen.value.call_id
  spec order = in_turn.map(turn => turn.0)
  proved require identical(together, apart) and together.is_well_filed()
  proved require is_permutation(order, seen.value.offers)

  claim if succeeds {
    every key: (Text, Int) { identical(together.periods.row(key), apart.periods.row(key)) }
  }

  claim if succeeds {
    has_charge(together, user, id, charge) and has_charge(apart, user, id, charge)
  }

  file = access.open_file(together, user, seen.value.call_id)
  accept_all(user, edit together, edit tx, seen, charge)
  for done, (offer, left) in in_turn {
    invariant identical(tx, old tx)
    invariant callers_signature(old apart, user, tx, id) is some(by)
      and only_these_settled(old apart, apart, id, order[..done], by)

    accept(user, edit apart, edit tx, Seen.of(seen.value.about(offer)), left)
  }

  proof if callers_signature(old apart, user, tx, id) is some(by) {
    prove order[..in_turn.size] == order
    order_makes_no_difference(
      old apart,
      together,
      apart,
      user,
      id,
      file,
      seen.value.offers,
      order,
      by,
      charge,
    )
  }
}

proof fn order_makes_no_difference(
  before: State,
  one: State,
  other: State,
  user: User,
  id: Str,
  file: ClaimFile,
  offers: [OfferId],
  order: [OfferId],
  by: Signature,
  charge: Usd,
) {
  require before.is_well_filed() and before.has_just(id, file.periods)
  require before.call_at(id) == file.call
  require leaves(file, on_the_table(before, id, offers), charge)
  require is_permutation(order, offers)
  require only_these_settled(before, one, id, offers, by)
  require only_these_settled(before, other, id, order, by)

  claim every key: (Text, Int) { identical(one.periods.row(key), other.periods.row(key)) }
  claim has_charge(other, user, id, charge)

  prove every it in offers { order.has(it) }
  prove every it in order { offers.has(it) }
  prove only_these_settled(before, other, id, offers, by)

  settling_all_leaves_it(before, other, user, id, file, offers, by, charge)
}
