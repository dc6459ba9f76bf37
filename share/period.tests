import ./laytime { Counts, Minute, Span, stretch }

pub fn signed_for(side: Side) -> Signature {
  Signature { side, person_id: side.name, name: side.title, at: Moment.epoch() }
}

pub fn offer_by(side: Side, from: Minute, to: Minute, counts: Counts) -> Offer {
  Offer { stretch: stretch(from, to, counts), note: "", by: signed_for(side) }
}

const sample_terms = Terms { stay: Span { from: 100, to: 200 }, zone: "UTC", allowed: 1, rate: 1 }

fn rain() -> Period {
  Period(1, :rain, offer_by(:customer, 100, 200, :not_at_all), sample_terms)
}

test "a counter-offer passes the turn back, and keeps the offer that it replaced" {
  var period = rain()
  expect period.accept(signed_for(:customer)) fails Refusal.own_offer
  period.counter(offer_by(:owner, 100, 150, :by_half), sample_terms)
  expect period.accept(signed_for(:owner)) fails Refusal.own_offer
  period.accept(signed_for(:customer))
  expect period.offers().map(offer => offer.stretch.counts) == [:not_at_all, :by_half]
}

test "a period that has ended takes no more answers" {
  (outcome, refusal) = each(
    (Outcome.settled(signed_for(:owner)), Refusal.locked),
    (Outcome.withdrawn(signed_for(:customer)), Refusal.withdrawn),
  )

  var period = Period { ..rain(), outcome }
  expect period.counter(offer_by(:owner, 100, 150, :by_half), sample_terms) fails e and e == refusal
  expect period.accept(signed_for(:owner)) fails e and e == refusal
  expect period.withdraw(signed_for(:customer)) fails e and e == refusal
}

test "no offer reaches a minute outside the stay" {
  outside = each(offer_by(:owner, 99, 150, :by_half), offer_by(:owner, 150, 201, :by_half))
  var period = rain()
  expect period.counter(outside, sample_terms) fails Refusal.outside_stay
  expect Period(2, :rain, outside, sample_terms) fails Refusal.outside_stay
}

test "an offer that changes nothing is refused" {
  var period = rain()
  expect period.counter(
    offer_by(:owner, 100, 200, :not_at_all),
    sample_terms,
  ) fails Refusal.same_offer
  expect Period(
    2,
    :rain,
    offer_by(:owner, 100, 200, :in_full),
    sample_terms,
  ) fails Refusal.no_reduction
}

test "countering a period doesn't let a side withdraw it" {
  var period = rain()
  period.counter(offer_by(:owner, 100, 200, :in_full), sample_terms)
  expect period.withdraw(signed_for(:owner)) fails Refusal.not_raised
  period.withdraw(signed_for(:customer))
  expect period.outcome is :withdrawn(_)
}

test "a side's fiftieth offer is its last, and can still be accepted" {
  var period = rain()
  for to in 101..=150 {
    period.counter(offer_by(:owner, 100, to, :by_half), sample_terms)
  }

  expect period.counter(offer_by(:owner, 100, 200, :by_half), sample_terms) fails Refusal.too_many
  period.accept(signed_for(:customer))
}

test "a side that keeps revising its own offer can still be countered" {
  var period = rain()
  for to in 101..200 {
    _ = period.counter(offer_by(:customer, 100, to, :not_at_all), sample_terms) catch _ { break }
  }

  expect period.counter(offer_by(:owner, 100, 200, :in_full), sample_terms) succeeds
}

test "the mark alone is a counter-offer under the clause, and can't be chosen without it" {
  under_clause = Terms { ..sample_terms, has_clause: true }
  unmarked = offer_by(:owner, 100, 200, :not_at_all)
  marked = Offer { ..unmarked, stretch: Stretch { ..unmarked.stretch, is_marked: true } }
  var period = rain()
  expect Period(2, :rain, marked, sample_terms) fails Refusal.no_clause
  expect period.counter(marked, sample_terms) fails Refusal.no_clause

  period.counter(marked, under_clause)
  expect period.counter(marked, under_clause) fails Refusal.same_offer
  expect period.counter(unmarked, sample_terms) fails Refusal.same_offer
  period.counter(unmarked, under_clause)
  expect period.offers().map(offer => offer.stretch.is_marked) == [false, true, false]
}
