import ./calendar { Excepted }
import ./laytime { Counts, Span }
import ./period { Offer, offer_by, signed_for }
import ./port_call { Entry, Particulars, PortCall }
import ./terms { Hours, Terms, terms_for }

// 1,000 minutes in port and 600 allowed, at a dollar a minute, which comes to $400.
fn file_with(periods: List<Period>, contract: Terms = terms_for(1_000, 10, 1_440)) -> ClaimFile {
  particulars = Particulars { vessel: "Niki", port_name: "Volos", cargo: "Wheat", terms: contract }

  call = PortCall { entry: Entry { particulars, by: signed_for(:owner) } }
  ClaimFile { id: "1", customer_id: "2", customer: "Nordgrain", side: :owner, call, periods }
}

fn asked(from: Int, to: Int, counts: Counts) -> Period {
  Period {
    number: 1,
    cause: :rain,
    raised_by: :customer,
    offer: offer_by(:customer, from, to, counts),
  }
}

fn agreed(from: Int, to: Int, counts: Counts) -> Period {
  Period { ..asked(from, to, counts), outcome: :settled(signed_for(:owner)) }
}

test "a dispute is worth only what settled periods haven't already taken off" {
  file =
    file_with([agreed(0, 20, :not_at_all), agreed(20, 60, :by_half), asked(0, 100, :not_at_all)])
  expect file.charge() == 360 and Stakes(file).worth(file.periods[2]) == 60
}

test "a dispute isn't worth more than the charge" {
  file = file_with([asked(0, 1_000, :not_at_all)])
  expect Stakes(file).worth(file.periods[0]) == 400
}

test "disputes that overlap are worth less together, and a withdrawn one nothing" {
  dropped = Period { ..asked(500, 600, :not_at_all), outcome: :withdrawn(signed_for(:customer)) }
  file = file_with([asked(0, 100, :not_at_all), asked(60, 160, :by_half), dropped])
  expect file.open_periods().map(period => Stakes(file).worth(period)) == [100, 50]
  expect total(file) == 130 and file.charge() == 400
}

test "a period that's been turned down is still at stake, until its own side comes down" {
  var period = asked(0, 100, :not_at_all)
  contract = copy file_with([]).terms()
  period.counter(offer_by(:owner, 0, 100, :in_full), contract)
  expect total(file_with([period])) == 100 and Stakes(file_with([period])).gap(period) == 100

  period.counter(offer_by(:customer, 0, 80, :not_at_all), contract)
  period.counter(offer_by(:owner, 0, 60, :by_half), contract)
  expect total(file_with([period])) == 80 and Stakes(file_with([period])).gap(period) == 50
}

test "a smaller offer is what's at stake if another dispute covers most of the larger" {
  var period = asked(0, 20, :not_at_all)
  period.counter(offer_by(:owner, 0, 30, :by_half), file_with([]).terms())
  file = file_with([period, asked(0, 15, :not_at_all)])
  expect Stakes(file).worth(file.periods[0]) == 20 and total(file) == 22.50
}

test "of two offers that leave the same time counted, the customer's is at stake, whoever began" {
  // Either takes off 20 minutes alone, but only the customer's adds to the other dispute.
  offers = [offer_by(:customer, 100, 120, :not_at_all), offer_by(:owner, 0, 20, :not_at_all)]
  first = each(0, 1)
  var period = Period(1, :rain, offers[first], file_with([]).terms())
  period.counter(offers[1 - first], file_with([]).terms())
  expect total(file_with([period, asked(0, 20, :not_at_all)])) == 40
}

test "an offer is idle from where the allowed time would run out once it's settled" {
  contract = Terms { ..terms_for(1_000, 10, 1_440), has_clause: true }
  (from, to, counts, expected) = each<(Int, Int, Counts, Int?)>(
    (599, 700, :not_at_all, none),
    (600, 700, :not_at_all, 600),
    (800, 900, :by_half, 800),
    (550, 650, :by_half, none),
    (550, 651, :by_half, 650),
    (800, 900, :in_full, none),
    (900, 1_100, :by_half, 900),
    (1_000, 1_100, :by_half, none),
  )

  (file, offered) = (file_with([], contract: contract), asked(from, to, counts).offer.stretch)
  expect Stakes(file).first_idle_minute(offered) == expected
  expect Stakes(file).first_idle_minute(Stretch { ..offered, is_marked: true }) is none
  expect Stakes(file_with([])).first_idle_minute(offered) is none
}

test "offers that are settled together put off one another's idle minutes" {
  file = file_with([], contract: Terms { ..terms_for(1_000, 10, 1_440), has_clause: true })
  offered = [asked(620, 700, :by_half), asked(0, 30, :not_at_all), asked(610, 620, :by_half)].map(
    period => period.offer.stretch
  )
  expect offered.map(it => Stakes(file).first_idle_minute(it)) == [620, none, 610]

  // 580 minutes have counted by 610, so it takes 40 more by half to run out.
  expect Stakes(file).outlook(offered)
    == Outlook { charge: 350, first_idle_minutes: [650, none, none] }
}

// ## Drawn negotiations, against a count of one minute at a time

// The stay is twelve slots of five minutes, so that offers often overlap, touch and tie.
type Slot = Int where 0 <= it < 12
data DrawnOffer { side: Side, one: Slot, other: Slot, counts: Counts, is_marked: Bool }
type Ending = open | settled | withdrawn
data DrawnPeriod { earlier: List<DrawnOffer>, last: DrawnOffer, ending: Ending }

fn DrawnOffer.offer(self) -> Offer {
  var offer = offer_by(@side, min(@one, @other) * 5, max(@one, @other) * 5 + 5, @counts)
  offer.stretch.is_marked = @is_marked
  offer
}

fn DrawnPeriod.period(self) -> Period {
  answer = signed_for(@last.side.other())
  Period {
    number: 1,
    cause: :rain,
    raised_by: @earlier.first()?.side else @last.side,
    earlier: @earlier.map(drawn => drawn.offer()),
    offer: @last.offer(),
    outcome: match @ending {
      :open => :open
      :settled => :settled(answer)
      :withdrawn => :withdrawn(answer)
    },
  }
}

fn plain_charge(contract: Terms, offers: [DrawnOffer]) -> Usd {
  var half_minutes = 0
  for minute in 0..60 {
    var covering = offers.filter(it => min(it.one, it.other) <= minute / 5 <= max(it.one, it.other))
    if contract.has_clause and half_minutes * 30 >= contract.allowed.units * 36 {
      covering.retain(it => it.is_marked)
    } else if contract.excepted.any(it => it.span.has(minute)) {
      continue
    }

    if covering.any(it => it.counts is :not_at_all) { continue }
    half_minutes += if covering.any(it => it.counts is :by_half) { 1 } else { 2 }
  }

  exact = max(0, half_minutes * 30 - contract.allowed.units * 36) * contract.rate.units
  Usd.units(exact / 86_400 + if exact % 86_400 >= 43_200 { 1 } else { 0 })
}

test "each figure agrees with counting a minute at a time" (
  drawn: List<DrawnPeriod>,
  allowed: Slot,
  cents_a_day: u16,
  day_off: Slot?,
  has_clause: Bool,
) {
  var contract = terms_for(60, Hours.units(allowed * 5), Usd.units(Int(cents_a_day) + 10_000))
  contract.has_clause = has_clause
  if day_off is some(slot) {
    span = Span { from: slot * 5, to: min(60, slot * 5 + 15) }
    contract.excepted.push(Excepted { span, reason: :weekend })
  }

  file = file_with(drawn.map(it => it.period()), contract: contract)
  settled = drawn.filter(it => it.ending is :settled).map(it => it.last)
  charge = plain_charge(contract, settled)
  expect file.charge() == charge

  for dispute in drawn.filter(it => it.ending is :open) {
    var by_owner: Usd = 0, by_customer: Usd = 0
    for offer in dispute.earlier + [dispute.last] {
      saved = charge - plain_charge(contract, settled + [offer])
      if offer.side is :owner { by_owner = saved } else { by_customer = saved }
    }

    period = dispute.period()
    expect Stakes(file).offered_by(period, :owner) == by_owner
    expect Stakes(file).offered_by(period, :customer) == by_customer
    expect Stakes(file).worth(period) == max(by_owner, by_customer)
    expect Stakes(file).gap(period) == max(by_owner, by_customer) - min(by_owner, by_customer)
    expect Stakes(file).worth(period) <= total(file) <= charge
    if file.open_periods().size == 1 { expect total(file) == Stakes(file).worth(period) }
  }

  on_the_table = drawn.filter(it => it.ending is :open).map(it => it.last)
  expect Stakes(file).outlook(on_the_table.map(it => it.offer().stretch)).charge
    == plain_charge(contract, settled + on_the_table)
  if file.open_periods().is_empty() { expect total(file) == 0 }
}

test "accepting every offer on the table takes off no more than was at stake" (
  drawn: List<DrawnPeriod>,
) {
  contract = each(terms_for(60, 0, 1_440), Terms { ..terms_for(60, 0.25, 1_440), has_clause: true })
  file = file_with(drawn.map(it => it.period()), contract: contract)
  accepted = drawn.filter(it => it.ending is not :withdrawn).map(it => it.last)
  expect plain_charge(contract, accepted) >= file.charge() - total(file)
}
