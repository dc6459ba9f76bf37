// What the open periods are worth. That's always a difference between two whole charges, and never
// hours times the rate, since a period saves nothing where a settled one already covers it, or once
// the charge is down to zero.
import ./claim_file { ClaimFile, settled_in }
import ./laytime { Stretch }
import ./period { Period, last_offer }
import ./sides { Side }
import ./tally { Count, Tally }
import ./terms { Usd, cents_owed }

// A claim with its settled periods counted, so that each offer is quick to price. A screen makes
// one, and passes it to all of its parts.
pub type Stakes { pub readonly file: ClaimFile, pub readonly charge: Usd, tally: Tally }
  claim identical(@tally.contract, @file.call.entry.particulars.terms)
  claim @tally.settled == settled_in(@file.periods)
  claim @charge.units == cents_owed(@tally.contract, @tally.settled)

pub fn Stakes.new(file: ClaimFile) -> Stakes {
  claim identical(result.file, file) and result.charge == file.charge()

  tally = Tally(file.terms(), file.settled())
  Stakes { file, charge: file.terms().charge_for(tally.count().seconds), tally }
}

// How far today's charge would fall if this were settled too.
pub fn Stakes.saving(self, offered: Stretch) -> Usd {
  claim result.units == cents_saved(@file, [offered])
  claim 0 <= result <= @charge

  // This is why the difference is never negative.
  proof terms.more_periods_owe_no_more(@tally.contract, @tally.settled, @tally.settled + [offered])
  @charge - @tally.contract.charge_for(@tally.count_with(offered).seconds)
}

// The same, for several at once.
fn Stakes.saving_together(self, offered: [Stretch]) -> Usd {
  claim result.units == cents_saved(@file, offered)
  claim 0 <= result <= @charge

  together = @tally.settled + offered
  proof terms.more_periods_owe_no_more(@tally.contract, @tally.settled, together)
  @charge - @tally.contract.charge(together)
}

// The most that one open period could take off the charge, on either side's latest offer.
pub fn Stakes.worth(self, period: Period) -> Usd {
  claim result.units
    == max(cents_offered(@file, period, :owner), cents_offered(@file, period, :customer))

  max(@offered_by(period, :owner), @offered_by(period, :customer))
}

// What all the open periods would take off together, with no minute taken off twice. That's with
// each at its larger offer, or with each as it's on the table if that comes to more, as it can
// where the larger offers overlap.
pub fn total(file: ClaimFile) -> Usd {
  spec disputes = file.periods.filter(p => p.outcome is :open)
  spec if_larger = cents_saved(file, disputes.map(p => larger_of_two(file, p)))
  spec if_accepted = cents_saved(file, disputes.map(p => p.offer.stretch))
  claim result.units == max(if_larger, if_accepted)

  // It's never less than any one dispute is worth.
  claim every p in disputes {
    every side: Side { cents_offered(file, p, side) <= result.units }
  }

  (stakes, open) = (Stakes(file), file.open_periods())
  largest = open.map(period => stakes.largest_offer(period))
  on_the_table = open.map(period => period.offer.stretch)
  prove every p in disputes {
    every side: Side { cents_offered(file, p, side) <= cents_saved(file, largest) }
  } by {
    larger_offer_covers_both(file, p, largest)
  }

  max(stakes.saving_together(largest), stakes.saving_together(on_the_table))
}

// What one side's latest offer would take off. A side that hasn't made one has conceded nothing.
pub fn Stakes.offered_by(self, period: Period, side: Side) -> Usd {
  claim result.units == cents_offered(@file, period, side)

  offer = period.latest_by(side) else return 0
  @saving(offer.stretch)
}

pub fn Stakes.gap(self, period: Period) -> Usd {
  spec owners = cents_offered(@file, period, :owner)
  spec customers = cents_offered(@file, period, :customer)
  claim result.units == max(owners, customers) - min(owners, customers)

  (@offered_by(period, :customer) - @offered_by(period, :owner)).abs()
}

// The first minute of an offer that would take nothing off for want of the mark, once it's settled.
pub fn Stakes.first_idle_minute(self, offered: Stretch) -> Int? {
  claim is_first_idle(@file, [offered], offered, result)

  @first_idle_in(offered, @tally.count_with(offered))
}

// What several offers would leave once they're all settled. `first_idle_minutes` has an item for
// each, in the same order.
pub data Outlook { charge: Usd, first_idle_minutes: List<Int?> }

pub fn Stakes.outlook(self, offered: [Stretch]) -> Outlook {
  claim result.charge.units == @charge.units - cents_saved(@file, offered)
  claim result.first_idle_minutes.size == offered.size
  claim every i, it in offered {
    is_first_idle(@file, offered, it, result.first_idle_minutes[i])
  }

  count = Tally(@tally.contract, @tally.settled + offered).count()
  Outlook {
    charge: @tally.contract.charge_for(count.seconds),
    first_idle_minutes: offered.map(it => @first_idle_in(it, count)),
  }
}

// One that counts in full has none, since no other period could make it take anything off.
fn Stakes.first_idle_in(self, offered: Stretch, count: Count) -> Int? {
  if offered.is_marked or offered.counts is :in_full { return none }
  first = max(offered.span.from, count.clause_from)
  if first < min(offered.span.to, @file.terms().stay.to) { first } else { none }
}

fn Stakes.largest_offer(self, period: Period) -> Stretch {
  claim result == larger_of_two(@file, period)

  // The first wins a tie, so that turning a request down doesn't look like its being dropped.
  latest = [Side.customer, Side.owner].filter_map(side => period.latest_by(side)?.stretch)
  latest.min_by(stretch => @tally.count_with(stretch).seconds)
    else panic("a period always has an offer")
}

// ## The rules that the figures are proved against, which share nothing with the code above

pub spec fn cents_saved(file: ClaimFile, offered: [Stretch]) -> Int {
  (contract, settled) = (file.call.entry.particulars.terms, settled_in(file.periods))
  cents_owed(contract, settled) - cents_owed(contract, settled + offered)
}

pub spec fn cents_offered(file: ClaimFile, period: Period, side: Side) -> Int {
  if last_offer(period, side) is some(offer) { cents_saved(file, [offer.stretch]) } else { 0 }
}

// Of the two sides' last offers, the one that leaves less time counted, or the customer's on a tie.
pub spec fn larger_of_two(file: ClaimFile, period: Period) -> Stretch {
  owners = last_offer(period, :owner)?.stretch else return period.offer.stretch
  customers = last_offer(period, :customer)?.stretch else return period.offer.stretch
  if seconds_with(file, owners) < seconds_with(file, customers) { owners } else { customers }
}

// `added` is all that would be settled, including the offer itself.
spec fn is_first_idle(file: ClaimFile, added: [Stretch], offered: Stretch, found: Int?) -> Bool {
  (if found is some(first) { is_idle(file, added, offered, first) }) and every minute: Int {
    if is_idle(file, added, offered, minute) { found is some(first) and first <= minute }
  }
}

spec fn is_idle(file: ClaimFile, added: [Stretch], offered: Stretch, minute: Int) -> Bool {
  contract = file.call.entry.particulars.terms
  counted = terms.counted_before(contract, minute, settled_in(file.periods) + added)
  not offered.is_marked
    and offered.counts is not :in_full
    and offered.span.from <= minute < offered.span.to
    and contract.stay.from <= minute < contract.stay.to
    and terms.clause_applies(contract, counted)
}

spec fn seconds_with(file: ClaimFile, offered: Stretch) -> Int {
  contract = file.call.entry.particulars.terms
  terms.counted_before(contract, contract.stay.to, settled_in(file.periods) + [offered])
}

proof fn larger_offer_covers_both(file: ClaimFile, period: Period, offered: [Stretch]) {
  require offered.has(larger_of_two(file, period))
  claim every side: Side {
    cents_offered(file, period, side) <= cents_saved(file, offered)
  }

  (contract, settled) = (file.call.entry.particulars.terms, settled_in(file.periods))
  alone = settled + [larger_of_two(file, period)]
  terms.more_periods_owe_no_more(contract, alone, settled + offered)
  prove every side: Side {
    cents_offered(file, period, side) <= cents_saved(file, [larger_of_two(file, period)])
  } by {
    if last_offer(period, side) is some(offer) {
      terms.less_time_costs_no_more(
        contract,
        seconds_with(file, larger_of_two(file, period)),
        seconds_with(file, offer.stretch),
      )
    } else {
      terms.more_periods_owe_no_more(contract, settled, alone)
    }
  }
}
