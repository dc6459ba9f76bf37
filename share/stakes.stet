// What the open periods are worth. That's always a difference between two whole charges, and never
// hours times the rate, since a period saves nothing where a settled one already covers it, or once
// the charge is down to zero.
import ./claim_file { ClaimFile }
import ./laytime { Stretch }
import ./period { Period }
import ./sides { Side }
import ./terms { Usd }

// How far today's charge would fall if these were settled too.
pub fn saving(file: ClaimFile, offered: [Stretch]) -> Usd {
  claim 0 <= result <= file.charge()

  settled = file.settled()
  together = settled + offered

  // This is why the difference is never negative.
  proof terms.more_periods_cost_no_more(file.terms(), settled, together)
  file.terms().charge(settled) - file.terms().charge(together)
}

// The most that one open period could take off the charge, on either side's latest offer.
pub fn worth(file: ClaimFile, period: Period) -> Usd { saving(file, [largest_offer(file, period)]) }

// The same for all of them at once, with no minute taken off twice.
pub fn total(file: ClaimFile) -> Usd {
  saving(file, file.open_periods().map(period => largest_offer(file, period)))
}

// What one side's latest offer would take off. A side that hasn't made one has conceded nothing.
pub fn offered_by(file: ClaimFile, period: Period, side: Side) -> Usd {
  offer = period.latest_by(side) else return 0
  saving(file, [offer.stretch])
}

pub fn gap(file: ClaimFile, period: Period) -> Usd {
  (offered_by(file, period, :customer) - offered_by(file, period, :owner)).abs()
}

fn largest_offer(file: ClaimFile, period: Period) -> Stretch {
  latest = Side.all.filter_map(side => period.latest_by(side)?.stretch)
  latest.min_by(stretch => laytime.counted_seconds(file.terms().stay, file.settled() + [stretch]))
    else panic("a period always has an offer")
}
