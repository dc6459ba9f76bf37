// What the contract says about one port call, and the charge that follows from it.
import ./laytime { Span, Stretch }

pub type Usd = Decimal(2)

pub type DailyRate = Usd
  where 0.01 <= it <= 1_000_000, "Enter a rate from $0.01 to $1,000,000 a day."

pub type Hours = Decimal(2)
pub type AllowedHours = Hours where 0 <= it <= 8_784, "Enter from 0 to 8,784 hours."

pub const max_stay_days = 366
const seconds_per_day = 86_400

// `zone` is the port's time zone, such as Europe/Athens.
pub data Terms { stay: Span, zone: Text, allowed: AllowedHours, rate: DailyRate }

// A hundredth of an hour is 36 seconds.
pub fn Terms.allowed_seconds(self) -> Int { @allowed.units * 36 }

// The counted time beyond what's allowed, which the trade calls time on demurrage.
pub fn Terms.seconds_over(self, periods: [Stretch]) -> Int {
  max(0, laytime.counted_seconds(@stay, periods) - @allowed_seconds())
}

// The rule for the charge, which the claims about each figure are stated in. It shares nothing with
// the code below.
pub spec fn cents_owed(terms: Terms, periods: [Stretch]) -> Int {
  counted = laytime.seconds_between(terms.stay.from, terms.stay.to, periods)
  over = max(0, counted - terms.allowed.units * 3_600 / 100)
  (over * terms.rate.units + 43_200) / 86_400
}

// The demurrage if just these periods apply.
pub fn Terms.charge(self, periods: [Stretch]) -> Usd {
  // It's the daily rate for the time over, to the nearest cent.
  spec counted = laytime.seconds_between(@stay.from, @stay.to, periods)
  spec over = max(0, counted - @allowed.units * 3_600 / 100)
  claim -43_200 < result.units * 86_400 - over * @rate.units <= 43_200
  claim result.units == cents_owed(self, periods)

  // The shipowner never owes the customer.
  claim result >= 0

  Usd.units((@seconds_over(periods) * @rate.units + seconds_per_day / 2) / seconds_per_day)
}

// Agreeing to more periods never costs the customer anything.
pub proof fn more_periods_cost_no_more(terms: Terms, fewer: [Stretch], more: [Stretch]) {
  require every period in fewer { more.has(period) }
  claim terms.charge(more) <= terms.charge(fewer)

  laytime.more_periods_count_no_more(terms.stay.from, terms.stay.to, fewer, more)
}

// The first minute that's charged for, even in part.
pub fn Terms.demurrage_starts(self, periods: [Stretch]) -> Int? {
  var seconds_left = @allowed_seconds()
  for piece in laytime.time_sheet(@stay, periods) {
    if piece.seconds() > seconds_left {
      return piece.span.from + seconds_left / piece.counts.seconds
    }

    seconds_left -= piece.seconds()
  }

  none
}
