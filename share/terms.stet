// What the contract says about one port call, and the charge that follows from it.
part counting_rules

import ./calendar { DayOff, Excepted, Holidays, Weekend }
import ./laytime { Counts, Span, Stretch }
import ./port_clock { PortClock }

pub type Usd = Decimal(2)

pub type DailyRate = Usd
  where 0.01 <= it <= 1_000_000, "Enter a rate from $0.01 to $1,000,000 a day."

pub type Hours = Decimal(2)
pub type AllowedHours = Hours where 0 <= it <= 8_784, "Enter from 0 to 8,784 hours."

pub const max_stay_days = 366
const seconds_per_day = 86_400

pub const clause_title = "Once on demurrage, always on demurrage"

// `zone` is the port's time zone, such as Europe/Athens, and `has_clause` is about the clause
// above. `excepted` is where the weekend and the holidays fall in the stay. It's saved, so that a
// release with other rules for the zone can't change a charge that has been signed.
pub data Terms {
  stay: Span,
  zone: Text,
  allowed: AllowedHours,
  rate: DailyRate,
  weekend: Weekend? = none,
  holidays: Holidays = [],
  has_clause: Bool = false,
  excepted: List<Excepted> = [],
}

// What `excepted` has to be, whenever terms are entered or corrected.
pub fn Terms.find_excepted(self) -> List<Excepted> {
  calendar.excepted_time(PortClock(@zone), @stay, @weekend, @holidays)
}

// What covers a piece of the time sheet.
pub fn Terms.days_off_over(self, piece: Span) -> List<DayOff> {
  @excepted.filter(it => it.span.contains(piece)).map(it => it.reason)
}

pub fn Terms.has_days_off(self) -> Bool { @weekend is not none or not @holidays.is_empty() }

// A hundredth of an hour is 36 seconds.
pub fn Terms.allowed_seconds(self) -> Int { @allowed.units * 36 }

// A span in which nothing starts or ends. It counts as `usual` until the clause applies, if it ever
// does, and as `marked` from then on.
pub data Piece { span: Span, usual: Counts, marked: Counts }

// Cuts the stay wherever a period or excepted time starts or ends.
pub fn Terms.pieces(self, periods: [Stretch]) -> List<Piece> {
  claim are_pieces_of(self, result, periods)

  all = @excepted.map(it => Stretch { span: it.span, counts: :not_at_all }) + periods
  marked_periods = periods.filter(period => period.is_marked)
  var pieces = List<Piece>(), from = @stay.from
  while from < @stay.to {
    invariant if pieces.is_empty() {
      from == @stay.from
    } else {
      pieces[0].span.from == @stay.from and pieces[pieces.size - 1].span.to == from
    }

    invariant every i in 1..pieces.size { pieces[i - 1].span.to == pieces[i].span.from }
    invariant every it in pieces {
      @stay.contains(it.span)
        and counts_as(self, it.span.from, it.span.to, it.usual, it.marked, periods)
    }

    usual = laytime.first_piece(Span { from, to: @stay.to }, all)
    marked = laytime.first_piece(usual.span, marked_periods)
    pieces.push(Piece { span: marked.span, usual: usual.counts, marked: marked.counts })
    from = marked.span.to
  }

  pieces
}

// How many of the next minutes come before the clause applies, if they would count as `usual`.
pub fn Terms.minutes_as_usual(self, counted: Int, minutes: Int, usual: Counts) -> Int {
  claim if minutes >= 0 { splits_at(self, counted, minutes, usual, result) }

  if not @has_clause { return minutes }
  seconds_left = @allowed_seconds() - counted
  if seconds_left <= 0 { return 0 }
  if usual is :not_at_all { minutes } else { min(minutes, seconds_left.ceil_div(usual.seconds)) }
}

// How each piece of the stay really counts, if just these periods apply.
pub fn Terms.time_sheet(self, periods: [Stretch]) -> List<Stretch> {
  // The pieces run from the first minute to the last, with no gap and no overlap.
  claim result.size > 0 and result[0].span.from == @stay.from
  claim result[result.size - 1].span.to == @stay.to
  claim every i in 1..result.size { result[i - 1].span.to == result[i].span.from }

  claim every piece in result { follows_terms(self, piece, periods) }
  claim result.sum(piece => piece.seconds()) == counted_before(self, @stay.to, periods)

  pieces = @pieces(periods)
  var sheet = List<Stretch>(), counted = 0
  for done, Piece { span: Span { from, to }, usual, marked } in pieces {
    spec reached = if done == 0 { @stay.from } else { pieces[done - 1].span.to }

    invariant sheet.is_empty() == (done == 0)
    invariant done == 0
      or (sheet[0].span.from == @stay.from and sheet[sheet.size - 1].span.to == reached)
    invariant every i in 1..sheet.size { sheet[i - 1].span.to == sheet[i].span.from }
    invariant every piece in sheet { follows_terms(self, piece, periods) }
    invariant counted == counted_before(self, reached, periods)
    invariant counted == sheet.sum(piece => piece.seconds())

    cut = from + @minutes_as_usual(counted, to - from, usual)
    proof piece_adds_up(self, from, cut, to, usual, marked, periods)
    if from < cut {
      sheet.push(Stretch { span: Span { from, to: cut }, counts: usual })
    }

    if cut < to {
      sheet.push(Stretch { span: Span { from: cut, to }, counts: marked })
    }

    counted += (cut - from) * usual.seconds + (to - cut) * marked.seconds
  }

  sheet
}

pub fn Terms.counted_seconds(self, periods: [Stretch]) -> Int {
  claim result == counted_before(self, @stay.to, periods)

  @time_sheet(periods).sum(piece => piece.seconds())
}

// The counted time beyond what's allowed, which the trade calls time on demurrage.
pub fn Terms.seconds_over(self, periods: [Stretch]) -> Int {
  max(0, @counted_seconds(periods) - @allowed_seconds())
}

// The demurrage if just these periods apply.
pub fn Terms.charge(self, periods: [Stretch]) -> Usd {
  // It's the daily rate for the time over, to the nearest cent.
  spec counted = counted_before(self, @stay.to, periods)
  spec over = max(0, counted - @allowed.units * 3_600 / 100)
  claim -43_200 < result.units * 86_400 - over * @rate.units <= 43_200
  claim result.units == cents_owed(self, periods)

  // The shipowner never owes the customer.
  claim result >= 0

  @charge_for(@counted_seconds(periods))
}

pub fn Terms.charge_for(self, counted: Int) -> Usd {
  claim result.units == cents_for(self, counted)

  over = max(0, counted - @allowed_seconds())
  Usd.units((over * @rate.units + seconds_per_day / 2) / seconds_per_day)
}

// The first minute that's charged for, even in part.
pub fn Terms.demurrage_starts(self, periods: [Stretch]) -> Int? {
  var seconds_left = @allowed_seconds()
  for piece in @time_sheet(periods) {
    if piece.seconds() > seconds_left {
      return piece.span.from + seconds_left / piece.counts.seconds
    }

    seconds_left -= piece.seconds()
  }

  none
}
