// The time in port, which the trade calls laytime, and the lowest rate that applies to each minute
// of it. terms.stet adds the minutes up.

// Minutes since 1970 began in UTC, up to the year 2100.
pub type Minute = Int where 0 <= it <= 68_374_080

// It includes the minute `from`, and not the minute `to`.
pub data Span { from: Minute, to: Minute } where from < to

pub fn Span.minutes(self) -> Int { @to - @from }
pub fn Span.has(self, minute: Int) -> Bool { @from <= minute < @to }
pub fn Span.contains(self, other: Span) -> Bool { @from <= other.from and other.to <= @to }

// How a minute counts. Totals are kept in seconds, so that half a minute is exact.
pub table Counts | seconds: Int | words: Str {
  in_full        | 60           | "in full"
  by_half        | 30           | "by half"
  not_at_all     | 0            | "not at all"
}

// A span of time, and how each of its minutes counts. An offer may be marked "also on demurrage",
// which only terms.stet looks at.
pub data Stretch { span: Span, counts: Counts, is_marked: Bool = false }

pub fn Stretch.seconds(self) -> Int { @span.minutes() * @counts.seconds }

pub fn Stretch.words(self) -> Text {
  if @is_marked { "{@counts.words}, also on demurrage" } else { Text(@counts.words) }
}

// The rule itself: how many seconds one minute counts for. The code below is proved against this,
// and shares nothing with it.
pub spec fn seconds_for(minute: Int, periods: [Stretch]) -> Int {
  if any p in periods {
    p.span.from <= minute < p.span.to and p.counts is :not_at_all
  } {
    return 0
  }

  if any p in periods { p.span.from <= minute < p.span.to and p.counts is :by_half } { return 30 }
  60
}

pub spec fn follows_rule(piece: Stretch, periods: [Stretch]) -> Bool {
  every minute in piece.span.from..piece.span.to {
    seconds_for(minute, periods) == piece.counts.seconds
  }
}

// The part of `rest` that comes before any period starts or ends.
pub fn first_piece(rest: Span, periods: [Stretch]) -> Stretch {
  claim result.span.from == rest.from and result.span.to <= rest.to
  claim follows_rule(result, periods)

  var to = rest.to
  for done, period in periods {
    invariant every p in periods[..done] {
      not (rest.from < p.span.from < to) and not (rest.from < p.span.to < to)
    }

    if rest.from < period.span.from < to { to = period.span.from }
    if rest.from < period.span.to < to { to = period.span.to }
  }

  Stretch { span: Span { from: rest.from, to }, counts: lowest_at(rest.from, periods) }
}

fn lowest_at(minute: Int, periods: [Stretch]) -> Counts {
  claim result.seconds == seconds_for(minute, periods)

  var lowest = Counts.in_full
  for period in periods {
    if period.span.has(minute) and period.counts.seconds < lowest.seconds { lowest = period.counts }
  }

  lowest
}
