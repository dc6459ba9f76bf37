// Counts the time in port, which the trade calls laytime. Every minute is counted exactly once, at
// the lowest rate that applies to it.

// Minutes since 1970 began in UTC, up to the year 2100.
pub type Minute = Int where 0 <= it <= 68_374_080

// It includes the minute `from`, and not the minute `to`.
pub data Span { from: Minute, to: Minute } where from < to

pub fn Span.minutes(self) -> Int { @to - @from }
pub fn Span.has(self, minute: Int) -> Bool { @from <= minute < @to }
pub fn Span.contains(self, other: Span) -> Bool { @from <= other.from and other.to <= @to }

// How a minute counts. Totals are kept in seconds, so that half a minute is exact.
pub table Counts | seconds: Int | words: Str {
  in_full        | 60           | "in full"
  by_half        | 30           | "by half"
  not_at_all     | 0            | "not at all"
}

// A span of time, and how each of its minutes counts. An offer may be marked "also on demurrage",
// which only terms.stet looks at.
pub data Stretch { span: Span, counts: Counts, is_marked: Bool = false }

pub fn Stretch.seconds(self) -> Int { @span.minutes() * @counts.seconds }

pub fn Stretch.words(self) -> Text {
  if @is_marked { "{@counts.words}, also on demurrage" } else { Text(@counts.words) }
}

// The rule itself: how many seconds one minute counts for. The code below is proved against this,
// and shares nothing with it.
pub spec fn seconds_for(minute: Int, periods: [Stretch]) -> Int {
  if any p in periods {
    p.span.from <= minute < p.span.to and p.counts is :not_at_all
  } {
    return 0
  }

  if any p in periods { p.span.from <= minute < p.span.to and p.counts is :by_half } { return 30 }
  60
}

// The rule, added up a minute at a time.
pub spec fn seconds_between(from: Int, to: Int, periods: [Stretch]) -> Int {
  decreases max(0, to - from)

  if to <= from {
    0
  } else {
    seconds_between(from, to - 1, periods) + seconds_for(to - 1, periods)
  }
}

// Cuts the stay wherever a period starts or ends, and says how each piece counts.
pub fn time_sheet(stay: Span, periods: [Stretch]) -> List<Stretch> {
  // The pieces run from the first minute to the last, with no gap and no overlap.
  claim result.size > 0 and result[0].span.from == stay.from
  claim result[result.size - 1].span.to == stay.to
  claim every i in 1..result.size { result[i - 1].span.to == result[i].span.from }

  claim every piece in result { follows_rule(piece, periods) }
  claim result.sum(piece => piece.seconds()) == seconds_between(stay.from, stay.to, periods)

  var pieces = List<Stretch>(), from = stay.from
  while from < stay.to {
    invariant if pieces.is_empty() {
      from == stay.from
    } else {
      pieces[0].span.from == stay.from and pieces[pieces.size - 1].span.to == from
    }

    // The pieces so far add up to what the rule gives for the minutes that they cover.
    invariant pieces.sum(piece => piece.seconds()) == seconds_between(stay.from, from, periods)

    next = first_piece(Span { from, to: stay.to }, periods)
    proof piece_adds_up(stay.from, from, next.span.to, next.counts, periods)
    from = next.span.to
    pieces.push(next)
  }

  pieces
}

pub spec fn follows_rule(piece: Stretch, periods: [Stretch]) -> Bool {
  every minute in piece.span.from..piece.span.to {
    seconds_for(minute, periods) == piece.counts.seconds
  }
}

// The part of `rest` that comes before any period starts or ends.
fn first_piece(rest: Span, periods: [Stretch]) -> Stretch {
  claim result.span.from == rest.from and result.span.to <= rest.to
  claim follows_rule(result, periods)

  var to = rest.to
  for done, period in periods {
    invariant every p in periods[..done] {
      not (rest.from < p.span.from < to) and not (rest.from < p.span.to < to)
    }

    if rest.from < period.span.from < to { to = period.span.from }
    if rest.from < period.span.to < to { to = period.span.to }
  }

  Stretch { span: Span { from: rest.from, to }, counts: lowest_at(rest.from, periods) }
}

fn lowest_at(minute: Int, periods: [Stretch]) -> Counts {
  claim result.seconds == seconds_for(minute, periods)

  var lowest = Counts.in_full
  for period in periods {
    if period.span.has(minute) and period.counts.seconds < lowest.seconds { lowest = period.counts }
  }

  lowest
}

proof fn piece_adds_up(start: Int, from: Int, to: Int, counts: Counts, periods: [Stretch]) {
  require start <= from <= to
  require every minute in from..to { seconds_for(minute, periods) == counts.seconds }
  claim seconds_between(start, to, periods)
    == seconds_between(start, from, periods) + (to - from) * counts.seconds
  decreases to - from

  if from < to { piece_adds_up(start, from, to - 1, counts, periods) }
}
