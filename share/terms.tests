import ./laytime { Counts, Minute, stretch }

pub fn terms_for(minutes: Minute, allowed: AllowedHours, rate: DailyRate) -> Terms {
  Terms { stay: Span { from: 0, to: minutes }, zone: "UTC", allowed, rate }
}

test "the time over is charged at the daily rate, pro rata" {
  terms = terms_for(100 * 60, 72.50, 24_000)
  expect terms.charge([]) == 27_500
  expect terms.charge([stretch(0, 180, :by_half)]) == 26_000
}

test "nothing is charged for finishing on time or early" {
  terms = terms_for(each(60, 72 * 60), 72, 24_000)
  expect terms.charge([]) == 0 and terms.demurrage_starts([]) is none
}

test "half a cent goes up, and less goes down" {
  expect terms_for(1, 0, 7.20).charge([]) == 0.01
  expect terms_for(1, 0, 7.19).charge([]) == 0
}

test "the longest stay at the highest rate doesn't overflow" {
  expect terms_for(366 * 1_440, 0, 1_000_000).charge([]) == 366_000_000
}

test "demurrage starts where counting a minute at a time goes over" (
  drawn: List<(u8, u8, Counts)>,
  hundredths: u8,
) {
  terms = terms_for(300, Hours.units(hundredths), 1_000)
  periods = drawn.map(((from, extra, counts)) => stretch(from, Int(from) + extra + 1, counts))
  var counted = 0, first_over: Int? = none
  for minute in 0..300 {
    covering = periods.filter(period => period.span.from <= minute < period.span.to)
    counted += covering.map(period => period.counts.seconds).min() else 60
    if first_over is none and counted * 100 > Int(hundredths) * 3_600 { first_over = minute }
  }

  expect terms.demurrage_starts(periods) == first_over
}
