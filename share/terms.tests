import ./calendar { date, usual_weekend, week_time }
import ./laytime { Counts, Minute, stretch }
import ./port_clock { wall_time }
import ./tally { Count, Tally }

pub fn terms_for(minutes: Minute, allowed: AllowedHours, rate: DailyRate) -> Terms {
  Terms { stay: Span { from: 0, to: minutes }, zone: "UTC", allowed, rate }
}

test "the time over is charged at the daily rate, pro rata" {
  terms = terms_for(100 * 60, 72.50, 24_000)
  expect terms.charge([]) == 27_500
  expect terms.charge([stretch(0, 180, :by_half)]) == 26_000
}

test "nothing is charged for finishing on time or early" {
  terms = terms_for(each(60, 72 * 60), 72, 24_000)
  expect terms.charge([]) == 0 and terms.demurrage_starts([]) is none
}

test "half a cent goes up, and less goes down" {
  expect terms_for(1, 0, 7.20).charge([]) == 0.01
  expect terms_for(1, 0, 7.19).charge([]) == 0
}

test "the longest stay at the highest rate doesn't overflow" {
  expect terms_for(366 * 1_440, 0, 1_000_000).charge([]) == 366_000_000
}

test "demurrage starts where counting a minute at a time goes over" (
  drawn: List<(u8, u8, Counts)>,
  hundredths: u8,
) {
  terms = terms_for(300, Hours.units(hundredths), 1_000)
  periods = drawn.map(((from, extra, counts)) => stretch(from, Int(from) + extra + 1, counts))
  var counted = 0, first_over: Int? = none
  for minute in 0..300 {
    covering = periods.filter(period => period.span.from <= minute < period.span.to)
    counted += covering.map(period => period.counts.seconds).min() else 60
    if first_over is none and counted * 100 > Int(hundredths) * 3_600 { first_over = minute }
  }

  expect terms.demurrage_starts(periods) == first_over
}

// ## Weekends, holidays and the clause

fn in_athens(from: Str, to: Str) -> Span {
  PortClock("Europe/Athens").span(wall_time("2026-{from}"), wall_time("2026-{to}"))
}

// 144 hours from a Wednesday, and 72 allowed, at $1,000 an hour.
fn volos() -> Terms {
  Terms {
    stay: in_athens("02-04T10:00", "02-10T10:00"),
    zone: "Europe/Athens",
    allowed: 72,
    rate: 24_000,
    weekend: usual_weekend(),
    has_clause: true,
  }
}

// The charge, and when it starts.
fn outcome(typed: Terms, periods: [Stretch] = []) -> (Usd, Text) {
  terms = Terms { ..typed, excepted: typed.find_excepted() }
  starts = terms.demurrage_starts(periods) else panic("something is charged")
  (terms.charge(periods), PortClock(terms.zone).format("%a %R", starts))
}

test "a weekend comes off after the allowed time has run out only without the clause" {
  expect outcome(volos()) == (72_000, "Sat 10:00")
  expect outcome(Terms { ..volos(), has_clause: false }) == (28_000, "Sat 10:00")
}

test "a holiday on a weekend comes off once, and one outside the stay not at all" {
  holidays = ["2026-02-06", "2026-02-08", "2026-03-25"].map(it => date(it))
  terms = Terms { ..volos(), holidays, has_clause: each(true, false) }
  expect outcome(terms) == (4_000, "Tue 06:00")
}

test "one minute decides whether the allowed time runs out before the weekend" {
  two_hours = Stretch { span: in_athens("02-05T08:00", "02-05T10:00"), counts: :not_at_all }
  expect outcome(volos(), [two_hours]) == (70_000, "Sat 12:00")
  longer = Stretch { ..two_hours, span: in_athens("02-05T08:00", "02-05T10:01") }
  expect outcome(volos(), [longer]) == (25_983.33, "Mon 08:01")

  expect outcome(Terms { ..volos(), allowed: 73.99 }) == (70_010, "Sat 11:59")
  expect outcome(Terms { ..volos(), allowed: 74.01 }) == (25_990, "Mon 08:00")
  expect outcome(Terms { ..volos(), allowed: 0 }) == (144_000, "Wed 10:00")
}

test "a period that's settled in full doesn't bring a weekend back, even if it's marked" {
  whole = Stretch { span: volos().stay, counts: :in_full, is_marked: each(false, true) }
  expect outcome(Terms { ..volos(), allowed: 80 }, [whole]) == (20_000, "Mon 14:00")
}

test "excepted time is as long as it really was when the clocks go back" {
  stay = in_athens("10-23T12:00", "10-27T12:00")
  terms = Terms { ..volos(), stay, allowed: 24, has_clause: false }
  expect outcome(terms).0 == 28_000
  short = Weekend { ..usual_weekend(), to: week_time(:sunday, 3, 30) }
  expect outcome(Terms { ..terms, weekend: short }).0 == 57_000
  expect outcome(Terms { ..terms, weekend: none, holidays: [date("2026-10-25")] }).0 == 48_000
}

type Hundredths = Int where 0 <= it <= 100
type InHour = Int where 0 <= it < 60

fn between(one: InHour, other: InHour) -> Span {
  Span { from: min(one, other), to: max(one, other) + 1 }
}

test "under any terms, the time sheet agrees with counting a minute at a time" (
  drawn: List<(InHour, InHour, Counts, Bool)>,
  days_off: List<(InHour, InHour)>,
  hundredths: Hundredths,
  has_clause: Bool,
) {
  excepted =
    days_off.map(((one, other)) => Excepted { span: between(one, other), reason: :holiday })
  terms = Terms { ..terms_for(60, Hours.units(hundredths), 1_000), has_clause, excepted }
  periods = drawn.map(((one, other, counts, is_marked)) => Stretch {
    span: between(one, other),
    counts,
    is_marked,
  })

  sheet = terms.time_sheet(periods)
  var counted = 0, first_over: Int? = none, run_out = 60
  for minute in 0..60 {
    has_run_out = has_clause and counted >= hundredths * 36
    if has_run_out { run_out = min(run_out, minute) }
    covering = periods.filter(it => it.span.has(minute) and (it.is_marked or not has_run_out))
    var seconds = covering.map(it => it.counts.seconds).min() else 60
    if not has_run_out and excepted.any(it => it.span.has(minute)) { seconds = 0 }
    expect sheet.filter(it => it.span.has(minute)).map(it => it.counts.seconds) == [seconds]
    counted += seconds
    if first_over is none and counted > hundredths * 36 { first_over = minute }
  }

  expect terms.counted_seconds(periods) == counted
  expect terms.demurrage_starts(periods) == first_over
  expected = Count { seconds: counted, clause_from: run_out }
  expect Tally(terms, periods).count() == expected
  if periods.first() is some(offered) {
    expect Tally(terms, periods[1..]).count_with(offered) == expected
  }

  expect terms.charge(periods.reversed()) == terms.charge(periods)
  for done in 0..periods.size {
    expect terms.charge(periods[..done + 1]) <= terms.charge(periods[..done])
  }
}
