import ./port_clock { Change, minute_of, wall_time }

pub fn date(text: Str) -> time.Date { time.Date.parse(text) else panic("that's a date") }

pub fn week_time(day: Weekday, hour: Int, minute: Int = 0) -> WeekTime {
  WeekTime { day, at: time.TimeOfDay.of(hour, minute, 0) else panic("that's a time") }
}

pub fn usual_weekend() -> Weekend {
  Weekend { from: week_time(:saturday, 12), to: week_time(:monday, 8) }
}

fn in_athens(from: Str, to: Str, weekend: Weekend?, holidays: [time.Date] = []) -> List<Text> {
  clock = PortClock("Europe/Athens")
  stay = clock.span(wall_time(from), wall_time(to))
  excepted_time(clock, stay, weekend, holidays)
    .map(it => "{it.reason.title}, {it.span.minutes()}m: {clock.span_text(it.span)}")
}

test "weekends and holidays are cut to the stay, and a repeated or distant holiday does nothing" {
  holidays =
    ["2026-02-08", "0000-01-01", "2026-02-09", "2026-02-08", "9999-12-31"].map(it => date(it))
  expect in_athens("2026-02-08T06:00", "2026-02-14T13:00", usual_weekend(), holidays) == [
    "Weekend, 1560m: Sun 8 Feb 06:00 – Mon 9 Feb 08:00",
    "Weekend, 60m: Sat 14 Feb 12:00 – 13:00",
    "Holiday, 2520m: Sun 8 Feb 06:00 – Tue 10 Feb 00:00",
  ]
  expect in_athens("2026-02-09T08:00", "2026-02-14T12:00", usual_weekend()).is_empty()
}

test "a weekend that ends in an hour that the clocks repeat or skip follows what they show" {
  short = Weekend { ..usual_weekend(), to: week_time(:sunday, 3, 30) }
  expect in_athens("2026-10-23T12:00", "2026-10-27T12:00", short) == [
    "Weekend, 930m: Sat 24 Oct 12:00 – Sun 25 Oct 03:30 (UTC+3)",
    "Weekend, 30m: Sun 25 Oct 03:00 (UTC+2) – 03:30 (UTC+2)",
  ]
  expect in_athens("2026-03-27T12:00", "2026-03-31T12:00", short)
    == ["Weekend, 900m: Sat 28 Mar 12:00 – Sun 29 Mar 04:00"]
}

// ## Drawn calendars, against reading the clock at each minute

type Quarter = Int where 0 <= it < 7 * 24 * 4
type DayNearby = Int where -2 <= it <= 2

fn time_at(quarter: Int) -> WeekTime {
  week_time(Weekday.all[quarter / 96], quarter / 4 % 24, quarter % 4 * 15)
}

// Compares the two days on either side of a change of the clocks.
fn expect_as_the_clock_shows(
  zone: Str,
  change: Int,
  start: Quarter,
  end: Quarter,
  days: [DayNearby],
) {
  (clock, stay) = (PortClock(zone), Span { from: change - 2_887, to: change + 2_887 })
  holidays = days.filter_map(day => clock.local(change).date.plus_days(day))
  weekend = if start == end {
    none
  } else {
    some(Weekend { from: time_at(start), to: time_at(end) })
  }

  found = excepted_time(clock, stay, weekend, holidays)
  expect found.all(it => stay.contains(it.span))

  for minute in stay.from..stay.to {
    LocalTime { date: day, time: shown } = clock.local(minute)
    quarter = (day.weekday() - 1) * 96 + shown.hour * 4 + shown.minute / 15
    var reasons = List<DayOff>()
    if (quarter - start).floor_mod(672) < (end - start).floor_mod(672) { reasons.push(:weekend) }
    if holidays.has(day) { reasons.push(:holiday) }
    expect found.filter(it => it.span.has(minute)).map(it => it.reason) == reasons
  }
}

test "a minute is excepted just when the clock shows a weekend or a holiday" (
  change: Change,
  start: Quarter,
  end: Quarter,
  days: List<DayNearby>,
) {
  set_time_limit(120s)
  expect_as_the_clock_shows(change.zone, change.minute(), start, end, days)
}

// In St John's the clocks once went back from 00:01 to the day before. Samoa skipped a whole
// Friday, and Santiago skips its midnight.
test "so it is where the clocks jump over a weekend's edge or a midnight" {
  set_time_limit(120s)
  (zone, at) = each(
    ("America/St_Johns", "2010-11-07T02:31:00Z"),
    ("Pacific/Apia", "2011-12-30T10:00:00Z"),
    ("America/Santiago", "2026-09-06T04:00:00Z"),
    ("America/Santiago", "2026-04-05T03:00:00Z"),
  )

  // Those are Friday 12:00, Saturday 23:30 and Sunday 00:30.
  (start, end) = each((432, 574), (574, 578), (578, 432))
  change = minute_of(time.parse(at) else panic("that's a moment"))
  expect_as_the_clock_shows(zone, change, start, end, [each<DayNearby>(-1, 0)])
}
