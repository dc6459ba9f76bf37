import time

pub fn wall_time(text: Str, which: Occurrence? = none) -> PortTime {
  PortTime { at: zone.LocalTime.read(text) else panic("that's a time"), which }
}

// Each place's clocks went back at that moment. They do so by half an hour on Lord Howe Island, and
// over midnight in Havana and Santiago.
pub table Change | zone: Str             | at: Str {
  athens         | "Europe/Athens"       | "2026-10-25T01:00:00Z"
  london         | "Europe/London"       | "2026-10-25T01:00:00Z"
  st_johns       | "America/St_Johns"    | "2026-11-01T04:30:00Z"
  havana         | "America/Havana"      | "2026-11-01T05:00:00Z"
  santiago       | "America/Santiago"    | "2026-04-05T03:00:00Z"
  lord_howe      | "Australia/Lord_Howe" | "2026-04-04T15:00:00Z"
}

pub fn Change.minute(self) -> Int { minute_of(time.parse(@at) else panic("that's a moment")) }

test "no two minutes around a change of the clocks are written alike" {
  change = Change.all[each(0..Change.all.size)]
  (clock, minutes) = (PortClock(change.zone), List.filled_by(240, i => change.minute() - 120 + i))
  expect Set.of(minutes.map(minute => clock.text(minute))).size == 240
  expect Set.of(minutes.map(minute => clock.full_text(minute))).size == 240
  expect Set.of(minutes.map(to => clock.span_text(Span { from: minutes[0] - 1, to }))).size == 240
}

test "a time that happened twice is written with its offset, and its neighbors aren't" {
  (change, back, expected) = each<(Change, Int, List<Text>)>(
    (:athens, 60, ["02:59", "03:00 (UTC+3)", "03:00 (UTC+2)", "04:00"]),
    (:london, 60, ["00:59", "01:00 (UTC+1)", "01:00 (UTC+0)", "02:00"]),
    (:st_johns, 60, ["00:59", "01:00 (UTC-2:30)", "01:00 (UTC-3:30)", "02:00"]),
    (:lord_howe, 30, ["01:29", "01:30 (UTC+11)", "01:30 (UTC+10:30)", "02:00"]),
  )

  clock = PortClock(change.zone)
  expect [-back - 1, -back, 0, back].map(it => clock.format("%R", change.minute() + it)) == expected
}

fn in_athens(from: Str, to: Str) -> Span {
  PortClock("Europe/Athens").span(wall_time(from), wall_time(to))
}

test "a night when the clocks change has the minutes that really passed" {
  expect in_athens("2026-03-29T00:00", "2026-03-29T06:00").minutes() == 5 * 60
  expect in_athens("2026-10-25T00:00", "2026-10-25T06:00").minutes() == 7 * 60
}

test "a time that the clocks showed twice means the one that's chosen, and no other time needs that" {
  expect in_athens("2026-10-25T00:00", "2026-10-25T03:30") fails BadTime.unanswered
  expect in_athens("2026-10-25T03:30", "2026-10-25T06:00") fails BadTime.unanswered

  (which, minutes) = each((Occurrence.first, 210), (Occurrence.second, 270))
  (midnight, twice) = (wall_time("2026-10-25T00:00", which), wall_time("2026-10-25T03:30", which))
  expect PortClock("Europe/Athens").span(midnight, twice).minutes() == minutes
}

test "times that can't be right are refused" {
  expect in_athens("2026-03-29T03:30", "2026-03-29T06:00") fails BadTime.skipped
  expect in_athens(
    "2026-05-01T08:00",
    each("2026-05-01T08:00", "2026-05-01T07:59"),
  ) fails BadTime.backward
  expect in_athens("0026-05-01T08:00", "2026-05-01T09:00") fails BadTime.out_of_range
  expect in_athens("2026-05-01T08:00", "9999-05-01T09:00") fails BadTime.out_of_range
  expect in_athens("2026-05-01T08:00:30", "2026-05-01T09:00") fails BadTime.has_seconds
  expect PortClock.find("Europe/Atlantis") is none
}

test "a span reads as it was entered" {
  athens = PortClock("Europe/Athens")
  expect athens.span_text(in_athens("2027-02-01T08:00", "2027-02-01T14:30"))
    == "Mon 1 Feb 08:00 – 14:30"
  expect athens.span_text(in_athens("2027-02-01T23:00", "2027-02-02T01:00"))
    == "Mon 1 Feb 23:00 – Tue 2 Feb 01:00"
}
