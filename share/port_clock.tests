pub fn wall_time(text: Str) -> LocalTime { zone.LocalTime.read(text) else panic("that's a time") }

fn in_athens(from: Str, to: Str) -> Span {
  PortClock("Europe/Athens").span(wall_time(from), wall_time(to))
}

test "a night when the clocks change has the minutes that really passed" {
  expect in_athens("2026-03-29T00:00", "2026-03-29T06:00").minutes() == 5 * 60
  expect in_athens("2026-10-25T00:00", "2026-10-25T06:00").minutes() == 7 * 60
}

test "a time that the clocks showed twice means the first" {
  expect in_athens("2026-10-25T00:00", "2026-10-25T03:30").minutes() == 210
}

test "times that can't be right are refused" {
  expect in_athens("2026-03-29T03:30", "2026-03-29T06:00") fails BadTime.skipped
  expect in_athens(
    "2026-05-01T08:00",
    each("2026-05-01T08:00", "2026-05-01T07:59"),
  ) fails BadTime.backward
  expect in_athens("0026-05-01T08:00", "2026-05-01T09:00") fails BadTime.out_of_range
  expect in_athens("2026-05-01T08:00", "9999-05-01T09:00") fails BadTime.out_of_range
  expect in_athens("2026-05-01T08:00:30", "2026-05-01T09:00") fails BadTime.has_seconds
  expect PortClock.find("Europe/Atlantis") is none
}

test "a span reads as it was entered" {
  athens = PortClock("Europe/Athens")
  expect athens.span_text(in_athens("2027-02-01T08:00", "2027-02-01T14:30"))
    == "Mon 1 Feb 08:00 – 14:30"
  expect athens.span_text(in_athens("2027-02-01T23:00", "2027-02-02T01:00"))
    == "Mon 1 Feb 23:00 – Tue 2 Feb 01:00"
}
