import ../../share/port_clock { wall_time }

fn labels(from: Str, to: Str, zone_name: Str = "Asia/Kolkata") -> List<Text> {
  clock = PortClock(zone_name)
  stay = clock.span(wall_time(from), wall_time(to))
  ticks(stay, clock).map(tick => tick.label)
}

test "the ticks follow the port's clock, for a stay of any length" {
  expect labels("2027-02-01T06:10", "2027-02-01T06:11") == []
  expect labels("2027-02-01T22:10", "2027-02-02T00:30") == ["Mon 23:00", "Tue 00:00"]
  expect labels("2027-02-01T06:00", "2027-02-03T06:00") == ["Tue 2 Feb", "Wed 3 Feb"]
  expect labels("2027-02-01T06:00", "2028-02-01T06:00").size == 8
}

test "an hour that happened twice says which it is, and a day doesn't" {
  expect labels("2026-10-25T02:00", "2026-10-25T04:30", "Europe/Athens")
    == ["Sun 02:00", "03:00 (UTC+3)", "03:00 (UTC+2)", "Sun 04:00"]
  expect labels("2026-10-31T12:00", "2026-11-02T12:00", "America/Havana")
    == ["Sun 1 Nov", "Mon 2 Nov"]
}

test "a drag snaps to quarter hours, and stops at the ends of the stay" {
  stay = Span { from: 10, to: 110 }
  expect [-3.0, 0.49, 7.0].map(fraction => minute_at(stay, fraction)) == [10, 60, 110]
}
