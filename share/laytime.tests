import ./terms { Terms }

pub fn stretch(from: Minute, to: Minute, counts: Counts) -> Stretch {
  Stretch { span: Span { from, to }, counts }
}

const sample_stay = Span { from: 100, to: 200 }

fn time_sheet(stay: Span, periods: [Stretch]) -> List<Stretch> {
  Terms { stay, zone: "UTC", allowed: 0, rate: 1 }.time_sheet(periods)
}

fn counted_seconds(stay: Span, periods: [Stretch]) -> Int {
  time_sheet(stay, periods).sum(piece => piece.seconds())
}

test "with no periods, the whole stay counts in full" {
  expect time_sheet(sample_stay, []) == [stretch(100, 200, :in_full)]
}

test "where periods overlap, the lowest rate applies" {
  periods = [stretch(140, 160, :not_at_all), stretch(120, 150, :by_half)]
  expect time_sheet(sample_stay, periods) == [
    stretch(100, 120, :in_full),
    stretch(120, 140, :by_half),
    stretch(140, 150, :not_at_all),
    stretch(150, 160, :not_at_all),
    stretch(160, 200, :in_full),
  ]
}

test "two halves don't make a nothing" {
  periods = [stretch(100, 200, :by_half), stretch(100, 200, :by_half)]
  expect counted_seconds(sample_stay, periods) == 50 * 60
}

test "half of one minute isn't rounded" {
  expect counted_seconds(sample_stay, [stretch(199, 200, :by_half)]) == 99 * 60 + 30
}

test "a period that counts in full doesn't undo a lower one" {
  periods = [stretch(100, 150, :not_at_all), stretch(100, 200, :in_full)]
  expect counted_seconds(sample_stay, periods) == 50 * 60
}
