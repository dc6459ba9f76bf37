// Figures as both sides read them. They don't follow the reader's locale, so that two people on the
// phone are looking at the same digits.
import zone
import ./terms { Usd }

pub fn dollars(amount: Usd) -> Text {
  require amount >= 0

  "${(amount.units / 100).with_commas()}.{(amount.units % 100).zero_pad(2)}"
}

expect dollars(0) == "$0.00" and dollars(1_234_567.05) == "$1,234,567.05"

// Contracts allow hours, so a long time isn't turned into days.
pub fn duration(seconds: Int) -> Text {
  parts: [(Int, Str)] = [(seconds / 3_600, "h"), (seconds / 60 % 60, "m"), (seconds % 60, "s")]
  shown = parts.filter(part => part.0 > 0).map(((count, unit)) => "{count}{unit}")
  if shown.is_empty() { "0h" } else { shown.join(" ") }
}

expect duration(0) == "0h" and duration(90) == "1m 30s" and duration(100 * 3_600 + 300) == "100h 5m"

// When someone did something, for the record.
pub fn timestamp(at: Moment) -> Text { zone.format("%-d %b %Y %H:%M UTC", at) }
