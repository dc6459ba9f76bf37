// Figures as both sides read them. They don't follow the reader's locale, so that two people on the
// phone are looking at the same digits.
import time
import zone
import ./calendar { WeekTime, Weekend }
import ./terms { Usd }

pub const terms_changed = "The terms have changed since you saw them. Check the times and the new figure, and send it again."

pub fn dollars(amount: Usd) -> Text {
  require amount >= 0

  "${(amount.units / 100).with_commas()}.{(amount.units % 100).zero_pad(2)}"
}

expect dollars(0) == "$0.00" and dollars(1_234_567.05) == "$1,234,567.05"

// Contracts allow hours, so a long time isn't turned into days.
pub fn duration(seconds: Int) -> Text {
  parts: [(Int, Str)] = [(seconds / 3_600, "h"), (seconds / 60 % 60, "m"), (seconds % 60, "s")]
  shown = parts.filter(part => part.0 > 0).map(((count, unit)) => "{count}{unit}")
  if shown.is_empty() { "0h" } else { shown.join(" ") }
}

expect duration(0) == "0h" and duration(90) == "1m 30s" and duration(100 * 3_600 + 300) == "100h 5m"

// When someone did something, for the record.
pub fn timestamp(at: Moment) -> Text { zone.format("%-d %b %Y %H:%M UTC", at) }

pub fn weekend_text(weekend: Weekend?) -> Text {
  Weekend { from, to } = weekend else return "none"
  "{week_time_text(from)} – {week_time_text(to)}"
}

fn week_time_text(shown: WeekTime) -> Text {
  "{shown.day.title} {shown.at.hour.zero_pad(2)}:{shown.at.minute.zero_pad(2)}"
}

pub fn holidays_text(dates: [time.Date]) -> Text {
  if dates.is_empty() { return "none" }
  dates.map(date => zone.format("%-d %b %Y", date.start_of_day())).join(", ")
}
