// A contract's weekend and holidays, and the minutes of a stay that they except.
import time
import ./laytime { Span }
import ./port_clock { LocalTime, PortClock }

pub table Weekday | title: Str {
  monday          | "Monday"
  tuesday         | "Tuesday"
  wednesday       | "Wednesday"
  thursday        | "Thursday"
  friday          | "Friday"
  saturday        | "Saturday"
  sunday          | "Sunday"
}

pub type ClockTime = time.TimeOfDay
  where it.second == 0 and it.ms == 0, "Enter times to the minute, with no seconds."

pub data WeekTime { day: Weekday, at: ClockTime }

// It includes `from`, and not `to`.
pub data Weekend { from: WeekTime, to: WeekTime }
  where from != to, "The weekend's start and end have to differ."

pub const max_holidays = 30
pub type Holidays = List<time.Date> where it.size <= max_holidays

pub table DayOff | title: Str {
  weekend        | "Weekend"
  holiday        | "Holiday"
}

// Where a holiday falls on a weekend, two of these overlap.
pub data Excepted { span: Span, reason: DayOff }

pub fn excepted_time(
  clock: PortClock,
  stay: Span,
  weekend: Weekend?,
  holidays: [time.Date],
) -> List<Excepted> {
  var found = List<Excepted>()
  if weekend is some(days) {
    for span in clock.spans_where(stay, [days.from.at, days.to.at], wall => days.has(wall)) {
      found.push(Excepted { span, reason: :weekend })
    }
  }

  for span in clock.spans_where(stay, [], wall => holidays.has(wall.date)) {
    found.push(Excepted { span, reason: :holiday })
  }

  found
}

fn Weekend.has(self, wall: LocalTime) -> Bool {
  from = (Int(@from.day), @from.at)
  to = (Int(@to.day), @to.at)
  shown = (wall.date.weekday() - 1, wall.time)

  // One that ends earlier in the week than it starts runs on past Sunday.
  if from < to { from <= shown < to } else { from <= shown or shown < to }
}
