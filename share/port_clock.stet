// A port's local time. Both sides read and write times by the port's clock, wherever they are, and
// what's saved is the instant, so that a change of the clocks neither adds nor drops an hour.
import time
import tzdata
import zone
import ./laytime { Minute, Span }

pub type LocalTime = zone.LocalTime

pub type Occurrence = first | second

// A time as it's typed. `which` only matters if the clocks showed it twice.
pub data PortTime { at: LocalTime, which: Occurrence? = none }

pub type PortClock { rules: zone.Zone }

pub fn PortClock.find(zone_name: Str) -> PortClock? {
  PortClock { rules: try tzdata.load(zone_name) }
}

pub fn PortClock.new(zone_name: Str) -> PortClock {
  PortClock.find(zone_name) else panic("a zone is checked before it's saved")
}

pub table BadTime | message: Str {
  out_of_range    | "Check the year. It has to be from 2000 to 2098."
  has_seconds     | "Enter times to the minute, with no seconds."
  skipped         | "The port's clocks went forward over that time, so it never happened there."
  unanswered      | "The port's clocks went back, so that time happened twice. Choose which is meant."
  backward        | "The end has to come after the start."
}

pub fn PortClock.span(self, from: PortTime, to: PortTime) -> Span {
  (first, last) = (@minute(from), @minute(to))
  if last <= first { fail BadTime.backward }
  Span { from: first, to: last }
}

fn PortClock.minute(self, typed: PortTime) -> Minute {
  PortTime { at: wall, which } = typed
  if not (2000 <= wall.date.year <= 2098) { fail BadTime.out_of_range }
  if wall.time.second != 0 or wall.time.ms != 0 { fail BadTime.has_seconds }
  match @rules.to_moment(wall) {
    :unique(moment) => minute_of(moment)
    :ambiguous(first, second) => match which else fail BadTime.unanswered {
      :first => minute_of(first)
      :second => minute_of(second)
    }
    :skipped(_, _) => fail BadTime.skipped
  }
}

pub fn minute_of(moment: Moment) -> Int { moment.ms() / 60_000 }
fn moment_of(minute: Int) -> Moment { Moment.from_ms(minute * 60_000) }

pub fn PortClock.local(self, minute: Int) -> LocalTime { @rules.to_local(moment_of(minute)) }

// What a form has to hold to mean this minute.
pub fn PortClock.typed(self, minute: Int) -> PortTime {
  wall = @local(minute)
  PortTime { at: wall, which: @occurrences(wall).first_where(it => it.1 == minute)?.0 }
}

// The two minutes that a time could mean, if the clocks showed it twice. It's empty for any other.
pub fn PortClock.occurrences(self, wall: LocalTime) -> List<(Occurrence, Int)> {
  :ambiguous(first, second) = @rules.to_moment(wall) else return []
  [(:first, minute_of(first)), (:second, minute_of(second))]
}

pub fn PortClock.is_repeated(self, minute: Int) -> Bool { @typed(minute).which is not none }

// `pattern` is as for strftime, and ends with the time of day. If that happened twice, its offset
// from UTC says which this is.
pub fn PortClock.format(self, pattern: Str, minute: Int) -> Text {
  written = @rules.format(pattern, moment_of(minute))
  if @is_repeated(minute) { "{written} ({@offset_text(minute)})" } else { written }
}

fn PortClock.offset_text(self, minute: Int) -> Text {
  ahead = @rules.offset_at(moment_of(minute)).seconds / 60
  hours: Text = "UTC{if ahead < 0 { "-" } else { "+" }}{ahead.abs() / 60}"
  if ahead % 60 == 0 { hours } else { "{hours}:{(ahead.abs() % 60).zero_pad(2)}" }
}

pub fn PortClock.day_text(self, minute: Int) -> Text {
  @rules.format("%a %-d %b", moment_of(minute))
}

pub fn PortClock.text(self, minute: Int) -> Text { @format("%a %-d %b %H:%M", minute) }

pub fn PortClock.full_text(self, minute: Int) -> Text { @format("%-d %b %Y %H:%M", minute) }

// The end leaves out its day if that's the same as the start's.
pub fn PortClock.span_text(self, span: Span) -> Text {
  is_one_day = @local(span.from).date == @local(span.to).date
  "{@text(span.from)} – {if is_one_day { @format("%H:%M", span.to) } else { @text(span.to) }}"
}

// The minutes in a span at which a new day begins.
pub fn PortClock.midnights(self, span: Span) -> List<Int> {
  days = @local(span.from).date.through(@local(span.to).date)
  days.map(day => minute_of(@rules.start_of_day(day))).filter(minute => span.has(minute))
}

// The minutes in a span at which a new hour begins. In some zones that's at half past in UTC.
pub fn PortClock.whole_hours(self, span: Span) -> List<Int> {
  var found = List<Int>()
  for minute in span.from..span.to {
    if minute % 15 == 0 and @local(minute).time.minute == 0 { found.push(minute) }
  }

  found
}

// The parts of a span in which what the clock shows passes a test. The test's answer may change
// only at midnight, or at one of the times of day in `turns`.
pub fn PortClock.spans_where(
  self,
  span: Span,
  turns: [time.TimeOfDay],
  passes: fn(LocalTime) -> Bool,
) -> List<Span> {
  var found = List<Span>(), from = span.from
  while from < span.to {
    to = min(span.to, @next_turn(from, turns))
    if passes(@local(from)) {
      if found.last()?.to == from {
        found[found.size - 1].to = to
      } else {
        found.push(Span { from, to })
      }
    }

    from = to
  }

  found
}

// The next minute at which the clock shows midnight or one of `turns`, or is changed.
fn PortClock.next_turn(self, minute: Int, turns: [time.TimeOfDay]) -> Int {
  now = minutes_into_day(@local(minute).time)
  next = turns.map(minutes_into_day).filter(turn => turn > now).min() else (24 * 60)
  change = @rules.next_change(moment_of(minute)) else return minute + next - now
  min(minute + next - now, change.ms().ceil_div(60_000))
}

fn minutes_into_day(shown: time.TimeOfDay) -> Int { shown.hour * 60 + shown.minute }
