// Where things go on a timeline, which runs from the start of a stay to its end.
import ../../share/laytime { Counts, Span, Stretch }
import ../../share/port_clock { PortClock }
import ../../share/terms { Terms }

pub fn percent_at(stay: Span, minute: Int) -> F64 {
  F64(minute - stay.from) * 100.0 / F64(stay.minutes())
}

pub fn percent_of(stay: Span, span: Span) -> F64 {
  F64(span.minutes()) * 100.0 / F64(stay.minutes())
}

// The quarter of an hour that's nearest to a point, where 0 is the start of the stay and 1 its end.
pub fn minute_at(stay: Span, fraction: F64) -> Int {
  offset = (fraction * F64(stay.minutes())).to_int_clamped(-15, stay.minutes() + 15)
  ((stay.from + offset + 7) / 15 * 15).clamp(stay.from, stay.to)
}

// A piece of the stay that's drawn in one color, at one height.
pub data Band { span: Span, counts: Counts, is_over: Bool }

// The time sheet, cut once more where the allowed hours run out.
pub fn bands(terms: Terms, settled: [Stretch]) -> List<Band> {
  limit = terms.demurrage_starts(settled) else terms.stay.to
  var found = List<Band>()
  for piece in terms.time_sheet(settled) {
    (Span { from, to }, counts) = (piece.span, piece.counts)
    cut = limit.clamp(from, to)
    if from < cut {
      found.push(Band { span: Span { from, to: cut }, counts, is_over: false })
    }

    if cut < to {
      found.push(Band { span: Span { from: cut, to }, counts, is_over: true })
    }
  }

  found
}

pub data Tick { key minute: Int, label: Text }

const max_ticks = 8

// Marks whole hours on a short stay, and midnights on a longer one.
pub fn ticks(stay: Span, clock: PortClock) -> List<Tick> {
  is_short = stay.minutes() <= 36 * 60
  minutes = if is_short { clock.whole_hours(stay) } else { clock.midnights(stay) }
  step = max(1, minutes.size.ceil_div(max_ticks))
  var found = List<Tick>()
  for i in 0..minutes.size by step {
    minute = minutes[i]
    label = if is_short { hour_label(clock, minute) } else { clock.day_text(minute) }
    found.push(Tick { minute, label })
  }

  found
}

// An hour that happened twice comes with its offset, which leaves no room for its day.
fn hour_label(clock: PortClock, minute: Int) -> Text {
  clock.format(if clock.is_repeated(minute) { "%H:%M" } else { "%a %H:%M" }, minute)
}
