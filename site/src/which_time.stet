import ../../share/port_clock { LocalTime, Occurrence, PortClock }

// Asks which is meant, if the port's clocks showed a time twice. `radio` draws a choice's button.
// An answer is about one time in one zone, so the form has to forget it when either is changed.
pub view WhichTime(subject: Str, clock: PortClock, wall: LocalTime?, radio: view(Occurrence)) {
  live choices = if wall is some(typed) { clock.occurrences(typed) } else { [] }

  if not @choices.is_empty() {
    <fieldset class="choices which-time">
      <legend>
        "The clocks went back, so that {subject} time happened twice. Which is meant?"
      </legend>
      for (which, minute) in @choices key which.name {
        <label>radio(which) "The {which.name} {clock.format("%H:%M", minute)}"</label>
      }
    </fieldset>
  }
}
