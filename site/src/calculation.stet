// How the charge follows from the time in port, a line at a time.
import ../../share/claim_file { ClaimFile }
import ../../share/laytime { Counts, Stretch }
import ../../share/port_clock { PortClock }
import ../../share/tally { Tally }
import ../../share/terms { Terms }
import ../../share/wording { dollars, duration }

pub view Calculation(file: ClaimFile, clock: PortClock) {
  live terms = file.terms()
  live sheet = @terms.time_sheet(file.settled())
  live excepted =
    seconds_excepted(@terms, @sheet, Tally(@terms, file.settled()).count().clause_from)
  live halved = seconds_that_count(@sheet, :by_half)

  <div class="card stack calculation">
    <h2>"The calculation"</h2>
    <dl>
      <Line label="Start" figure={clock.full_text(@terms.stay.from)}/>
      <Line label="End" figure={clock.full_text(@terms.stay.to)}/>
      <Line label="Time in port" figure={duration(@terms.stay.minutes() * 60)} class="subtotal"/>
      if @terms.has_days_off() { <Line label="Excepted" figure="− {duration(@excepted)}"/> }
      <Line
        label="Not counted"
        figure="− {duration(seconds_that_count(@sheet, :not_at_all) - @excepted)}"
      />
      <Line label="Half of {duration(@halved)}" figure="− {duration(@halved / 2)}"/>
      <Line
        label="Time counted"
        figure={duration(@sheet.sum(piece => piece.seconds()))}
        class="subtotal"
      />
      <Line label="Allowed" figure="− {duration(@terms.allowed_seconds())}"/>
      <Line
        label="On demurrage"
        figure={duration(@terms.seconds_over(file.settled()))}
        class="subtotal"
      />
      <Line label="Rate" figure="{dollars(@terms.rate)} a day"/>
      <Line label="Charge" figure={dollars(file.charge())} class="subtotal total"/>
    </dl>
  </div>
}

view Line(label: Str, figure: Str, ...div) {
  <div ...><dt>{label}</dt><dd class="number">{figure}</dd></div>
}

// How much of the stay, by the clock, counts in this way.
fn seconds_that_count(sheet: [Stretch], counts: Counts) -> Int {
  sheet.filter(piece => piece.counts == counts).sum(piece => piece.span.minutes() * 60)
}

// The weekends and holidays that were taken off, which they are until the clause applies.
fn seconds_excepted(contract: Terms, sheet: [Stretch], until: Int) -> Int {
  sheet
    .filter(piece => piece.span.to <= until and not contract.days_off_over(piece.span).is_empty())
    .sum(piece => piece.span.minutes() * 60)
}
