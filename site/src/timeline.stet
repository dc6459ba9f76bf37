// The stay from left to right. The top lane shows how each minute counts today, by its height, and
// the weekend, the holidays and each period have a lane below that.
import icons { Icon }
import ../../share/calendar { DayOff }
import ../../share/claim_file { ClaimFile }
import ../../share/laytime { Span, Stretch }
import ../../share/period { Offer, Period }
import ../../share/port_clock { PortClock }
import ../../share/stakes { Stakes }
import ../../share/terms { Terms }
import ../../share/wording { dollars }
import ./timeline_scale { Tick, bands, minute_at, percent_at, percent_of }

// `on.select` gets a span that the person has dragged out. `on.open` is sent as they follow a lane
// to its period.
pub view Timeline(file: ClaimFile, prices: Stakes, clock: PortClock, on.select: Span, on.open) {
  live stay = file.terms().stay
  live ticks = timeline_scale.ticks(@stay, clock)
  live periods = file.periods
    .filter(period => period.outcome is not :withdrawn(_))
    .sorted_by(period => period.offer.stretch.span.from)

  <div class="card stack timeline">
    <div class="row">
      <h2>"Timeline"</h2>
      <p class="muted end">"{clock.span_text(@stay)}, {file.terms().zone} time"</p>
    </div>
    <div class="lanes">
      <Axis stay={@stay} ticks={@ticks}/>
      <div class="lane">
        <p class="name"><strong>"Time counted"</strong></p>
        if not file.can_change() {
          <CountedTime terms={file.terms()} settled={file.settled()}/>
        } else {
          <Selectable stay={@stay} clock={clock} on.select={on.select(value)}>
            <CountedTime terms={file.terms()} settled={file.settled()}/>
          </Selectable>
        }
      </div>
      for reason in DayOff.all {
        <ExceptedLane terms={file.terms()} clock={clock} reason={reason}/>
      }
      for period in @periods {
        <PeriodLane file={file} prices={prices} clock={clock} period={period} on.click={on.open()}/>
      }
    </div>
    <div class="row legend">
      <span><i class="band"></i>"Allowed time"</span>
      <span><i class="band over"></i>"On demurrage"</span>
      if not file.terms().excepted.is_empty() {
        <span><i class="bar excepted"></i>"Excepted"</span>
      }
      <span><i class="bar settled"></i>"Settled"</span>
      <span><i class="bar"></i>"On the table"</span>
      <span><i class="bar replaced"></i>"Countered"</span>
      if file.terms().has_clause { <span><i class="bar marked"></i>"Also on demurrage"</span> }
      <span class="end hint">
        "Half height counts by half."
        if file.can_change() { " Drag along the top lane to propose a period." }
      </span>
    </div>
  </div>
}

pub view CountedTime(terms: Terms, settled: [Stretch]) {
  <div class="counted" role="img" aria-label="How each part of the stay counts">
    for band in bands(terms, settled) key band.span.from {
      <div
        class="band {band.counts.name}"
        class.over={band.is_over}
        style.left="{percent_at(terms.stay, band.span.from)}%"
        style.width="{percent_of(terms.stay, band.span)}%"
      ></div>
    }
  </div>
}

view Axis(stay: Span, ticks: [Tick]) {
  <div class="axis" aria-hidden="true">
    for tick in ticks {
      left = percent_at(stay, tick.minute)

      // A label that's too near the end would be cut off.
      <span style.left="{left}%">
        if left < 91.0 { {tick.label} }
      </span>
    }
  </div>
}

view Selectable(stay: Span, clock: PortClock, children: view(), on.select: Span) {
  var anchor: Int? = none
  var pointer = 0
  live dragged: Span? = if @anchor is some(first) and first != @pointer {
    Span { from: min(first, @pointer), to: max(first, @pointer) }
  } else {
    none
  }

  <div
    class="track selectable"
    on.pointerdown={
      @pointer = minute_at(stay, event.x / event.width)
      if event.button == 0 { @anchor = @pointer }
    }
    on.pointermove={@pointer = minute_at(stay, event.x / event.width)}
    on.pointerup={
      if @dragged is some(span) { on.select(span) }
      @anchor = none
    }
    on.pointercancel={@anchor = none}
  >
    children()
    if @dragged is some(span) {
      <div
        class="selection"
        style.left="{percent_at(stay, span.from)}%"
        style.width="{percent_of(stay, span)}%"
      ></div>
      <span class="readout">{clock.span_text(span)}</span>
    }
  </div>
}

// It's drawn even where the clause makes it count, which the top lane shows.
view ExceptedLane(terms: Terms, clock: PortClock, reason: DayOff) {
  live spans = terms.excepted.filter(it => it.reason == reason).map(it => it.span)

  if not @spans.is_empty() {
    <div class="lane days-off">
      <span class="name">{reason.title}</span>
      <span class="track">
        for span in @spans key span.from {
          <span
            class="bar excepted"
            style.left="{percent_at(terms.stay, span.from)}%"
            style.width="{percent_of(terms.stay, span)}%"
            data-tip="{reason.title}: {clock.span_text(span)}"
          ></span>
        }
      </span>
    </div>
  }
}

view PeriodLane(file: ClaimFile, prices: Stakes, clock: PortClock, period: Period, ...a) {
  live stay = file.terms().stay

  <a class="lane" href="#period-{period.number}" ...>
    <span class="name">
      <span>{period.title()}</span>
      if period.outcome is :open {
        <small>{dollars(prices.worth(period))}</small>
      } else {
        <Icon name={icons.lock}/>
      }
    </span>
    <span class="track">
      if period.outcome is :open
          and period.latest_by(period.offer.by.side.other()) is some(countered) {
        <Bar stay={@stay} clock={clock} offer={countered} class="replaced"/>
      }
      <Bar
        stay={@stay}
        clock={clock}
        offer={period.offer}
        class.settled={period.outcome is :settled(_)}
      />
    </span>
  </a>
}

view Bar(stay: Span, clock: PortClock, offer: Offer, ...span) {
  <span
    class="bar {offer.stretch.counts.name}"
    class.marked={offer.stretch.is_marked}
    style.left="{percent_at(stay, offer.stretch.span.from)}%"
    style.width="{percent_of(stay, offer.stretch.span)}%"
    data-tip="{offer.by.side.title}: {clock.span_text(offer.stretch.span)}, counting {offer.stretch.words()}"
    ...
  >
    match offer.stretch.counts {
      :in_full => "1"
      :by_half => "½"
      :not_at_all => "0"
    }
  </span>
}
