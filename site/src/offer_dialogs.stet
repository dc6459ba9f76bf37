// The dialogs for a new period and for a counter-offer. Each shows what the offer would do to the
// charge as it's typed.
import calls { Seen }
import widgets/dialog
import ../../share/claim_file { ClaimFile, Question }
import ../../share/laytime { Counts, Span, Stretch }
import ../../share/period { Cause, Period }
import ../../share/port_clock { LocalTime, PortClock, PortTime }
import ../../share/stakes { Stakes }
import ../../share/wording { dollars, duration, terms_changed }
import ../../src/periods { Proposal }
import ./layout { Field }
import ./which_time { WhichTime }

// The times start out as `span`.
pub view ProposeDialog(file: ClaimFile, prices: Stakes, clock: PortClock, span: Span, on.close) {
  live decision = calls.deciding_on(file.terms())

  <dialog.AlertDialog aria-label="Propose a period" class="offer" on.close={on.close()}>
    // allow(unchecked-edit): it only adds a period, and the times that it starts with are a hint.
    <form
      on.submit={
        await Server.periods.propose(file.id, @decision.seen, form) catch error {
          // If the page has heard of the change, it stops the press itself, without saying what
          // changed.
          fail if error.code == "changed_elsewhere" { calls.invalid(terms_changed) } else { error }
        }
        on.close()
      }
    >
      <h2>"Propose a period"</h2>
      <label>
        "Cause"
        <select name="cause">
          for cause in Cause.all { <option value={cause.name}>{cause.title}</option> }
        </select>
      </label>
      <OfferFields
        prices={prices}
        clock={clock}
        first={Stretch { span, counts: :not_at_all }}
        choices={[Counts.by_half, Counts.not_at_all]}
      />
      <footer>
        <button type="button" on.click={on.close()}>"Cancel"</button>
        <button class="primary">"Send proposal"</button>
      </footer>
    </form>
  </dialog.AlertDialog>
}

pub view CounterDialog(
  prices: Stakes,
  clock: PortClock,
  period: Period,
  seen: Seen<Question>,
  on.close,
) {
  <dialog.AlertDialog aria-label="Make a new offer" class="offer" on.close={on.close()}>
    <form
      on.submit={
        await Server.periods.counter(seen, form)
        on.close()
      }
    >
      <h2>"New offer on {period.title()}"</h2>
      <p class="muted">
        "On the table: {clock.span_text(period.offer.stretch.span)}, counting {period.offer.stretch.words()}."
      </p>
      <OfferFields prices={prices} clock={clock} first={period.offer.stretch} choices={Counts.all}/>
      <footer>
        <button type="button" on.click={on.close()}>"Cancel"</button>
        <button class="primary">"Send offer"</button>
      </footer>
    </form>
  </dialog.AlertDialog>
}

view OfferFields(prices: Stakes, clock: PortClock, first: Stretch, choices: [Counts]) {
  var from: LocalTime? = clock.local(first.span.from)
  var to: LocalTime? = clock.local(first.span.to)
  var which_from = clock.typed(first.span.from).which
  var which_to = clock.typed(first.span.to).which
  var counts = first.counts
  var is_marked = first.is_marked
  var answered_in = prices.file.terms().zone

  // The office may correct the zone while the form is open.
  task ask_again {
    run while @answered_in != prices.file.terms().zone

    (@which_from, @which_to, @answered_in) = (none, none, prices.file.terms().zone)
  }

  <div class="pairs">
    <Field
      label="From (port time)"
      name="from.at"
      type="datetime-local"
      value={edit @from}
      on.input={@which_from = none}
      required
    />
    <Field
      label="To (port time)"
      name="to.at"
      type="datetime-local"
      value={edit @to}
      on.input={@which_to = none}
      required
    />
    <WhichTime subject="start" clock={clock} wall={@from}>
      view radio(which) {
        <input
          type="radio"
          name="from.which"
          value={which.name}
          checked={@which_from == which}
          on.change={@which_from = which}
        />
      }
    </WhichTime>
    <WhichTime subject="end" clock={clock} wall={@to}>
      view radio(which) {
        <input
          type="radio"
          name="to.which"
          value={which.name}
          checked={@which_to == which}
          on.change={@which_to = which}
        />
      }
    </WhichTime>
  </div>
  <fieldset class="choices">
    <legend>"This time should count"</legend>
    for choice in choices {
      <label>
        <input
          type="radio"
          name="counts"
          value={choice.name}
          checked={@counts == choice}
          on.change={@counts = choice}
        />
        {choice.words}
      </label>
    }
  </fieldset>
  if prices.file.terms().has_clause {
    <div>
      <label>
        <input type="checkbox" name="is_marked" checked={edit @is_marked}/>"Also on demurrage"
      </label>
      <small class="muted">
        "For a delay that stops demurrage too, such as the ship's breakdown."
      </small>
    </div>
  }
  <label>
    "Reason or evidence"
    <textarea
      name="note"
      rows="2"
      placeholder="Such as a line from the statement of facts"
    ></textarea>
  </label>
  if @from is some(start) and @to is some(end) {
    proposal = Proposal {
      from: PortTime { at: start, which: @which_from },
      to: PortTime { at: end, which: @which_to },
      counts: @counts,
      is_marked: @is_marked,
      note: "",
    }

    <output class="alert">{effect_of(prices, clock, proposal)}</output>
  }
}

fn effect_of(prices: Stakes, clock: PortClock, proposal: Proposal) -> Text {
  stay = prices.file.terms().stay
  span = clock.span(proposal.from, proposal.to) catch bad { return bad.message }
  if not stay.contains(span) {
    return "That's outside the time in port, {clock.span_text(stay)}."
  }

  length = duration(span.minutes() * 60)
  offered = Stretch { span, counts: proposal.counts, is_marked: proposal.is_marked }
  saving = prices.saving(offered)
  effect: Text = if saving == 0 {
    "If accepted, this {length} period leaves the charge at {dollars(prices.charge)}."
  } else {
    "If accepted, this {length} period takes {dollars(saving)} off, leaving {dollars(prices.charge - saving)}."
  }

  if idle_notice(prices, clock, offered) is some(notice) { "{effect} {notice}" } else { effect }
}

// Warns that an offer which saves nothing on demurrage today may still do so later.
pub fn idle_notice(prices: Stakes, clock: PortClock, offered: Stretch) -> Text? {
  if not prices.file.can_change() { return none }
  idle_wording(clock, try prices.first_idle_minute(offered))
}

pub fn idle_wording(clock: PortClock, first: Int) -> Text {
  "Its minutes from {clock.text(first)} come after the allowed time has run out. They take nothing off now, but may if other periods are settled."
}
