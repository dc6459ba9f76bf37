// One period: where each side stands, what that's worth, and the buttons to answer.
import calls
import icons { Icon }
import widgets/dialog
import widgets/relative_time { RelativeTime }
import widgets/toasts
import ../../share/claim_file { ClaimFile }
import ../../share/period { Offer, Period }
import ../../share/port_clock { PortClock }
import ../../share/sides { Side }
import ../../share/stakes { Stakes }
import ../../share/wording { dollars, duration }
import ../../src/periods
import ./offer_dialogs { CounterDialog, idle_notice }
import ./signer { Signer }

pub view PeriodCard(file: ClaimFile, prices: Stakes, clock: PortClock, period: Period) {
  live decision = calls.deciding_on(file.question(period))
  live is_my_turn = period.waits_for(file.side) and not file.is_void()
  live charge_if_accepted = prices.charge - prices.saving(period.offer.stretch)
  var is_countering = false

  fn accept() {
    // The figure may change while they read, and the server has to get the one that they were told.
    (stretch, charge) = (period.offer.stretch, @charge_if_accepted)
    var detail: Text = "{clock.span_text(stretch.span)} will count {stretch.words()}, and the charge will be {dollars(charge)}. The period then locks for both sides."
    if idle_notice(prices, clock, stretch) is some(notice) { detail.add(" {notice}") }
    if await dialog.confirm("Settle {period.title()}?", detail: detail, accept: "Accept and lock") {
      await Server.periods.accept(@decision.seen, charge)
      toasts.show("{period.title()} is settled.", kind: :success)
    }
  }

  fn withdraw() {
    detail = "It stays on the record, and takes nothing off the charge."
    if await dialog.confirm(
      "Withdraw {period.title()}?",
      detail: detail,
      accept: "Withdraw it",
      is_destructive: true,
    ) {
      await Server.periods.withdraw(@decision.seen)
    }
  }

  <article
    id="period-{period.number}"
    class="card stack period"
    class.my-turn={@is_my_turn}
    tabindex="-1"
  >
    <div class="row">
      <h3>{period.title()}</h3>
      <OutcomeBadge file={file} period={period}/>
      if period.outcome is :open {
        <p class="worth end">"Worth " <strong>{dollars(prices.worth(period))}</strong></p>
      }
    </div>
    match period.outcome {
      :open => {
        <div class="pairs">
          for side in [period.raised_by, period.raised_by.other()] {
            <Position prices={prices} clock={clock} period={period} side={side}/>
          }
        </div>
        <div class="row">
          <p class="muted effect">
            if period.latest_by(period.raised_by.other()) is not none {
              "{dollars(prices.gap(period))} apart. "
            }
            if not file.is_void() { "If accepted, the charge is {dollars(@charge_if_accepted)}." }
          </p>
          if not file.is_void() {
            <div class="row end">
              if period.raised_by == file.side {
                <button
                  class="ghost"
                  aria-label="Withdraw {period.title()}"
                  on.click={await withdraw()}
                >
                  "Withdraw"
                </button>
              }
              if @is_my_turn {
                <button aria-label="Counter {period.title()}" on.click={@is_countering = true}>
                  "Counter"
                </button>
                <button aria-label="Accept {period.title()}" on.click={await accept()}>
                  <Icon name={icons.check}/>"Accept"
                </button>
              } else {
                <button aria-label="Revise {period.title()}" on.click={@is_countering = true}>
                  "Revise"
                </button>
              }
            </div>
          }
        </div>
      }
      :settled(by) => {
        <OfferTerms prices={prices} offer={period.offer} clock={clock}/>
        <small class="muted">
          "Offered by " <Signer by={period.offer.by}/> ", and accepted by " <Signer by={by}/> " "
          <RelativeTime at={by.at} is_past={true}/>
        </small>
      }
      :withdrawn(by) => {
        <small class="muted">
          "{clock.span_text(period.offer.stretch.span)}, withdrawn by " <Signer by={by}/> " "
          <RelativeTime at={by.at} is_past={true}/>
        </small>
      }
    }
    if @is_countering {
      <CounterDialog
        prices={prices}
        clock={clock}
        period={period}
        seen={@decision.seen}
        on.close={@is_countering = false}
      />
    }
  </article>
}

view OutcomeBadge(file: ClaimFile, period: Period) {
  match period.outcome {
    :open if file.is_void() => <span class="badge">"Left open"</span>
    :open if period.waits_for(file.side) => <span class="badge warning">"Your turn"</span>
    :open => <span class="badge">"With the {file.side.other().name}"</span>
    :settled(_) => <span class="badge success"><Icon name={icons.lock}/>"Settled"</span>
    :withdrawn(_) => <span class="badge">"Withdrawn"</span>
  }
}

// One side's latest offer.
view Position(prices: Stakes, clock: PortClock, period: Period, side: Side) {
  <div class="position" class.on-table={period.offer.by.side == side}>
    <p class="row side">
      <span>
        {side.title} if period.offer.by.side == side { " · on the table" }
      </span>
      <span class="end saving">"{dollars(prices.offered_by(period, side))} off"</span>
    </p>
    if period.latest_by(side) is some(offer) {
      <OfferTerms prices={prices} offer={offer} clock={clock}/>
      <small class="muted">
        <Signer by={offer.by}/> ", " <RelativeTime at={offer.by.at} is_past={true}/>
      </small>
    } else {
      <p class="muted">"No answer yet."</p>
    }
  </div>
}

view OfferTerms(prices: Stakes, offer: Offer, clock: PortClock) {
  <div>
    <p class="terms">
      <strong>
        "{duration(offer.stretch.span.minutes() * 60)}, counting {offer.stretch.words()}"
      </strong>
      " "
      <span>{clock.span_text(offer.stretch.span)}</span>
    </p>
    if idle_notice(prices, clock, offer.stretch) is some(notice) { <p class="idle">{notice}</p> }
    if not offer.note.is_blank() { <p class="note">{offer.note}</p> }
  </div>
}
