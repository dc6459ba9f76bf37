// The button that accepts all the offers that are waiting for this side, and its confirmation.
import calls { Seen }
import icons { Icon }
import widgets/dialog
import widgets/toasts
import ../../share/claim_file { ClaimFile }
import ../../share/port_clock { PortClock }
import ../../share/stakes { Stakes }
import ../../share/terms { Usd }
import ../../share/wording { dollars }
import ../../src/periods
import ./offer_dialogs { idle_wording }

pub view AcceptAll(prices: Stakes) {
  live count = prices.file.waiting_periods().size

  // The claim as it was when the confirmation opened. Offers may come or change while they read,
  // and the server has to get just those that they were shown.
  var confirming: Stakes? = none

  fn accept(shown: ClaimFile, charge: Usd) {
    questions = shown.questions(shown.waiting_periods())
    @confirming = none

    // allow(unchecked-edit): this is the confirmation's own copy, which no refresh changes.
    await Server.periods.accept_all(Seen.of(questions), charge)
    toasts.show("{questions.offers.size} periods are settled.", kind: :success)
  }

  if @count >= 2 {
    // At the row's end, a double click could land on "Accept and lock".
    <div class="row">
      <button on.click={@confirming = prices}>
        <Icon name={icons.check_check}/>"Accept all {@count}"
      </button>
    </div>
  }
  if @confirming is some(shown) {
    <Confirmation
      prices={shown}
      on.accept={await accept(shown.file, value)}
      on.close={@confirming = none}
    />
  }
}

// `on.accept` is given the charge afterwards.
view Confirmation(prices: Stakes, on.accept: Usd, on.close) {
  live clock = PortClock(prices.file.terms().zone)
  live waiting = prices.file.waiting_periods()
  live outlook = prices.outlook(@waiting.map(period => period.offer.stretch))
  live question = "Settle {@waiting.size} periods?"

  <dialog.AlertDialog aria-label={@question} class="accept-all" on.close={on.close()}>
    <h2>{@question}</h2>
    <ul class="list" tabindex="0" aria-label="Periods to settle">
      for i, period in @waiting {
        stretch = period.offer.stretch
        <li>
          <div>
            <strong>{period.title()}</strong>
            <p>"{@clock.span_text(stretch.span)}, counting {stretch.words()}"</p>
            if @outlook.first_idle_minutes[i] is some(first) {
              <p class="idle">{idle_wording(@clock, first)}</p>
            }
          </div>
        </li>
      }
    </ul>
    <p>
      "The charge is {dollars(prices.charge)} today, and will be "
      <strong>{dollars(@outlook.charge)}</strong>
      ". The periods then lock for both sides."
    </p>
    <footer>
      <button type="button" on.click={on.close()}>"Cancel"</button>
      <button type="button" class="primary" on.click={await on.accept(@outlook.charge)}>
        "Accept and lock"
      </button>
    </footer>
  </dialog.AlertDialog>
}
