// Where each side signs off the final charge.
import calls
import icons { Icon }
import widgets/dialog
import ../../share/claim_file { ClaimFile }
import ../../share/sides { Side }
import ../../share/wording { dollars, timestamp }
import ../../src/sign_off
import ./signer { Signer }

pub view SignOffCard(file: ClaimFile) {
  live decision = calls.deciding_on(file.final_account())
  live open_count = file.open_periods().size

  fn sign() {
    question: Text = "Sign off {dollars(file.charge())} as the final charge?"
    detail = "Once both sides have signed, the claim is closed and nothing on it can change."
    if await dialog.confirm(question, detail: detail, accept: "Sign") {
      await Server.sign_off.sign(@decision.seen)
    }
  }

  <div class="card stack" class.ready={@open_count == 0}>
    <h2>"Final agreement"</h2>
    <Signatures file={file}/>
    if file.is_closed() {
      <p class="alert success">"Closed at {dollars(file.charge())}."</p>
    } else if file.is_void() {
      <p class="muted">"This port call is void, so there's nothing to sign."</p>
    } else if @open_count > 0 {
      <p class="muted">
        "Settle or withdraw the {@open_count.with_noun("open period", "open periods")} first."
      </p>
    } else if file.signature_of(file.side) is none {
      <button on.click={await sign()}>
        <Icon name={icons.signature}/>"Sign off {dollars(file.charge())}"
      </button>
    } else {
      <p class="muted">
        "Waiting for the {file.side.other().name}. A new period or a correction would cancel your signature."
      </p>
    }
  </div>
}

pub view Signatures(file: ClaimFile) {
  <ul class="list signatures">
    for side in Side.all {
      <li>
        if file.signature_of(side) is some(signature) {
          <Icon name={icons.circle_check} class="success"/>
          <div>
            "{side.title}: " <Signer by={signature}/>
            <small>"Signed {timestamp(signature.at)}"</small>
          </div>
        } else {
          <Icon name={icons.circle_dashed} class="muted"/>
          <div>{side.title} <small>"Not signed"</small></div>
        }
      </li>
    }
  </ul>
}
