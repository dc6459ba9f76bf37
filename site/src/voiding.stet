// The confirmation for voiding a port call, and what its screen says afterwards.
import calls { Seen }
import widgets/dialog
import ../../share/claim_file { ClaimFile }
import ../../share/direction { isolated }
import ../../share/port_call { Particulars, PortCall }
import ../../share/wording { timestamp }
import ../../src/port_calls
import ./layout { Field }
import ./signer { Signer }

pub view VoidDialog(file: ClaimFile, seen: Seen<Particulars>, on.close) {
  <dialog.AlertDialog aria-label="Void this port call?" on.close={on.close()}>
    <form
      on.submit={
        await Server.port_calls.void(file.id, seen, form)
        on.close()
      }
    >
      <h2>"Void this port call?"</h2>
      <p class="muted">
        "This can't be undone, and nothing on it can change afterwards. The office keeps all of it. {isolated(file.customer)} will see only the vessel, and who voided it and when."
      </p>
      <Field
        label="Reason, for the office only"
        name="reason"
        required
        autocomplete="off"
        autofocus
      />
      <footer>
        <button type="button" on.click={on.close()}>"Cancel"</button>
        <button class="danger">"Void it"</button>
      </footer>
    </form>
  </dialog.AlertDialog>
}

pub view VoidNotice(call: PortCall) {
  if call.voided is some(voided) {
    <p class="alert danger voided">
      <span>
        "Voided by "
        <Signer by={voided.by}/>
        ", {timestamp(voided.by.at)}: {isolated(voided.reason)}"
      </span>
    </p>
  }
}
