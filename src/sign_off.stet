// Closing a claim, which takes each side's signature under the same final charge.
import calls { Seen }
import server/backend { Tx, User }
import server/private_rows { Private }
import ../share/claim_file { ClaimFile, FinalAccount }
import ../share/port_call { PortCall, SignOff }
import ../share/port_clock
import ../share/sides { Signature }
import ../share/terms { Usd }
import ./access
import ./state { State }

export mutation sign(user: User, edit db: State, edit tx: Tx, seen: Seen<FinalAccount>) {
  // Any screen that would send this account shows the particulars and the charge that get signed.
  claim every shown: ClaimFile {
    if succeeds and shown.final_account() == seen.value {
      db.call_at(shown.id) is some(call)
        and call.entry.particulars == shown.call.entry.particulars
        and call.sign_off?.charge == shown.charge()
    }
  }

  file = access.file_to_change(db, user, seen.value.call_id)
  check_is_not_closed(file)
  charge = final_charge(file, seen, tx.now)
  sign_off = with_signature(file.call.sign_off, charge, access.signature(db, tx, file.side))
  closed_for = if sign_off.second is none { none } else { some(file.customer) }
  call = PortCall { ..file.call, sign_off, closed_for }
  db.port_calls.put(file.id, Private(file.customer_id, call))
}

fn final_charge(file: ClaimFile, seen: Seen<FinalAccount>, now: Moment) -> Usd {
  claim if succeeds {
    seen.value == file.final_account()
      and result == file.charge()
      and every period in file.periods { period.outcome is not :open }
  }

  if not file.open_periods().is_empty() {
    fail calls.invalid("A period is still open. It has to be settled or withdrawn first.")
  }

  if port_clock.minute_of(now) < file.terms().stay.to {
    fail calls.invalid("Loading hasn't ended yet, so the charge can't be final.")
  }

  seen.check_unchanged(
    file.final_account(),
    message: "The claim has changed since you saw it. Have another look.",
  )
  file.charge()
}

fn with_signature(so_far: SignOff?, charge: Usd, by: Signature) -> SignOff {
  begun = so_far else return SignOff { charge, first: by }
  if begun.first.side == by.side or begun.first.person_id == by.person_id {
    fail calls.invalid("Your side has signed already. It's the other side's turn.")
  }

  if begun.charge != charge { panic("a signature is canceled whenever the charge changes") }
  SignOff { ..begun, second: by }
}

pub fn check_is_not_closed(file: ClaimFile) {
  if file.is_closed() {
    fail calls.invalid("Both sides have signed off this claim, so it's closed.")
  }
}

// A signature was for the claim as it stood, so it goes when a period is added.
pub fn cancel(edit db: State, file: ClaimFile) {
  check_is_not_closed(file)
  if file.call.sign_off is none { return }
  db.port_calls.put(file.id, Private(file.customer_id, file.call.with_signature_canceled()))
}
