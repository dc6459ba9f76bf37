// One ship's stay in one port. Both sides see all of this, until it's void and only the office
// does.
import json { Json }
import ./sides { Signature }
import ./terms { Terms, Usd }

pub type Label = Text
  where not it.is_blank() and it.char_count() <= 80, "Enter up to 80 characters."

pub data Particulars { vessel: Label, port_name: Label, cargo: Label, terms: Terms }

// The particulars as someone entered them.
pub data Entry { particulars: Particulars, by: Signature }

// The signatures under the final charge. The second one closes the claim.
pub data SignOff { charge: Usd, first: Signature, second: Signature? = none }

pub type Reason = Text
  where not it.is_blank() and it.char_count() <= 200, "Give a reason of up to 200 characters."

// The office's taking back of a port call, which is final.
pub data Voiding { by: Signature, reason: Reason }

// All that its customer is sent of a void port call.
pub data VoidLine { vessel: Text, voided_by: Signature }

// `earlier` has the entries that have since been corrected, and `canceled` the signatures that a
// correction or a new period overtook. Both are oldest first. `closed_for` is the customer's name
// as the claim closed, which earlier releases didn't save.
pub data PortCall {
  entry: Entry,
  earlier: List<Entry> = [],
  sign_off: SignOff? = none,
  canceled: List<SignOff> = [],
  closed_for: Text? = none,
  voided: Voiding? = none,
}

pub PortCall is Json

pub fn PortCall.entries(self) -> List<Entry> { @earlier + [@entry] }

pub fn PortCall.with_signature_canceled(self) -> PortCall {
  signed = @sign_off else return self
  PortCall { ..self, sign_off: none, canceled: @canceled + [signed] }
}
