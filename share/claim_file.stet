// All that one person may see of a port call, and the figures that follow from it. The server and
// the page both get their figures here, so they can't disagree.
import ./port_call { Particulars, PortCall }
import ./sides { Side }
import ./terms { Terms, Usd }

// `side` is the side of the person who asked for it.
pub data ClaimFile { id: Text, customer_id: Text, customer: Text, side: Side, call: PortCall }

pub fn ClaimFile.particulars(self) -> read Particulars { @call.entry.particulars }
pub fn ClaimFile.terms(self) -> read Terms { @call.entry.particulars.terms }

pub fn ClaimFile.charge(self) -> Usd { @terms().charge([]) }
