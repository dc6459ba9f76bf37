// Proves that what a customer is sent about a port call doesn't depend on another customer's, or on
// a void one. Nothing calls this code. access.tests tries the same on every route of the server.
import server/backend { User }
import server/private_rows { Private }
import ../share/port_call { PortCall }
import ./access
import ./port_calls
import ./roles { Role }
import ./state { State }

type Reply<T, E> = sent(T) | refused(E)

fn reply_to<T, E>(ask: fn() -> T fails E) -> Reply<T, E> {
  :sent(ask() catch refusal { return :refused(refusal) })
}

// Whether the row is the customer's own, and isn't void.
fn is_shown(db: State, user: User, row: Private<PortCall>?) -> Bool {
  row is some(stored) and access.reveal_to(db, user, stored) is some(call) and call.voided is none
}

// Adding, changing or deleting a port call that the user may not see makes no difference to the
// reply for any id, even in the wording of a refusal.
pub fn hidden_port_call_changes_no_reply(
  edit db: State,
  user: User,
  asked_id: Text,
  hidden_id: Text,
  instead: Private<PortCall>?,
) -> ProofOnly<Bool> fails nothing {
  claim result

  if user.role >= Role.staff.rank() { return proof_only(true) }
  if is_shown(db, user, db.port_calls.get(hidden_id)) or is_shown(db, user, instead) {
    return proof_only(true)
  }

  before = reply_to(() => port_calls.get(user, db, asked_id))
  if instead is some(row) {
    db.port_calls.put(hidden_id, row)
  } else {
    db.port_calls.remove(hidden_id)
  }

  after = reply_to(() => port_calls.get(user, db, asked_id))
  proof_only(identical(before, after))
}
