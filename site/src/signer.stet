import ../../share/direction { isolated, isolated_address }
import ../../share/sides { Signature }

// Who did something. Anyone can take any name, so it's never shown without their address.
pub view Signer(by: Signature) {
  {isolated(by.name)}
  if not by.email.is_empty() {
    <span class="muted address">" ({isolated_address(by.email)})"</span>
  }
}
