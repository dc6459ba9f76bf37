import ../../share/sides { Signature }

// Who did something. Anyone can take any name, so it's never shown without their address. The bdi
// keeps a name that's written right to left from turning the address around.
pub view Signer(by: Signature) {
  <bdi>{by.name}</bdi>
  if not by.email.is_empty() { <span class="muted address">" ({by.email})"</span> }
}
