// Marks someone who can't sign in.
pub view AccountBadge(is_invited: Bool, is_disabled: Bool) {
  if is_disabled {
    <span class="badge danger">"Disabled"</span>
  } else if is_invited {
    <span class="badge">"Invited"</span>
  }
}
