// What staff and admins do to other people's accounts. Each can change those of a lower rank, and
// admins can also demote or disable each other. Nobody can change their own, so an admin is always
// left.
//
// Nothing here sets a password or an address, since whoever can do that can sign in as anyone, and
// read what's private to them. People choose their own passwords, by a link that's mailed to them.
import calls
import server/backend { After, Staff, Tx }
import server/members
import server/password_reset
import ./account
import ./account { UserName }
import ./account_mail
import ./roles
import ./roles { Role }
import ./state { database, State }

// If the role went to whoever joined first, a stranger could take over a new server. If no admin
// can sign in, a new ADMIN_EMAIL adds another, who can then disable the old ones.
pub fn add_first_admin() {
  members.add_admin_from_env_with(
    "ADMIN_EMAIL",
    "ADMIN_PASSWORD",
    database,
    Role.admin.rank(),
    (draft, admin) => { draft.state.names.insert(admin.id, "Admin") },
  )
}

pub data Person {
  key id: Text,
  name: Text,
  email: Text,
  role: Role,
  is_invited: Bool,
  is_disabled: Bool,
  may_change: Bool,
}

// The shipowner's own people. customers.stet lists the rest.
export query list(staff: Staff) -> List<Person> {
  everyone = database.members().list().items
  everyone.filter(member => not database.state().contacts.has(member.id)).map(member => Person {
    id: member.id,
    name: account.name_of(database.state(), member.id),
    email: member.name,
    role: roles.with_rank(member.role),
    is_invited: member.invited,
    is_disabled: member.disabled,
    may_change: member.role < staff.role
      or (member.role == staff.role and staff.role >= Role.admin.rank() and member.id != staff.id),
  })
}

// Adds a member, and mails them a link. Until they've used it, inviting them again sends a new one.
// Checking the mail settings needs a port, which a transaction can't use. So this returns `After`,
// and Invitation's `save` is the transaction.
export mutation invite(_: Staff, name: UserName, email: Text, role: Role) -> After<Invitation, ()> {
  account_mail.check_can_send()
  After(Invitation { name, email, role })
}

data Invitation { name: UserName, email: Text, role: Role }

Invitation is backend.Change {
  fn save(self, staff: Staff, edit db: State, edit tx: Tx) {
    roles.check_at_least(staff.role, :admin)
    member = password_reset.invite(edit tx, @email, members.as_staff(staff), database)
    check_is_no_customer(db, member.id)
    members.set_role(edit tx, member.id, @role.rank(), members.as_staff(staff), database)
    db.names.put(member.id, @name)
    db.invited_by.put(member.id, tx.user_id)
  }
}

// Removes someone who hasn't accepted, which ends their link and frees their address.
export mutation withdraw(staff: Staff, edit db: State, edit tx: Tx, id: Text) {
  remove_invited(staff, edit db, edit tx, id)
}

fn remove_invited(staff: Staff, edit db: State, edit tx: Tx, id: Str) {
  members.withdraw_invitation(edit tx, id, members.as_staff(staff), database)
  db.names.remove(id)
  db.contacts.remove(id)
  db.invited_by.remove(id)
}

// This and `set_disabled` return the addresses whose invitations they withdrew.
export mutation set_role(
  staff: Staff,
  edit db: State,
  edit tx: Tx,
  id: Text,
  role: Role,
) -> List<Text> {
  roles.check_at_least(staff.role, :admin)
  check_is_no_customer(db, id)
  members.set_role(edit tx, id, role.rank(), members.as_staff(staff), database)
  withdraw_sent_by(staff, edit db, edit tx, id, role)
}

// For someone who has left. They're signed out and can't sign in, and their rows stay.
export mutation set_disabled(
  staff: Staff,
  edit db: State,
  edit tx: Tx,
  id: Text,
  is_disabled: Bool,
) -> List<Text> {
  if not is_disabled {
    members.enable(edit tx, id, members.as_staff(staff), database)
    return []
  }

  members.disable(edit tx, id, members.as_staff(staff), database)
  withdraw_sent_by(staff, edit db, edit tx, id, :member)
}

// Withdraws the unused invitations that someone was the last to send, apart from those that a
// person in `role_left` may send.
fn withdraw_sent_by(
  staff: Staff,
  edit db: State,
  edit tx: Tx,
  sender_id: Str,
  role_left: Role,
) -> List<Text> {
  var addresses = List<Text>()
  for id in db.invited_by.all().keys() {
    if db.invited_by.get(id) != sender_id { continue }
    needed = if db.contacts.has(id) { Role.staff } else { Role.admin }
    if role_left.rank() >= needed.rank() { continue }
    addresses.push(tx.members.get(id)?.name else panic("whoever is invited is a member"))
    remove_invited(staff, edit db, edit tx, id)
  }

  addresses.sorted()
}

// In the office, a customer's person would see every other customer, and be on both sides at once.
fn check_is_no_customer(db: State, user_id: Str) {
  if db.contacts.has(user_id) {
    fail calls.invalid("They act for a customer, so they can't also be in the office.")
  }
}
