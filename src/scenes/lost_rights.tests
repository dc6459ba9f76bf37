// What becomes of someone's invitations when they lose the right to send them.
import tasks
import test_tabs { css }
import server/scenarios { TestClient, anonymous, checkpoint, kill, start, wait }
import ../account { mailed_code, signed_in }
import ../customers
import ../main { play }
import ../people { invited }
import ../reset
import ../roles { Role }

// These two return the code in the link that was mailed.
fn invite_to_office(sender: TestClient, name: Str, role: Role) -> Text {
  since = checkpoint()
  sender.send(Server.people.invite(name, "{name}@example.com", role))
  mailed_code(name, since)
}

fn invite_for(sender: TestClient, customer_id: Str, name: Str) -> Text {
  since = checkpoint()
  sender.send(Server.customers.invite(customer_id, name, "{name}@example.com"))
  mailed_code(name, since)
}

fn joins_by(code: Str) -> Bool {
  anonymous().post_call(Server.reset.set_password(code, "a-password")).status() == 200
}

// The addresses that Office and Customers list as invited.
fn still_invited(admin: TestClient) -> List<Text> {
  office = admin.send(Server.people.list()).filter(it => it.is_invited).map(it => it.email)
  contacts = admin.send(Server.customers.list()).flat_map(it => it.people)
  (office + contacts.filter(it => it.is_invited).map(it => it.email)).sorted()
}

test "disabling an admin withdraws their unused invitations for good, and says which"
    with scenarios, test_tabs {
  set_time_limit(120s)
  play(() => {
    (me, (boss, _)) = (signed_in("admin"), invited("boss", :admin))
    nord = me.send(Server.customers.add("Nord"))
    links = [invite_to_office(boss, "boss2", :admin), invite_for(boss, nord, "bo")]
    expect joins_by(invite_for(boss, nord, "ann"))
    cy = invite_to_office(me, "cy", :staff)

    tab = me.open_tab("/people")
    for verb in ["Disable", "Enable"] {
      tab.click("{verb} boss@example.com")
      expect not links.any(code => joins_by(code))
      expect still_invited(me) == ["cy@example.com"]
      expect not tab.has_text(css("main"), "boss2@example.com")

      wait(11m)
      since = checkpoint()
      for name in ["boss2", "bo"] {
        anonymous().send(Server.reset.send_link("{name}@example.com"))
      }

      wait(1m)
      expect since.outgoing_calls("MAIL").is_empty()
    }

    // The notice is still there on the screen where Bo can be invited again.
    tab.click(css("nav a", text: "Customers"))
    expect tab.is_visible(
      "Invitations that boss@example.com had sent were withdrawn: bo@example.com, boss2@example.com."
    )
    expect not tab.has_text(css("main"), "bo@example.com")

    expect signed_in("ann").send(Server.account.my_name()) == "ann"
    expect joins_by(cy) and joins_by(invite_for(me, nord, "bo"))
  })
}

test "making an admin staff withdraws just those that they were the last to send to the office"
    with scenarios, test_tabs {
  play(() => {
    (me, (boss, _)) = (signed_in("admin"), invited("boss", :admin))
    nord = me.send(Server.customers.add("Nord"))
    (boss2, bo) = (invite_to_office(boss, "boss2", :admin), invite_for(boss, nord, "bo"))
    _ = invite_to_office(boss, "cy", :staff)
    cy = invite_to_office(me, "cy", :staff)

    tab = me.open_tab("/people")
    tab.click("Make boss@example.com staff")
    expect not joins_by(boss2) and joins_by(bo) and joins_by(cy)
    expect tab.is_visible(
      "Invitations that boss@example.com had sent were withdrawn: boss2@example.com."
    )
  })
}

test "disabling a clerk withdraws their invitation for a customer" with scenarios {
  play(() => {
    (me, (eleni, eleni_id)) = (signed_in("admin"), invited("eleni", :staff))
    di = invite_for(eleni, me.send(Server.customers.add("Nord")), "di")
    _ = me.send(Server.people.set_disabled(eleni_id, true))
    expect not joins_by(di) and still_invited(me).is_empty()
  })
}

test "an invitation that was disabled or has expired is withdrawn too, even after a restart"
    with scenarios {
  play(() => {
    (me, (boss, boss_id)) = (signed_in("admin"), invited("boss", :admin))
    _ = invite_to_office(boss, "boss2", :admin)
    boss2 = me.send(Server.people.list()).first_where(it => it.is_invited) else panic("it's listed")
    if each(true, false) {
      _ = me.send(Server.people.set_disabled(boss2.id, true))
    } else {
      wait(200h)
    }

    kill()
    start([])
    admin = signed_in("admin")
    expect admin.send(Server.people.set_disabled(boss_id, true)) == ["boss2@example.com"]
    expect admin.send(Server.people.list()).size == 2
  })
}

test "an invitation that's sent or used as its sender is disabled is left in no doubt"
    with scenarios {
  play(() => {
    (me, (boss, boss_id)) = (signed_in("admin"), invited("boss", :admin))
    code = invite_to_office(boss, "cy", :staff)
    simulate(only: [], () => {
      replies = tasks.map_index(3, i => match i {
        0 => me.post_call(Server.people.set_disabled(boss_id, true))
        1 => boss.post_call(Server.people.invite("boss2", "boss2@example.com", :admin))
        else => anonymous().post_call(Server.reset.set_password(code, "a-password"))
      })

      expect replies[0].status() == 200 and still_invited(me).is_empty()
      expect replies[0].contains("boss2@example.com") == (replies[1].status() == 200)
      expect replies[0].contains("cy@example.com") == (replies[2].status() != 200)
    })
  })
}

// ## Drawn comings and goings

type Sender = boss | eleni

// Those who have no role are invited for a customer.
table Guest | role: Role? {
  ada       | :admin
  cy        | :staff
  mo        | :member
  bo        | none
  di        | none
}

type Step =
  | invite(Sender, Guest)
  | invite_myself(Guest)
  | set_role(Sender, Role)
  | set_disabled(Sender, Bool)
  | join(Guest)

type Steps = List<Step> where it.size <= 16

data Colleague { client: TestClient, id: Text, role: Role = :admin, is_disabled: Bool = false }

fn Colleague.may_invite(self, guest: Guest) -> Bool {
  not @is_disabled and (@role is :admin or (@role is :staff and guest.role is none))
}

// The last link that a guest was sent. It has no `sender` if that was the first admin.
data Link { code: Text, sender: Sender?, is_good: Bool = true }

fn invite_guest(sender: TestClient, customer_id: Str, guest: Guest) -> Text {
  role = guest.role else return invite_for(sender, customer_id, guest.name)
  invite_to_office(sender, guest.name, role)
}

// A link has to work just if whoever last sent it has had the right to ever since. After the steps,
// every guest tries theirs.
fn check_links(steps: [Step]) {
  me = signed_in("admin")
  nord = me.send(Server.customers.add("Nord"))
  var office = Sender.all.map(sender => {
    (client, id) = invited(sender.name, :admin)
    Colleague { client, id }
  })

  var links = Map<Guest, Link>(), joined = List<Guest>()
  for step in steps + Guest.all.map(guest => Step.join(guest)) {
    var told = List<Text>()
    match step {
      :invite(sender, guest) if not joined.has(guest) => {
        colleague = office[Int(sender)]
        if colleague.may_invite(guest) {
          links[guest] = Link { code: invite_guest(colleague.client, nord, guest), sender }
        } else {
          expect invite_guest(colleague.client, nord, guest) fails _
        }
      }
      :invite_myself(guest) if not joined.has(guest) => links[guest] = Link {
        code: invite_guest(me, nord, guest),
        sender: none,
      }
      :set_role(sender, role) => {
        edit colleague = office[Int(sender)]
        told = me.send(Server.people.set_role(colleague.id, role))
        colleague.role = role
      }
      :set_disabled(sender, is_disabled) => {
        edit colleague = office[Int(sender)]
        told = me.send(Server.people.set_disabled(colleague.id, is_disabled))
        colleague.is_disabled = is_disabled
        if not is_disabled { colleague.client = signed_in(sender.name) }
      }
      :join(guest) => {
        link = links.swap_remove(guest) else continue
        expect joins_by(link.code) == link.is_good
        if link.is_good { joined.push(guest) }
      }
      else => {}
    }

    var waiting = List<Text>(), lost = List<Text>()
    for guest, edit link in links {
      if not link.is_good { continue }
      address: Text = "{guest.name}@example.com"
      if link.sender is some(sender) { link.is_good = office[Int(sender)].may_invite(guest) }
      if link.is_good { waiting.push(address) } else { lost.push(address) }
    }

    expect still_invited(me) == waiting.sorted() and told == lost.sorted()
  }

  for guest in joined {
    expect signed_in(guest.name).send(Server.account.my_name()) == guest.name
  }
}

test "nobody joins by an invitation whose sender has lost the right to send it" (steps: Steps)
    with scenarios {
  set_time_limit(5m)
  play(() => check_links(steps))
}

// Drawn steps seldom take the right away just while several invitations are waiting.
test "each loss of a right withdraws just the invitations that needed it, even if it's undone"
    with scenarios {
  set_time_limit(5m)
  changes: List<Step> = [
    :set_role(:boss, :admin),
    :set_role(:boss, :staff),
    :set_role(:boss, :member),
    :set_disabled(:boss, true),
    :set_disabled(:boss, false),
  ]
  meanwhile = each(Step.join(:ada), Step.invite(:eleni, :bo), Step.invite_myself(:cy))
  steps = Guest.all.map(guest => Step.invite(:boss, guest))
    + [meanwhile, changes[each(1..4)], changes[each(0..5)]]
  play(() => check_links(steps))
}
