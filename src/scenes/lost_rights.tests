// What becomes of someone's invitations when they lose the right to send them.
import test_tabs { css }
import server/scenarios { TestClient, anonymous, checkpoint, wait }
import ../account { mailed_code, signed_in }
import ../customers
import ../main { play }
import ../people { invited }
import ../reset
import ../roles { Role }

// These two return the code in the link that was mailed.
fn invite_to_office(sender: TestClient, name: Str, role: Role) -> Text {
  since = checkpoint()
  sender.send(Server.people.invite(name, "{name}@example.com", role))
  mailed_code(name, since)
}

fn invite_for(sender: TestClient, customer_id: Str, name: Str) -> Text {
  since = checkpoint()
  sender.send(Server.customers.invite(customer_id, name, "{name}@example.com"))
  mailed_code(name, since)
}

fn joins_by(code: Str) -> Bool {
  anonymous().post_call(Server.reset.set_password(code, "a-password")).status() == 200
}

// The addresses that Office and Customers list as invited.
fn still_invited(admin: TestClient) -> List<Text> {
  office = admin.send(Server.people.list()).filter(it => it.is_invited).map(it => it.email)
  contacts = admin.send(Server.customers.list()).flat_map(it => it.people)
  (office + contacts.filter(it => it.is_invited).map(it => it.email)).sorted()
}

test "disabling an admin withdraws their unused invitations for good, and says which"
    with scenarios, test_tabs {
  set_time_limit(120s)
  play(() => {
    (me, (boss, _)) = (signed_in("admin"), invited("boss", :admin))
    nord = me.send(Server.customers.add("Nord"))
    links = [invite_to_office(boss, "boss2", :admin), invite_for(boss, nord, "bo")]
    expect joins_by(invite_for(boss, nord, "ann"))
    cy = invite_to_office(me, "cy", :staff)

    tab = me.open_tab("/people")
    for verb in ["Disable", "Enable"] {
      tab.click("{verb} boss@example.com")
      expect not links.any(code => joins_by(code))
      expect still_invited(me) == ["cy@example.com"]
      expect not tab.has_text(css("main"), "boss2@example.com")

      wait(11m)
      since = checkpoint()
      for name in ["boss2", "bo"] {
        anonymous().send(Server.reset.send_link("{name}@example.com"))
      }

      wait(1m)
      expect since.outgoing_calls("MAIL").is_empty()
    }

    // The notice is still there on the screen where Bo can be invited again.
    tab.click("Customers")
    expect tab.is_visible(
      "Invitations that boss@example.com had sent were withdrawn: bo@example.com, boss2@example.com."
    )
    expect not tab.has_text(css("main"), "bo@example.com")

    expect signed_in("ann").send(Server.account.my_name()) == "ann"
    expect joins_by(cy) and joins_by(invite_for(me, nord, "bo"))
  })
}

test "making an admin staff withdraws just those that they were the last to send to the office"
    with scenarios, test_tabs {
  play(() => {
    (me, (boss, _)) = (signed_in("admin"), invited("boss", :admin))
    nord = me.send(Server.customers.add("Nord"))
    (boss2, bo) = (invite_to_office(boss, "boss2", :admin), invite_for(boss, nord, "bo"))
    _ = invite_to_office(boss, "cy", :staff)
    cy = invite_to_office(me, "cy", :staff)

    tab = me.open_tab("/people")
    tab.click("Make boss@example.com staff")
    expect not joins_by(boss2) and joins_by(bo) and joins_by(cy)
    expect tab.is_visible(
      "Invitations that boss@example.com had sent were withdrawn: boss2@example.com."
    )
  })
}

test "disabling a clerk withdraws their invitation for a customer" with scenarios {
  play(() => {
    (me, (eleni, eleni_id)) = (signed_in("admin"), invited("eleni", :staff))
    di = invite_for(eleni, me.send(Server.customers.add("Nord")), "di")
    _ = me.send(Server.people.set_disabled(eleni_id, true))
    expect not joins_by(di) and still_invited(me).is_empty()
  })
}
