import test_tabs { css }
import server/scenarios { wait }
import ../../share/port_clock { wall_time }
import ../customers { customer_with }
import ../main { play }
import ../periods { accept_as, sample_dispute }
import ../port_calls { Details, sample_details }
import ../sign_off { sign_as }

test "both sides sign off, and the page then offers no way to change the claim"
    with scenarios, test_tabs {
  play(() => {
    (office, nils, id) = sample_dispute()
    (owner, customer) = (office.open_tab("/port-calls/{id}"), nils.open_tab("/port-calls/{id}"))
    expect owner.is_visible("Settle or withdraw the 1 open period first.")
    accept_as(office, id)

    wait(2s)
    owner.click("Sign off $38,000.00")
    owner.click("Sign")
    wait(2s)
    expect owner.texts(css(".stage")) == ["Waiting"]
      and customer.texts(css(".stage")) == ["Your turn"]
    customer.click("Sign off $38,000.00")
    expect customer.is_visible("Sign off $38,000.00 as the final charge?")
    customer.click("Sign")

    wait(2s)
    for tab in [owner, customer] {
      expect tab.is_visible("Closed at $38,000.00.")
      expect tab.texts(css(".signatures li")) == [
        "Owner: Admin (admin@example.com) Signed 1 Mar 2027 09:00 UTC",
        "Customer: Nils (nils@example.com) Signed 1 Mar 2027 09:00 UTC",
      ]
      expect not tab.is_visible("Propose a period") and not tab.is_visible("Change")
      expect tab.count(css(".selectable")) == 0
    }
  })
}

test "the list adds up just the claims that each person may see" with scenarios, test_tabs {
  play(() => {
    (office, nils, _) = sample_dispute()
    (amir, atlas) = customer_with(office, "Atlas", "Amir")
    niki = Details { ..sample_details(), vessel: "Niki", start: wall_time("2027-02-02T01:00") }
    closed = office.send(Server.port_calls.add(atlas, niki))
    for person in [copy office, amir] { sign_as(person, closed) }
    irini = Details { ..niki, vessel: "Irini", start: wall_time("2027-02-03T04:00") }
    _ = office.send(Server.port_calls.add(atlas, irini))

    owner = office.open_tab("/")
    expect owner.texts(css(".stats dd:first-of-type"))
      == ["1", "$50,000.00", "$10,000.00", "$29,000.00"]
    expect owner.texts(css("tbody tr")) == [
      "Irini Constanța Atlas 3 Feb 2027 Nothing open – $2,000.00",
      "Niki Constanța Atlas 2 Feb 2027 Closed – $29,000.00",
      "Agia Marina Constanța Nordgrain 1 Feb 2027 Your turn $10,000.00 $48,000.00",
    ]

    customer = nils.open_tab("/")
    expect customer.texts(css(".stats dd:first-of-type"))
      == ["0", "$48,000.00", "$10,000.00", "$0.00"]
    expect customer.texts(css("tbody tr"))
      == ["Agia Marina Constanța 1 Feb 2027 Waiting $10,000.00 $48,000.00"]
    customer.visit("/port-calls/{closed}")
    expect customer.is_visible("There's no such port call.")
  })
}
