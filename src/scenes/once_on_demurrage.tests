// Negotiating under the clause. The Niki's allowed time runs out at 10:00 on Saturday, two hours
// before the weekend, and the charge is $72,000.
import test_tabs { BrowserTab, css }
import server/scenarios { wait }
import ../main { play }
import ../periods { Proposal, accept_as, monday_wind, niki_proposal, propose_as, thursday_rain }
import ../port_calls { Details, correct_again, file_of, niki_details, sample_port_call, void_as }
import ../sign_off { sign_as }

fn sunday() -> Proposal { niki_proposal("08T06:00", "08T18:00") }

test "a mark is offered, removed, offered again and locked, and is shown all the way"
    with scenarios, test_tabs {
  set_time_limit(120s)
  play(() => {
    (office, nils, id) = sample_port_call(details: niki_details())
    (owner, customer) = (office.open_tab("/port-calls/{id}"), nils.open_tab("/port-calls/{id}"))
    customer.click("Propose a period")
    customer.type("Cause", "Ship breakdown")
    customer.type("From (port time)", "2026-02-08T06:00")
    customer.type("To (port time)", "2026-02-08T18:00")
    expect not customer.is_checked("Also on demurrage")
    customer.click("Also on demurrage")
    expect customer.has_text(css("output"), "takes $12,000.00 off, leaving $60,000.00.")
    customer.click("Send proposal")

    wait(2s)
    marked = "Sun 8 Feb 06:00 – 18:00, counting not at all, also on demurrage"
    expect owner.is_visible("Worth $12,000.00")
    expect owner.attribute(css(".track .marked"), "data-tip") == "Customer: {marked}"
    owner.click("Counter #1 Ship breakdown")
    expect owner.is_visible("On the table: {marked}.") and owner.is_checked("Also on demurrage")
    owner.click("Also on demurrage")
    owner.click("Send offer")

    // A page stops the first answer to an offer that changed while it was open.
    customer.reload()
    expect customer.texts(css(".saving")) == ["$12,000.00 off", "$0.00 off"]
    expect customer.texts(css(".terms strong"))
      == ["12h, counting not at all, also on demurrage", "12h, counting not at all"]
    expect customer.is_visible("$12,000.00 apart. If accepted, the charge is $72,000.00.")
    customer.click("Counter #1 Ship breakdown")
    customer.click("by half")
    customer.click("Also on demurrage")
    customer.click("Send offer")

    owner.reload()
    owner.click("Accept #1 Ship breakdown")
    expect owner.has_text(
      css("dialog"),
      "will count by half, also on demurrage, and the charge will be $66,000.00.",
    )
    owner.click("Accept and lock")
    expect owner.texts(css(".terms strong")) == ["12h, counting by half, also on demurrage"]
    owner.click("History")
    expect owner.texts(css(".what"))[1..4].map(line => line.contains("also on demurrage"))
      == [true, false, true]

    for i, (offer, left) in [(sunday(), 66_000), (thursday_rain(), 25_000)] {
      propose_as(nils, id, :rain, offer)
      accept_as(office, id, i + 2)
      expect file_of(nils, id).charge().units == left * 100
    }
  })
}

test "without the clause a mark can't be chosen, and makes no difference"
    with scenarios, test_tabs {
  play(() => {
    (office, nils, id) = sample_port_call(details: niki_details())
    marked = Proposal { ..sunday(), is_marked: true }
    propose_as(nils, id, :ship_breakdown, marked)
    correct_again(office, id, Details { ..niki_details(), weekend: none, has_clause: false })
    expect propose_as(nils, id, :rain, marked) fails e and e.message.contains("can't be marked")

    tab = office.open_tab("/port-calls/{id}")
    expect tab.is_visible("Worth $12,000.00")
    tab.click("Counter #1 Ship breakdown")
    expect not tab.is_visible("Also on demurrage")
    tab.click("Send offer")
    expect tab.has_text(css(".form-error"), "That's the offer on the table.")
    tab.click("by half")
    tab.click("Send offer")
    expect tab.texts(css(".saving")) == ["$12,000.00 off", "$6,000.00 off"]
  })
}

pub const idle_wind = "Its minutes from Mon 9 Feb 08:00 come after the allowed time has run out. They take nothing off now, but may if other periods are settled."

// Returns the confirmation.
fn settle(tab: BrowserTab, title: Str) -> Text {
  tab.click("Accept {title}")
  confirmation = tab.texts(css("dialog")).join("")
  tab.click("Accept and lock")
  confirmation
}

fn charge_and_worths(tab: BrowserTab) -> List<Text> {
  [tab.texts(css(".stats dd"))[0]] + tab.texts(css(".worth strong"))
}

test "the wind saves nothing until the rain is settled, and either order leaves the same"
    with scenarios, test_tabs {
  set_time_limit(120s)
  play(() => {
    (office, nils, id) = sample_port_call(details: niki_details())
    propose_as(nils, id, :rain, thursday_rain())
    propose_as(nils, id, :wind, monday_wind())
    listed = nils.send(Server.port_calls.list())[0]
    expect listed.charge == 72_000 and listed.at_stake == 53_000

    tab = office.open_tab("/port-calls/{id}")
    expect charge_and_worths(tab) == ["$72,000.00", "$47,000.00", "$0.00"]
    expect tab.texts(css(".stats dd"))[3..5] == ["from Sat 7 Feb 10:00", "$53,000.00"]
    expect tab.count(css(".idle")) == 1 and tab.texts(css("#period-2 .idle")) == [idle_wind]
    if each(true, false) {
      expect settle(tab, "#2 Wind or swell").contains(idle_wind)
      expect charge_and_worths(tab) == ["$72,000.00", "$53,000.00"]
      expect tab.texts(css(".idle")) == [idle_wind]
      expect not settle(tab, "#1 Rain").contains("nothing off now")
    } else {
      _ = settle(tab, "#1 Rain")
      expect charge_and_worths(tab) == ["$25,000.00", "$6,000.00"] and tab.count(css(".idle")) == 0
      expect not settle(tab, "#2 Wind or swell").contains("nothing off now")
    }

    expect charge_and_worths(tab) == ["$19,000.00"] and tab.count(css(".idle")) == 0
  })
}

test "turning the wind down leaves it at stake, and that offer has no notice"
    with scenarios, test_tabs {
  play(() => {
    (office, nils, id) = sample_port_call(details: niki_details())
    propose_as(nils, id, :rain, thursday_rain())
    propose_as(nils, id, :wind, monday_wind())
    tab = office.open_tab("/port-calls/{id}")
    tab.click("Counter #2 Wind or swell")
    tab.click("in full")
    expect tab.texts(css("output"))
      == ["If accepted, this 6h period leaves the charge at $72,000.00."]
    tab.click("Send offer")

    expect tab.texts(css(".stats dt"))[2..] == ["At stake", "Could fall to"]
    expect tab.texts(css(".stats dd"))[4..7] == ["$53,000.00", "in 2 open periods", "$19,000.00"]
    expect tab.texts(css("#period-2 .on-table .terms strong")) == ["6h, counting in full"]
    expect tab.texts(css(".idle")) == [idle_wind] and tab.count(css(".on-table .idle")) == 0
    for person in [office, nils] {
      expect person.open_tab("/").has_text(css("tbody"), "$53,000.00")
    }
  })
}

test "whoever makes an idle offer is warned too, and nobody is once the claim is closed or void"
    with scenarios, test_tabs {
  play(() => {
    (office, nils, id) = sample_port_call(details: niki_details())
    tab = office.open_tab("/port-calls/{id}")
    tab.click("Propose a period")
    tab.type("From (port time)", "2026-02-09T08:00")
    tab.type("To (port time)", "2026-02-09T14:00")
    expect tab.is_visible(
      "If accepted, this 6h period leaves the charge at $72,000.00. {idle_wind}"
    )
    tab.click("Send proposal")
    expect tab.count(css(".idle")) == 1
    if each(true, false) {
      void_as(office, id)
    } else {
      accept_as(nils, id)
      for person in [office, nils] { sign_as(person, id) }
    }

    wait(2s)
    expect tab.count(css(".idle")) == 0
  })
}
