// Negotiating under the clause. The Niki's allowed time runs out at 10:00 on Saturday, two hours
// before the weekend, and the charge is $72,000.
import test_tabs { css }
import server/scenarios { wait }
import ../main { play }
import ../periods { Proposal, accept_as, niki_proposal, thursday_rain }
import ../port_calls { Details, correct_again, file_of, niki_details, sample_port_call }

fn sunday() -> Proposal { niki_proposal("08T06:00", "08T18:00") }

test "a mark is offered, removed, offered again and locked, and is shown all the way"
    with scenarios, test_tabs {
  set_time_limit(120s)
  play(() => {
    (office, nils, id) = sample_port_call(details: niki_details())
    (owner, customer) = (office.open_tab("/port-calls/{id}"), nils.open_tab("/port-calls/{id}"))
    customer.click("Propose a period")
    customer.type("Cause", "Ship breakdown")
    customer.type("From (port time)", "2026-02-08T06:00")
    customer.type("To (port time)", "2026-02-08T18:00")
    expect not customer.is_checked("Also on demurrage")
    customer.click("Also on demurrage")
    expect customer.has_text(css("output"), "takes $12,000.00 off, leaving $60,000.00.")
    customer.click("Send proposal")

    wait(2s)
    marked = "Sun 8 Feb 06:00 – 18:00, counting not at all, also on demurrage"
    expect owner.is_visible("Worth $12,000.00")
    expect owner.attribute(css(".track .marked"), "data-tip") == "Customer: {marked}"
    owner.click("Counter #1 Ship breakdown")
    expect owner.is_visible("On the table: {marked}.") and owner.is_checked("Also on demurrage")
    owner.click("Also on demurrage")
    owner.click("Send offer")

    // A page stops the first answer to an offer that changed while it was open.
    customer.reload()
    expect customer.texts(css(".saving")) == ["$12,000.00 off", "$0.00 off"]
    expect customer.texts(css(".terms strong"))
      == ["12h, counting not at all, also on demurrage", "12h, counting not at all"]
    expect customer.is_visible("$12,000.00 apart. If accepted, the charge is $72,000.00.")
    customer.click("Counter #1 Ship breakdown")
    customer.click("by half")
    customer.click("Also on demurrage")
    customer.click("Send offer")

    owner.reload()
    owner.click("Accept #1 Ship breakdown")
    expect owner.has_text(
      css("dialog"),
      "will count by half, also on demurrage, and the charge will be $66,000.00.",
    )
    owner.click("Accept and lock")
    expect owner.texts(css(".terms strong")) == ["12h, counting by half, also on demurrage"]
    owner.click("History")
    expect owner.texts(css(".what"))[1..4].map(line => line.contains("also on demurrage"))
      == [true, false, true]

    for i, (offer, left) in [(sunday(), 66_000), (thursday_rain(), 25_000)] {
      nils.send(Server.periods.propose(id, :rain, offer))
      accept_as(office, id, i + 2)
      expect file_of(nils, id).charge().units == left * 100
    }
  })
}

test "without the clause a mark can't be chosen, and makes no difference"
    with scenarios, test_tabs {
  play(() => {
    (office, nils, id) = sample_port_call(details: niki_details())
    marked = Proposal { ..sunday(), is_marked: true }
    nils.send(Server.periods.propose(id, :ship_breakdown, marked))
    correct_again(office, id, Details { ..niki_details(), weekend: none, has_clause: false })
    expect nils.send(Server.periods.propose(id, :rain, marked)) fails e
      and e.message.contains("can't be marked")

    tab = office.open_tab("/port-calls/{id}")
    expect tab.is_visible("Worth $12,000.00")
    tab.click("Counter #1 Ship breakdown")
    expect not tab.is_visible("Also on demurrage")
    tab.click("Send offer")
    expect tab.has_text(css(".form-error"), "That's the offer on the table.")
    tab.click("by half")
    tab.click("Send offer")
    expect tab.texts(css(".saving")) == ["$12,000.00 off", "$6,000.00 off"]
  })
}
