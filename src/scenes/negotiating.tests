// Both sides at their screens. The sample port call costs $48,000, at $1,000 an hour.
import test_tabs { BrowserTab, css, open_blank_tab }
import server/scenarios { kill, start, wait }
import ../account { sign_in_by_form }
import ../main { play }
import ../periods { accept_as, as_seen, proposal, propose_as, sample_dispute }
import ../port_calls { file_of, sample_port_call }

fn figures(tab: BrowserTab) -> List<Text> { tab.texts(css(".stats dd")) }

test "a period is proposed, countered and accepted, and both see each figure"
    with scenarios, test_tabs {
  play(() => {
    (office, nils, id) = sample_port_call()
    (owner, customer) = (office.open_tab("/port-calls/{id}"), nils.open_tab("/port-calls/{id}"))
    customer.click("Propose a period")
    customer.type("From (port time)", "2027-02-02T08:00")
    customer.type("To (port time)", "2027-02-02T18:00")
    expect customer.is_visible(
      "If accepted, this 10h period takes $10,000.00 off, leaving $38,000.00."
    )
    customer.click("Send proposal")

    wait(2s)
    expect figures(owner) == [
      "$48,000.00", "after 0 settled periods", "48h", "from Thu 4 Feb 06:00",
      "$10,000.00", "in 1 open period", "$38,000.00", "with overlaps taken off only once",
    ]
    expect owner.texts(css("article button")) == ["Counter", "Accept"]
    expect customer.texts(css("article button")) == ["Withdraw", "Revise"]
    owner.click("Counter #1 Rain")
    owner.type("To (port time)", "2027-02-02T14:00")
    owner.click("by half")
    owner.type("Reason or evidence", "Two holds kept loading.")
    owner.click("Send offer")

    wait(2s)
    expect customer.is_visible("Worth $10,000.00")
      and customer.is_visible("Two holds kept loading.")
    expect customer.texts(css(".saving")) == ["$10,000.00 off", "$3,000.00 off"]
    expect customer.is_visible("$7,000.00 apart. If accepted, the charge is $45,000.00.")
    customer.click("Accept #1 Rain")
    expect customer.has_text(
      css("dialog"),
      "Tue 2 Feb 08:00 – 14:00 will count by half, and the charge will be $45,000.00.",
    )
    customer.click("Accept and lock")

    wait(2s)
    for tab in [owner, customer] {
      expect figures(tab) == [
        "$45,000.00",
        "after 1 settled period",
        "45h",
        "from Thu 4 Feb 09:00",
        "$0.00",
        "in 0 open periods",
      ]
      expect tab.texts(css(".terms")) == ["6h, counting by half Tue 2 Feb 08:00 – 14:00"]
      expect tab.count(css("article button")) == 0
    }
  })
}

test "an offer that's swapped while the person is confirming isn't accepted"
    with scenarios, test_tabs {
  play(() => {
    (office, nils, id) = sample_dispute()
    owner = office.open_tab("/port-calls/{id}")
    owner.click("Accept #1 Rain")
    nils.send(
      Server.periods.counter(as_seen(nils, id), proposal("01T06:00", "06T06:00", :not_at_all))
    )
    wait(each(0s, 5s))
    owner.click("Accept and lock")
    expect owner.has_text(css("body"), "changed since")
    expect file_of(office, id).charge() == 48_000
  })
}

test "a period outside the stay is explained before and after it's sent" with scenarios, test_tabs {
  play(() => {
    (_, nils, id) = sample_port_call()
    tab = nils.open_tab("/port-calls/{id}")
    tab.click("Propose a period")
    tab.type("To (port time)", "2027-02-07T18:00")
    expect tab.is_visible("That's outside the time in port, Mon 1 Feb 06:00 – Sat 6 Feb 06:00.")
    tab.click("Send proposal")
    expect tab.is_visible("A period has to lie within the time in port.")
  })
}

test "a lost reply proposes once, and the period can be withdrawn after a restart"
    with scenarios, test_tabs {
  play(() => {
    (_, nils, id) = sample_port_call()
    tab = nils.open_tab("/port-calls/{id}")
    tab.click("Propose a period")
    tab.set_network(:lost_reply(1))
    tab.click("Send proposal")
    wait(45s)
    kill()
    start([])
    wait(45s)
    tab.click("Withdraw #1 Rain")
    tab.click("Withdraw it")
    expect tab.texts(css("article .badge")) == ["Withdrawn"]
  })
}

test "the calculation takes each overlapping minute off once" with scenarios, test_tabs {
  play(() => {
    (office, nils, id) = sample_dispute()
    propose_as(office, id, :strike, proposal("02T14:00", "03T01:01", :by_half))
    accept_as(office, id, 1)
    accept_as(nils, id, 2)
    tab = nils.open_tab("/port-calls/{id}")
    expect tab.is_visible("Half of 7h 1m")
    expect tab.texts(css(".calculation dd"))[2..] == [
      "120h", "− 10h", "− 3h 30m 30s", "106h 29m 30s", "− 72h", "34h 29m 30s", "$24,000.00 a day",
      "$34,491.67",
    ]
  })
}

test "a period is turned down by countering in full, from any time zone" with scenarios, test_tabs {
  play(() => {
    (_, nils, id) = sample_dispute()
    owner = open_blank_tab(browser: "abroad")
    owner.set_time_zone("Asia/Tokyo")
    owner.visit("/port-calls/{id}")
    sign_in_by_form(owner, "admin", "a-password")
    owner.click("Counter #1 Rain")
    owner.click("in full")
    expect owner.is_visible("If accepted, this 10h period leaves the charge at $48,000.00.")
    owner.click("Send offer")
    expect owner.is_visible("$10,000.00 apart. If accepted, the charge is $48,000.00.")

    accept_as(nils, id)
    wait(2s)
    expect owner.texts(css(".terms")) == ["10h, counting in full Tue 2 Feb 08:00 – 18:00"]
    expect figures(owner)[..2] == ["$48,000.00", "after 1 settled period"]
  })
}
