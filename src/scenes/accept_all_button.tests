// The button "Accept all" and its confirmation.
import test_tabs { BrowserTab, css }
import server/scenarios { wait }
import ../main { play }
import ../periods {
  Proposal, accept_as, as_seen, monday_wind, niki_proposal, propose_as, thursday_rain,
}
import ../port_calls { file_of, niki_details, sample_port_call, void_as }
import ./accepting_all { plain_niki, settled_numbers, three_waiting }
import ./once_on_demurrage { idle_wind }

fn accept_all_buttons(tab: BrowserTab) -> List<Text> {
  tab.texts(css("main button")).filter(label => label.starts_with("Accept all"))
}

fn listed(tab: BrowserTab) -> List<Text> { tab.texts(css("dialog li strong, dialog li p")) }
fn charge_on(tab: BrowserTab) -> Text { tab.texts(css(".stats dd"))[0] }

fn promises(tab: BrowserTab, today: Str, afterwards: Str) -> Bool {
  tab.is_visible(
    "The charge is {today} today, and will be {afterwards}. The periods then lock for both sides."
  )
}

test "the office cancels once, and then accepts all three" with scenarios, test_tabs {
  set_time_limit(120s)
  play(() => {
    (office, nils, id) = three_waiting()
    (owner, customer) = (office.open_tab("/port-calls/{id}"), nils.open_tab("/port-calls/{id}"))
    expect accept_all_buttons(owner) == ["Accept all 3"] and accept_all_buttons(customer).is_empty()
    expect owner.is_visible("Accept #2 Rain") and owner.is_visible("Counter #2 Rain")
    before = file_of(office, id)
    owner.click("Accept all 3")
    expect promises(owner, "$72,000.00", "$60,000.00")
    expect listed(owner) == [
      "#1 Rain",
      "Wed 4 Feb 14:00 – 18:00, counting not at all",
      "#2 Rain",
      "Thu 5 Feb 08:00 – 11:00, counting not at all",
      "#3 Rain",
      "Fri 6 Feb 06:00 – 16:00, counting by half",
    ]

    owner.click("Cancel")
    expect owner.count(css("dialog")) == 0 and file_of(office, id) == before
    owner.click("Accept all 3")
    owner.click("Accept and lock")
    expect owner.is_visible("3 periods are settled.") and charge_on(owner) == "$60,000.00"
    expect accept_all_buttons(owner).is_empty() and owner.count(css("dialog")) == 0

    wait(2s)
    expect charge_on(customer) == "$60,000.00"
    expect customer.texts(css(".signatures small")) == ["Not signed", "Not signed"]
    customer.click("History")
    expect customer.texts(css(".what")).filter(line => line.contains("accepted"))
      == [3, 2, 1].map(n => "Admin (admin@example.com) accepted #{n} Rain, which settled it.")
  })
}

test "a period that the office has countered stays open, and one alone gets no button"
    with scenarios, test_tabs {
  set_time_limit(120s)
  play(() => {
    (office, nils, id) = three_waiting()
    tab = office.open_tab("/port-calls/{id}")
    tab.click("Counter #3 Rain")
    tab.click("in full")
    tab.click("Send offer")
    tab.click("Accept all 2")
    tab.click("Accept and lock")
    expect charge_on(tab) == "$65,000.00" and settled_numbers(nils, id) == [1, 2]

    customer = nils.open_tab("/port-calls/{id}")
    expect customer.is_visible("Accept #3 Rain") and accept_all_buttons(customer).is_empty()
  })
}

test "the customer accepts two counter-offers that came while its page was open"
    with scenarios, test_tabs {
  play(() => {
    (office, nils, id) = three_waiting()
    tab = nils.open_tab("/port-calls/{id}")
    for (number, from, to) in [(3, "06T06:00", "06T12:00"), (1, "04T14:00", "04T18:00")] {
      offer = niki_proposal(from, to, counts: :by_half)
      office.send(Server.periods.counter(as_seen(office, id, number), offer))
      wait(2s)
    }

    tab.click("Accept all 2")
    expect listed(tab) == [
      "#1 Rain",
      "Wed 4 Feb 14:00 – 18:00, counting by half",
      "#3 Rain",
      "Fri 6 Feb 06:00 – 12:00, counting by half",
    ]

    tab.click("Accept and lock")
    expect charge_on(tab) == "$67,000.00" and settled_numbers(nils, id) == [1, 3]
    expect tab.texts(css("#period-2 .badge")) == ["With the owner"]
  })
}

test "overlapping offers come off once, and a void port call has no button"
    with scenarios, test_tabs {
  play(() => {
    (office, nils, id) = sample_port_call(details: plain_niki())
    propose_as(nils, id, :rain, niki_proposal("05T08:00", "05T18:00"))
    overlapping = niki_proposal("05T12:00", "05T22:00", counts: :by_half)
    propose_as(nils, id, :wind, overlapping)
    tab = office.open_tab("/port-calls/{id}")
    expect tab.texts(css(".worth strong")) == ["$10,000.00", "$5,000.00"]
    if each(true, false) {
      tab.click("Accept all 2")
      expect promises(tab, "$72,000.00", "$60,000.00")
      tab.click("Accept and lock")
      expect charge_on(tab) == "$60,000.00"
    } else {
      void_as(office, id)
      wait(2s)
      expect tab.count(css(".period")) == 2 and accept_all_buttons(tab).is_empty()
    }
  })
}

test "the wind loses its notice in a list that has the rain" with scenarios, test_tabs {
  play(() => {
    (office, nils, id) = sample_port_call(details: niki_details())
    propose_as(nils, id, :rain, thursday_rain())
    propose_as(nils, id, :wind, monday_wind())
    tab = office.open_tab("/port-calls/{id}")
    expect tab.texts(css("#period-2 .idle")) == [idle_wind]
    tab.click("Accept all 2")
    expect tab.count(css("dialog .idle")) == 0 and promises(tab, "$72,000.00", "$19,000.00")
    tab.click("Accept and lock")
    expect charge_on(tab) == "$19,000.00"
  })
}

test "the wind keeps its notice beside a marked breakdown" with scenarios, test_tabs {
  play(() => {
    (office, nils, id) = sample_port_call(details: niki_details())
    breakdown = Proposal { ..niki_proposal("08T06:00", "08T18:00"), is_marked: true }
    propose_as(nils, id, :wind, monday_wind())
    propose_as(nils, id, :ship_breakdown, breakdown)
    tab = office.open_tab("/port-calls/{id}")
    tab.click("Accept all 2")
    expect listed(tab) == [
      "#1 Wind or swell",
      "Mon 9 Feb 08:00 – 14:00, counting not at all",
      idle_wind,
      "#2 Ship breakdown",
      "Sun 8 Feb 06:00 – 18:00, counting not at all, also on demurrage",
    ]

    expect promises(tab, "$72,000.00", "$60,000.00")
    tab.click("Accept and lock")
    expect charge_on(tab) == "$60,000.00"
  })
}

test "a hundred offers can be read and accepted on a phone" with scenarios, test_tabs {
  set_time_limit(5m)
  play(() => {
    (office, nils, id) = sample_port_call(details: plain_niki())
    for i in 0..100 {
      hour = "{(4 + (10 + i) / 24).zero_pad(2)}T{((10 + i) % 24).zero_pad(2)}"
      propose_as(nils, id, :rain, niki_proposal("{hour}:00", "{hour}:10"))
    }

    tab = office.open_tab("/port-calls/{id}")
    tab.resize(390, 664)
    tab.click("Accept all 100")
    expect tab.texts(css("dialog li strong")) == List.filled_by(100, i => "#{i + 1} Rain")
    expect is_within(tab, css("dialog li:first-child"), css("dialog ul"))
    tab.scroll_by(css("dialog ul"), 0.0, 100_000.0)
    expect is_within(tab, css("dialog li:last-child"), css("dialog ul"))
    for part in [css("dialog ul"), "Cancel", "Accept and lock"] {
      expect is_within(tab, part, css("dialog"))
    }

    whole = tab.bounding_box(css("dialog"))
    expect whole.x >= 0.0 and whole.x + whole.width <= 390.0
    expect whole.y >= 0.0 and whole.y + whole.height <= 664.0
    tab.click("Accept and lock")
    expect tab.is_visible("100 periods are settled.") and charge_on(tab) == "$55,333.33"
  })
}

fn is_within(tab: BrowserTab, part: Str, whole: Str) -> Bool {
  (inner, outer) = (tab.bounding_box(part), tab.bounding_box(whole))
  inner.x >= outer.x
    and inner.y >= outer.y
    and inner.x + inner.width <= outer.x + outer.width
    and inner.y + inner.height <= outer.y + outer.height
}

// ## Changes while the confirmation is open, which the page may or may not have heard of

test "an offer that comes meanwhile isn't listed, and stays open" with scenarios, test_tabs {
  play(() => {
    (office, nils, id) = three_waiting()
    tab = office.open_tab("/port-calls/{id}")
    tab.click("Accept all 3")

    // It's within the first, so the charge alone wouldn't give it away.
    propose_as(nils, id, :wind, niki_proposal("04T15:00", "04T16:00"))
    wait(each(0s, 5s))
    expect tab.count(css("dialog li")) == 3
    tab.click("Accept and lock")
    expect tab.is_visible("3 periods are settled.") and settled_numbers(nils, id) == [1, 2, 3]
  })
}

test "a revised offer stops them all, and the next confirmation has it" with scenarios, test_tabs {
  set_time_limit(120s)
  play(() => {
    (office, nils, id) = three_waiting()
    tab = office.open_tab("/port-calls/{id}")
    tab.click("Accept all 3")
    nils.send(Server.periods.counter(as_seen(nils, id, 2), niki_proposal("05T09:00", "05T12:00")))
    wait(each(0s, 5s))
    tab.click("Accept and lock")
    expect tab.has_text(css("body"), "Nothing was accepted. #2 Rain: The offer or the terms have")
    expect settled_numbers(nils, id).is_empty()

    wait(2s)
    tab.click("Accept all 3")
    expect listed(tab)[3] == "Thu 5 Feb 09:00 – 12:00, counting not at all"
    tab.click("Accept and lock")
    expect charge_on(tab) == "$60,000.00"
  })
}

test "a new figure stops them all, and the next confirmation gives it" with scenarios, test_tabs {
  set_time_limit(120s)
  play(() => {
    (office, nils, id) = three_waiting()
    propose_as(office, id, :wind, niki_proposal("07T06:00", "07T07:00"))
    tab = office.open_tab("/port-calls/{id}")
    tab.click("Accept all 3")
    accept_as(nils, id, 4)
    wait(each(0s, 5s))
    tab.click("Accept and lock")
    expect tab.has_text(css("body"), "would now leave a charge of $59,000.00")
    expect settled_numbers(nils, id) == [4]

    wait(2s)
    tab.click("Accept all 3")
    expect promises(tab, "$71,000.00", "$59,000.00")
    tab.click("Accept and lock")
    expect charge_on(tab) == "$59,000.00"
  })
}

test "the confirmation outlasts its button, and says why it's too late" with scenarios, test_tabs {
  play(() => {
    (office, nils, id) = three_waiting()
    tab = office.open_tab("/port-calls/{id}")
    tab.click("Accept all 3")
    for number in 2..=3 {
      nils.send(Server.periods.withdraw(as_seen(nils, id, number)))
    }

    wait(5s)
    tab.click("Accept and lock")
    expect tab.has_text(css("body"), "#2 Rain: That period has been withdrawn.")
    expect settled_numbers(nils, id).is_empty() and accept_all_buttons(tab).is_empty()
  })
}

test "a lost reply doesn't turn the acceptance into a refusal" with scenarios, test_tabs {
  play(() => {
    (office, _, id) = three_waiting()
    tab = office.open_tab("/port-calls/{id}")
    tab.click("Accept all 3")
    tab.set_network(:lost_reply(1))
    tab.click("Accept and lock")
    expect test_tabs.becomes_true(30s, () => tab.is_visible("3 periods are settled."))
  })
}
