// What's kept for later: the statement, and the history.
import calls { Edit }
import test_tabs { css }
import server/scenarios { TestClient, wait }
import ../account
import ../documents { attach_text }
import ../main { play }
import ../periods { accept_as, as_seen, proposal, propose_as, sample_dispute, ten_hours }
import ../port_calls { Details, correct_to, file_of, sample_details, sample_port_call }
import ../sign_off { sign_as }

test "the statement accounts for every minute, and leaves out open periods"
    with scenarios, test_tabs {
  set_time_limit(120s)
  play(() => {
    (office, nils, id) = sample_dispute()
    propose_as(nils, id, :strike, proposal("02T14:00", "02T19:01", :by_half))
    propose_as(nils, id, :wind, proposal("01T06:00", "06T06:00", :by_half))
    for number in [1, 2] { accept_as(office, id, number) }

    tab = nils.open_tab("/port-calls/{id}")
    tab.click("Statement")
    expect tab.has_text(css(".alert"), "provisional")
    expect tab.texts(css("tbody tr:has(td)")) == [
      "Mon 1 Feb 06:00 – Tue 2 Feb 08:00 in full 26h 26h",
      "Tue 2 Feb 08:00 – 14:00 #1 Rain not at all 0h 26h",
      "Tue 2 Feb 14:00 – 18:00 #1 Rain, #2 Strike not at all 0h 26h",
      "Tue 2 Feb 18:00 – 19:01 #2 Strike by half 30m 30s 26h 30m 30s",
      "Tue 2 Feb 19:01 – Thu 4 Feb 16:30 in full 45h 29m 71h 59m 30s",
      "Thu 4 Feb 16:30 – Sat 6 Feb 06:00 On demurrage in full 37h 30m 109h 29m 30s",
    ]

    tab.click("Spreadsheet")
    rows = tab.downloads()[0].text().lines().map(row => Text(row))
    expect rows.size == 7
      and rows[4] == `"2027-02-02 18:00","2027-02-02 19:01","#2 Strike","by half","61","30.5","",""`

    nils.send(Server.periods.withdraw(as_seen(nils, id, 3)))
    for person in [office, nils] { sign_as(person, id) }
    wait(2s)
    expect tab.is_visible("Both sides have agreed demurrage of $37,491.67.")
  })
}

test "the customer sees every move and correction, and who acts for them"
    with scenarios, test_tabs {
  play(() => {
    (office, nils, id) = sample_dispute()
    wait(1m)
    correct_to(office, id, Details { ..sample_details(), allowed: 70, rate: 48_000 })
    wait(1m)
    office.send(Server.periods.counter(as_seen(office, id), ten_hours(:by_half)))
    accept_as(nils, id)
    for person in [copy nils, office] { sign_as(person, id) }

    tab = nils.open_tab("/port-calls/{id}")
    changes = "the allowed time from 72h to 70h; the daily rate from $24,000.00 to $48,000.00"
    expect tab.is_visible("The owner has corrected {changes}.")
    expect tab.texts(css(".representatives small")) == ["nils@example.com"]

    tab.click("History")
    expect tab.texts(css(".what")) == [
      "Admin (admin@example.com) signed off $90,000.00, which closed the claim.",
      "Nils (nils@example.com) signed off $90,000.00.",
      "Nils (nils@example.com) accepted #1 Rain, which settled it.",
      "Admin (admin@example.com) made a new offer on #1 Rain: Tue 2 Feb 08:00 – 18:00, counting by half.",
      "Admin (admin@example.com) corrected {changes}.",
      "Nils (nils@example.com) proposed #1 Rain: Tue 2 Feb 08:00 – 18:00, counting not at all.",
      "Admin (admin@example.com) entered the port call.",
    ]

    tab.click(css("a.lane"))
    expect tab.is_visible(css("#period-1"))
  })
}

test "a canceled signature stays in the history" with scenarios, test_tabs {
  play(() => {
    (office, nils, id) = sample_port_call()
    sign_as(office, id)
    propose_as(nils, id, :rain, ten_hours(:by_half))

    tab = nils.open_tab("/port-calls/{id}")
    tab.click("History")
    expect tab.texts(css(".what"))[1..] == [
      "Admin (admin@example.com) signed off $48,000.00.",
      "Admin (admin@example.com) entered the port call.",
    ]
    expect tab.texts(css(".history .note"))
      == ["A new period or a correction has since canceled this signature."]
    expect tab.texts(css(".signatures small")) == ["Not signed", "Not signed"]
  })
}

test "a withdrawn period keeps its times when the time zone is corrected"
    with scenarios, test_tabs {
  play(() => {
    (office, nils, id) = sample_dispute()
    nils.send(Server.periods.withdraw(as_seen(nils, id)))
    correct_to(office, id, Details { ..sample_details(), zone: "Asia/Tokyo" })

    tab = nils.open_tab("/port-calls/{id}")
    expect tab.has_text(css("#period-1"), "Tue 2 Feb 08:00 – 18:00")
    tab.click("History")
    expect tab.has_text(css(".history"), "proposed #1 Rain: Tue 2 Feb 08:00 – 18:00")
  })
}

// ## Drawn moves, each of which is allowed in any order

table Port  | zone: Str {
  constanta | "Europe/Bucharest"
  mumbai    | "Asia/Kolkata"
  santos    | "America/Sao_Paulo"
}

type Move = propose_and_withdraw | sign | attach | rename | correct_rate | correct_zone(Port)
type Moves = List<Move> where it.size <= 12

fn make(office: TestClient, nils: TestClient, id: Str, move: Move) {
  (file, saved) = (file_of(nils, id), office.send(Server.port_calls.as_typed(id)))
  match move {
    :propose_and_withdraw => {
      propose_as(nils, id, :rain, ten_hours(:by_half))
      nils.send(Server.periods.withdraw(as_seen(nils, id, file.periods.size + 1)))
    }
    :sign => if file.call.sign_off is none { sign_as(nils, id) }
    :attach => attach_text(nils, id, "It rained.")
    :rename => {
      name = nils.send(Server.account.my_name())
      _ = nils.send(Server.account.rename(Edit.of(name, "{name} II")))
    }
    :correct_rate => {
      dearer = Details { ..saved, rate: saved.rate + 1 }
      _ = office.send(Server.port_calls.correct(id, Edit.of(saved, dearer)))
    }
    :correct_zone(place) => {
      moved = Details { ..saved, zone: place.zone }
      _ = office.send(Server.port_calls.correct(id, Edit.of(saved, moved)))
    }
  }
}

test "whatever is done later, no line of the history changes or goes" (moves: Moves)
    with scenarios, test_tabs {
  set_time_limit(5m)
  play(() => {
    (office, nils, id) = sample_port_call()
    tab = nils.open_tab("/port-calls/{id}")
    tab.click("History")
    for move in moves {
      earlier = tab.texts(css(".what")).reversed()
      make(office, nils, id, move)
      wait(2s)
      later = tab.texts(css(".what")).reversed()
      expect later.size >= earlier.size and later[..earlier.size] == earlier
      expect later.all(line => not line.contains("proposed") or line.contains("08:00 – 18:00"))
    }
  })
}
