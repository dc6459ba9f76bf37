// The office corrects a port call while an offer is being written, or is on its way.
import test_tabs { BrowserTab, css }
import server/scenarios { TestClient, wait }
import ../main { play }
import ../periods { accept_as, thursday_rain }
import ../port_calls { Details, correct_again, file_of, niki_details, sample_port_call }
import ../sign_off { sign_as }

// With the weekend and no clause, the charge is $28,000.
fn with_weekend() -> Details { Details { ..niki_details(), has_clause: false } }

fn write_the_wind(nils: TestClient, id: Str) -> BrowserTab {
  tab = nils.open_tab("/port-calls/{id}")
  tab.click("Propose a period")
  tab.type("Cause", "Wind or swell")
  tab.type("From (port time)", "2026-02-09T08:00")
  tab.type("To (port time)", "2026-02-09T14:00")
  tab.type("Reason or evidence", "Force 8")
  expect tab.has_text(css("output"), "takes $6,000.00 off")
  tab
}

fn send_offline(tab: BrowserTab) {
  tab.set_network(:offline)
  tab.click("Send proposal")
}

fn reconnect(tab: BrowserTab) {
  tab.set_network(:ok)
  wait(20s)
}

test "a period that was sent before the clause came on is refused, and can be sent again"
    with scenarios, test_tabs {
  play(() => {
    (office, nils, id) = sample_port_call(with_weekend())
    tab = write_the_wind(nils, id)
    send_offline(tab)
    correct_again(office, id, niki_details())
    sign_as(office, id)
    reconnect(tab)

    file = file_of(office, id)
    expect file.periods.is_empty() and file.call.sign_off?.charge == 72_000
    expect tab.has_text(css("dialog"), "The terms have changed")
    expect tab.value("From (port time)") == "2026-02-09T08:00"
    expect tab.value("To (port time)") == "2026-02-09T14:00"
    expect tab.value("Reason or evidence") == "Force 8"
    expect tab.has_text(css("output"), "this 6h period leaves the charge at $72,000.00.")

    tab.click("Also on demurrage")
    tab.click("Send proposal")
    expect file_of(office, id).periods.map(it => it.title()) == ["#1 Wind or swell"]
    expect office.send(Server.port_calls.list())[0].at_stake == 6_000
  })
}

test "a period that was sent before the time zone was corrected is refused"
    with scenarios, test_tabs {
  play(() => {
    (office, nils, id) = sample_port_call(with_weekend())
    tab = write_the_wind(nils, id)
    send_offline(tab)
    correct_again(office, id, Details { ..with_weekend(), zone: "America/Chicago" })
    reconnect(tab)
    expect file_of(office, id).periods.is_empty()
    expect tab.has_text(css("dialog"), "The terms have changed")
  })
}

test "settling another period and correcting the cargo don't stop a new one"
    with scenarios, test_tabs {
  play(() => {
    (office, nils, id) = sample_port_call(with_weekend())
    nils.send(Server.periods.propose(id, :rain, thursday_rain()))
    tab = write_the_wind(nils, id)
    send_offline(tab)
    accept_as(office, id)
    correct_again(office, id, Details { ..with_weekend(), cargo: "Barley" })
    reconnect(tab)
    row = copy office.send(Server.port_calls.list())[0]
    expect row.charge == 25_000 and row.at_stake == 6_000 and tab.count(css("dialog")) == 0
  })
}
