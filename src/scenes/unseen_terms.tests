// The office corrects a port call while an offer is being written, or is on its way.
import test_tabs { BrowserTab, css }
import server/scenarios { TestClient, wait }
import ../../share/port_clock { wall_time }
import ../main { play }
import ../periods { accept_as, propose_as, thursday_rain }
import ../port_calls {
  Details, correct_again, file_of, holiday_rows, niki_details, sample_port_call,
}
import ../sign_off { sign_as }

// With the weekend and no clause, the charge is $28,000.
fn with_weekend() -> Details { Details { ..niki_details(), has_clause: false } }

fn write_the_wind(nils: TestClient, id: Str) -> BrowserTab {
  tab = nils.open_tab("/port-calls/{id}")
  tab.click("Propose a period")
  tab.type("Cause", "Wind or swell")
  tab.type("From (port time)", "2026-02-09T08:00")
  tab.type("To (port time)", "2026-02-09T14:00")
  tab.type("Reason or evidence", "Force 8")
  expect tab.has_text(css("output"), "takes $6,000.00 off")
  tab
}

fn send_offline(tab: BrowserTab) {
  tab.set_network(:offline)
  tab.click("Send proposal")
}

fn reconnect(tab: BrowserTab) {
  tab.set_network(:ok)
  wait(20s)
}

test "a period that was sent before the clause came on is refused, and can be sent again"
    with scenarios, test_tabs {
  play(() => {
    (office, nils, id) = sample_port_call(with_weekend())
    tab = write_the_wind(nils, id)
    send_offline(tab)
    correct_again(office, id, niki_details())
    sign_as(office, id)
    reconnect(tab)

    file = file_of(office, id)
    expect file.periods.is_empty() and file.call.sign_off?.charge == 72_000
    expect tab.has_text(css("dialog"), "The terms have changed")
    expect tab.value("From (port time)") == "2026-02-09T08:00"
    expect tab.value("To (port time)") == "2026-02-09T14:00"
    expect tab.value("Reason or evidence") == "Force 8"
    expect tab.has_text(css("output"), "this 6h period leaves the charge at $72,000.00.")

    tab.click("Also on demurrage")
    tab.click("Send proposal")
    expect file_of(office, id).periods.map(it => it.title()) == ["#1 Wind or swell"]
    expect office.send(Server.port_calls.list())[0].at_stake == 6_000
  })
}

test "a period that was sent before the time zone was corrected is refused"
    with scenarios, test_tabs {
  play(() => {
    (office, nils, id) = sample_port_call(with_weekend())
    tab = write_the_wind(nils, id)
    send_offline(tab)
    correct_again(office, id, Details { ..with_weekend(), zone: "America/Chicago" })
    reconnect(tab)
    expect file_of(office, id).periods.is_empty()
    expect tab.has_text(css("dialog"), "The terms have changed")
  })
}

test "settling another period and correcting the cargo don't stop a new one"
    with scenarios, test_tabs {
  play(() => {
    (office, nils, id) = sample_port_call(with_weekend())
    propose_as(nils, id, :rain, thursday_rain())
    tab = write_the_wind(nils, id)
    send_offline(tab)
    accept_as(office, id)
    correct_again(office, id, Details { ..with_weekend(), cargo: "Barley" })
    reconnect(tab)
    row = copy office.send(Server.port_calls.list())[0]
    expect row.charge == 25_000 and row.at_stake == 6_000 and tab.count(css("dialog")) == 0
  })
}

// ## Every correction, under every kind of offer

table Correction | is_of_terms: Bool {
  vessel         | false
  port_name      | false
  cargo          | false
  zone           | true
  start          | true
  end            | true
  allowed        | true
  rate           | true
  weekend        | true
  holidays       | true
  clause         | true
}

fn Correction.details(self) -> Details {
  var details = niki_details()
  match self {
    :vessel => details.vessel = "Eleni"
    :port_name => details.port_name = "Piraeus"
    :cargo => details.cargo = "Barley"
    :zone => details.zone = "Europe/Bucharest"
    :start => details.start = wall_time("2026-02-04T09:00")
    :end => details.end = wall_time("2026-02-09T12:00")
    :allowed => details.allowed = 80
    :rate => details.rate = 48_000
    :weekend => details.weekend = none
    :holidays => details.holidays = holiday_rows(["2026-02-06"])
    :clause => details.has_clause = false
  }

  details
}

// When the page hears of the correction. It may have given up on sending by then.
type Hearing = before_sending | after_sending | after_an_outage

fn offers_made(office: TestClient, id: Str) -> Int {
  file_of(office, id).periods.sum(period => period.version())
}

test "no offer, first or later, is saved under other terms than its form showed"
    with scenarios, test_tabs {
  set_time_limit(5m)
  (correction, is_first) = (Correction.all[each(0..11)], each(true, false))
  hearing = each(Hearing.before_sending, Hearing.after_sending, Hearing.after_an_outage)

  // An open period holds the time zone.
  if correction is :zone and not is_first { return }

  play(() => {
    (office, nils, id) = sample_port_call(niki_details())
    if not is_first { propose_as(office, id, :rain, thursday_rain()) }

    (tab, earlier) = (nils.open_tab("/port-calls/{id}"), offers_made(office, id))
    (opener, sender) = if is_first {
      ("Propose a period", "Send proposal")
    } else {
      ("Counter #1 Rain", "Send offer")
    }

    tab.click(opener)
    tab.type("From (port time)", "2026-02-05T08:00")
    tab.type("To (port time)", "2026-02-05T18:00")

    if hearing is not :before_sending {
      tab.set_network(:offline)
      tab.click(sender)
    }

    correct_again(office, id, correction.details())
    wait(if hearing is :after_an_outage { 2m } else { 5s })
    reconnect(tab)
    if hearing is not :after_sending { tab.click(sender) }
    expect (offers_made(office, id) == earlier) == correction.is_of_terms

    // Once they've been told, the same form goes through.
    if correction.is_of_terms {
      expect tab.has_text(
        css(".form-error"),
        if is_first { "The terms have changed" } else { "changed" },
      )
      tab.click(sender)
    }

    expect offers_made(office, id) == earlier + 1
  })
}
