// Entering and correcting a weekend, holidays and the clause.
import test_tabs { css }
import server/scenarios
import ../main { play }
import ../periods { accept_as, as_seen, monday_wind, propose_as, thursday_rain }
import ../port_calls {
  Details, correct_again, file_of, holiday_rows, niki_details, sample_port_call,
}
import ../sign_off { sign_as }

const too_late = "The clause can't be switched on while a period is open or settled, since that would change what was offered."

fn without_clause() -> Details { Details { ..niki_details(), has_clause: false } }

test "a new holiday cancels a signature, and the customer sees it" with scenarios, test_tabs {
  play(() => {
    (office, nils, id) = sample_port_call(details: niki_details())
    sign_as(nils, id)
    correct_again(office, id, Details { ..niki_details(), holidays: holiday_rows(["2026-02-06"]) })
    file = file_of(nils, id)
    expect file.call.sign_off is none and file.call.canceled.map(it => it.charge) == [72_000]

    tab = nils.open_tab("/port-calls/{id}")
    expect tab.texts(css(".corrected"))
      == ["The owner has corrected the holidays from none to 6 Feb 2026."]
    expect tab.texts(css(".stats dd"))[0] == "$4,000.00"

    // Repeating it changes nothing, so it cancels nothing.
    sign_as(nils, id)
    twice = holiday_rows(["2026-02-06", "2026-02-06"])
    correct_again(office, id, Details { ..niki_details(), holidays: twice })
    expect file_of(nils, id).call.sign_off?.charge == 4_000
  })
}

test "under a settled period the clause can be switched off, and not on again"
    with scenarios, test_tabs {
  play(() => {
    (office, nils, id) = sample_port_call(details: niki_details())
    propose_as(nils, id, :wind, monday_wind())
    accept_as(office, id)
    correct_again(office, id, without_clause())
    expect file_of(nils, id).charge() == 22_000
    expect correct_again(office, id, niki_details()) fails e and e.message == too_late

    correct_again(office, id, Details { ..without_clause(), weekend: none })
    expect nils.open_tab("/port-calls/{id}").texts(css(".corrected")) == [
      `The owner has corrected the weekend from Saturday 12:00 – Monday 08:00 to none; the clause "Once on demurrage, always on demurrage" from on to off.`,
    ]
    expect file_of(nils, id).charge() == 66_000
  })
}

test "the clause can be switched on once an open period is withdrawn" with scenarios {
  play(() => {
    (office, nils, id) = sample_port_call(details: without_clause())
    propose_as(nils, id, :rain, thursday_rain())
    expect correct_again(office, id, niki_details()) fails e and e.message == too_late
    nils.send(Server.periods.withdraw(as_seen(nils, id)))
    correct_again(office, id, niki_details())
    expect file_of(nils, id).charge() == 72_000
  })
}

test "an acceptance is refused if the clause has gone, even though its figure is still right"
    with scenarios {
  play(() => {
    (office, nils, id) = sample_port_call(details: niki_details())
    propose_as(office, id, :rain, thursday_rain())
    accepting = Server.periods.accept(as_seen(nils, id), 25_000)
    correct_again(office, id, without_clause())
    expect nils.send(accepting) fails e and e.message.contains("another look")
    nils.send(Server.periods.accept(as_seen(nils, id), 25_000))
  })
}
