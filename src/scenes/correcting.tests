import calls { Edit, Seen }
import test_tabs { css }
import server/scenarios
import ../../share/port_clock { wall_time }
import ../../share/terms { Hours, Usd }
import ../main { play }
import ../periods { accept_as, as_seen, sample_dispute }
import ../port_calls { Details, correct_to, file_of, sample_details, sample_port_call }

test "the office corrects the rate, and an answer given under the old one is refused"
    with scenarios, test_tabs {
  play(() => {
    (office, nils, id) = sample_dispute()
    (seen, tab) = (as_seen(nils, id), office.open_tab("/port-calls/{id}"))
    tab.click("Change")
    expect not tab.is_visible("Delete the port call")
    tab.click("Correct the port call")
    expect tab.value("Start (port time)") == "2027-02-01T06:00"
    tab.type("Rate (US$ a day)", "36000")
    tab.click("Save correction")
    expect tab.texts(css(".stats dd"))[0] == "$72,000.00" and tab.is_visible("Worth $15,000.00")
    expect nils.send(Server.periods.withdraw(seen)) fails e and e.message.contains("another look")
  })
}

test "a correction can't cut into a period, shift it or delete it" with scenarios {
  play(() => {
    (office, _, id) = sample_dispute()
    accept_as(office, id)
    expect correct_to(office, id, Details {
      ..sample_details(),
      start: wall_time("2027-02-02T08:01"),
    }) fails e and e.message == "Those times would leave out part of #1 Rain."

    expect correct_to(office, id, Details { ..sample_details(), zone: "Europe/Rome" }) fails e
      and e.message.contains("time zone can't change")
    expect office.send(
      Server.port_calls.delete(id, Seen.of(file_of(office, id).particulars()))
    ) fails e and e.message.contains("stay on the record")
  })
}

test "a correction doesn't overwrite a colleague's" with scenarios {
  play(() => {
    (office, _, id) = sample_port_call()
    correct_to(office, id, Details { ..sample_details(), allowed: 80 })
    expect correct_to(office, id, Details { ..sample_details(), allowed: 90 }) fails e
      and e.code == "changed_elsewhere"
  })
}

test "only the office corrects or deletes a port call" with scenarios, test_tabs {
  play(() => {
    (office, nils, id) = sample_port_call()
    expect not nils.open_tab("/port-calls/{id}").is_visible("Change")
    expect correct_to(nils, id, Details { ..sample_details(), rate: 1 }) fails e
      and e.kind is :forbidden
    expect nils.send(Server.port_calls.delete(id, Seen.of(file_of(nils, id).particulars()))) fails e
      and e.kind is :forbidden

    tab = office.open_tab("/port-calls/{id}")
    tab.click("Change")
    tab.click("Delete the port call")
    tab.click("Delete")
    expect tab.address() == "/" and tab.is_visible("No port calls yet")
  })
}

test "the customer is warned when a rate that was lowered goes back up" with scenarios, test_tabs {
  play(() => {
    (office, nils, id) = sample_port_call()
    lower = Details { ..sample_details(), rate: 12_000 }
    correct_to(office, id, lower)
    _ = office.send(Server.port_calls.correct(id, Edit.of(lower, sample_details())))
    expect nils.open_tab("/port-calls/{id}").texts(css(".corrected")) == [
      "The owner has corrected the daily rate from $24,000.00 to $12,000.00, then to $24,000.00.",
    ]
  })
}

// There are few values to draw from, so that corrections often go back to an earlier one.
type Step = Int where 0 <= it <= 2
type Corrections = List<(Step, Step)> where it.size <= 5

// Whether the text has each value that differs from the one before it, in order.
fn tells_of_each(text: Str, values: [Text]) -> Bool {
  if values.all(value => value == values[0]) { return not text.contains(values[0]) }
  var rest = text
  for i, value in values {
    if i == 0 or value != values[i - 1] { rest = rest.cut_text(value).1 else return false }
  }

  true
}

test "the warning tells of every rate and allowance that has applied" (corrections: Corrections)
    with scenarios, test_tabs {
  set_time_limit(5m)
  play(() => {
    (office, nils, id) = sample_port_call()
    var saved = sample_details(), rates: List<Text> = ["$24,000.00"], hours: List<Text> = ["72h"]
    for (dearer, longer) in corrections {
      typed = Details {
        ..saved,
        rate: Usd.units((24 + dearer) * 1_000_00),
        allowed: Hours.units((72 + longer) * 100),
      }

      saved = office.send(Server.port_calls.correct(id, Edit.of(saved, typed)))
      rates.push("${24 + dearer},000.00")
      hours.push("{72 + longer}h")
    }

    warning = nils.open_tab("/port-calls/{id}").texts(css(".corrected")).join("")
    expect tells_of_each(warning, rates) and tells_of_each(warning, hours)
  })
}

test "a correction can't bring in a character that sets the direction, but can leave one that's saved"
    with scenarios, test_tabs {
  play(() => {
    (office, _, id) = sample_port_call(Details { ..sample_details(), vessel: "Niki\u{202e}" })
    tab = office.open_tab("/port-calls/{id}/correct")
    tab.type("Rate (US$ a day)", "48000")
    tab.type("Cargo", "Wheat\u{202e}")
    tab.click("Save correction")
    expect tab.has_text(css(".field-error"), "an invisible character")
    expect file_of(office, id).call.earlier.is_empty()

    tab.type("Cargo", "Wheat")
    tab.click("Save correction")
    expect tab.texts(css("h1")) == ["Niki at Constanța"] and file_of(office, id).charge() == 96_000
  })
}
