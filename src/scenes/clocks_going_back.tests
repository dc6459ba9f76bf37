// On 25 October 2026, the clocks in Athens showed 03:00 to 03:59 twice: at UTC+3, and then at
// UTC+2.
import test_tabs { BrowserTab, css }
import server/scenarios { TestClient, wait }
import ../../share/port_clock { PortTime, wall_time }
import ../account { signed_in }
import ../customers { customer_with }
import ../main { play }
import ../periods { Proposal, accept_as, propose_as }
import ../port_calls { Details, correct_again, file_of, sample_details }

// Fills in a port call that began on the 21st at 03:30, with 72 hours allowed at $1,000 an hour.
fn form_ending(office: TestClient, end: Str) -> BrowserTab {
  _ = office.send(Server.customers.add("Nord"))
  tab = office.open_tab("/new-port-call")
  tab.type("Customer", "Nord")
  tab.type("Vessel", "Niki")
  tab.type("Cargo", "Wheat")
  tab.type("Port", "Volos")
  tab.type("Port's time zone", "athens")
  tab.click("Europe/Athens")
  tab.type("Start (port time)", "2026-10-21T03:30")
  tab.type("End (port time)", end)
  tab.type("Allowed hours", "72")
  tab.type("Rate (US$ a day)", "24000")
  tab
}

const unanswered =
  "The port's clocks went back, so that time happened twice. Choose which is meant."

fn questions(tab: BrowserTab) -> List<Text> { tab.texts(css(".which-time label")) }
fn answers(tab: BrowserTab) -> List<Text> { tab.texts(css(".which-time label:has(:checked)")) }
fn charge_on(tab: BrowserTab) -> Text { tab.texts(css(".total dd")).join("") }

test "an end that happened twice isn't saved until the office says which it was"
    with scenarios, test_tabs {
  (answer, charge) =
    each(("The first 03:30 (UTC+3)", "$24,000.00"), ("The second 03:30 (UTC+2)", "$25,000.00"))
  play(() => {
    office = signed_in("admin")
    tab = form_ending(office, "2026-10-25T03:30")
    expect questions(tab) == ["The first 03:30 (UTC+3)", "The second 03:30 (UTC+2)"]
    expect answers(tab).is_empty()
    tab.click("Share with customer")
    expect office.send(Server.port_calls.list()).is_empty() and tab.is_visible(unanswered)

    tab.click(answer)
    tab.click("Share with customer")
    expect charge_on(tab) == charge
  })
}

test "the question follows the time and the zone, and an answer doesn't carry over"
    with scenarios, test_tabs {
  play(() => {
    tab = form_ending(signed_in("admin"), "2026-10-25T04:00")
    expect questions(tab).is_empty()
    tab.type("End (port time)", "2026-10-25T03:30")
    tab.click("The second 03:30 (UTC+2)")
    tab.type("End (port time)", "2026-10-25T03:40")
    expect questions(tab).size == 2 and answers(tab).is_empty()

    tab.click("The second 03:40 (UTC+2)")
    tab.type("Port's time zone", "helsinki")
    tab.click("Europe/Helsinki")
    expect questions(tab).size == 2 and answers(tab).is_empty()
    tab.type("Port's time zone", "tokyo")
    tab.click("Asia/Tokyo")
    expect questions(tab).is_empty()
  })
}

test "the start and the end are asked about apart" with scenarios, test_tabs {
  play(() => {
    tab = form_ending(signed_in("admin"), "2026-10-25T03:10")
    tab.type("Start (port time)", "2026-10-25T03:40")
    for answer in ["The first 03:40 (UTC+3)", "The second 03:10 (UTC+2)"] { tab.click(answer) }
    expect answers(tab).size == 2
    tab.click("Share with customer")
    expect tab.texts(css(".calculation dd"))[..3]
      == ["25 Oct 2026 03:40 (UTC+3)", "25 Oct 2026 03:10 (UTC+2)", "30m"]
  })
}

// Returns the office, Nils, and the id of a port call in Athens.
fn port_call_until(
  end: PortTime,
  start: Str = "2026-10-21T03:30",
) -> (TestClient, TestClient, Text) {
  office = signed_in("admin")
  (nils, nord) = customer_with(office, "Nord", "Nils")
  details = Details { ..sample_details(), zone: "Europe/Athens", start: wall_time(start), end }
  id = office.send(Server.port_calls.add(nord, details))
  (office, nils, id)
}

test "a correction keeps which time was saved, and can change just that" with scenarios, test_tabs {
  play(() => {
    (office, _, id) = port_call_until(wall_time("2026-10-25T03:30", :second))
    tab = office.open_tab("/port-calls/{id}/correct")
    expect answers(tab) == ["The second 03:30 (UTC+2)"]
    tab.type("Cargo", "Barley")
    tab.click("Save correction")
    expect charge_on(tab) == "$25,000.00"

    tab.visit("/port-calls/{id}/correct")
    tab.click("The first 03:30 (UTC+3)")
    tab.click("Save correction")
    expect charge_on(tab) == "$24,000.00"
    expect tab.has_text(
      css(".corrected"),
      "the end from 25 Oct 2026 03:30 (UTC+2) to 25 Oct 2026 03:30 (UTC+3).",
    )
  })
}

test "the statement and the spreadsheet say which time it is" with scenarios, test_tabs {
  set_time_limit(120s)
  play(() => {
    (_, nils, id) = port_call_until(wall_time("2026-10-25T03:30", :second))
    tab = nils.open_tab("/port-calls/{id}/statement")
    expect tab.texts(css(".calculation dd"))[..3]
      == ["21 Oct 2026 03:30", "25 Oct 2026 03:30 (UTC+2)", "97h"]
    expect tab.texts(css("tbody tr:has(td)")) == [
      "Wed 21 Oct 03:30 – Sat 24 Oct 03:30 in full 72h 72h",
      "Sat 24 Oct 03:30 – Sun 25 Oct 03:30 (UTC+2) On demurrage in full 25h 97h",
    ]
    tab.click("Spreadsheet")
    expect tab.downloads()[0].text().contains("2026-10-24 03:30,2026-10-25 03:30 (UTC+2),")
  })
}

test "a period can end at an earlier time on the clock, but not at an earlier moment"
    with scenarios, test_tabs {
  play(() => {
    (office, nils, id) = port_call_until(wall_time("2026-10-26T03:30"))
    backward = Proposal {
      from: wall_time("2026-10-25T03:10", :second),
      to: wall_time("2026-10-25T03:40", :first),
      counts: :not_at_all,
      note: "",
    }

    expect propose_as(nils, id, :rain, backward) fails e
      and e.message == "The end has to come after the start."

    tab = nils.open_tab("/port-calls/{id}")
    expect charge_on(tab) == "$49,000.00"
    tab.click("Propose a period")
    tab.type("From (port time)", "2026-10-25T03:40")
    tab.type("To (port time)", "2026-10-25T03:10")
    expect questions(tab).size == 4 and answers(tab).is_empty()
    tab.click("The first 03:40 (UTC+3)")
    tab.click("Send proposal")
    expect file_of(nils, id).periods.is_empty() and tab.texts(css(".form-error")) == [unanswered]

    tab.click("The second 03:10 (UTC+2)")
    expect tab.is_visible("If accepted, this 30m period takes $500.00 off, leaving $48,500.00.")
    tab.click("Send proposal")
    expect tab.texts(css(".terms"))
      == ["30m, counting not at all Sun 25 Oct 03:40 (UTC+3) – 03:10 (UTC+2)"]

    tab.click("Revise #1 Rain")
    expect answers(tab) == ["The first 03:40 (UTC+3)", "The second 03:10 (UTC+2)"]
    tab.type("To (port time)", "2026-10-25T03:50")
    expect answers(tab) == ["The first 03:40 (UTC+3)"]
    tab.click("Cancel")

    accept_as(office, id)
    expect file_of(nils, id).charge() == 48_500
  })
}

test "an offer's form asks again which time is meant if the zone is corrected under it"
    with scenarios, test_tabs {
  play(() => {
    (office, nils, id) = port_call_until(wall_time("2026-10-26T03:30"))
    tab = nils.open_tab("/port-calls/{id}")
    tab.click("Propose a period")
    tab.type("From (port time)", "2026-10-25T03:10")
    tab.type("To (port time)", "2026-10-25T03:40")
    tab.click("The first 03:10 (UTC+3)")
    tab.click("The second 03:40 (UTC+2)")

    saved = office.send(Server.port_calls.as_typed(id))
    correct_again(office, id, Details { ..saved, rate: 36_000 })
    wait(5s)
    expect answers(tab).size == 2
    correct_again(office, id, Details { ..saved, zone: "Europe/Helsinki" })
    wait(5s)
    expect questions(tab).size == 4 and answers(tab).is_empty()
  })
}

test "a drag means the moments that were dragged over" with scenarios, test_tabs {
  set_time_limit(120s)
  play(() => {
    // Four hours pass, and the middle two read the same.
    (_, nils, id) = port_call_until(wall_time("2026-10-25T05:00"), start: "2026-10-25T02:00")
    (tab, lane) = (nils.open_tab("/port-calls/{id}"), css(".selectable"))
    width = tab.bounding_box(lane).width
    tab.point_at(lane, width * 0.375, 20.0)
    tab.pointer_down()
    tab.point_at(lane, width * 0.625, 20.0)
    tab.pointer_up()
    expect answers(tab) == ["The first 03:30 (UTC+3)", "The second 03:30 (UTC+2)"]
    tab.click("Send proposal")
    expect tab.texts(css(".terms"))
      == ["1h, counting not at all Sun 25 Oct 03:30 (UTC+3) – 03:30 (UTC+2)"]
  })
}
