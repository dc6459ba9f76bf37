// On 25 October 2026, the clocks in Athens showed 03:00 to 03:59 twice: at UTC+3, and then at
// UTC+2.
import test_tabs { BrowserTab, css }
import server/scenarios { TestClient }
import ../account { signed_in }
import ../customers
import ../main { play }
import ../port_calls

// Fills in a port call that began on the 21st at 03:30, with 72 hours allowed at $1,000 an hour.
fn form_ending(office: TestClient, end: Str) -> BrowserTab {
  _ = office.send(Server.customers.add("Nord"))
  tab = office.open_tab("/new-port-call")
  tab.type("Customer", "Nord")
  tab.type("Vessel", "Niki")
  tab.type("Cargo", "Wheat")
  tab.type("Port", "Volos")
  tab.type("Port's time zone", "athens")
  tab.click("Europe/Athens")
  tab.type("Start (port time)", "2026-10-21T03:30")
  tab.type("End (port time)", end)
  tab.type("Allowed hours", "72")
  tab.type("Rate (US$ a day)", "24000")
  tab
}

fn charge_on(tab: BrowserTab) -> Text { tab.texts(css(".total dd")).join("") }

test "an end that happened twice isn't saved until the office says which it was"
    with scenarios, test_tabs {
  (answer, charge) =
    each(("The first 03:30 (UTC+3)", "$24,000.00"), ("The second 03:30 (UTC+2)", "$25,000.00"))
  play(() => {
    office = signed_in("admin")
    tab = form_ending(office, "2026-10-25T03:30")
    tab.click("Share with customer")
    expect office.send(Server.port_calls.list()).is_empty()

    tab.click(answer)
    tab.click("Share with customer")
    expect charge_on(tab) == charge
  })
}
