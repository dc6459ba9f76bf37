import test_tabs { BrowserTab, css }
import server/scenarios { becomes_true }
import ../account { signed_in }
import ../customers { customer_with }
import ../main { play }

fn fill_in(tab: BrowserTab) {
  tab.type("Customer", "Nordgrain")
  tab.type("Vessel", "Niki")
  tab.type("Cargo", "Wheat")
  tab.type("Port", "Volos")
  tab.type("Port's time zone", "athens")
  tab.click("Europe/Athens")
  tab.type("Start (port time)", "2026-10-23T08:00")
  tab.type("End (port time)", "2026-10-26T10:20")
  tab.type("Allowed hours", "60.5")
  tab.type("Rate (US$ a day)", "18500")
}

test "the office enters a port call across a change of the clocks, and its customer sees it"
    with scenarios, test_tabs {
  play(() => {
    office = signed_in("admin")
    customer = customer_with(office, "Nordgrain", "Nils").0.open_tab("/")
    expect customer.is_visible("No port calls yet") and not customer.is_visible("New port call")

    tab = office.open_tab("/")
    tab.click("New port call")
    fill_in(tab)
    tab.click("Share with customer")
    expect tab.texts(css(".calculation dd")) == [
      "23 Oct 2026 08:00", "26 Oct 2026 10:20", "75h 20m", "− 0h", "− 0h", "75h 20m", "− 60h 30m",
      "14h 50m", "$18,500.00 a day", "$11,434.03",
    ]

    expect becomes_true(5s, () => customer.is_visible("Niki"))
    expect customer.texts(css("tbody tr")) == ["Niki Volos 23 Oct 2026 Nothing open – $11,434.03"]
  })
}

test "a mistake is explained, and what was typed stays" with scenarios, test_tabs {
  (label, typed, reason) = each(
    ("End (port time)", "2026-10-22T08:00", "The end has to come after the start."),
    ("Rate (US$ a day)", "0", "Enter a rate from $0.01 to $1,000,000 a day."),
  )

  play(() => {
    office = signed_in("admin")
    _ = office.send(Server.customers.add("Nordgrain"))
    tab = office.open_tab("/new-port-call")
    fill_in(tab)
    tab.type(label, typed)
    tab.click("Share with customer")
    expect tab.is_visible(reason) and tab.value("Vessel") == "Niki"
  })
}
