import test_tabs { BrowserTab, css }
import server/scenarios { becomes_true }
import ../account { signed_in }
import ../customers { customer_with }
import ../main { play }
import ../periods { propose_as, thursday_rain }
import ../port_calls { Details, file_of, holiday_rows, niki_details, sample_port_call }

fn fill_in(tab: BrowserTab) {
  tab.type("Customer", "Nordgrain")
  tab.type("Vessel", "Niki")
  tab.type("Cargo", "Wheat")
  tab.type("Port", "Volos")
  tab.type("Port's time zone", "athens")
  tab.click("Europe/Athens")
  tab.type("Start (port time)", "2026-10-23T08:00")
  tab.type("End (port time)", "2026-10-26T10:20")
  tab.type("Allowed hours", "60.5")
  tab.type("Rate (US$ a day)", "18500")
}

test "the office enters a port call across a change of the clocks, and its customer sees it"
    with scenarios, test_tabs {
  play(() => {
    office = signed_in("admin")
    customer = customer_with(office, "Nordgrain", "Nils").0.open_tab("/")
    expect customer.is_visible("No port calls yet") and not customer.is_visible("New port call")

    tab = office.open_tab("/")
    tab.click("New port call")
    fill_in(tab)
    tab.click("Share with customer")
    expect tab.texts(css(".calculation dd")) == [
      "23 Oct 2026 08:00", "26 Oct 2026 10:20", "75h 20m", "− 0h", "− 0h", "75h 20m", "− 60h 30m",
      "14h 50m", "$18,500.00 a day", "$11,434.03",
    ]

    expect becomes_true(5s, () => customer.is_visible("Niki"))
    expect customer.texts(css("tbody tr")) == ["Niki Volos 23 Oct 2026 Nothing open – $11,434.03"]
  })
}

test "a mistake is explained, and what was typed stays" with scenarios, test_tabs {
  (label, typed, reason) = each(
    ("End (port time)", "2026-10-22T08:00", "The end has to come after the start."),
    ("Rate (US$ a day)", "0", "Enter a rate from $0.01 to $1,000,000 a day."),
  )

  play(() => {
    office = signed_in("admin")
    _ = office.send(Server.customers.add("Nordgrain"))
    tab = office.open_tab("/new-port-call")
    fill_in(tab)
    tab.type(label, typed)
    tab.click("Share with customer")
    expect tab.is_visible(reason) and tab.value("Vessel") == "Niki"
  })
}

fn charge_on(tab: BrowserTab) -> Text { tab.texts(css(".stats dd"))[0] }

test "the office enters a weekend, holidays and the clause, and takes each away again"
    with scenarios, test_tabs {
  set_time_limit(120s)
  play(() => {
    office = signed_in("admin")
    _ = office.send(Server.customers.add("Nordgrain"))
    tab = office.open_tab("/new-port-call")
    fill_in(tab)
    tab.type("Start (port time)", "2026-02-04T10:00")
    tab.type("End (port time)", "2026-02-10T10:00")
    tab.type("Allowed hours", "72")
    tab.type("Rate (US$ a day)", "24000")
    expect not tab.is_checked("Once on demurrage, always on demurrage")
    tab.click("Once on demurrage, always on demurrage")
    tab.click("Weekends don't count")
    for subject in ["Starts", "Ends"] {
      tab.type("{subject} on", "Saturday")
      tab.type("{subject} at (port time)", "12:00")
    }

    tab.click("Share with customer")
    expect tab.has_text(css("form"), "The weekend's start and end have to differ.")
    tab.type("Ends on", "Monday")
    tab.type("Ends at (port time)", "08:00")
    for i, date in ["2026-03-25", "2026-02-06", "2026-02-08", "2026-02-06"] {
      tab.click("Add a holiday")
      tab.type("Holiday {i + 1}", date)
    }

    tab.click("Share with customer")
    expect charge_on(tab) == "$4,000.00"

    form: Text = "{tab.address()}/correct"
    tab.visit(form)
    expect tab.count(css(".holiday")) == 3 and tab.value("Holiday 1") == "2026-02-06"
    expect tab.value("Ends at (port time)") == "08:00"
    tab.click("Remove holiday 1")
    tab.click("Save correction")
    expect charge_on(tab) == "$72,000.00"

    tab.visit(form)
    tab.click("Once on demurrage, always on demurrage")
    tab.click("Save correction")
    expect charge_on(tab) == "$28,000.00"

    // That leaves the holiday on the Sunday.
    tab.visit(form)
    tab.click("Weekends don't count")
    tab.click("Save correction")
    expect charge_on(tab) == "$48,000.00"
  })
}

test "the form explains a 31st holiday, and a clause that comes too late"
    with scenarios, test_tabs {
  set_time_limit(120s)
  play(() => {
    dates: List<Text> = List.filled_by(30, i => "2026-03-{(i + 1).zero_pad(2)}")
    holidays = holiday_rows(dates.map(date => date[..]))
    (office, nils, id) =
      sample_port_call(details: Details { ..niki_details(), holidays, has_clause: false })
    propose_as(nils, id, :rain, thursday_rain())
    tab = office.open_tab("/port-calls/{id}/correct")
    expect tab.has_text(css("form"), "can't be switched on while a period is open or settled.")
    tab.click("Add a holiday")
    tab.type("Holiday 31", "2026-03-31")
    tab.click("Save correction")
    expect tab.is_visible("Enter up to 30 different holidays.")

    tab.type("Holiday 31", "2026-03-30")
    tab.click("Once on demurrage, always on demurrage")
    tab.click("Save correction")
    expect tab.has_text(css(".field-error"), "since that would change what was offered.")
    expect file_of(nils, id).call.earlier.is_empty()
  })
}
