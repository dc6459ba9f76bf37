// What's kept for later: the statement, and the history.
import test_tabs { css }
import server/scenarios
import ../main { play }
import ../periods { as_seen, proposal, sample_dispute }

test "the statement accounts for every minute, and leaves out open periods"
    with scenarios, test_tabs {
  set_time_limit(120s)
  play(() => {
    (office, nils, id) = sample_dispute()
    nils.send(Server.periods.propose(id, :strike, proposal("02T14:00", "02T19:01", :by_half)))
    nils.send(Server.periods.propose(id, :wind, proposal("01T06:00", "06T06:00", :by_half)))
    for number in [1, 2] {
      office.send(Server.periods.accept(as_seen(office, id, number)))
    }

    tab = nils.open_tab("/port-calls/{id}")
    tab.click("Statement")
    expect tab.has_text(css(".alert"), "provisional")
    expect tab.texts(css("tbody tr:has(td)")) == [
      "Mon 1 Feb 06:00 – Tue 2 Feb 08:00 in full 26h 26h",
      "Tue 2 Feb 08:00 – 14:00 #1 Rain not at all 0h 26h",
      "Tue 2 Feb 14:00 – 18:00 #1 Rain, #2 Strike not at all 0h 26h",
      "Tue 2 Feb 18:00 – 19:01 #2 Strike by half 30m 30s 26h 30m 30s",
      "Tue 2 Feb 19:01 – Sat 6 Feb 06:00 in full 82h 59m 109h 29m 30s",
    ]

    tab.click("Spreadsheet")
    rows = tab.downloads()[0].text().lines().map(row => Text(row))
    expect rows.size == 6
      and rows[4] == `"2027-02-02 18:00","2027-02-02 19:01","#2 Strike","by half","61","30.5"`
  })
}
