// A colleague settles another period while someone in the office is confirming the rain.
import test_tabs { css }
import server/scenarios { wait }
import ../main { play }
import ../people { invited }
import ../periods { as_seen, proposal, sample_dispute }
import ../port_calls { file_of }

test "an acceptance is refused if its figure has changed, and the next one gives the new figure"
    with scenarios, test_tabs {
  play(() => {
    (office, nils, id) = sample_dispute()
    nils.send(Server.periods.propose(id, :wind, proposal("03T08:00", "04T08:00", :not_at_all)))
    (colleague, tab) = (invited("yannis", :staff).0, office.open_tab("/port-calls/{id}"))
    tab.click("Accept #1 Rain")
    expect tab.has_text(css("dialog"), "the charge will be $38,000.00.")

    colleague.send(Server.periods.accept(as_seen(colleague, id, 2)))
    wait(each(0s, 5s))
    tab.click("Accept and lock")
    expect file_of(office, id).periods[0].outcome is :open
    expect file_of(office, id).charge() == 24_000
    expect tab.has_text(css("body"), "would now leave a charge of $14,000.00")

    wait(2s)
    tab.click("Accept #1 Rain")
    expect tab.has_text(css("dialog"), "the charge will be $14,000.00.")
    tab.click("Accept and lock")
    expect file_of(office, id).charge() == 14_000
  })
}

test "an acceptance goes through if its figure is still right" with scenarios, test_tabs {
  play(() => {
    (office, nils, id) = sample_dispute()
    breakdown = proposal("02T10:00", "02T12:00", :not_at_all)
    nils.send(Server.periods.propose(id, :shore_breakdown, breakdown))
    (colleague, tab) = (invited("yannis", :staff).0, office.open_tab("/port-calls/{id}"))
    tab.click("Accept #1 Rain")
    expect tab.has_text(css("dialog"), "the charge will be $38,000.00.")

    colleague.send(Server.periods.accept(as_seen(colleague, id, 2)))
    expect file_of(office, id).charge() == 46_000
    wait(each(0s, 5s))
    tab.click("Accept and lock")
    expect file_of(office, id).charge() == 38_000
  })
}
