// A colleague settles another period while someone in the office is confirming the rain.
import test_tabs { css }
import server/scenarios { wait }
import ../../share/laytime { Counts }
import ../../share/wording { dollars }
import ../main { play }
import ../people { invited }
import ../periods { accept_as, proposal, propose_as, sample_dispute }
import ../port_calls { file_of }

test "an acceptance is refused if its figure has changed, and the next one gives the new figure"
    with scenarios, test_tabs {
  play(() => {
    (office, nils, id) = sample_dispute()
    propose_as(nils, id, :wind, proposal("03T08:00", "04T08:00", :not_at_all))
    (colleague, tab) = (invited("yannis", :staff).0, office.open_tab("/port-calls/{id}"))
    tab.click("Accept #1 Rain")
    expect tab.has_text(css("dialog"), "the charge will be $38,000.00.")

    accept_as(colleague, id, 2)
    wait(each(0s, 5s))
    tab.click("Accept and lock")
    expect file_of(office, id).periods[0].outcome is :open
    expect file_of(office, id).charge() == 24_000
    expect tab.has_text(css("body"), "would now leave a charge of $14,000.00")

    wait(2s)
    tab.click("Accept #1 Rain")
    expect tab.has_text(css("dialog"), "the charge will be $14,000.00.")
    tab.click("Accept and lock")
    expect file_of(office, id).charge() == 14_000
  })
}

test "an acceptance goes through if its figure is still right" with scenarios, test_tabs {
  play(() => {
    (office, nils, id) = sample_dispute()
    breakdown = proposal("02T10:00", "02T12:00", :not_at_all)
    propose_as(nils, id, :shore_breakdown, breakdown)
    (colleague, tab) = (invited("yannis", :staff).0, office.open_tab("/port-calls/{id}"))
    tab.click("Accept #1 Rain")
    expect tab.has_text(css("dialog"), "the charge will be $38,000.00.")

    accept_as(colleague, id, 2)
    expect file_of(office, id).charge() == 46_000
    wait(each(0s, 5s))
    tab.click("Accept and lock")
    expect file_of(office, id).charge() == 38_000
  })
}

// ## Drawn periods, which either side settles meanwhile

// Where each lies against the rain. The longest uses up the whole charge.
table Place | from: Str  | to: Str {
  within    | "02T10:00" | "02T12:00"
  across    | "02T16:00" | "02T22:00"
  apart     | "03T08:00" | "04T08:00"
  longest   | "03T06:00" | "06T06:00"
}

data Other { place: Place, is_half: Bool, is_customers: Bool }
type Others = List<Other> where it.size <= 3

test "a period locks just when the charge that it leaves is the one in the confirmation" (
  others: Others,
  has_page_heard: Bool,
) with scenarios, test_tabs {
  set_time_limit(5m)
  play(() => {
    (office, nils, id) = sample_dispute()
    tab = office.open_tab("/port-calls/{id}")
    tab.click("Accept #1 Rain")
    confirmation = tab.texts(css("dialog")).join("")
    for i, Other { place, is_half, is_customers } in others {
      (one, other) = if is_customers { (copy nils, copy office) } else { (copy office, copy nils) }
      counts = if is_half { Counts.by_half } else { Counts.not_at_all }
      propose_as(one, id, :wind, proposal(place.from, place.to, counts))
      accept_as(other, id, i + 2)
    }

    if has_page_heard { wait(5s) }
    tab.click("Accept and lock")
    file = file_of(office, id)
    with_rain = file.terms().charge(file.periods.map(period => period.offer.stretch))
    was_shown = confirmation.contains("the charge will be {dollars(with_rain)}.")
    expect (file.periods[0].outcome is :settled(_)) == was_shown
  })
}
