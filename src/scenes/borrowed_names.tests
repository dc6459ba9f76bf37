// People choose their own names, so a name alone doesn't show who did something.
import calls { Edit }
import test_tabs { BrowserTab, css }
import server/scenarios { TestClient }
import ../account
import ../customers { contact_for }
import ../documents { attach_text }
import ../main { play }
import ../periods { accept_as, as_seen, propose_as, ten_hours }
import ../port_calls { Details, correct_to, file_of, sample_details, sample_port_call }
import ../sign_off { sign_as }

fn rename(person: TestClient, name: Str) {
  _ = person.send(Server.account.rename(Edit.of(person.send(Server.account.my_name()), name)))
}

test "someone who signs under a colleague's name is found out" with scenarios, test_tabs {
  play(() => {
    (office, nils, id) = sample_port_call()
    nora = contact_for(office, file_of(office, id).customer_id, "Nora")
    rename(nora, "Nils")
    for person in [office, copy nora] { sign_as(person, id) }
    rename(nora, "Nora")

    tab = nils.open_tab("/port-calls/{id}")
    expect tab.has_text(css(".signatures"), "nora@example.com")
  })
}

// It leaves four periods, none of them open.
fn make_every_move(office: TestClient, nils: TestClient, id: Str) {
  correct_to(office, id, Details { ..sample_details(), rate: 36_000 })
  for (one, other) in [(copy office, copy nils), (copy nils, copy office)] {
    attach_text(one, id, "It rained.")
    sign_as(one, id)
    number = file_of(one, id).periods.size + 1
    for _ in 0..2 { propose_as(one, id, :rain, ten_hours(:not_at_all)) }

    other.send(Server.periods.counter(as_seen(other, id, number), ten_hours(:by_half)))
    accept_as(one, id, number)
    one.send(Server.periods.withdraw(as_seen(one, id, number + 1)))
  }
}

fn expect_no_bare_name(tab: BrowserTab, name: Str, address: Str) {
  screen = tab.texts(css("main")).join(" ")
  expect screen.contains("{name} ({address})")
  expect not screen.replace("{name} ({address})", "").contains(name)
}

test "wherever the record names someone, it gives their own address" with scenarios, test_tabs {
  set_time_limit(120s)
  (is_office, address) = each((true, "admin@example.com"), (false, "nils@example.com"))
  play(() => {
    (office, nils, id) = sample_port_call()
    impostor = if is_office { copy office } else { copy nils }
    rename(impostor, "Eleni")
    make_every_move(office, nils, id)
    propose_as(nils, id, :strike, ten_hours(:not_at_all))
    office.send(Server.periods.counter(as_seen(office, id, 5), ten_hours(:by_half)))

    // This takes the name off the list of who acts for the customer.
    rename(impostor, "Myself")
    tab = nils.open_tab("/port-calls/{id}")
    for section in ["Periods", "Documents", "History"] {
      tab.click(section)
      expect_no_bare_name(tab, "Eleni", address)
    }

    rename(impostor, "Eleni")
    accept_as(nils, id, 5)
    for person in [office, nils] { sign_as(person, id) }
    tab.visit("/port-calls/{id}/statement")
    expect_no_bare_name(tab, "Eleni", address)
  })
}
