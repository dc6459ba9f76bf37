// People choose their own names, so a name alone doesn't show who did something.
import calls { Edit }
import test_tabs { css }
import server/scenarios { TestClient }
import ../account
import ../customers { contact_for }
import ../main { play }
import ../port_calls { file_of, sample_port_call }
import ../sign_off { sign_as }

fn rename(person: TestClient, name: Str) {
  _ = person.send(Server.account.rename(Edit.of(person.send(Server.account.my_name()), name)))
}

test "someone who signs under a colleague's name is found out" with scenarios, test_tabs {
  play(() => {
    (office, nils, id) = sample_port_call()
    nora = contact_for(office, file_of(office, id).customer_id, "Nora")
    rename(nora, "Nils")
    for person in [office, copy nora] { sign_as(person, id) }
    rename(nora, "Nora")

    tab = nils.open_tab("/port-calls/{id}")
    expect tab.has_text(css(".signatures"), "nora@example.com")
  })
}
