// The list by which a customer checks who can act for it.
import test_tabs { css }
import server/scenarios
import ../customers { contact_for }
import ../main { play }
import ../people
import ../port_calls { file_of, sample_port_call }

test "someone who has been disabled is marked as that" with scenarios, test_tabs {
  play(() => {
    (office, nils, id) = sample_port_call()
    _ = contact_for(office, file_of(office, id).customer_id, "Nora")
    office.send(
      Server.people.set_disabled(office.send(Server.customers.list())[0].people[1].id, true)
    )
    expect nils.open_tab("/port-calls/{id}").texts(css(".representatives li"))
      == ["N Nils nils@example.com", "N Nora nora@example.com Disabled"]
  })
}
