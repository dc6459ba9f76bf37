// The list by which a customer checks who can act for it.
import test_tabs { css }
import server/scenarios { anonymous, checkpoint }
import ../account { mailed_code, signed_in }
import ../customers { contact_for }
import ../main { play }
import ../people
import ../port_calls { file_of, sample_port_call }
import ../reset

test "someone who has been disabled is marked as that" with scenarios, test_tabs {
  play(() => {
    (office, nils, id) = sample_port_call()
    _ = contact_for(office, file_of(office, id).customer_id, "Nora")
    _ = office.send(
      Server.people.set_disabled(office.send(Server.customers.list())[0].people[1].id, true)
    )
    expect nils.open_tab("/port-calls/{id}").texts(css(".representatives li"))
      == ["N Nils nils@example.com", "N Nora nora@example.com Disabled"]
  })
}

type Change = accept | disable | enable
type Changes = List<Change> where it.size <= 4

test "an invited person is always listed, and unmarked just when they can open the port call" (
  changes: Changes,
) with scenarios, test_tabs {
  set_time_limit(5m)
  play(() => {
    ((office, nils, id), since) = (sample_port_call(), checkpoint())
    office.send(
      Server.customers.invite(file_of(office, id).customer_id, "Nora", "nora@example.com")
    )
    (code, nora_id) =
      (mailed_code("nora", since), copy office.send(Server.customers.list())[0].people[1].id)
    for change in changes {
      // A link that has been used or ended is refused, and that changes nothing.
      _ = match change {
        :accept => anonymous().post_call(Server.reset.set_password(code, "a-password"))
        :disable => office.post_call(Server.people.set_disabled(nora_id, true))
        :enable => office.post_call(Server.people.set_disabled(nora_id, false))
      }
    }

    signing_in = anonymous().post_call(Server.account.sign_in("nora@example.com", "a-password"))
    can_open = signing_in.status() == 200 and file_of(signed_in("nora"), id).side is :customer
    tab = nils.open_tab("/port-calls/{id}")
    expect tab.texts(css(".representatives small")) == ["nils@example.com", "nora@example.com"]
    expect tab.count(css(".representatives .badge")) == if can_open { 0 } else { 1 }
  })
}
