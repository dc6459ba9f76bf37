import test_tabs { css }
import server/scenarios { TestClient, anonymous, kill, start, wait }
import ./customers { customer_with }
import ./main { play }
import ./port_calls { file_of, sample_port_call }
import ./sign_off { sign_as }

pub fn attach_text(person: TestClient, id: Str, text: Str) {
  upload: Upload<10_000_000> = Upload {
    client_file_name: "log.txt",
    client_content_type: "text/plain",
    bytes: text.bytes,
  }

  person.send(Server.documents.attach(id, upload))
}

test "a document outlasts a restart, and only the two sides can fetch it"
    with scenarios, test_tabs {
  set_time_limit(120s)
  play(() => {
    (office, nils, id) = sample_port_call()
    tab = nils.open_tab("/port-calls/{id}")
    tab.click("Documents")
    tab.add_file("rain.txt", "text/plain", "It rained.")
    tab.drop_files(css(".drop-zone"), ["rain.txt"])
    wait(2s)
    address = tab.attribute("rain.txt", "href") else panic("it's a link")
    tab.close()

    kill()
    start([])
    wait(48h)
    expect office.get(address).body == "It rained." and nils.get(address).status() == 200
    expect customer_with(office, "Atlas", "Amir").0.get(address).status() == 404
    expect anonymous().get(address).status() == 401
  })
}

test "a document keeps its port call, and can't come from a stranger or after closing"
    with scenarios {
  play(() => {
    (office, nils, id) = sample_port_call()
    amir = customer_with(office, "Atlas", "Amir").0
    for guess in [copy id, "made-up"] {
      expect attach_text(amir, guess, "Forged") fails e
        and e.kind is :not_found
        and e.message == "There's no such port call."
    }

    attach_text(nils, id, "It rained.")
    deleting = Server.port_calls.delete(id, calls.Seen.of(file_of(office, id).particulars()))
    expect office.send(deleting) fails e and e.message.contains("stay on the record")

    for person in [office, copy nils] { sign_as(person, id) }
    expect attach_text(nils, id, "Late") fails e and e.message.contains("it's closed")
  })
}

test "a side that has used up its documents doesn't stop the other" with scenarios {
  set_time_limit(120s)
  play(() => {
    (office, nils, id) = sample_port_call()
    for page in 1..=50 { attach_text(nils, id, "Page {page}") }
    expect attach_text(nils, id, "More") fails e and e.message.contains("at most 50 documents")
    attach_text(office, id, "A reply")
  })
}
