// Taking back a port call that went to the wrong customer.
import calls { Seen }
import tasks
import test_tabs { css }
import server/scenarios { TestClient, kill, start, wait }
import ../../share/claim_file { Question }
import ../../share/port_call { Reason, VoidLine }
import ../customers { customer_with }
import ../documents { attach_text }
import ../main { play }
import ../periods { accept_as, as_seen, propose_as, proposing, sample_dispute, ten_hours }
import ../port_calls { Details, correct_to, file_of, sample_details, sample_port_call, void_as }
import ../sign_off { sign_as }

test "the customer can't void a port call, and nobody can once a period is settled" with scenarios {
  play(() => {
    (office, nils, id) = sample_dispute()
    expect void_as(nils, id) fails e and e.kind is :forbidden
    accept_as(office, id)
    expect void_as(office, id) fails e
      and e.message == "A period on this port call is settled, so it can't be voided."
  })
}

test "a closed claim can't be voided, even with no periods" with scenarios {
  play(() => {
    (office, nils, id) = sample_port_call()
    for person in [copy office, nils] { sign_as(person, id) }
    expect void_as(office, id) fails e and e.message.contains("it's closed")
  })
}

test "a reason has 1 to 200 characters" {
  expect Reason.of(each("", " \t", "\u{a0}", "ω".repeat(201))) is none
  expect Reason.of("x") is not none and Reason.of("ω".repeat(200)) is not none
}

test "a port call that a colleague has just corrected isn't voided unseen" with scenarios {
  play(() => {
    (office, _, id) = sample_dispute()
    seen = Seen.of(file_of(office, id).particulars())
    correct_to(office, id, Details { ..sample_details(), cargo: "Barley" })
    expect office.send(Server.port_calls.void(id, seen, "Wrong cargo")) fails e
      and e.code == "changed_elsewhere"
  })
}

test "nothing on a void port call changes" with scenarios {
  play(() => {
    (office, _, id) = sample_dispute()
    propose_as(office, id, :strike, ten_hours(:by_half))
    void_as(office, id)
    (file, refusal) = (file_of(office, id), "This port call is void, so nothing on it can change.")
    for attempt in [
      Server.periods.accept(as_seen(office, id), 38_000),
      Server.periods.accept_all(Seen.of(file.questions(file.periods[..1])), 38_000),
      Server.periods.counter(as_seen(office, id), ten_hours(:by_half)),
      Server.periods.withdraw(as_seen(office, id, 2)),
      proposing(file, :wind, ten_hours(:by_half)),
      Server.sign_off.sign(Seen.of(file.final_account())),
      Server.port_calls.void(id, Seen.of(file.particulars()), "Again"),
      Server.port_calls.delete(id, Seen.of(file.particulars())),
    ] {
      expect office.send(attempt) fails e and e.message == refusal
    }

    expect correct_to(office, id, Details { ..sample_details(), rate: 1 }) fails e
      and e.message == refusal
    expect attach_text(office, id, "Late") fails e and e.message == refusal
    expect file_of(office, id) == file
  })
}

test "voiding races with an acceptance or a last signature, and exactly one wins" with scenarios {
  is_signing = each(false, true)
  play(() => {
    (office, nils, id) = sample_port_call()
    rival = if is_signing {
      sign_as(office, id)
      Server.sign_off.sign(Seen.of(file_of(nils, id).final_account()))
    } else {
      propose_as(office, id, :rain, ten_hours(:not_at_all))
      Server.periods.accept(as_seen(nils, id), 38_000)
    }

    voiding = Server.port_calls.void(id, Seen.of(file_of(office, id).particulars()), "A mistake")
    moves = [(copy office, voiding), (nils, rival)]
    simulate(only: [], () => {
      replies = tasks.map_index(2, i => moves[i].0.post_call(moves[i].1))
      expect replies.count(reply => reply.status() == 200) == 1
      file = file_of(office, id)
      expect file.is_void() == (replies[0].status() == 200)
      expect file.is_void() != (file.is_closed() or file.has_settled_period())
    })
  })
}

test "the office keeps all of a void port call, and its customer gets one line" with scenarios {
  play(() => {
    (office, nils, id) = sample_dispute()
    attach_text(nils, id, "It rained.")
    (before, seen) = (file_of(office, id), as_seen(nils, id))
    void_as(office, id)
    if each(false, true) {
      kill()
      start([])
    }

    var after = file_of(office, id)
    voided = after.call.voided.take() else panic("it's void")
    expect after == before and voided.reason == "Meant for Atlas"
    expect office.get("/documents/{id}/1").body == "It rained."

    expect nils.send(Server.port_calls.list()).is_empty()
    expect nils.send(Server.port_calls.void_lines())
      == [VoidLine { vessel: "Agia Marina", voided_by: voided.by }]
    for other in [customer_with(office, "Atlas", "Amir").0, copy office] {
      expect other.send(Server.port_calls.void_lines()).is_empty()
    }

    expect replies_about(nils, id, seen.value) == replies_about(nils, "made-up", seen.value)
    expect attach_text(nils, id, "Late") fails e and e.message == "There's no such port call."
  })
}

fn replies_about(person: TestClient, id: Str, question: Question) -> List<(Int, Text)> {
  seen = Seen.of(Question { ..question, call_id: id })
  replies = [
    person.post_call(Server.port_calls.get(id)),
    person.post_call(Server.port_calls.representatives(id)),
    person.post_call(Server.port_calls.as_typed(id)),
    person.post_call(
      Server.periods.propose(id, Seen.of(question.terms), :wind, ten_hours(:by_half))
    ),
    person.post_call(Server.periods.withdraw(seen)),
    person.get("/documents/{id}/1"),
  ]

  expect replies.all(reply => reply.status() == 404)
  replies.map(reply => (Int(reply.status()), Text(reply.body.utf8_lossy())))
}

// ## On the page

test "the office voids a port call, and then reads all of it but can press nothing"
    with scenarios, test_tabs {
  set_time_limit(120s)
  play(() => {
    (office, nils, id) = sample_dispute()
    attach_text(nils, id, "It rained.")
    tab = office.open_tab("/")
    expect tab.texts(css(".stats dd:first-of-type")) == ["1", "$48,000.00", "$10,000.00", "$0.00"]
    expect tab.count(css("tbody s")) == 0
    tab.click("Agia Marina")
    expect tab.has_text(css("main"), "If accepted")
    tab.click("Change")
    tab.click("Void the port call")
    tab.type("Reason, for the office only", " ")
    tab.click("Void it")
    expect tab.is_visible("Give a reason of up to 200 characters.")
      and not file_of(office, id).is_void()
    tab.type("Reason, for the office only", "Meant for Atlas")
    tab.click("Void it")

    expect tab.texts(css(".stage")) == ["Void"]
    expect tab.texts(css(".voided"))
      == ["Voided by Admin (admin@example.com), 1 Mar 2027 09:00 UTC: Meant for Atlas"]
    expect tab.texts(css(".terms")) == ["10h, counting not at all Tue 2 Feb 08:00 – 18:00"]
    expect tab.texts(css("article .badge")) == ["Left open"]
    expect not tab.has_text(css("main"), "If accepted")
    expect tab.count(css(".selectable, .my-turn, dialog")) == 0
    for section in ["Periods", "History", "Documents"] {
      tab.click(section)
      expect tab.texts(css("main button")) == ["Periods", "Documents", "History"]
    }

    expect tab.is_visible("log.txt")
    tab.click("History")
    expect tab.texts(css(".what"))[0] == "Admin (admin@example.com) voided the port call."
    tab.click("Statement")
    expect tab.texts(css(".alert")) == ["Void. The shipowner has taken this port call back."]

    tab.visit("/")
    expect tab.texts(css(".stats dd")) == [
      "0", "to answer or sign", "$0.00", "in 0 open claims", "$0.00", "of that, in open periods",
      "$0.00", "in 0 closed claims",
    ]
    expect tab.texts(css("tbody tr"))
      == ["Agia Marina Constanța Nordgrain 1 Feb 2027 Void $10,000.00 $48,000.00"]
    expect tab.texts(css("tbody s")) == ["$10,000.00", "$48,000.00"]
  })
}

test "a void port call keeps a waiting signature, and asks for no other" with scenarios, test_tabs {
  play(() => {
    (office, nils, id) = sample_port_call()
    sign_as(nils, id)
    void_as(office, id)
    tab = office.open_tab("/port-calls/{id}")
    expect tab.has_text(css(".signatures"), "Customer: Nils")
      and tab.texts(css(".stage")) == ["Void"]
    expect tab.count(css("aside button")) == 0
  })
}

test "voiding isn't offered once a period is settled" with scenarios, test_tabs {
  play(() => {
    (office, _, id) = sample_dispute()
    accept_as(office, id)
    tab = office.open_tab("/port-calls/{id}")
    tab.click("Change")
    expect tab.is_visible("Correct the port call") and not tab.is_visible("Void the port call")
  })
}

test "the customer's screens lose a port call as it's voided, but for one line in the list"
    with scenarios, test_tabs {
  play(() => {
    (office, nils, id) = sample_dispute()
    (list, screen) = (nils.open_tab("/"), nils.open_tab("/port-calls/{id}"))
    void_as(office, id)
    wait(2s)
    line = "Agia Marina Voided by Admin (admin@example.com), 1 Mar 2027 09:00 UTC Void"
    expect list.texts(css("tbody tr")) == [line] and list.count(css("tbody a")) == 0
    expect screen.texts(css("h1")) == ["There's no such port call."]
    for path in ["{id}/statement", "made-up/statement"] {
      screen.visit("/port-calls/{path}")
      expect screen.texts(css("h1")) == ["There's no such port call."]
    }

    niki = Details { ..sample_details(), vessel: "Niki", allowed: 100 }
    _ = office.send(Server.port_calls.add(file_of(office, id).customer_id, niki))
    wait(2s)
    expect list.texts(css("tbody tr"))
      == ["Niki Constanța 1 Feb 2027 Nothing open – $20,000.00", line]
    expect list.texts(css(".stats dd:first-of-type")) == ["0", "$20,000.00", "$0.00", "$0.00"]
  })
}
