// Taking back a port call that went to the wrong customer.
import calls { Seen }
import tasks
import server/scenarios { TestClient, kill, start }
import ../../share/claim_file { Question }
import ../../share/port_call { Reason, VoidLine }
import ../customers { customer_with }
import ../documents { attach_text }
import ../main { play }
import ../periods { accept_as, as_seen, sample_dispute, ten_hours }
import ../port_calls { Details, correct_to, file_of, sample_details, sample_port_call, void_as }
import ../sign_off { sign_as }

test "the customer can't void a port call, and nobody can once a period is settled" with scenarios {
  play(() => {
    (office, nils, id) = sample_dispute()
    expect void_as(nils, id) fails e and e.kind is :forbidden
    accept_as(office, id)
    expect void_as(office, id) fails e
      and e.message == "A period on this port call is settled, so it can't be voided."
  })
}

test "a closed claim can't be voided, even with no periods" with scenarios {
  play(() => {
    (office, nils, id) = sample_port_call()
    for person in [copy office, nils] { sign_as(person, id) }
    expect void_as(office, id) fails e and e.message.contains("it's closed")
  })
}

test "a reason has 1 to 200 characters" {
  expect Reason.of(each("", " \t", "\u{a0}", "ω".repeat(201))) is none
  expect Reason.of("x") is not none and Reason.of("ω".repeat(200)) is not none
}

test "a port call that a colleague has just corrected isn't voided unseen" with scenarios {
  play(() => {
    (office, _, id) = sample_dispute()
    seen = Seen.of(file_of(office, id).particulars())
    correct_to(office, id, Details { ..sample_details(), cargo: "Barley" })
    expect office.send(Server.port_calls.void(id, seen, "Wrong cargo")) fails e
      and e.code == "changed_elsewhere"
  })
}

test "nothing on a void port call changes" with scenarios {
  play(() => {
    (office, _, id) = sample_dispute()
    office.send(Server.periods.propose(id, :strike, ten_hours(:by_half)))
    void_as(office, id)
    (file, refusal) = (file_of(office, id), "This port call is void, so nothing on it can change.")
    for attempt in [
      Server.periods.accept(as_seen(office, id), 38_000),
      Server.periods.counter(as_seen(office, id), ten_hours(:by_half)),
      Server.periods.withdraw(as_seen(office, id, 2)),
      Server.periods.propose(id, :wind, ten_hours(:by_half)),
      Server.sign_off.sign(Seen.of(file.final_account())),
      Server.port_calls.void(id, Seen.of(file.particulars()), "Again"),
      Server.port_calls.delete(id, Seen.of(file.particulars())),
    ] {
      expect office.send(attempt) fails e and e.message == refusal
    }

    expect correct_to(office, id, Details { ..sample_details(), rate: 1 }) fails e
      and e.message == refusal
    expect attach_text(office, id, "Late") fails e and e.message == refusal
    expect file_of(office, id) == file
  })
}

test "voiding races with an acceptance or a last signature, and exactly one wins" with scenarios {
  is_signing = each(false, true)
  play(() => {
    (office, nils, id) = sample_port_call()
    rival = if is_signing {
      sign_as(office, id)
      Server.sign_off.sign(Seen.of(file_of(nils, id).final_account()))
    } else {
      office.send(Server.periods.propose(id, :rain, ten_hours(:not_at_all)))
      Server.periods.accept(as_seen(nils, id), 38_000)
    }

    voiding = Server.port_calls.void(id, Seen.of(file_of(office, id).particulars()), "A mistake")
    moves = [(copy office, voiding), (nils, rival)]
    simulate(only: [], () => {
      replies = tasks.map_index(2, i => moves[i].0.post_call(moves[i].1))
      expect replies.count(reply => reply.status() == 200) == 1
      file = file_of(office, id)
      expect file.is_void() == (replies[0].status() == 200)
      expect file.is_void() != (file.is_closed() or file.has_settled_period())
    })
  })
}

test "the office keeps all of a void port call, and its customer gets one line" with scenarios {
  play(() => {
    (office, nils, id) = sample_dispute()
    attach_text(nils, id, "It rained.")
    (before, seen) = (file_of(office, id), as_seen(nils, id))
    void_as(office, id)
    if each(false, true) {
      kill()
      start([])
    }

    var after = file_of(office, id)
    voided = after.call.voided.take() else panic("it's void")
    expect after == before and voided.reason == "Meant for Atlas"
    expect office.get("/documents/{id}/1").body == "It rained."

    expect nils.send(Server.port_calls.list()).is_empty()
    expect nils.send(Server.port_calls.void_lines())
      == [VoidLine { vessel: "Agia Marina", voided_by: voided.by }]
    for other in [customer_with(office, "Atlas", "Amir").0, copy office] {
      expect other.send(Server.port_calls.void_lines()).is_empty()
    }

    expect replies_about(nils, id, seen.value) == replies_about(nils, "made-up", seen.value)
    expect attach_text(nils, id, "Late") fails e and e.message == "There's no such port call."
  })
}

fn replies_about(person: TestClient, id: Str, question: Question) -> List<(Int, Text)> {
  seen = Seen.of(Question { ..question, call_id: id })
  replies = [
    person.post_call(Server.port_calls.get(id)),
    person.post_call(Server.port_calls.representatives(id)),
    person.post_call(Server.port_calls.as_typed(id)),
    person.post_call(Server.periods.propose(id, :wind, ten_hours(:by_half))),
    person.post_call(Server.periods.withdraw(seen)),
    person.get("/documents/{id}/1"),
  ]

  expect replies.all(reply => reply.status() == 404)
  replies.map(reply => (Int(reply.status()), Text(reply.body.utf8_lossy())))
}
