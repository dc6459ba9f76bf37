import tasks
import server/scenarios { TestClient, wait }
import ../share/port_clock { wall_time }
import ./main { play }
import ./people { invited }
import ./periods { accept_as, propose_as, proposing, sample_dispute, ten_hours }
import ./port_calls { Details, correct_to, file_of, sample_details, sample_port_call }

pub fn sign_as(person: TestClient, id: Str) {
  person.send(Server.sign_off.sign(Seen.of(file_of(person, id).final_account())))
}

test "it takes both sides to close a claim, and then nothing changes" with scenarios {
  play(() => {
    (office, nils, id) = sample_port_call()
    sign_as(office, id)
    expect sign_as(invited("yannis", :staff).0, id) fails e and e.message.contains("signed already")
    sign_as(nils, id)

    closed = "Both sides have signed off this claim, so it's closed."
    expect propose_as(nils, id, :rain, ten_hours(:by_half)) fails e and e.message == closed
    expect correct_to(office, id, Details { ..sample_details(), rate: 1 }) fails e
      and e.message == closed
    deleting = Server.port_calls.delete(id, Seen.of(file_of(office, id).particulars()))
    expect office.send(deleting) fails e and e.message.contains("stay on the record")
    expect sign_as(nils, id) fails e and e.message == closed
  })
}

test "nobody signs with a period open, or for a charge that they haven't seen" with scenarios {
  play(() => {
    (office, nils, id) = sample_dispute()
    behind = Seen.of(file_of(nils, id).final_account())
    expect sign_as(nils, id) fails e and e.message.contains("still open")
    accept_as(office, id)
    expect nils.send(Server.sign_off.sign(behind)) fails e and e.message.contains("another look")
  })
}

test "nobody signs under terms that they haven't seen, first or second" with scenarios {
  play(() => {
    (office, nils, id) = sample_port_call()
    behind = Server.sign_off.sign(Seen.of(file_of(nils, id).final_account()))
    correct_to(office, id, Details { ..sample_details(), rate: 36_000 })
    expect nils.send(behind) fails e and e.message.contains("another look")
    sign_as(office, id)
    expect nils.send(behind) fails e and e.message.contains("another look")
    sign_as(nils, id)
    expect file_of(nils, id).call.sign_off?.charge == 72_000
  })
}

test "a correction cancels a signature, and nobody signs before loading ends" with scenarios {
  play(() => {
    (office, nils, id) = sample_port_call()
    sign_as(nils, id)
    correct_to(office, id, Details { ..sample_details(), end: wall_time("2027-03-01T12:00") })
    expect file_of(nils, id).call.sign_off is none
    expect sign_as(office, id) fails e and e.message.contains("hasn't ended")
    wait(1h)
    sign_as(office, id)
  })
}

test "a port call that has been signed can't be deleted, even after a correction" with scenarios {
  play(() => {
    (office, nils, id) = sample_port_call()
    sign_as(nils, id)
    correct_to(office, id, Details { ..sample_details(), rate: 36_000 })
    deleting = Server.port_calls.delete(id, Seen.of(file_of(office, id).particulars()))
    expect office.send(deleting) fails e and e.message.contains("stay on the record")
  })
}

test "a last signature and a new period race, and exactly one wins" with scenarios {
  play(() => {
    (office, nils, id) = sample_port_call()
    sign_as(nils, id)
    moves = [
      (copy office, Server.sign_off.sign(Seen.of(file_of(office, id).final_account()))),
      (copy nils, proposing(file_of(nils, id), :rain, ten_hours(:by_half))),
    ]

    simulate(only: [], () => {
      replies = tasks.map_index(2, i => moves[i].0.post_call(moves[i].1))
      expect replies.count(reply => reply.status() == 200) == 1
      file = file_of(office, id)
      expect if file.periods.is_empty() { file.is_closed() } else { file.call.sign_off is none }
    })
  })
}
