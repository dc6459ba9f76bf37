// Accepting all the waiting offers in one call, on the server.
import calls { Seen }
import tasks
import server/scenarios { TestClient }
import ../../share/laytime { Counts }
import ../main { play }
import ../people { invited }
import ../periods {
  Proposal, accept_as, accepting_all, as_seen, niki_proposal, propose_as, thursday_rain,
}
import ../port_calls { Details, correct_again, file_of, niki_details, sample_port_call }

// The Niki with no weekend and no clause. With no periods, that's $72,000.
pub fn plain_niki() -> Details {
  Details { ..niki_details(), weekend: none, has_clause: false }
}

// Nils has proposed three periods, which are worth $4,000, $3,000 and $5,000.
pub fn three_waiting() -> (TestClient, TestClient, Text) {
  (office, nils, id) = sample_port_call(details: plain_niki())
  for offer in [
    niki_proposal("04T14:00", "04T18:00"),
    thursday_rain(),
    niki_proposal("06T06:00", "06T16:00", counts: :by_half),
  ] {
    propose_as(nils, id, :rain, offer)
  }

  (office, nils, id)
}

pub fn settled_numbers(person: TestClient, id: Str) -> List<Int> {
  file_of(person, id).periods.filter(it => it.outcome is :settled(_)).map(it => it.number)
}

test "accepting all settles what was listed, and not a period that came afterwards" with scenarios {
  play(() => {
    (office, nils, id) = three_waiting()
    accepting = accepting_all(file_of(office, id))
    propose_as(nils, id, :wind, niki_proposal("07T06:00", "07T16:00"))
    office.send(accepting)
    expect settled_numbers(nils, id) == [1, 2, 3] and file_of(nils, id).charge() == 60_000
    expect file_of(nils, id).call.sign_off is none
  })
}

type Change = revised | withdrawn | settled | corrected

test "nothing is accepted if the last offer, or the terms, have changed" with scenarios {
  play(() => {
    (office, nils, id) = three_waiting()
    (accepting, last) = (accepting_all(file_of(office, id)), as_seen(nils, id, 3))
    stale = "The offer or the terms have changed since you saw them. Have another look."

    // All but the withdrawal leave the figure right.
    reason: Text = match each(Change.revised, :withdrawn, :settled, :corrected) {
      :revised => {
        same_worth = niki_proposal("06T06:00", "06T11:00")
        nils.send(Server.periods.counter(last, same_worth))
        "#3 Rain: {stale}"
      }
      :withdrawn => {
        nils.send(Server.periods.withdraw(last))
        "#3 Rain: That period has been withdrawn."
      }
      :settled => {
        accept_as(invited("yannis", :staff).0, id, 3)
        "#3 Rain: That period is settled, so it's locked."
      }
      :corrected => {
        correct_again(office, id, Details { ..plain_niki(), allowed: 108, rate: 60_000 })
        "#1 Rain: {stale}"
      }
    }

    before = file_of(office, id)
    expect office.send(accepting) fails e and e.message == "Nothing was accepted. {reason}"
    expect file_of(office, id) == before
  })
}

test "another period's settling stops it only if that changes the figure" with scenarios {
  play(() => {
    (office, nils, id) = three_waiting()
    is_covered = each(true, false)
    other = if is_covered { thursday_rain() } else { niki_proposal("07T06:00", "07T07:00") }
    propose_as(office, id, :wind, other)
    accepting = accepting_all(file_of(office, id))
    accept_as(nils, id, 4)
    if is_covered {
      office.send(accepting)
      expect file_of(office, id).charge() == 60_000
    } else {
      expect office.send(accepting) fails e
        and e.message.contains("accepting these would now leave a charge of $59,000.00.")
      expect settled_numbers(office, id) == [4]
    }
  })
}

test "a list with the side's own offer, a repeat or a made-up period settles nothing"
    with scenarios {
  play(() => {
    (office, _, id) = three_waiting()
    propose_as(office, id, :wind, thursday_rain())
    file = file_of(office, id)
    var questions = file.questions(file.periods)
    questions.offers[3].number = each(4, 1, 5)
    expect office.send(Server.periods.accept_all(Seen.of(questions), 60_000)) fails e
      and e.kind == if questions.offers[3].number == 5 { :not_found } else { :invalid }
    expect file_of(office, id) == file
  })
}

test "when two colleagues accept all as the customer revises, just one of them succeeds"
    with scenarios {
  set_time_limit(120s)
  play(() => {
    (office, nils, id) = three_waiting()
    accepting = accepting_all(file_of(office, id))
    revising = Server.periods.counter(as_seen(nils, id, 2), niki_proposal("05T08:00", "05T20:00"))
    moves = [
      (copy office, copy accepting),
      (invited("yannis", :staff).0, accepting),
      (nils, revising),
    ]
    simulate(only: [], () => {
      replies = tasks.map_index(3, i => moves[i].0.post_call(moves[i].1))
      expect replies.count(reply => reply.status() == 200) == 1
      expect file_of(office, id).charge()
        == if replies[2].status() == 200 { 72_000 } else { 60_000 }
    })
  })
}

test "all are settled or none, even if the server crashes or its disk fails" with scenarios {
  set_time_limit(120s)
  play(() => {
    (office, _, id) = three_waiting()
    same_call = office.with_header("idempotency-key", "all")
    accepting = accepting_all(file_of(office, id))
    _ = simulate(() => same_call.post_call(accepting))
    expect settled_numbers(office, id).size is 0 | 3
    same_call.send(accepting)
    expect settled_numbers(office, id) == [1, 2, 3]
  })
}

// ## Drawn offers, on two port calls that are alike

// The stay has 24 slots of six hours. `turn` puts the offers in the order that they're accepted in.
type Slot = Int where 0 <= it < 24
data Drawn { one: Slot, other: Slot, is_half: Bool, is_marked: Bool, is_offices: Bool, turn: u8 }
type DrawnOffers = List<Drawn> where it.size <= 6

fn slot_time(slot: Int) -> Text {
  hour = 4 * 24 + 10 + slot * 6
  "{(hour / 24).zero_pad(2)}T{(hour % 24).zero_pad(2)}:00"
}

fn Drawn.typed(self, has_clause: Bool) -> Proposal {
  (from, to) = (slot_time(min(@one, @other)), slot_time(max(@one, @other) + 1))
  counts = if @is_half { Counts.by_half } else { Counts.not_at_all }
  Proposal { ..niki_proposal(from, to, counts: counts), is_marked: @is_marked and has_clause }
}

test "accepting all leaves what accepting one at a time does, in any order" (
  drawn: DrawnOffers,
  has_clause: Bool,
) with scenarios {
  set_time_limit(5m)
  play(() => {
    details = Details { ..niki_details(), has_clause }
    (office, nils, together) = sample_port_call(details: details)
    apart = office.send(Server.port_calls.add(file_of(office, together).customer_id, details))
    for id in [copy together, copy apart] {
      for offer in drawn {
        proposer = if offer.is_offices { copy office } else { copy nils }
        propose_as(proposer, id, :rain, offer.typed(has_clause))
      }
    }

    office.send(accepting_all(file_of(office, together)))
    waiting = List.filled_by(drawn.size, at => at).filter(at => not drawn[at].is_offices)
    for at in waiting.sorted_by(at => drawn[at].turn) { accept_as(office, apart, at + 1) }
    expect settled_numbers(nils, together) == settled_numbers(nils, apart)
    expect file_of(nils, together).settled() == file_of(nils, apart).settled()
    expect file_of(nils, together).charge() == file_of(nils, apart).charge()
  })
}
