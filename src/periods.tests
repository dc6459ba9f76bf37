import tasks
import server/scenarios { TestClient }
import ../share/port_clock { wall_time }
import ../share/stakes { Stakes }
import ./customers { customer_with }
import ./main { play }
import ./port_calls { Details, file_of, sample_details, sample_port_call }

// The times are a day of February 2027 and a time, such as "02T08:00".
pub fn proposal(from: Str, to: Str, counts: Counts, note: Note = "") -> Proposal {
  Proposal { from: wall_time("2027-02-{from}"), to: wall_time("2027-02-{to}"), counts, note }
}

// In the sample port call, these ten hours cost $10,000 if they count in full.
pub fn ten_hours(counts: Counts) -> Proposal { proposal("02T08:00", "02T18:00", counts) }

// The times are in February 2026, for the Niki.
pub fn niki_proposal(from: Str, to: Str, counts: Counts = :not_at_all) -> Proposal {
  Proposal { from: wall_time("2026-02-{from}"), to: wall_time("2026-02-{to}"), counts, note: "" }
}

pub fn thursday_rain() -> Proposal { niki_proposal("05T08:00", "05T11:00") }
pub fn monday_wind() -> Proposal { niki_proposal("09T08:00", "09T14:00") }

// Proposes a period under the terms that this person's screen would show now.
pub fn propose_as(person: TestClient, id: Str, cause: Cause, offer: Proposal) {
  person.send(proposing(file_of(person, id), cause, offer))
}

pub fn proposing(shown: ClaimFile, cause: Cause, offer: Proposal) -> calls.ExportCall<()> {
  Server.periods.propose(shown.id, Seen.of(shown.terms()), cause, offer)
}

// A period as this person's screen would show it now.
pub fn as_seen(person: TestClient, id: Str, number: Int = 1) -> Seen<Question> {
  file = file_of(person, id)
  Seen.of(file.question(file.periods[number - 1]))
}

// Accepts a period at the charge that this person's screen would now say that it leaves.
pub fn accept_as(person: TestClient, id: Str, number: Int = 1) {
  file = file_of(person, id)
  accept_on(person, file, file.periods[number - 1])
}

pub fn accept_on(person: TestClient, shown: ClaimFile, period: Period) {
  charge = shown.charge() - Stakes(shown).saving(period.offer.stretch)
  person.send(Server.periods.accept(Seen.of(shown.question(period)), charge))
}

// Accepts all that's waiting on this screen, at the charge that it says that they'd leave.
pub fn accepting_all(shown: ClaimFile) -> calls.ExportCall<()> {
  waiting = shown.waiting_periods()
  charge = shown.terms().charge(shown.settled() + waiting.map(period => period.offer.stretch))
  Server.periods.accept_all(Seen.of(shown.questions(waiting)), charge)
}

// The sample port call, on which Nils has asked that ten hours of rain not count.
pub fn sample_dispute() -> (TestClient, TestClient, Text) {
  (office, nils, id) = sample_port_call()
  propose_as(nils, id, :rain, ten_hours(:not_at_all))
  (office, nils, id)
}

test "a period changes the charge once the other side accepts it, and then it's locked"
    with scenarios {
  play(() => {
    (office, nils, id) = sample_dispute()
    expect accept_as(nils, id) fails e and e.message.contains("Only the other side")
    expect office.send(Server.periods.withdraw(as_seen(office, id))) fails e
      and e.message.contains("side that raised")
    expect file_of(nils, id).charge() == 48_000
    accept_as(office, id)

    for person in [copy office, nils] {
      seen = as_seen(person, id)
      for answer in [
        Server.periods.accept(seen, 38_000),
        Server.periods.withdraw(seen),
        Server.periods.counter(seen, ten_hours(:by_half)),
      ] {
        expect person.send(answer) fails e
          and e.message == "That period is settled, so it's locked."
      }
    }

    expect file_of(office, id).charge() == 38_000
  })
}

test "an offer that has been replaced can't be accepted, even if it has come back" with scenarios {
  play(() => {
    (office, nils, id) = sample_dispute()
    first = as_seen(office, id)
    for counts in [Counts.by_half, Counts.not_at_all] {
      nils.send(Server.periods.counter(as_seen(nils, id), ten_hours(counts)))
      expect office.send(Server.periods.accept(first, 38_000)) fails e
        and e.message.contains("another look")
    }
  })
}

test "when one side accepts as the other revises, exactly one of them succeeds" with scenarios {
  play(() => {
    (office, nils, id) = sample_dispute()
    seen = as_seen(office, id)
    moves = [
      (copy office, Server.periods.accept(seen, 38_000)),
      (nils, Server.periods.counter(seen, ten_hours(:by_half))),
    ]
    simulate(only: [], () => {
      replies = tasks.map_index(2, i => moves[i].0.post_call(moves[i].1))
      expect replies.count(reply => reply.status() == 200) == 1
      expect file_of(office, id).charge()
        == if replies[0].status() == 200 { 38_000 } else { 48_000 }
    })
  })
}

test "when two periods are accepted at once, just one locks, at its own figure" with scenarios {
  play(() => {
    (office, nils, id) = sample_dispute()
    propose_as(office, id, :wind, proposal("03T08:00", "04T08:00", :not_at_all))
    moves = [
      (copy office, Server.periods.accept(as_seen(office, id, 1), 38_000)),
      (copy nils, Server.periods.accept(as_seen(nils, id, 2), 24_000)),
    ]
    simulate(only: [], () => {
      replies = tasks.map_index(2, i => moves[i].0.post_call(moves[i].1))
      expect replies.count(reply => reply.status() == 200) == 1
      expect file_of(office, id).charge()
        == if replies[0].status() == 200 { 38_000 } else { 24_000 }
    })
  })
}

test "when a period is proposed as the clause is switched on, exactly one of them succeeds"
    with scenarios {
  play(() => {
    (office, nils, id) = sample_port_call()
    rain = proposing(file_of(nils, id), :rain, ten_hours(:by_half))
    clause_on = calls.Edit.of(sample_details(), Details { ..sample_details(), has_clause: true })
    simulate(only: [], () => {
      replies = tasks.map_index(2, i => {
        if i == 0 {
          nils.post_call(rain)
        } else {
          office.post_call(Server.port_calls.correct(id, clause_on))
        }
      })

      file = file_of(office, id)
      expect replies.count(reply => reply.status() == 200) == 1
      expect file.periods.is_empty() == file.terms().has_clause
    })
  })
}

test "another customer can neither propose nor answer" with scenarios {
  play(() => {
    (office, nils, id) = sample_dispute()
    office.send(Server.periods.counter(as_seen(office, id), ten_hours(:by_half)))
    ((amir, _), seen) = (customer_with(office, "Atlas", "Amir"), as_seen(office, id))
    attempts = [
      proposing(file_of(nils, id), :rain, ten_hours(:by_half)),
      Server.periods.counter(seen, ten_hours(:in_full)),
      Server.periods.accept(seen, 38_000),
      accepting_all(file_of(nils, id)),
      Server.periods.withdraw(seen),
    ]

    for attempt in attempts { expect amir.send(attempt) fails e and e.kind is :not_found }
  })
}

test "a period is proposed once, even if the server crashes or its disk fails" with scenarios {
  play(() => {
    (_, nils, id) = sample_port_call()
    same_call = nils.with_header("idempotency-key", "rain")
    rain = proposing(file_of(nils, id), :rain, ten_hours(:by_half))
    _ = simulate(() => same_call.post_call(rain))
    same_call.send(rain)
    expect file_of(nils, id).periods.size == 1
  })
}

test "a side that has used up its periods doesn't stop the other" with scenarios {
  set_time_limit(120s)
  play(() => {
    (office, nils, id) = sample_port_call()
    rain = proposing(file_of(nils, id), :rain, ten_hours(:by_half))
    for _ in 0..100 { nils.send(rain) }
    expect nils.send(rain) fails e and e.message.contains("at most 100 periods")
    office.send(rain)
    expect office.send(Server.port_calls.list())[0].at_stake == 5_000
  })
}
