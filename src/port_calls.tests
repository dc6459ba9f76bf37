import server/scenarios { TestClient, anonymous }
import ../share/calendar { date, usual_weekend }
import ../share/port_clock { Change, wall_time }
import ./account { joined, signed_in }
import ./customers { customer_with }
import ./main { play }

// 120 hours in port and 72 allowed, at $1,000 an hour. With no periods, that's $48,000.
pub fn sample_details() -> Details {
  Details {
    vessel: "Agia Marina",
    port_name: "Constanța",
    cargo: "52,000 t wheat",
    zone: "Europe/Bucharest",
    start: wall_time("2027-02-01T06:00"),
    end: wall_time("2027-02-06T06:00"),
    allowed: 72,
    rate: 24_000,
  }
}

// Returns the office, Nils of Nordgrain, and the id of Nordgrain's port call.
pub fn sample_port_call(details: Details = sample_details()) -> (TestClient, TestClient, Text) {
  office = signed_in("admin")
  (nils, nordgrain) = customer_with(office, "Nordgrain", "Nils")
  id = office.send(Server.port_calls.add(nordgrain, details))
  (office, nils, id)
}

// 144 hours from Wednesday 4 February 2026 and 72 allowed, at $1,000 an hour, with a weekend from
// Saturday 12:00 to Monday 08:00 and the clause. With no periods, that's $72,000.
pub fn niki_details() -> Details {
  Details {
    ..sample_details(),
    vessel: "Niki",
    port_name: "Volos",
    zone: "Europe/Athens",
    start: wall_time("2026-02-04T10:00"),
    end: wall_time("2026-02-10T10:00"),
    weekend: usual_weekend(),
    has_clause: true,
  }
}

pub fn holiday_rows(dates: [Str]) -> List<HolidayRow> {
  List.filled_by(dates.size, id => HolidayRow { id, date: date(dates[id]) })
}

pub fn file_of(person: TestClient, id: Str) -> ClaimFile { person.send(Server.port_calls.get(id)) }

pub fn correct_to(person: TestClient, id: Str, details: Details) {
  _ = person.send(Server.port_calls.correct(id, Edit.of(sample_details(), details)))
}

// Corrects it from what's saved now.
pub fn correct_again(person: TestClient, id: Str, details: Details) {
  saved = person.send(Server.port_calls.as_typed(id))
  _ = person.send(Server.port_calls.correct(id, Edit.of(saved, details)))
}

pub fn void_as(person: TestClient, id: Str) {
  seen = Seen.of(file_of(person, id).particulars())
  person.send(Server.port_calls.void(id, seen, "Meant for Atlas"))
}

test "a port call is seen by the office and its customer, and by nobody else" with scenarios {
  play(() => {
    (office, nils, id) = sample_port_call()
    expect file_of(office, id).side is :owner and file_of(nils, id).side is :customer
    expect file_of(nils, id).charge() == 48_000 and nils.send(Server.port_calls.list()).size == 1

    for stranger in [customer_with(office, "Atlas", "Amir").0, joined("mal")] {
      expect stranger.send(Server.port_calls.list()).is_empty()
      expect file_of(stranger, id) fails e and e.kind is :not_found
    }

    expect file_of(anonymous(), id) fails e and e.kind is :signed_out
  })
}

test "a customer can't enter a port call" with scenarios {
  play(() => {
    (_, nils, id) = sample_port_call()
    adding = Server.port_calls.add(file_of(nils, id).customer_id, sample_details())
    expect nils.send(adding) fails e and e.kind is :forbidden
  })
}

test "a stay that can't be right is explained" {
  (details, reason) = each(
    (Details { ..sample_details(), end: wall_time("2027-02-01T06:00") }, "after the start"),
    (Details { ..sample_details(), end: wall_time("2028-02-02T06:01") }, "over 366 days"),
    (Details { ..sample_details(), zone: "Black Sea" }, "time zone"),
  )

  expect particulars_from(details) fails e and e.message.contains(reason)
}

test "there may be 30 different holidays, however often they're repeated and in any order" {
  march = List.filled_by(31, id => HolidayRow { id, date: date("2026-03-{(id + 1).zero_pad(2)}") })
  expect particulars_from(Details { ..niki_details(), holidays: march }) fails e
    and e.message == "Enter up to 30 different holidays."

  saved =
    particulars_from(Details { ..niki_details(), holidays: march[..30].reversed() + march[..30] })
  expect saved.terms.holidays == march[..30].map(row => row.date)
  expect particulars_from(details_from(saved)) == saved
}

type Minutes = Int where 1 <= it <= 120

test "a stay around a change of the clocks is saved again as the same moments" (
  change: Change,
  minutes_before: Minutes,
  length: Minutes,
) {
  var saved = particulars_from(sample_details())
  from = change.minute() - minutes_before
  saved.terms = Terms { ..saved.terms, zone: change.zone, stay: Span { from, to: from + length } }
  expect particulars_from(details_from(saved)) == saved
}
