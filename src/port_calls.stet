// Entering port calls, and reading them.
import calls
import codec
import fields
import sha256
import time
import server/backend { Staff, Tx, User }
import server/private_rows { Private }
import ../share/claim_file { ClaimFile }
import ../share/port_call { Entry, Label, Particulars, PortCall }
import ../share/port_clock { LocalTime, PortClock }
import ../share/terms { AllowedHours, DailyRate, Terms, Usd, max_stay_days }
import ./access
import ./state { State }

// A port call as it's typed, with its times by the port's clock.
pub data Details {
  vessel: Label,
  port_name: Label,
  cargo: Label,
  zone: Text?,
  start: LocalTime,
  end: LocalTime,
  allowed: AllowedHours,
  rate: DailyRate,
}

// A row of the list of port calls.
pub data Summary {
  id: Text,
  vessel: Text,
  port_name: Text,
  customer: Text,
  started: time.Date,
  charge: Usd,
}

pub Summary is fields.Fields

export query list(user: User, db: State) -> List<Summary> {
  access.port_call_ids(db, user).map(id => summarize(access.open_file(db, user, id)))
}

fn summarize(file: ClaimFile) -> Summary {
  Summary {
    id: file.id,
    vessel: file.particulars().vessel,
    port_name: file.particulars().port_name,
    customer: file.customer,
    started: PortClock(file.terms().zone).local(file.terms().stay.from).date,
    charge: file.charge(),
  }
}

export query get(user: User, db: State, id: Text) -> ClaimFile { access.open_file(db, user, id) }

export mutation add(
  staff: Staff,
  edit db: State,
  edit tx: Tx,
  customer_id: Text,
  details: Details,
) -> Text {
  _ = access.customer(db, staff, customer_id)
  entry = Entry { particulars: particulars_from(details), by: access.signature(db, tx, :owner) }

  // The store's ids begin with a counter, which would tell one customer how busy the others are.
  id = codec.hex(sha256.sha256(tx.new_id())[..12])
  db.port_calls.insert(id, Private(customer_id, PortCall { entry }))
  id
}

fn particulars_from(details: Details) -> Particulars {
  Details { vessel, port_name, cargo, start, end, allowed, rate, .. } = details
  zone = details.zone else ""
  clock =
    PortClock.find(zone) else fail calls.invalid("Choose the port's time zone.", field: "zone")
  stay = clock.span(start, end) catch bad { fail calls.invalid(bad.message) }
  if stay.minutes() > max_stay_days * 24 * 60 {
    fail calls.invalid("That's over {max_stay_days} days in port. Check the dates.")
  }

  Particulars { vessel, port_name, cargo, terms: Terms { stay, zone, allowed, rate } }
}
