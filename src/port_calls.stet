// Reading port calls, and entering, correcting, voiding and deleting them.
import calls { Edit, Seen }
import codec
import sha256
import time
import server/backend { Staff, Tx, User }
import server/private_rows { Private }
import ../share/calendar { Holidays, Weekend, max_holidays }
import ../share/claim_file { ClaimFile, Stage }
import ../share/direction { check_can_be_quoted }
import ../share/laytime { Span, Stretch }
import ../share/port_call { Entry, Label, Particulars, PortCall, Reason, VoidLine, Voiding }
import ../share/port_clock { PortClock, PortTime }
import ../share/sides { Signature }
import ../share/stakes
import ../share/terms { AllowedHours, DailyRate, Terms, Usd, max_stay_days }
import ./access
import ./account
import ./sign_off
import ./state { database, State }

// A port call as it's typed, with its times by the port's clock.
pub data Details {
  vessel: Label,
  port_name: Label,
  cargo: Label,
  zone: Text?,
  start: PortTime,
  end: PortTime,
  allowed: AllowedHours,
  rate: DailyRate,
  weekend: Weekend? = none,
  holidays: List<HolidayRow> = [],
  has_clause: Bool = false,
}

// `id` tells the form's rows apart, and isn't saved.
pub data HolidayRow { key id: Int, date: time.Date }

// A row of the list of port calls.
pub data Summary {
  id: Text,
  vessel: Text,
  port_name: Text,
  customer: Text,
  started: time.Date,
  stage: Stage,
  at_stake: Usd,
  charge: Usd,

  // These are for a small timeline.
  terms: Terms,
  settled: List<Stretch>,
}

export query list(user: User, db: State) -> List<Summary> {
  // It has just the port calls that the user may see, with the figures from each one's own screen.
  claim succeeds and every id: Text {
    (any row in result { row.id == id }) == access.may_see(db, user, id)
  }

  claim succeeds and every row in result {
    if access.open_file(db, user, row.id) returns file {
      row.charge == file.charge()
        and row.at_stake == stakes.total(file)
        and row.customer == file.customer
        and (row.stage is :void) == (file.call.voided is not none)
    }
  }

  access.port_call_ids(db, user).map(id => summarize(access.open_file(db, user, id)))
}

// The rest of a customer's list. The office has its void port calls in full, in the list above.
export query void_lines(user: User, db: State) -> List<VoidLine> {
  claim succeeds and every line: VoidLine {
    result.has(line) == any id: Text { access.is_line_for(db, user, id, line) }
  }

  access.void_lines(db, user)
}

fn summarize(file: ClaimFile) -> Summary {
  Summary {
    id: file.id,
    vessel: file.particulars().vessel,
    port_name: file.particulars().port_name,
    customer: file.customer,
    started: PortClock(file.terms().zone).local(file.terms().stay.from).date,
    stage: file.stage(),
    at_stake: stakes.total(file),
    charge: file.charge(),
    terms: file.terms(),
    settled: file.settled(),
  }
}

export query get(user: User, db: State, id: Text) -> ClaimFile {
  claim succeeds == access.may_see(db, user, id)
  claim if succeeds and db.is_well_filed() {
    db.call_at(id) == result.call and db.has_just(id, result.periods)
  }

  access.open_file(db, user, id)
}

pub proof fn everyone_sees_the_same_charge(db: State, one: User, other: User, id: Text) {
  require db.is_well_filed()
  claim if get(one, db, id) returns ours and get(other, db, id) returns theirs {
    ours.charge() == theirs.charge()
  }

  if get(one, db, id) returns ours and get(other, db, id) returns theirs {
    claim_file.charge_never_rises(ours, theirs)
    claim_file.charge_never_rises(theirs, ours)
  }
}

pub data Representative { name: Text, key email: Text, is_invited: Bool, is_disabled: Bool }

// The office chooses who acts for a customer, so the customer gets to check the list. Someone who
// is disabled stays on it, or the office could hide an account that it had used.
export query representatives(user: User, id: Text) -> List<Representative> {
  db = database.state()
  access.representative_ids(db, user, id).map(person_id => {
    contact = db.contacts.get(person_id) else panic("it was found among the contacts")
    member = database.members().get(person_id) else panic("every contact is a member")
    Representative {
      name: account.name_of(db, person_id),
      email: contact.email,
      is_invited: member.invited,
      is_disabled: member.disabled,
    }
  })
}

export mutation add(
  staff: Staff,
  edit db: State,
  edit tx: Tx,
  customer_id: Text,
  details: Details,
) -> Text {
  _ = access.customer(db, staff, customer_id)
  entry = Entry { particulars: particulars_from(details), by: access.signature(db, tx, :owner) }

  // The store's ids show when they were made, and in what order. This one shows nothing.
  id = codec.hex(sha256.sha256(tx.new_id())[..12])
  db.port_calls.insert(id, Private(customer_id, PortCall { entry }))
  id
}

export query as_typed(user: User, db: State, id: Text) -> Details {
  details_from(access.file_to_correct(db, user, id).particulars())
}

export mutation correct(
  user: User,
  edit db: State,
  edit tx: Tx,
  id: Text,
  change: Edit<Details>,
) -> Details {
  file = access.file_to_correct(db, user, id)
  sign_off.check_is_not_closed(file)
  by = access.signature(db, tx, :owner)
  call = corrected(file, change, by)

  // The rule about who makes entries needs this spelled out.
  prove call.entry == file.call.entry or identical(call.entry.by, by)
  db.port_calls.put(id, Private(file.customer_id, call))
  details_from(call.entry.particulars)
}

fn corrected(file: ClaimFile, change: Edit<Details>, by: Signature) -> PortCall {
  // This is all that the proofs of the store's rules need to know.
  claim if succeeds and not identical(result, file.call) {
    identical(result.entry.by, by)
      and result.entry.particulars != file.particulars()
      and result.sign_off is none
      and result.voided == file.call.voided
      and result.canceled == file.call.with_signature_canceled().canceled
      and result.earlier == file.call.earlier + [file.call.entry]
      and suit_periods(file, result.entry.particulars.terms)
  }

  particulars = particulars_from(change.over(details_from(file.particulars())))
  if particulars == file.particulars() { return file.call }
  check_labels(particulars, file.particulars())
  check_periods_fit(file, particulars.terms)
  PortCall {
    ..file.call.with_signature_canceled(),
    entry: Entry { particulars, by },
    earlier: file.call.earlier + [file.call.entry],
  }
}

fn check_labels(typed: Particulars, saved: Particulars) {
  check_can_be_quoted(typed.vessel, saved.vessel, field: "vessel")
  check_can_be_quoted(typed.port_name, saved.port_name, field: "port_name")
  check_can_be_quoted(typed.cargo, saved.cargo, field: "cargo")
}

// For one that was entered twice, or for the wrong customer.
export mutation delete(user: User, edit db: State, id: Text, seen: Seen<Particulars>) {
  file = access.file_to_correct(db, user, id)
  if not file.is_untouched() {
    fail calls.invalid("Work on this port call has begun, so it has to stay on the record.")
  }

  seen.check_unchanged(file.particulars())
  db.port_calls.remove(id)
}

// For one that shouldn't have been shared, and that has to stay on the record.
export mutation void(
  user: User,
  edit db: State,
  edit tx: Tx,
  id: Text,
  seen: Seen<Particulars>,
  reason: Reason,
) {
  claim if succeeds { db.call_at(id)?.voided?.reason == reason }

  file = access.file_to_correct(db, user, id)
  sign_off.check_is_not_closed(file)
  if file.has_settled_period() {
    fail calls.invalid("A period on this port call is settled, so it can't be voided.")
  }

  seen.check_unchanged(file.particulars())
  voided = Voiding { by: access.signature(db, tx, :owner), reason }
  db.port_calls.put(id, Private(file.customer_id, PortCall { ..file.call, voided }))
}

// A correction mustn't cut into a period, shift its times or change what it offered, which would
// get around its lock.
fn check_periods_fit(file: ClaimFile, new_terms: Terms) {
  claim succeeds == suit_periods(file, new_terms)

  for period in file.periods {
    if period.outcome is :withdrawn(_) { continue }
    if new_terms.zone != file.terms().zone {
      fail calls.invalid("The time zone can't change now that there are periods in it.")
    }

    if new_terms.has_clause and not file.terms().has_clause {
      fail calls.invalid(
        "The clause can't be switched on while a period is open or settled, since that would change what was offered.",
        field: "has_clause",
      )
    }

    if not new_terms.stay.contains(period.offer.stretch.span) {
      fail calls.invalid("Those times would leave out part of {period.title()}.")
    }
  }
}

spec fn suit_periods(file: ClaimFile, new_terms: Terms) -> Bool {
  every period in file.periods {
    period.outcome is :withdrawn(_)
      or (new_terms.zone == file.terms().zone
        and (file.terms().has_clause or not new_terms.has_clause)
        and new_terms.stay.contains(period.offer.stretch.span))
  }
}

fn details_from(particulars: Particulars) -> Details {
  Particulars { vessel, port_name, cargo, terms } = particulars
  Terms { stay, zone, allowed, rate, weekend, has_clause, .. } = terms
  clock = PortClock(zone)
  (start, end) = (clock.typed(stay.from), clock.typed(stay.to))
  holidays = terms.holidays.map(date => HolidayRow { id: date.day_number(), date })
  Details {
    vessel,
    port_name,
    cargo,
    zone,
    start,
    end,
    allowed,
    rate,
    weekend,
    holidays,
    has_clause,
  }
}

fn particulars_from(details: Details) -> Particulars {
  Details { vessel, port_name, cargo, start, end, allowed, rate, weekend, has_clause, .. } = details
  zone = details.zone else ""
  (stay, holidays) = (read_stay(zone, start, end), read_holidays(details.holidays))
  var terms = Terms { stay, zone, allowed, rate, weekend, holidays, has_clause }
  terms.excepted = terms.find_excepted()
  Particulars { vessel, port_name, cargo, terms }
}

// They're saved in order and once each, so that repeating or moving one isn't a correction.
fn read_holidays(rows: [HolidayRow]) -> Holidays {
  var dates = List<time.Date>()
  for date in rows.map(row => row.date).sorted() {
    if dates.last() != date { dates.push(date) }
  }

  Holidays.of(dates) else fail calls.invalid("Enter up to {max_holidays} different holidays.")
}

fn read_stay(zone: Str, start: PortTime, end: PortTime) -> Span {
  claim if succeeds { result.minutes() <= max_stay_days * 24 * 60 }

  clock =
    PortClock.find(zone) else fail calls.invalid("Choose the port's time zone.", field: "zone")
  stay = clock.span(start, end) catch bad { fail calls.invalid(bad.message) }
  if stay.minutes() > max_stay_days * 24 * 60 {
    fail calls.invalid("That's over {max_stay_days} days in port. Check the dates.")
  }

  stay
}
