// These tests break each rule in `State.rules` on purpose. The mutations never do, so nothing else
// would notice if a rule were weakened or removed.
import server/attachments
import ../share/calendar { date }
import ../share/laytime { stretch }
import ../share/period { Offer }
import ../share/port_call { Entry, Particulars, Voiding }
import ../share/terms { Usd, terms_for }

fn signed(person_id: Str, side: Side) -> Signature {
  Signature { side, person_id, name: person_id, at: Moment.epoch() }
}

fn sample_call(by: Signature = signed("eleni", :owner), minutes: Int = 1_000) -> PortCall {
  terms = terms_for(minutes, 10, 1_440)
  PortCall {
    entry: Entry {
      particulars: Particulars { vessel: "Niki", port_name: "Volos", cargo: "Wheat", terms },
      by,
    },
  }
}

// Nils and Nora act for Nordgrain, which has one port call, and Amir acts for Atlas.
fn sample_state() -> State {
  var db = State {}
  for (id, customer_id) in [("nils", "nordgrain"), ("nora", "nordgrain"), ("amir", "atlas")] {
    db.contacts.put(id, Contact { customer_id, email: "{id}@example.com" })
  }

  put_call(edit db, sample_call())
  db
}

fn put_call(edit db: State, call: PortCall) {
  db.port_calls.put("call", Private("nordgrain", call))
}

// Returns the rule that stops `user_id` from making this edit. Only Eleni is in the office.
fn broken_rule(before: State, user_id: Str, make_edit: fn(edit State)) -> Text? {
  role = if user_id == "eleni" { Role.admin } else { Role.member }
  var after = copy before, tx = saved_state.fake_tx(user_id, Moment.epoch(), role.rank())
  make_edit(edit after)
  saved_state.run_rules(before, after, edit tx)
  tx.broken_rule.map(rule => "{rule.text()}")
}

test "only the office can set someone else's name" {
  expect broken_rule(State {}, each("nils", "eleni"), db => db.names.put("nils", "Nils")) is none
  expect broken_rule(State {}, "amir", db => db.names.put("nils", "Nils"))
    == "only the office can set someone else's name"
}

test "only the office manages customers" {
  titan = Customer { name: "Titan" }
  expect broken_rule(State {}, "eleni", db => db.customers.put("titan", titan)) is none
  expect broken_rule(State {}, "nils", db => db.customers.put("titan", titan))
    == "only the office manages customers"

  spy = Contact { customer_id: "titan", email: "nils@example.com" }
  expect broken_rule(State {}, "nils", db => db.contacts.put("nils", spy))
    == "only the office manages customers"
}

test "a person never moves to another customer" {
  moved = Contact { customer_id: "nordgrain", email: "amir@example.com" }
  expect broken_rule(sample_state(), "eleni", db => db.contacts.put("amir", moved))
    == "a person never moves to another customer"
}

test "whoever sent an unused invitation still has the right to" {
  (invited_id, role, disabled, is_kept) = each(
    ("nils", Role.staff, false, true),
    ("nils", Role.member, false, false),
    ("nils", Role.admin, true, false),
    ("new-clerk", Role.admin, false, true),
    ("new-clerk", Role.staff, false, false),
  )

  var db = sample_state()
  db.invited_by.put(invited_id, "boss")
  boss = members.Member { id: "boss", name: "boss@example.com", role: role.rank(), disabled }
  expect senders_may_invite(db, id => if id == "boss" { copy boss } else { none }) == is_kept

  // This transaction has no members at all.
  expect broken_rule(sample_state(), "eleni", it => it.invited_by.put(invited_id, "boss"))
    == "whoever sent an unused invitation still has the right to"
}

fn corrected(minutes: Int) -> PortCall {
  PortCall { ..sample_call(minutes: minutes), earlier: [sample_call().entry] }
}

test "every correction stays on the record" {
  expect broken_rule(sample_state(), "eleni", db => put_call(edit db, sample_call(minutes: 900)))
    == "every correction stays on the record"

  // A new port call can't come with entries that nobody made.
  expect broken_rule(State {}, "eleni", db => put_call(edit db, corrected(900)))
    == "every correction stays on the record"

  var before = sample_state()
  put_call(edit before, corrected(900))
  expect broken_rule(before, "eleni", db => put_call(edit db, sample_call(minutes: 900)))
    == "every correction stays on the record"
}

test "only the office enters or corrects a port call" {
  expect broken_rule(sample_state(), "eleni", db => put_call(edit db, corrected(900))) is none

  shorter = sample_call(signed(each("nils", "eleni"), :owner), minutes: 900)
  expect broken_rule(sample_state(), "nils", db => put_call(edit db, shorter))
    == "only the office enters or corrects a port call"
}

test "nobody else enters a new port call, and the office enters none in another's name" {
  (user_id, named) = each(("nils", "nils"), ("eleni", "yannis"))
  expect broken_rule(State {}, user_id, db => put_call(edit db, sample_call(signed(named, :owner))))
    == "only the office enters or corrects a port call"
}

test "a port call never moves to another customer" {
  moved = Private("atlas", sample_call())
  expect broken_rule(sample_state(), "eleni", db => db.port_calls.put("call", moved))
    == "a port call never moves to another customer"
}

// ## Periods

fn offer_until(minute: Int, by: Signature) -> Offer {
  Offer { stretch: stretch(0, minute, :by_half), note: "", by }
}

fn rain(by: Signature = signed("nils", :customer), until: Int = 100) -> Period {
  Period { number: 1, cause: :rain, raised_by: by.side, offer: offer_until(until, by) }
}

fn put_period(edit db: State, period: Period?) {
  if period is some(row) {
    db.periods.put(("call", 1), Private("nordgrain", row))
  } else {
    db.periods.remove(("call", 1))
  }
}

// Returns the rule that stops `user_id` from putting `later` in the place of `earlier`.
fn rule_against(user_id: Str, earlier: Period?, later: Period?) -> Text? {
  var before = sample_state()
  put_period(edit before, earlier)
  broken_rule(before, user_id, db => put_period(edit db, later))
}

fn accepted_by(person_id: Str, side: Side, period: Period = rain()) -> Period {
  Period { ..period, outcome: :settled(signed(person_id, side)) }
}

fn withdrawn_rain() -> Period {
  Period { ..rain(), outcome: :withdrawn(signed("nils", :customer)) }
}

test "only a port call's two sides change its periods" {
  expect rule_against("nils", none, rain()) is none
  expect rule_against("amir", none, rain(signed("amir", :customer)))
    == "only a port call's two sides change its periods"
}

test "a settled or withdrawn period is locked" {
  ended = each(accepted_by("eleni", :owner), withdrawn_rain())
  expect rule_against(each("eleni", "nils"), ended, each(some(rain()), none))
    == "a settled or withdrawn period is locked"
}

test "no offer is forged or erased" {
  rule = "no offer is forged or erased"
  countered = Period {
    ..rain(),
    earlier: [rain().offer],
    offer: offer_until(50, signed("eleni", :owner)),
  }

  expect rule_against("eleni", rain(), countered) is none
  expect rule_against("nils", rain(), countered) == rule
  expect rule_against("eleni", rain(), Period { ..countered, earlier: [] }) == rule
  expect rule_against("eleni", rain(), Period { ..countered, cause: :strike }) == rule
  expect rule_against("eleni", rain(), none) == rule
  expect rule_against("eleni", none, rain(signed("eleni", :customer))) == rule

  // Nora is on Nils's side, but can't use his account or his address.
  expect rule_against("nora", none, rain()) == rule
  with_his_address = Signature { ..signed("nora", :customer), email: "nils@example.com" }
  expect rule_against("nora", none, rain(with_his_address)) == rule

  // Nor can a period's past be made up, whether it's new or not.
  made_up =
    each(Period { ..rain(), earlier: [countered.offer] }, Period { ..rain(), raised_by: :owner })
  expect rule_against("nils", each(some(rain()), none), made_up) == rule
}

test "both sides accept the same version" {
  rule = "both sides accept the same version"
  expect rule_against("eleni", rain(), accepted_by("eleni", :owner)) is none
  expect rule_against("nora", rain(), accepted_by("nora", each(Side.customer, Side.owner))) == rule
  expect rule_against("nils", each(some(rain()), none), accepted_by("eleni", :owner)) == rule

  // Eleni changes the offer as she accepts it.
  swapped = Period {
    ..rain(),
    earlier: [rain().offer],
    offer: offer_until(1, signed("eleni", :owner)),
  }

  expect rule_against("eleni", rain(), accepted_by("eleni", :owner, swapped)) == rule

  // Eleni has somehow changed sides since she made the offer.
  her_own = rain(signed("eleni", :customer))
  expect rule_against("eleni", her_own, accepted_by("eleni", :owner, her_own)) == rule
}

test "a side withdraws only what it raised" {
  withdrawn = Period {
    ..rain(),
    outcome: :withdrawn(signed("eleni", each(Side.owner, Side.customer))),
  }

  expect rule_against("eleni", rain(), withdrawn) == "a side withdraws only what it raised"
}

test "every period lies within the time in port" {
  expect rule_against("nils", none, rain(until: 1_000)) is none
  expect rule_against("nils", none, rain(until: 1_001))
    == "every period lies within the time in port"
}

test "a port call can't be shortened or deleted from under a period" {
  rule = "every period lies within the time in port"
  var before = sample_state()
  put_period(edit before, accepted_by("eleni", :owner))
  expect broken_rule(before, "eleni", db => put_call(edit db, corrected(100))) is none
  expect broken_rule(before, "eleni", db => put_call(edit db, corrected(99))) == rule
  expect broken_rule(before, "eleni", db => db.port_calls.remove("call")) == rule

  var starts_later = corrected(1_000)
  starts_later.entry.particulars.terms.stay.from = 1
  expect broken_rule(before, "eleni", db => put_call(edit db, starts_later)) == rule

  put_period(edit before, withdrawn_rain())
  expect broken_rule(before, "eleni", db => put_call(edit db, starts_later)) is none
}

test "the time zone is fixed under an open or settled period" {
  rule: Text = "the time zone is fixed under an open or settled period"
  (period, expected) = each<(Period?, Text?)>(
    (accepted_by("eleni", :owner), rule),
    (rain(), rule),
    (withdrawn_rain(), none),
    (none, none),
  )

  var before = sample_state(), in_rome = corrected(1_000)
  put_period(edit before, period)
  in_rome.entry.particulars.terms.zone = "Europe/Rome"
  expect broken_rule(before, "eleni", db => put_call(edit db, in_rome)) == expected
}

test "the clause isn't switched on under an open or settled period, but can be switched off" {
  rule: Text = "the clause isn't switched on under an open or settled period"
  (period, expected) = each<(Period?, Text?)>(
    (accepted_by("eleni", :owner), rule),
    (rain(), rule),
    (withdrawn_rain(), none),
    (none, none),
  )

  var before = sample_state(), with_clause = corrected(1_000)
  put_period(edit before, period)
  with_clause.entry.particulars.terms.has_clause = true
  expect broken_rule(before, "eleni", db => put_call(edit db, with_clause)) == expected

  put_call(edit before, with_clause)
  var later = PortCall { ..sample_call(minutes: 900), earlier: with_clause.entries() }
  later.entry.particulars.terms.has_clause = each(false, true)
  expect broken_rule(before, "eleni", db => put_call(edit db, later)) is none
}

test "the excepted time is where the weekend and the holidays fall" {
  rule = "the excepted time is where the weekend and the holidays fall"
  var before = sample_state(), call = corrected(1_000)
  if each(false, true) { (before, call) = (State {}, sample_call()) }
  before.customers.put("nordgrain", Customer { name: "Nordgrain" })
  call.entry.particulars.terms.holidays = [date("1970-01-01")]
  expect broken_rule(before, "eleni", db => put_call(edit db, call)) == rule
  call.entry.particulars.terms.excepted = call.entry.particulars.terms.find_excepted()
  expect broken_rule(before, "eleni", db => put_call(edit db, call)) is none
  call.entry.particulars.terms.holidays = []
  expect broken_rule(before, "eleni", db => put_call(edit db, call)) == rule

  // One that was found under other rules for the zone stays as it is.
  put_call(edit before, call)
  expect broken_rule(before, "eleni", db => put_call(edit db, void_call(call: call))) is none
}

// ## Signing off

// With no periods, the sample call's charge is $400.
const owners_signature = SignOff { charge: 400, first: signed("eleni", :owner) }
const both_signatures = SignOff { ..owners_signature, second: signed("nils", :customer) }

fn put_sign_off(edit db: State, sign_off: SignOff?) {
  put_call(edit db, PortCall { ..sample_call(), sign_off })
}

fn state_with(sign_off: SignOff?) -> State {
  var db = sample_state()
  put_sign_off(edit db, sign_off)
  db
}

test "both sides sign the same charge" {
  (rule, begun) = ("both sides sign the same charge", state_with(owners_signature))
  expect broken_rule(begun, "nils", db => put_sign_off(edit db, both_signatures)) is none
  expect broken_rule(begun, "eleni", db => put_sign_off(edit db, both_signatures)) == rule

  cheaper = SignOff { ..both_signatures, charge: 1 }
  expect broken_rule(begun, "nils", db => put_sign_off(edit db, cheaper)) == rule

  still_signed = PortCall { ..corrected(900), sign_off: owners_signature }
  expect broken_rule(begun, "eleni", db => put_call(edit db, still_signed)) == rule

  forged = each(owners_signature, both_signatures)
  expect broken_rule(sample_state(), "nils", db => put_sign_off(edit db, forged)) == rule
  expect broken_rule(State {}, "eleni", db => put_sign_off(edit db, forged)) == rule

  by_nils = SignOff { charge: 400, first: signed("nils", :customer) }
  one_sided = SignOff { ..by_nils, second: signed("nora", :customer) }
  expect broken_rule(state_with(by_nils), "nora", db => put_sign_off(edit db, one_sided)) == rule
}

test "only a correction or a new period cancels a signature" {
  begun = state_with(owners_signature)
  instead = each(none, some(SignOff { charge: 400, first: signed("nils", :customer) }))
  expect broken_rule(begun, "nils", db => put_sign_off(edit db, instead))
    == "only a correction or a new period cancels a signature"

  overtaken = PortCall { ..corrected(900), canceled: [owners_signature] }
  expect broken_rule(begun, "eleni", db => put_call(edit db, overtaken)) is none
  expect broken_rule(begun, "nils", db => {
    put_call(edit db, once_signed())
    put_period(edit db, rain())
  }) is none
}

fn once_signed() -> PortCall { PortCall { ..sample_call(), canceled: [owners_signature] } }

test "every canceled signature stays on the record" {
  rule = "every canceled signature stays on the record"
  begun = state_with(owners_signature)
  for canceled in [List<SignOff>(), [SignOff { ..owners_signature, charge: 1 }]] {
    overtaken = PortCall { ..corrected(900), canceled }
    expect broken_rule(begun, "eleni", db => put_call(edit db, overtaken)) == rule
  }

  var later = sample_state()
  put_call(edit later, once_signed())
  expect broken_rule(later, "eleni", db => put_call(edit db, sample_call())) == rule

  // Nor can one be made up, whether the port call is new or not.
  for before in [State {}, sample_state()] {
    expect broken_rule(before, "eleni", db => put_call(edit db, once_signed())) == rule
  }
}

test "a closed claim never changes, and nor do its periods" {
  closed = state_with(both_signatures)
  expect broken_rule(closed, "eleni", db => put_sign_off(edit db, none))
    == "a closed claim never changes"
  expect broken_rule(closed, "eleni", db => db.port_calls.remove("call"))
    == "a closed claim never changes"
  expect broken_rule(closed, "nils", db => put_period(edit db, rain()))
    == "no period changes under a signature"
}

test "a closed claim keeps the name that its customer had" {
  rule = "a closed claim keeps the name that its customer had"
  renamed = Customer { name: "Baltic Grain", renamed_from: "Nordgrain" }
  var begun = state_with(owners_signature)
  begun.customers.put("nordgrain", renamed)
  for closed_for in [some(Text("Baltic Grain")), some("Atlas"), none] {
    closed = PortCall { ..sample_call(), sign_off: both_signatures, closed_for }
    expect broken_rule(begun, "nils", db => put_call(edit db, closed))
      == if closed_for == "Baltic Grain" { none } else { some(rule) }
  }

  // An earlier release closed this one, and saved no name.
  var older = state_with(both_signatures)
  older.customers.put("nordgrain", Customer { name: "Nordgrain" })
  expect broken_rule(older, "eleni", db => db.customers.put("nordgrain", renamed)) is none
  forgetful = Customer { name: "Baltic Grain" }
  expect broken_rule(older, "eleni", db => db.customers.put("nordgrain", forgetful)) == rule

  older.customers.put("nordgrain", renamed)
  expect older.customer_on(PortCall { ..sample_call(), sign_off: both_signatures }, "nordgrain")
    == "Nordgrain"
}

test "only the final charge is signed" {
  (period, charge) =
    each((rain(), Usd.units(350_00)), (accepted_by("eleni", :owner), Usd.units(400_00)))
  var before = sample_state()
  put_period(edit before, period)
  too_soon = SignOff { ..owners_signature, charge }
  expect broken_rule(before, "eleni", db => put_sign_off(edit db, too_soon))
    == "only the final charge is signed"
}

// ## Documents

fn sample_paper(customer_id: Str = "nordgrain") -> Private<Document> {
  contents = SavedFile { file: attachments.fake_file(), name: "log", media_type: "text/plain" }
  Private(customer_id, Document { number: 1, contents, by: signed("nils", :customer) })
}

test "documents are only added, to an open claim" {
  (rule, paper) = ("documents are only added, to an open claim", sample_paper())
  expect broken_rule(sample_state(), "nils", db => db.documents.put(("call", 1), paper)) is none
  expect broken_rule(sample_state(), "amir", db => db.documents.put(("call", 1), paper)) == rule

  closed = state_with(both_signatures)
  expect broken_rule(closed, "nils", db => db.documents.put(("call", 1), paper)) == rule

  var attached = sample_state()
  attached.documents.put(("call", 1), paper)
  expect broken_rule(attached, "nils", db => db.documents.remove(("call", 1))) == rule

  another = Private("nordgrain", Document { ..inside(paper), by: signed("nora", :customer) })
  expect broken_rule(attached, "nora", db => db.documents.put(("call", 1), another)) == rule
}

// ## Deleting

test "only the office deletes a port call, and only an untouched one" {
  rule = "only the office deletes a port call, and only an untouched one"
  expect broken_rule(sample_state(), "eleni", db => db.port_calls.remove("call")) is none
  expect broken_rule(sample_state(), each("nils", "amir"), db => db.port_calls.remove("call"))
    == rule

  var attached = sample_state(), overtaken = sample_state()
  attached.documents.put(("call", 1), sample_paper())
  put_call(edit overtaken, once_signed())
  for touched in [attached, overtaken, state_with(owners_signature)] {
    expect broken_rule(touched, "eleni", db => db.port_calls.remove("call")) == rule
  }
}

// ## Voiding

fn void_call(by: Signature = signed("eleni", :owner), call: PortCall = sample_call()) -> PortCall {
  PortCall { ..call, voided: Voiding { by, reason: "Meant for Atlas" } }
}

test "only the office voids a port call, and that changes nothing else on it" {
  rule = "only the office voids a port call, and that changes nothing else on it"
  expect broken_rule(sample_state(), "eleni", db => put_call(edit db, void_call())) is none
  for (user_id, call) in [
    ("nils", void_call(signed("nils", :owner))),
    ("eleni", void_call(signed("yannis", :owner))),
    ("eleni", void_call(call: corrected(900))),
  ] {
    expect broken_rule(sample_state(), user_id, db => put_call(edit db, call)) == rule
  }

  expect broken_rule(State {}, "eleni", db => put_call(edit db, void_call())) == rule
}

test "voiding leaves a waiting signature as it was" {
  by_nils = SignOff { charge: 400, first: signed("nils", :customer) }
  voided = void_call(call: PortCall { ..sample_call(), sign_off: by_nils })
  expect broken_rule(state_with(by_nils), "eleni", db => put_call(edit db, voided)) is none
  expect broken_rule(sample_state(), "eleni", db => put_call(edit db, voided))
    == "both sides sign the same charge"
}

test "a port call with a settled period isn't voided, and nor is a closed claim" {
  var before = sample_state()
  put_period(edit before, each(rain(), withdrawn_rain()))
  expect broken_rule(before, "eleni", db => put_call(edit db, void_call())) is none
  put_period(edit before, accepted_by("eleni", :owner))
  expect broken_rule(before, "eleni", db => put_call(edit db, void_call()))
    == "a port call with a settled period isn't voided"

  closed = void_call(call: PortCall { ..sample_call(), sign_off: both_signatures })
  expect broken_rule(state_with(both_signatures), "eleni", db => put_call(edit db, closed))
    == "a closed claim never changes"
}

test "a void port call never changes" {
  rule = "a void port call never changes"
  var before = sample_state()
  put_call(edit before, void_call())
  expect broken_rule(before, "eleni", db => put_call(edit db, sample_call())) == rule
  expect broken_rule(before, "eleni", db => db.port_calls.remove("call")) == rule
  expect broken_rule(before, "nils", db => put_period(edit db, rain())) == rule
  expect broken_rule(before, "nils", db => db.documents.put(("call", 1), sample_paper())) == rule

  // Nor can a period be settled in the change that voids it.
  var disputed = sample_state()
  put_period(edit disputed, rain())
  expect broken_rule(disputed, "eleni", db => {
    put_call(edit db, void_call())
    put_period(edit db, accepted_by("eleni", :owner))
  }) == rule
}

// ## Filing

test "periods and documents are filed under their port call's customer" {
  rule = "periods and documents are filed under their port call's customer"
  (period, paper) = (Private("atlas", rain()), sample_paper(customer_id: "atlas"))
  expect broken_rule(sample_state(), "nils", db => db.periods.put(("call", 1), period)) == rule
  expect broken_rule(sample_state(), "nils", db => db.documents.put(("call", 1), paper)) == rule
}

// Other rules refuse these changes first, so this asks the invariant itself.
test "a port call that's moved or deleted would leave its period misfiled" {
  var before = sample_state()
  put_period(edit before, withdrawn_rain())
  var after = copy before
  after.port_calls.remove("call")
  if each(false, true) {
    after.port_calls.put("call", Private("atlas", sample_call()))
  }

  expect not rows_go_with_their_port_calls(before, after)
}

test "periods and documents are filed under their own numbers" {
  rule = "periods and documents are filed under their own numbers"
  (period, paper) = (Private("nordgrain", rain()), sample_paper())
  expect broken_rule(sample_state(), "nils", db => db.periods.put(("call", 2), period)) == rule
  expect broken_rule(sample_state(), "nils", db => db.documents.put(("call", 2), paper)) == rule
}

test "a port call's customer exists" {
  rule = "a port call's customer exists"
  var before = State {}
  expect broken_rule(before, "eleni", db => put_call(edit db, sample_call())) == rule
  before.customers.put("nordgrain", Customer { name: "Nordgrain" })
  expect broken_rule(before, "eleni", db => put_call(edit db, sample_call())) is none
  put_call(edit before, sample_call())
  expect broken_rule(before, "eleni", db => db.customers.remove("nordgrain")) == rule
}
