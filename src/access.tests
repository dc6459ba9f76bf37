import calls { Edit, Seen }
import server/access_test
import server/scenarios { Reply, TestClient, anonymous }
import server/two_worlds
import ../share/calendar { usual_weekend }
import ../share/period { Cause }
import ../share/terms { DailyRate }
import ./account { joined, signed_in }
import ./customers { customer_with }
import ./documents { attach_text }
import ./main { play }
import ./people { invited }
import ./periods {
  Proposal, accept_as, accepting_all, as_seen, propose_as, proposing, sample_dispute, ten_hours,
}
import ./port_calls {
  Details, file_of, holiday_rows, niki_details, sample_details, sample_port_call, void_as,
}
import ./sign_off { sign_as }

// This fails if a user can see or change what's another's, or use what's only for staff. It finds
// each export by itself.
test "each route keeps users apart" with scenarios {
  set_time_limit(5m)
  access_test.run(play, set_up_users, [
    :shared("/_calls/account/join"),
    :shared("/_calls/reset/*"),
  ])
}

// The test above lets a `:shared` route send anything. This one plays a scene twice, changing only
// a secret, and fails if any route then sends an outsider something different.
test "only staff can tell what a member's email address is" with scenarios {
  set_time_limit(5m)
  two_worlds.run(play, worlds => {
    (admin, (bo, _)) = (signed_in("admin"), invited("bo"))
    _ = worlds.secretly_either(
      owner: admin,
      outsiders: [copy bo, anonymous()],
      () => admin.post_call(Server.people.invite("Ann", "ann@example.com", :member)),
      () => admin.post_call(Server.people.invite("Ann", "amy@example.com", :member)),
    )

    try_entering(bo, "made-up", "made-up")
  })
}

// This can't make up a file to attach, so documents.tests compares those refusals.
test "one customer can't tell that another has a port call or a dispute" with scenarios {
  set_time_limit(5m)
  two_worlds.run(play, worlds => {
    (office, nils, own_id) = sample_dispute()

    // A server's very first upload takes a few milliseconds longer, so both worlds start with one.
    attach_text(office, own_id, "The statement of facts")
    (amir, atlas) = customer_with(office, "Atlas", "Amir")
    var id = "made-up"
    _ = worlds.secretly(owner: amir, outsiders: [copy nils, anonymous()], () => {
      id = office.send(Server.port_calls.add(atlas, Details { ..sample_details(), vessel: "Niki" }))
      attach_text(amir, id, "It rained.")
      amir.post_call(proposing(file_of(amir, id), :strike, ten_hours(:by_half)))
    })

    try_entering(nils, atlas, id)
  })
}

// The test can't make up a weekend, so the outsiders try the two routes that take one.
fn try_entering(customer: TestClient, customer_id: Str, call_id: Str) {
  for person in [customer, anonymous()] {
    _ = person.post_call(Server.port_calls.add(customer_id, niki_details()))
    _ = person.post_call(
      Server.port_calls.correct(call_id, Edit.of(sample_details(), niki_details()))
    )
  }
}

test "a customer can't tell what was on a port call that's now void, or why it is" with scenarios {
  set_time_limit(5m)
  two_worlds.run(play, worlds => {
    (office, nils, first_id) = sample_port_call()
    nordgrain = file_of(office, first_id).customer_id
    _ = worlds.secretly_either(
      owner: office,
      outsiders: [nils, anonymous()],
      () => enter_and_void(office, nordgrain, "wheat", 24_000),
      () => enter_and_void(office, nordgrain, "steel", 36_000),
    )

    // The test can't make up a final account, so Nils tries one that's right in the first world.
    void_id = copy office.send(Server.port_calls.list()).first_where(it => it.stage is :void)?.id
    var guess = file_of(office, first_id).final_account()
    guess.call_id = void_id else panic("the office's list has it")
    (guess.particulars.cargo, guess.particulars.port_name) = ("wheat", "Port wheat")
    _ = nils.post_call(Server.sign_off.sign(Seen.of(guess)))
    try_entering(nils, nordgrain, guess.call_id)
  })
}

fn enter_and_void(office: TestClient, customer_id: Str, word: Str, rate: DailyRate) -> Reply {
  details = Details { ..sample_details(), cargo: word, port_name: "Port {word}", rate }
  id = office.send(Server.port_calls.add(customer_id, details))
  propose_as(office, id, :rain, Proposal { ..ten_hours(:by_half), note: word })
  attach_text(office, id, "It rained on the {word}.")
  seen = Seen.of(file_of(office, id).particulars())
  office.post_call(Server.port_calls.void(id, seen, "It isn't their {word}."))
}

// List what a lower role may use after `except`, so that a route that's added later is refused too.
const only_for_admins = """
  /_calls/people/* except /_calls/people/list /_calls/people/withdraw /_calls/people/set_disabled
  """

// This is called for each of two users, on one server. If the test can't make an export work, it
// prints a line to add here, and a release waits for that.
fn set_up_users(name: Str) -> access_test.Customer {
  (signed_out, admin) = (joined("old-{name}"), signed_in("admin"))
  (user, customer_id) = customer_with(admin, "{name} Ltd", name)
  var details = Details { ..sample_details(), vessel: name }
  (details.start.which, details.end.which) = (:first, :second)
  (details.weekend, details.holidays) = (usual_weekend(), holiday_rows(["2027-02-03"]))
  details.has_clause = true
  adding = Server.port_calls.add(customer_id, details)
  expect signed_out.post("/_calls/sign_out", "").status() == 204
  ((clerk, _), (leaver, leaver_id)) =
    (invited("clerk-{name}", :staff), invited("left-{name}", :staff))
  negotiate(admin, user, admin.send(adding))
  sign_as(user, admin.send(adding))
  void_as(admin, admin.send(adding))
  access_test.Customer {
    people: [user],
    staff: [copy admin, copy clerk],  // They may see every user's data.
    staff_only: [
      "/_calls/people/*", "/_calls/customers/*", "/_calls/port_calls/add",
      "/_calls/port_calls/as_typed", "/_calls/port_calls/correct", "/_calls/port_calls/delete",
      "/_calls/port_calls/void",
    ],
    refused: [(signed_out, "/_calls/account/my_name"), (clerk, only_for_admins)],
    leavers: [(leaver, admin.new_call(Server.people.set_disabled(leaver_id, true)))],
  }
}

// The test can't make up an answer that fits an offer, or a time's `which`, so it's shown each
// kind.
fn negotiate(office: TestClient, customer: TestClient, id: Str) {
  attach_text(customer, id, "The log of {customer.name}")
  propose_as(customer, id, :rain, ten_hours(:not_at_all))
  customer.send(Server.periods.counter(as_seen(customer, id), ten_hours(:by_half)))
  customer.send(Server.periods.withdraw(as_seen(customer, id)))
  propose_as(office, id, :strike, ten_hours(:by_half))
  accept_as(customer, id, 2)
  for _ in 0..2 { propose_as(office, id, :strike, ten_hours(:by_half)) }

  customer.send(accepting_all(file_of(customer, id)))
  var proposal = ten_hours(:by_half)
  (proposal.from.which, proposal.to.which, proposal.is_marked) = (:first, :second, true)
  for cause in Cause.all { propose_as(customer, id, cause, proposal) }
}
