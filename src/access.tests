import server/access_test
import server/scenarios { TestClient, anonymous }
import server/two_worlds
import ../share/period { Cause }
import ./account { joined, signed_in }
import ./customers { customer_with }
import ./documents { attach_text }
import ./main { play }
import ./people { invited }
import ./periods { accept_as, as_seen, sample_dispute, ten_hours }
import ./port_calls { Details, sample_details }
import ./sign_off { sign_as }

// This fails if a user can see or change what's another's, or use what's only for staff. It finds
// each export by itself.
test "each route keeps users apart" with scenarios {
  set_time_limit(5m)
  access_test.run(play, set_up_users, [
    :shared("/_calls/account/join"),
    :shared("/_calls/reset/*"),
  ])
}

// The test above lets a `:shared` route send anything. This one plays a scene twice, changing only
// a secret, and fails if any route then sends an outsider something different.
test "only staff can tell what a member's email address is" with scenarios {
  set_time_limit(5m)
  two_worlds.run(play, worlds => {
    (admin, (bo, _)) = (signed_in("admin"), invited("bo"))
    _ = worlds.secretly_either(
      owner: admin,
      outsiders: [bo, anonymous()],
      () => admin.post_call(Server.people.invite("Ann", "ann@example.com", :member)),
      () => admin.post_call(Server.people.invite("Ann", "amy@example.com", :member)),
    )
  })
}

// This can't make up a file to attach, so documents.tests compares those refusals.
test "one customer can't tell that another has a port call or a dispute" with scenarios {
  set_time_limit(5m)
  two_worlds.run(play, worlds => {
    (office, nils, _) = sample_dispute()
    (amir, atlas) = customer_with(office, "Atlas", "Amir")
    _ = worlds.secretly(owner: amir, outsiders: [nils, anonymous()], () => {
      id = office.send(Server.port_calls.add(atlas, Details { ..sample_details(), vessel: "Niki" }))
      attach_text(amir, id, "It rained.")
      amir.post_call(Server.periods.propose(id, :strike, ten_hours(:by_half)))
    })
  })
}

// List what a lower role may use after `except`, so that a route that's added later is refused too.
const only_for_admins = """
  /_calls/people/* except /_calls/people/list /_calls/people/withdraw /_calls/people/set_disabled
  """

// This is called for each of two users, on one server. If the test can't make an export work, it
// prints a line to add here, and a release waits for that.
fn set_up_users(name: Str) -> access_test.Customer {
  (signed_out, admin) = (joined("old-{name}"), signed_in("admin"))
  (user, customer_id) = customer_with(admin, "{name} Ltd", name)
  var details = Details { ..sample_details(), vessel: name }
  (details.start.which, details.end.which) = (:first, :second)
  adding = Server.port_calls.add(customer_id, details)
  expect signed_out.post("/_calls/sign_out", "").status() == 204
  ((clerk, _), (leaver, leaver_id)) =
    (invited("clerk-{name}", :staff), invited("left-{name}", :staff))
  negotiate(admin, user, admin.send(adding))
  sign_as(user, admin.send(adding))
  access_test.Customer {
    people: [user],
    staff: [copy admin, copy clerk],  // They may see every user's data.
    staff_only: [
      "/_calls/people/*", "/_calls/customers/*", "/_calls/port_calls/add",
      "/_calls/port_calls/as_typed", "/_calls/port_calls/correct", "/_calls/port_calls/delete",
      "/_calls/port_calls/void",
    ],
    refused: [(signed_out, "/_calls/account/my_name"), (clerk, only_for_admins)],
    leavers: [(leaver, admin.new_call(Server.people.set_disabled(leaver_id, true)))],
  }
}

// The test can't make up an answer that fits an offer, or a time's `which`, so it's shown each
// kind.
fn negotiate(office: TestClient, customer: TestClient, id: Str) {
  attach_text(customer, id, "The log of {customer.name}")
  customer.send(Server.periods.propose(id, :rain, ten_hours(:not_at_all)))
  customer.send(Server.periods.counter(as_seen(customer, id), ten_hours(:by_half)))
  customer.send(Server.periods.withdraw(as_seen(customer, id)))
  office.send(Server.periods.propose(id, :strike, ten_hours(:by_half)))
  accept_as(customer, id, 2)
  var proposal = ten_hours(:by_half)
  (proposal.from.which, proposal.to.which) = (:first, :second)
  for cause in Cause.all { customer.send(Server.periods.propose(id, cause, proposal)) }
}
