import server/access_test { Customer }
import server/scenarios { anonymous }
import server/two_worlds
import ./account { signed_in }
import ./checklists
import ./main { play }
import ./people { invited }
import ./workshop { add_smoke, mechanic }

// This fails if a user can see or change what's another's, or use what's only for staff. It finds
// each export by itself. The whole workshop shares one book, so its routes are listed as shared.
test "each route keeps users apart" with scenarios {
  set_time_limit(5m)
  access_test.run(play, set_up_users, [
    :shared("/_calls/account/join"),
    :shared("/_calls/reset/*"),
    :shared("/_calls/symptoms/*"),
    :shared("/_calls/causes/*"),
    :shared("/_calls/repairs/*"),
    :shared("/_calls/open_jobs/*"),
    :shared("/_calls/job_work/*"),
    :shared("/_calls/similar_jobs/*"),
    :shared("/_calls/retiring/symptoms"),
    :shared("/_calls/retiring/causes"),
    :shared("/_calls/repair_log/*"),
    :shared_input("/_calls/checklists/set_ruled_out", "cause_id"),
    :shared_input("/_calls/checklists/*", "symptom_id"),
  ])
}

// The test above lets a `:shared` route send anything. This one plays a scene twice, changing only
// a secret, and fails if any route then sends an outsider something different.
test "only a foreman can tell what a mechanic's email address is" with scenarios {
  set_time_limit(5m)
  two_worlds.run(play, worlds => {
    (admin, (bo, _)) = (signed_in("admin"), invited("bo"))
    _ = worlds.secretly_either(
      owner: admin,
      outsiders: [bo, anonymous()],
      () => admin.post_call(Server.people.invite("Ann", "ann@example.com", :mechanic)),
      () => admin.post_call(Server.people.invite("Ann", "amy@example.com", :mechanic)),
    )
  })
}

test "nobody else can tell what a mechanic has ruled out" with scenarios {
  set_time_limit(5m)
  two_worlds.run(play, worlds => {
    (ann, bo) = (mechanic("ann"), mechanic("bo"))
    smoke = add_smoke(bo)
    _ = worlds.secretly(
      owner: ann,
      outsiders: [bo, signed_in("admin")],
      () => ann.post_call(Server.checklists.set_ruled_out(smoke.hose, true)),
    )
  })
}

// List what a lower role may use after `except`, so that a route that's added later is refused too.
const only_for_admins = """
  /_calls/people/* except /_calls/people/list /_calls/people/invite /_calls/people/withdraw
  /_calls/people/set_disabled
  """

// A `:shared` route is shared with the workshop, and not with whoever finds its address.
const only_when_signed_in = """
  /_calls/* except /_calls/account/join /_calls/account/sign_in /_calls/reset/*
  """

// This is called for each of two users, on one server. If the test can't make an export work, it
// prints a line to add here, and a release waits for that.
fn set_up_users(name: Str) -> Customer {
  (user, signed_out, admin) = (mechanic(name), mechanic("old-{name}"), signed_in("admin"))
  expect signed_out.post("/_calls/sign_out", "").status() == 204
  ((clerk, _), (leaver, leaver_id)) =
    (invited("clerk-{name}", :foreman), invited("left-{name}", :foreman))
  Customer {
    people: [user],
    staff: [copy admin, copy clerk],  // They may see every user's data.
    staff_only: [
      "/_calls/people/*", "/_calls/desk/*", "/_calls/examples/*", "/_calls/lookalikes/*",
      "/_calls/retiring/set_symptom", "/_calls/retiring/set_cause", "/_calls/merges/*",
      "/_calls/rulings/*",
    ],
    refused: [
      (signed_out, "/_calls/account/me"),
      (anonymous(), only_when_signed_in),
      (clerk, only_for_admins),
    ],
    leavers: [(leaver, admin.new_call(Server.people.set_disabled(leaver_id, true)))],
  }
}
