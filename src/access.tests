import server/access_test { Customer }
import server/scenarios { anonymous }
import server/two_worlds
import ./account { joined, signed_in }
import ./main { play }
import ./people { invited }
import ./sample { Project, project }
import ./drafts

// This fails if a user can see or change what's another's, or use what's only for a higher role. It
// finds each export by itself.
test "each route keeps users apart" with scenarios {
  set_time_limit(5m)
  access_test.run(play, set_up_users, [
    :shared("/_calls/account/join"),
    :shared("/_calls/reset/*"),
    :shared("/_calls/lessons/order"),
  ])
}

// The test above lets a `:shared` route send anything. This one plays a scene twice, changing only
// a secret, and fails if any route then sends an outsider something different.
test "only the committee can tell what someone's email address is" with scenarios {
  set_time_limit(5m)
  two_worlds.run(play, worlds => {
    (admin, (bo, _)) = (signed_in("admin"), invited("bo"))
    _ = worlds.secretly_either(
      owner: admin,
      outsiders: [bo, anonymous()],
      () => admin.post_call(Server.people.invite("Ann", "ann@example.com", :teacher)),
      () => admin.post_call(Server.people.invite("Ann", "amy@example.com", :teacher)),
    )
  })
}

test "nobody else can tell what's in a draft" with scenarios {
  set_time_limit(5m)
  two_worlds.run(play, worlds => {
    Project { kila, maria, ruth } = project()
    _ = worlds.secretly_either(
      owner: maria,
      outsiders: [kila, ruth, anonymous()],
      () => maria.post_call(Server.drafts.start(1, "Mama")),
      () => maria.post_call(Server.drafts.start(2, "Papa")),
    )
  })
}

// This is called for each of two authors, on one server.
fn set_up_users(name: Str) -> Customer {
  (user, signed_out, admin) = (invited(name, :author).0, joined("old-{name}"), signed_in("admin"))
  expect signed_out.post("/_calls/sign_out", "").status() == 204
  ((clerk, _), (leaver, leaver_id)) =
    (invited("clerk-{name}", :committee), invited("left-{name}", :committee))
  Customer {
    people: [user],
    staff: [copy admin, clerk],  // They may see every user's data.
    staff_only: ["/_calls/people/*", "/_calls/lessons/* except /_calls/lessons/order"],
    refused: [(signed_out, "/_calls/account/me")],
    leavers: [(leaver, admin.new_call(Server.people.set_disabled(leaver_id, true)))],
  }
}
