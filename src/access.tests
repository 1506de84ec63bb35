import server/access_test { Customer }
import server/scenarios { anonymous }
import server/two_worlds
import ./account { signed_in }
import ./main { play }
import ./people { invited }
import ./profile { enrolled, play_with_lists }

// This finds each export by itself, and fails if an employee can see or change what's another's, or
// if anyone can use what's meant for another role.
test "each route keeps users apart" with scenarios {
  set_time_limit(5m)
  access_test.run(play_with_lists, set_up_users, [
    :shared("/_calls/reset/*"),

    // These count the caller's colleagues.
    :shared_reply("/_calls/profile/mine"),
  ])
}

test "only an administrator can tell what someone's email address is" with scenarios {
  set_time_limit(5m)
  two_worlds.run(play, worlds => {
    (admin, (bo, _)) = (signed_in("admin"), invited("bo"))
    _ = worlds.secretly_either(
      owner: admin,
      outsiders: [bo, anonymous()],
      () => admin.post_call(Server.people.invite("Ann", "ann@example.com", :employee)),
      () => admin.post_call(Server.people.invite("Ann", "amy@example.com", :employee)),
    )
  })
}

const only_for_admins = "/_calls/people/* /_calls/organization/*"

// This is called for each of two users, on one server. If the test can't make an export work, it
// prints a line to add here, and a release waits for that.
fn set_up_users(name: Str) -> Customer {
  (user, signed_out, admin) = (enrolled(name), invited("old-{name}").0, signed_in("admin"))
  expect signed_out.post("/_calls/sign_out", "").status() == 204
  ((adviser, _), (leaver, leaver_id)) =
    (invited("adviser-{name}", :adviser), invited("left-{name}", :admin))
  Customer {
    people: [user],
    staff: [copy admin, copy adviser],  // They may see every user's data.
    staff_only: [only_for_admins],
    refused: [(signed_out, "/_calls/account/me"), (adviser, only_for_admins)],
    leavers: [(leaver, admin.new_call(Server.people.set_disabled(leaver_id, true)))],
  }
}
