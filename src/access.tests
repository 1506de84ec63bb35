import calls { Seen }
import server/access_test { Customer }
import server/request_search
import server/scenarios { TestClient, anonymous }
import server/two_worlds
import ../share/details { DetailKind }
import ./asking
import ./desk
import ./disclosure
import ./helpers {
  Cast, Team, account_id, adviser, agree, ann_asks_among_eight, ask_about, enrolled, id_of, inquire,
  invited, offered, play_with, play_with_lists, rename_to, set_profile, signed_in, try_to_answer,
  try_to_rename,
}
import ./organization { ChoiceName }
import ./people
import ./roles { Role }

// This finds each export by itself, and fails if an employee can see or change what's another's, or
// if anyone can use what's meant for another role.
test "each route keeps users apart" with scenarios {
  set_time_limit(5m)
  access_test.run(scene => play_with(four_in_sales, scene), set_up_users, [
    :shared("/_calls/reset/*"),

    // These count the caller's colleagues.
    :shared_reply("/_calls/profile/mine /_calls/profile/crowds"),
  ])
}

test "no request breaks a rule or makes the server fail" (seed: request_search.Seed)
    with scenarios {
  set_time_limit(5m)
  request_search.run(scene => play_with(four_in_sales, scene), seed, set_up_with_twin)
}

test "someone who joins the office can't reach their questions until they leave it" with scenarios {
  play_with_lists(() => {
    (inquiry, admin, (ivy, ivy_id)) = (ann_asks_among_eight(), signed_in("admin"), invited("ivy"))
    set_profile(ivy, "Sales", "Leeds", 2023)
    (number, id) = (ask_about(ivy, "Pension"), id_of(inquiry.adviser, "Pension"))
    inquiry.adviser.send(Server.desk.request_detail(id, :site, "It varies."))
    site = offered(ivy, :site)

    admin.send(Server.people.set_role(ivy_id, each(Role.adviser, Role.admin)))
    expect ivy.send(Server.asking.mine()) fails e and e.kind is :forbidden
    expect ask_about(ivy, "Bonus") fails e and e.kind is :forbidden
    for call in [
      Server.asking.write(number, "Hello"),
      Server.asking.set_closed(number, Seen.of(2), true),
      Server.disclosure.share(number, Seen.of(site)),
      Server.disclosure.decline(number, :site),
    ] {
      expect ivy.send(call) fails e and e.message.contains("only for employees")
    }

    admin.send(Server.people.set_role(ivy_id, :employee))
    expect ivy.send(Server.asking.mine()).map(question => question.subject) == ["Pension"]
  })
}

test "only an administrator can tell what someone's email address is" with scenarios {
  set_time_limit(5m)
  two_worlds.run(
    scene => play_with(four_in_sales, scene),
    worlds => {
      (admin, bo, raj) = (signed_in("admin"), signed_in("bo"), signed_in("raj"))
      _ = enrolled("flo")
      _ = worlds.secretly_either(
        owner: admin,
        outsiders: [copy bo, anonymous()],
        () => admin.post_call(Server.people.invite("Ann", "ann@example.com", :employee)),
        () => admin.post_call(Server.people.invite("Ann", "amy@example.com", :employee)),
      )
      set_profile(bo, "Sales", "Leeds", 2023)
      hold_conversation("Overtime", bo, raj)
      try_to_answer(anonymous(), 401)
      for outsider in [copy bo, anonymous()] { try_to_rename(outsider) }
    },
  )
}

// Whoever joins them in Sales at Leeds makes five, and can share that.
const four_in_sales = Cast { teams: [Team { names: "bo cy di ed" }], advisers: ["raj"] }

const only_for_admins = "/_calls/people/* /_calls/organization/*"
const only_for_advisers = "/_calls/desk/* /_calls/queue/*"
const for_everyone = "/_calls/account/* /_calls/reset/* /_calls/session /_calls/sign_out"

// This is called for each of two employees, on one server.
fn set_up_users(name: Str) -> Customer {
  (admin, pat) = (signed_in("admin"), adviser("adviser-{name}"))
  ((signed_out, _), (leaver, leaver_id)) = (invited("old-{name}"), invited("left-{name}", :adviser))
  expect signed_out.post("/_calls/sign_out", "").status() == 204
  manage_invitations(name, admin)
  rename_a_site(name, admin)
  (employee, raj) = (enrolled(name), signed_in("raj"))
  hold_conversation(name, employee, raj)
  Customer {
    people: [employee],
    staff: [copy admin, copy pat, raj],
    staff_only: [only_for_admins, only_for_advisers],
    refused: [
      (signed_out, "/_calls/account/me"),
      (pat, "/_calls/* except {for_everyone} {only_for_advisers}"),
      (copy admin, "/_calls/* except {for_everyone} {only_for_admins}"),
    ],
    leavers: [(leaver, admin.new_call(Server.people.set_disabled(leaver_id, true)))],
  }
}

fn manage_invitations(name: Str, admin: TestClient) {
  _ = admin.send(Server.people.invite_employees([
    "new-{name}@example.com",
    "gone-{name}@example.com",
  ]))
  admin.send(Server.people.set_role(account_id(admin, "new-{name}"), :adviser))
  admin.send(Server.people.withdraw(account_id(admin, "gone-{name}")))
}

fn rename_a_site(name: Str, admin: TestClient) {
  listed = ChoiceName.of("Old {name}") else panic("too long")
  renamed = ChoiceName.of("New {name}") else panic("too long")
  admin.send(Server.organization.add(:sites, listed))
  rename_to(:sites, listed, renamed)
}

// Makes the calls that the test can't work out by itself.
fn hold_conversation(name: Str, employee: TestClient, raj: TestClient) {
  (number, id) = (ask_about(employee, name), id_of(raj, name))
  raj.send(Server.desk.request_detail(id, :department, "For {name}"))
  employee.send(Server.disclosure.decline(number, :department))
  raj.send(Server.desk.request_check(id, :site(["Leeds", "York"]), "For {name}"))
  employee.send(Server.disclosure.decline(number, :site))
  raj.send(Server.desk.request_detail(id, :site, "For {name}"))
  agree(employee, offered(employee, :site))
  employee.send(Server.asking.set_closed(number, Seen.of(7), true))
  raj.send(Server.desk.set_closed(id, Seen.of(8), false))
  raj.send(Server.desk.request_check(id, :department(["Sales", "Finance"]), "For {name}"))
  agree(employee, offered(employee, :department))
  raj.send(Server.desk.request_check(id, :service(:years(2)), "For {name}"))
  employee.send(Server.disclosure.decline(number, :service))
}

// Sharing and declining only work once. So this adds an employee with the same profile and open
// requests, for whom the search's replays of those calls will work.
fn set_up_with_twin(name: Str) -> Customer {
  twin = enrolled("twin-{name}")
  inquire(twin, signed_in("raj"), name).request(DetailKind.all)
  var customer = set_up_users(name)
  customer.people.push(twin)
  customer
}
