import tasks
import test_tabs { css }
import server/scenarios { TestClient, checkpoint }
import ./account { Me }
import ./helpers {
  accept, account_id, depart, invited, mailed_code, play_with, send_invitation, signed_in,
  two_teams,
}
import ./main { play }
import ./people
import ./profile
import ./roles { Role }

test "an admin invites someone as an administrator, demotes them, and disables them"
    with scenarios, test_tabs {
  play(() => {
    (office, since) = (signed_in("admin").open_tab("/"), checkpoint())
    office.click("Invite to the office")
    office.type("Their name", "ann")
    office.type("Their email", "ann@example.com")
    office.type("Their role", "Administrator")
    office.click("Invite")
    expect accept(mailed_code("ann", since))

    ann = signed_in("ann")
    expect ann.send(Server.people.list()).size == 2 and office.count(css(".alert")) == 2
    for step in ["Manage ann@example.com", "Make adviser", "Change role"] { office.click(step) }
    expect ann.send(Server.people.list()) fails e and e.kind is :forbidden
    expect office.texts(css(".alert"))
      == ["Nobody can enroll until you list the departments and sites."]
    for step in ["Manage ann@example.com", "Disable account", "Disable"] { office.click(step) }
    expect ann.send(Server.people.list()) fails e and e.kind is :signed_out
    expect office.texts(css(".status")) == ["Active", "Disabled"]
  })
}

test "an admin pastes in many addresses, and each newcomer is invited once"
    with scenarios, test_tabs {
  play(() => {
    _ = invited("pat", :adviser)
    office = signed_in("admin").open_tab("/people")
    office.click("Invite employees")
    office.type(
      "Email addresses",
      "maria.lopez@example.com, Pat@example.com, bo@example.com, BO@example.com",
    )
    office.click("Invite")
    expect office.is_visible("Sent 2 invitations.")
    for step in ["Manage bo@example.com", "Withdraw invitation"] { office.click(step) }
    expect office.texts(css("tbody tr > *")).filter(cell => cell != "") == [
      "Admin", "admin@example.com", "Administrator", "Active",
      "Maria Lopez", "maria.lopez@example.com", "Employee", "Invited",
      "pat", "pat@example.com", "Adviser", "Active",
    ]
  })
}

test "an admin invites an adviser again, and enables someone's account" with scenarios, test_tabs {
  play_with(two_teams, () => {
    (admin, first) = (signed_in("admin"), checkpoint())
    admin.send(Server.people.invite("Raj Rao", "raj@example.com", :adviser))
    first_code = mailed_code("raj", first)
    depart("fay", :disabled)

    (tab, second) = (admin.open_tab("/people"), checkpoint())
    for step in ["Manage raj@example.com", "Invite again"] { tab.click(step) }
    expect tab.is_visible("A new link is on its way.")
    second_code = mailed_code("raj", second)
    expect not accept(first_code) and accept(second_code)
    expect signed_in("raj").send(Server.account.me()) == Me { name: "Raj Rao", role: :adviser }

    for step in ["Manage fay@example.com", "Enable account"] { tab.click(step) }
    expect signed_in("fay").send(Server.profile.mine()).answers is none
  })
}

test "if one address is wrong, nobody is invited" with scenarios {
  play(() => {
    admin = signed_in("admin")
    expect admin.send(Server.people.invite_employees(["bo@example.com", "cy"])) fails e
      and e.message.contains("“cy” isn't an email address")
    expect admin.send(Server.people.list()).size == 1
  })
}

test "only an administrator can see or change the accounts" with scenarios {
  play(() => {
    ((ann, _), (_, bo_id)) = (invited("ann", each(Role.employee, Role.adviser)), invited("bo"))
    expect ann.send(Server.people.list()) fails e and e.kind is :forbidden
    for call in [
      Server.people.invite("cy", "cy@example.com", :employee),
      Server.people.set_disabled(bo_id, true),
      Server.people.set_role(bo_id, :adviser),
      Server.people.withdraw(bo_id),
    ] {
      expect ann.send(call) fails e and e.kind is :forbidden
    }
  })
}

test "an admin can disable another, even the first, but not themselves" with scenarios {
  play(() => {
    ((ann, ann_id), first) = (invited("ann", :admin), signed_in("admin"))
    ann.send(Server.people.set_disabled(account_id(ann, "admin"), true))
    expect first.send(Server.people.list()) fails e and e.kind is :signed_out
    expect ann.send(Server.people.set_disabled(ann_id, true)) fails e and e.kind is :forbidden
  })
}

// ## An administrator who loses that post

// Returns the codes of spare@, eve@, max@ and pat@.
fn invite_four(al: TestClient, bo: TestClient) -> List<Text> {
  codes: List<Text> = [
    send_invitation(bo, "spare", :admin),
    send_invitation(bo, "eve", :employee),
    send_invitation(bo, "max", :employee),
    send_invitation(al, "pat", :adviser),
  ]

  bo.send(Server.people.set_role(account_id(bo, "max"), :adviser))
  codes
}

test "an administrator's dismissal withdraws every invitation to the office" with scenarios {
  play(() => {
    (al, (bo, bo_id)) = (signed_in("admin"), invited("bo", :admin))
    codes = invite_four(al, bo)
    al.send(
      each(
        Server.people.set_disabled(bo_id, true),
        Server.people.set_role(bo_id, :adviser),
        Server.people.set_role(bo_id, :employee),
      )
    )

    expect codes.map(code => accept(code)) == [false, true, false, false]
    al.send(Server.people.set_disabled(bo_id, false))
    expect al.send(Server.people.list()).map(it => it.name) == ["Admin", "bo", "eve"]

    new_code = send_invitation(al, "pat", :adviser)
    expect not codes.any(code => accept(code)) and accept(new_code)
  })
}

test "the confirmation says so just when invitations will be withdrawn" with scenarios, test_tabs {
  play(() => {
    (al, (bo, _), _) = (signed_in("admin"), invited("bo", :admin), invited("raj", :adviser))
    _ = invite_four(al, bo)
    (name, choice, button) = each(
      ("bo", "Disable account", "Disable"),
      ("bo", "Make adviser", "Change role"),
      ("bo", "Make employee", "Change role"),
      ("raj", "Disable account", "Disable"),
      ("spare", "Make adviser", "Change role"),
    )

    tab = al.open_tab("/people")
    for step in ["Manage {name}@example.com", choice] { tab.click(step) }
    expect tab.has_text(css("dialog"), "This also withdraws every unaccepted") == (name == "bo")
    expect tab.has_text(css("dialog"), "Only if their account has just") == (name == "spare")
    tab.click(button)
    expect tab.texts(css("tbody tr > :first-child")).join(" ")
      == if name == "bo" { "Admin bo eve raj" } else { "Admin bo eve max pat raj spare" }
  })
}

test "no other change withdraws an invitation, and nor does one that's refused" with scenarios {
  play(() => {
    (al, (bo, _)) = (signed_in("admin"), invited("bo", :admin))
    codes = invite_four(al, bo)
    al.send(Server.people.set_disabled(invited("ann").1, true))
    al.send(Server.people.set_disabled(invited("raj", :adviser).1, true))
    expect al.send(Server.people.set_disabled(account_id(al, "admin"), true)) fails e
      and e.kind is :forbidden
    al.send(Server.people.set_role(account_id(al, "spare"), :adviser))
    expect codes.all(code => accept(code))
  })
}

test "an invitation that's made just as its sender is dismissed doesn't stay behind"
    with scenarios {
  play(() => {
    (al, (bo, bo_id)) = (signed_in("admin"), invited("bo", :admin))
    dismissal =
      each(Server.people.set_disabled(bo_id, true), Server.people.set_role(bo_id, :adviser))
    simulate(only: [], () => {
      (inviting, _) = tasks.all(
        () => bo.post_call(Server.people.invite("spare", "spare@example.com", :admin)),
        () => al.send(dismissal),
      )
      expect inviting.status() < 500
    })

    expect al.send(Server.people.list()).map(it => it.name) == ["Admin", "bo"]
  })
}

test "a link that's used during a dismissal either comes first or fails" with scenarios {
  play(() => {
    (al, (bo, bo_id)) = (signed_in("admin"), invited("bo", :admin))
    code = send_invitation(bo, "spare", :admin)
    simulate(only: [], () => {
      (is_accepted, listed) = tasks.all(
        () => accept(code),
        () => {
          al.send(Server.people.set_disabled(bo_id, true))
          al.send(Server.people.list())
        },
      )

      spare = listed.first_where(it => it.name == "spare")
      expect spare?.standing == if is_accepted { some(Standing.active) } else { none }
    })
  })
}
