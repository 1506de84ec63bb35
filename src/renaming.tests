// Renaming a department or a site, as the lists, the profiles and the counts show it.
import calls { Seen }
import tasks
import server/scenarios { kill, start }
import ./desk
import ./disclosure
import ./helpers {
  add_department, agree, asked_by, enrolled, firm, invited, move_to, offered, opened_on, place_of,
  play_with, play_with_lists, profile_change, remove_department, rename_to, set_profile, signed_in,
  two_teams,
}
import ./organization { ChoiceList, ChoiceName, Listing }
import ./profile

with scenarios

// Every role has to be given the same lists.
fn departments() -> List<ChoiceName> {
  choices = signed_in("admin").send(Server.organization.choices())
  expect signed_in("pat").send(Server.desk.choices()) == choices
  expect signed_in("ann").send(Server.profile.mine()).choices == choices
  choices.departments
}

test "a renamed department keeps its people, and newcomers join them by its new name" {
  play_with(two_teams, () => {
    rename_to(:departments, "Sales", " Commercial ")
    if each(false, true) {
      kill()
      start([])
    }

    expect departments() == ["Commercial", "Finance"]
    expect place_of("ann") == "Commercial (6), Leeds (6)"
    (newcomer, _) = invited("new")
    for employee in [copy newcomer, signed_in("ann")] {
      expect set_profile(employee, "Sales", "Leeds", 2020) fails e
        and e.message == "Choose a department from the list."
    }

    set_profile(newcomer, "Commercial", "York", 2020)
    expect place_of("ann") == "Commercial (7), Leeds (6)"
    kill()
    start([])
    expect departments() == ["Commercial", "Finance"]
    expect place_of("ann") == "Commercial (7), Leeds (6)"
  })
}

test "an open request for the exact site offers its new name, and the desk is shown that" {
  play_with(two_teams, () => {
    inquiry = asked_by("ann")
    inquiry.request([:site])
    before = offered(inquiry.asker, :site)
    rename_to(:sites, "Leeds", "Leeds Central")
    expect agree(inquiry.asker, before) fails e and e.code == "changed_elsewhere"
    offer = offered(inquiry.asker, :site)
    expect (offer.detail.text(), offer.crowd) == ("Leeds Central", 6)
    agree(inquiry.asker, offer)
    expect inquiry.known() == ["Leeds Central"]
  })
}

test "a check has to use the new name" {
  play_with(two_teams, () => {
    rename_to(:sites, "York", "Selby")
    inquiry = asked_by("fay")
    expect inquiry.check(:site(["York"])) fails e and e.message == "“York” isn't listed."
    offer = inquiry.checked(:site(["Selby"]))
    expect (offer.detail, offer.crowd, offer.others) == (:site_in(["Selby"], true), 5, some(6))
    agree(inquiry.asker, offer)
    expect inquiry.known() == ["Site: Selby"]
  })
}

test "a rename that's refused, or has the same name, changes nothing" {
  play_with(two_teams, () => {
    admin = signed_in("admin")
    before = admin.send(Server.organization.listings(:departments))
    sales = opened_on(admin, :departments, "Sales")
    to_trade = Server.organization.rename(:departments, sales, "Trade")
    for name in ["   ", "\u{a0}", "a".repeat(61)] {
      var call = admin.new_call(to_trade)
      call.body = call.body.replace("Trade", name)
      expect call.send().status() == 400
    }

    expect rename_to(:departments, "Sales", "finance") fails e
      and e.message == "Finance is already listed."
    for unlisted in [Listing { name: "Legal", number: 0 }, Listing { ..sales, name: "sales" }] {
      expect admin.send(Server.organization.rename(:departments, unlisted, "Trade")) fails e
        and e.message.contains("renamed or removed")
    }

    for name in ["ann", "pat"] {
      expect signed_in(name).send(to_trade) fails e and e.kind is :forbidden
    }

    rename_to(:departments, "Sales", "Sales")
    rename_to(:departments, "Sales", " Sales ")
    expect admin.send(Server.organization.listings(:departments)) == before
    expect place_of("ann") == "Sales (6), Leeds (6)"
  })
}

test "a department can be renamed again, to other capitals, or back" {
  play_with(two_teams, () => {
    longest = ChoiceName.of("😀".repeat(60)) else panic("too long")
    names: List<ChoiceName> = ["Sales", "Commercial", "Trade", "Sales", "SALES", longest]
    for i in 1..names.size {
      rename_to(:departments, names[i - 1], names[i])
      expect place_of("ann") == "{names[i]} (6), Leeds (6)"
    }
  })
}

test "the old name can be listed afresh, with nobody in it" {
  play_with(two_teams, () => {
    rename_to(:departments, "Sales", "Commercial")
    add_department("Sales")
    _ = enrolled("new", "Sales", "York")
    expect place_of("new") == "Sales (1), York (6)"
    expect place_of("ann") == "Commercial (6), Leeds (6)"
    expect rename_to(:departments, "Commercial", "Sales") fails e
      and e.message == "Sales is already listed."

    rename_to(:departments, "Sales", "Retail")
    add_department("Sales")
    _ = enrolled("newer", "Sales", "York")
    expect ["new", "newer"].map(place_of) == ["Retail (1), York (7)", "Sales (1), York (7)"]
  })
}

test "a department and a site of the same name are renamed separately" {
  play_with(two_teams, () => {
    add_department("York")
    _ = enrolled("new", "York", "York")
    (list, place) = each(
      (ChoiceList.sites, "York (1), Selby (6)"),
      (ChoiceList.departments, "Selby (1), York (6)"),
    )
    rename_to(list, "York", "Selby")
    expect place_of("new") == place
  })
}

type Meanwhile = renamed | recapitalized | removed | renamed_back | listed_again | replaced

test "a rename is refused if the name has gone since its form was opened, even if it's back" {
  play_with_lists(() => {
    admin = signed_in("admin")
    (opened, meanwhile) = (opened_on(admin, :departments, "Sales"), each(Meanwhile.all))
    match meanwhile {
      :renamed | :renamed_back | :replaced => rename_to(:departments, "Sales", "Commercial")
      :recapitalized => rename_to(:departments, "Sales", "SALES")
      :removed | :listed_again => remove_department("Sales")
    }

    if meanwhile is :renamed_back { rename_to(:departments, "Commercial", "Sales") }
    if meanwhile is :listed_again | :replaced { add_department("Sales") }
    before = admin.send(Server.organization.listings(:departments))
    expect admin.send(Server.organization.rename(:departments, opened, "Trade")) fails e
      and e.message.contains("Sales has been renamed or removed")
    expect admin.send(Server.organization.listings(:departments)) == before
  })
}

test "a renamed department that's removed stays with its people, and comes back by its new name" {
  play_with(two_teams, () => {
    rename_to(:departments, "Sales", "Commercial")
    remove_department("Commercial")
    set_profile(signed_in("ann"), "Commercial", "York", 2020)
    expect enrolled("early", "Commercial") fails e and e.kind is :invalid
    add_department("Commercial")
    _ = enrolled("new", "Commercial")
    expect place_of("ann") == "Commercial (7), York (6)"
  })
}

test "taking the name of a removed department doesn't join the two" {
  play_with(two_teams, () => {
    remove_department("Finance")
    rename_to(:departments, "Sales", "Finance")
    expect ["ann", "fay"].map(place_of)
      == ["Finance (6), Leeds (6)", "Finance (former) (5), York (5)"]

    // Fay stays where she is, and Flo moves to the listed one.
    set_profile(signed_in("fay"), "Finance (former)", "York", 2021)
    set_profile(signed_in("flo"), "Finance", "York", 2020)
    expect enrolled("early", "Finance (former)") fails e and e.kind is :invalid
    remove_department("Finance")
    add_department("Finance")
    rename_to(:departments, "Finance", "Sales")
    expect ["ann", "fay"].map(place_of) == ["Sales (7), Leeds (6)", "Finance (4), York (5)"]

    add_department("Finance")
    _ = enrolled("new", "Finance")
    expect place_of("fay") == "Finance (5), York (5)"
  })
}

test "a removal, two renames and a fresh listing outlast a restart, and the mark can go again" {
  play_with(two_teams, () => {
    add_department("Legal")
    for name in ["lee", "liv"] { _ = enrolled(name, "Legal") }
    remove_department("Legal")
    rename_to(:departments, "Finance", "Legal")
    rename_to(:departments, "Sales", "Commercial")
    add_department("Sales")
    _ = enrolled("new", "Sales")
    kill()
    start([])
    expect ["ann", "fay", "lee", "new"].map(place_of) == [
      "Commercial (6), Leeds (9)",
      "Legal (5), York (5)",
      "Legal (former) (2), Leeds (9)",
      "Sales (1), Leeds (9)",
    ]

    rename_to(:departments, "Legal", "Finance")
    expect ["fay", "lee"].map(place_of) == ["Finance (5), York (5)", "Legal (2), Leeds (9)"]
  })
}

test "no name can be added or given that ends in the mark of a removed one" {
  play_with(firm, () => {
    remove_department("Legal")
    rename_to(:departments, "Finance", "Legal")
    admin = signed_in("admin")
    before = ChoiceList.all.map(list => admin.send(Server.organization.listings(list)))
    for call in [
      Server.organization.add(:departments, "Legal (former)"),
      Server.organization.add(:sites, "Hull (FORMER) "),
      Server.organization.add(:sites, "(Former)\u{a0}"),
      Server.organization.rename(
        :departments,
        opened_on(admin, :departments, "Sales"),
        "Legal (former)",
      ),
      Server.organization.rename(:sites, opened_on(admin, :sites, "York"), "York(Former) "),
    ] {
      expect admin.send(call) fails e and e.kind is :invalid and e.message.contains("“(former)”")
    }

    expect ChoiceList.all.map(list => admin.send(Server.organization.listings(list))) == before
    for name in ["Former Staff Liaison", "Legal (former) staff"] { add_department(name) }
    expect place_of("lee") == "Legal (former) (2), York (5)"
    move_to(signed_in("lee"), "Leeds")
    expect place_of("lee") == "Legal (former) (2), Leeds (10)"
  })
}

// ## At the same time

test "of two renames that clash and are sent at once, one is saved" {
  play_with_lists(() => {
    admin = signed_in("admin")
    rival: (Str, ChoiceName) = each(("Sales", "Commercial"), ("Finance", "TRADE"))
    renames = [
      Server.organization.rename(:departments, opened_on(admin, :departments, "Sales"), "Trade"),
      Server.organization.rename(:departments, opened_on(admin, :departments, rival.0), rival.1),
    ]

    simulate(only: [], () => {
      statuses = tasks.map_index(2, i => admin.post_call(renames[i]).status())
      expect statuses.sorted() == [200, 400]
      names = admin.send(Server.organization.choices()).departments.join(", ")
      if_rival = if rival.0 == "Sales" { "Commercial, Finance" } else { "Sales, TRADE" }
      expect names == if statuses[0] == 200 { "Finance, Trade" } else { if_rival }
    })
  })
}

test "enrolling or sharing just as a department is renamed goes with it, or is refused" {
  play_with(two_teams, () => {
    (admin, inquiry, (newcomer, _)) = (signed_in("admin"), asked_by("ann"), invited("new"))
    inquiry.request([:department])
    enrolling = profile_change(newcomer, "Sales", "Leeds", 2020, month: 1)
    sharing = Server.disclosure.share(1, Seen.of(offered(inquiry.asker, :department)))
    renaming =
      Server.organization.rename(:departments, opened_on(admin, :departments, "Sales"), "Trade")
    simulate(only: [], () => {
      statuses = tasks.map_index(3, i => match i {
        0 => newcomer.post_call(enrolling).status()
        1 => inquiry.asker.post_call(sharing).status()
        else => admin.post_call(renaming).status()
      })

      expect (statuses[0], inquiry.asker.send(Server.profile.crowds())[0].size) is (200, 7)
        | (400, 6)
      expect (statuses[1], inquiry.known().join("")) is (200, "Trade") | (400, "")
      expect statuses[2] == 200
    })
  })
}

test "a rename is saved once and whole, even if the server crashes or its disk fails" {
  play_with_lists(() => {
    (admin, _) = (signed_in("admin"), enrolled("ann"))
    same_call = admin.with_header("idempotency-key", "first-rename")
    call =
      Server.organization.rename(:departments, opened_on(admin, :departments, "Sales"), "Trade")
    _ = simulate(() => same_call.post_call(call))
    same_call.send(call)
    _ = enrolled("bo", "Trade")
    expect place_of("ann") == "Trade (2), Leeds (2)"
  })
}
