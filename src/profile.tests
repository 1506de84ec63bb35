import tasks
import test_tabs { css }
import server/scenarios { TestClient, wait }
import ./helpers {
  Departure, depart, enrolled, invited, play_with_lists, profile_change, set_profile, signed_in,
}
import ./main { play }
import ./people
import ./roles { Role }

with scenarios

fn crowd_sizes(employee: TestClient) -> List<Int> {
  employee.send(Server.profile.crowds()).map(it => it.size)
}

test "a profile has to have a listed department and site, and a start that has come" {
  play_with_lists(() => {
    (ann, _) = invited("ann")
    expect set_profile(ann, "Leeds", "Leeds", 2020) fails e
      and e.message == "Choose a department from the list."
    expect set_profile(ann, "Sales", "leeds", 2020) fails e
      and e.message == "Choose a site from the list."
    expect set_profile(ann, "Sales", "Leeds", 2027) fails e
      and e.message == "That month hasn't come yet."
    expect ann.send(Server.profile.mine()).enrolled == 0
  })
}

test "a removed department stays with those who chose it, and nobody else can choose it" {
  play_with_lists(() => {
    ann = enrolled("ann", "Sales")
    signed_in("admin").send(Server.organization.remove(:departments, "Sales"))
    set_profile(ann, "Sales", "York", 2023)
    expect enrolled("bo", "Sales") fails e and e.kind is :invalid
  })
}

test "a department that's listed again with another spelling is a separate crowd" {
  play_with_lists(() => {
    (ann, admin, spelling) = (enrolled("ann", "Sales"), signed_in("admin"), each("Sales", "SALES"))
    admin.send(Server.organization.remove(:departments, "Sales"))
    admin.send(Server.organization.add(:departments, spelling))
    _ = enrolled("bo", spelling)
    expect crowd_sizes(ann)[0] == if spelling == "Sales" { 2 } else { 1 }
  })
}

test "length of service moves on by itself" {
  play_with_lists(() => {
    (ann, _) = (enrolled("ann", year: 2024), enrolled("bo", year: 2023))
    expect crowd_sizes(ann) == [2, 2, 1, 2, 1, 1, 1]
    wait(24h * 31)
    expect crowd_sizes(signed_in("ann")) == [2, 2, 2, 2, 2, 2, 2]
  })
}

test "someone stops counting once they erase their profile, leave, or join the personnel office" {
  play_with_lists(() => {
    (admin, ann, (bo, bo_id)) = (signed_in("admin"), enrolled("ann"), invited("bo"))
    set_profile(bo, "Sales", "Leeds", 2023)
    admin.send(Server.people.set_role(bo_id, :employee))
    admin.send(Server.people.set_disabled(bo_id, false))
    expect crowd_sizes(ann)[0] == 2

    depart("bo", each(Departure.all))
    expect crowd_sizes(ann)[0] == 1
  })
}

test "an invitation can't be used to promote or remove someone who has enrolled" {
  play_with_lists(() => {
    (admin, (ann, ann_id)) = (signed_in("admin"), invited("ann"))
    set_profile(ann, "Sales", "Leeds", 2023)
    expect admin.send(Server.people.invite("ann", "ann@example.com", :adviser)) fails e
      and e.code == "taken"
    expect admin.send(Server.people.withdraw(ann_id)) fails e and e.code == "in_use"
    expect crowd_sizes(ann)[0] == 1
  })
}

test "a profile that's saved just as its owner leaves doesn't stay behind" {
  play_with_lists(() => {
    (admin, ann, (bo, bo_id)) = (signed_in("admin"), enrolled("ann"), invited("bo"))
    enrolling = profile_change(bo, "Sales", "Leeds", 2023)
    departure =
      each(Server.people.set_disabled(bo_id, true), Server.people.set_role(bo_id, :adviser))
    simulate(only: [], () => {
      (saving, _) = tasks.all(() => bo.post_call(enrolling), () => admin.send(departure))
      expect saving.status() < 500
    })

    expect crowd_sizes(ann)[0] == 1
  })
}

test "the personnel office can't enroll" {
  play_with_lists(() => {
    (ann, _) = invited("ann", each(Role.adviser, Role.admin))
    answers = Answers { department: "Sales", site: "Leeds", start_month: 4, start_year: 2020 }
    expect ann.send(Server.profile.save(Edit.of(none, some(answers)))) fails e
      and e.kind is :forbidden
  })
}

// ## Through the page

test "an employee enrolls, sees each of their crowds, and erases their profile" with test_tabs {
  play_with_lists(() => {
    _ = (enrolled("bo"), enrolled("cy", year: 2010), enrolled("di", site: "York"))
    _ = (enrolled("ed", site: "York"), enrolled("flo", site: "York", year: 2010))
    _ = enrolled("gus", "Finance", "York")
    tab = invited("ann").0.open_tab("/profile")
    expect tab.texts(css(".caption")) == ["Everyone enrolled 6 people"]
    tab.type("Department", "Sales")
    tab.type("Site", "Leeds")
    tab.type("Month you started", "March")
    tab.type("Year", "24")
    tab.click("Enroll")
    expect tab.is_visible("Enter a year, such as 2019.")
    tab.type("Year", "2024")
    tab.click("Enroll")
    expect tab.texts(css(".caption")) == [
      "Everyone enrolled 7 people",
      "Sales 6 people",
      "Leeds 3 people",
      "3–5 years 5 people",
      "Sales + Leeds 3 people",
      "Sales + 3–5 years 4 people",
      "Leeds + 3–5 years 2 people",
      "Sales + Leeds + 3–5 years 2 people",
    ]
    expect tab.count(css(".too-small")) == 5
    expect tab.count(css(".person")) == 32 and tab.count(css(".vacancy")) == 11

    tab.click("Erase my profile")
    tab.click("Erase")
    expect tab.texts(css(".caption")) == ["Everyone enrolled 6 people"]
    expect tab.value("Department") == "" and tab.is_visible("Enroll")
  })
}

test "an employee is told if there's nothing to choose from yet" with test_tabs {
  play(() => {
    tab = invited("ann").0.open_tab("/profile")
    expect tab.has_text(css("main"), "You can enroll once an administrator has listed")
  })
}

test "a large crowd is drawn in part, and a removed site is marked" with test_tabs {
  set_time_limit(2m)
  play_with_lists(() => {
    for i in 0..25 { _ = enrolled("colleague{i}") }
    ann = enrolled("ann", site: "York")
    signed_in("admin").send(Server.organization.remove(:sites, "York"))
    tab = ann.open_tab("/profile")
    expect tab.value("Site") == "York" and tab.texts(css("option")).has("York (no longer listed)")

    tab.click("Ask a question")
    expect tab.count(css(".person")) == 24 and tab.texts(css(".more")) == ["+2"]
    expect tab.count(css(".alert")) == 0
  })
}
