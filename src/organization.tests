import test_tabs { css }
import server/scenarios { anonymous }
import ./helpers { invited, signed_in }
import ./main { play }
import ./roles { Role }

with scenarios

test "a new server has no departments or sites, and a visitor can't ask for them" {
  play(() => {
    expect signed_in("admin").send(Server.organization.choices())
      == Choices { departments: [], sites: [] }
    expect anonymous().send(Server.organization.choices()) fails e and e.kind is :signed_out
  })
}

test "an administrator adds and removes departments and sites" with test_tabs {
  play(() => {
    tab = signed_in("admin").open_tab("/organization")
    for name in ["Sales", " finance ", "Legal"] {
      tab.type("New department", name)
      tab.click("Add department")
    }

    tab.type("New site", "Leeds")
    tab.click("Add site")
    tab.click("Remove Legal")
    tab.click("Remove")
    expect tab.texts(css("#departments li div")) == ["finance", "Sales"]
    expect tab.texts(css("#sites li div")) == ["Leeds"]

    tab.type("New department", "FINANCE")
    tab.click("Add department")
    expect tab.is_visible("finance is already listed.")
  })
}

test "nobody else can change the lists" {
  play(() => {
    (ann, _) = invited("ann", each(Role.employee, Role.adviser))
    expect ann.send(Server.organization.add(:sites, "Leeds")) fails e and e.kind is :forbidden
    expect ann.send(Server.organization.remove(:sites, "Leeds")) fails e and e.kind is :forbidden
  })
}
