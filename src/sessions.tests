// When a sign-in ends, and what's left in the browser once it has.
import test_tabs
import server/scenarios { TestClient, wait }
import ./main { play }
import ./people { invited }
import ./roles { Role }

with scenarios, test_tabs

test "a sign-in ends half an hour after its last use" {
  play(() => {
    (role, address) = each(
      (Role.employee, "/questions"),
      (Role.employee, "/profile"),
      (Role.adviser, "/desk"),
      (Role.admin, "/people"),
    )

    (ann, _) = invited("ann", role)
    for gap in [25m, 25m] {
      wait(gap)
      expect can_load(ann, address)
    }

    wait(35m)
    expect not can_load(ann, address)
  })
}

test "a sign-in ends after twelve hours, however much it's used" {
  play(() => {
    (ann, _) = invited("ann")
    for _ in 0..35 {
      wait(20m)
      expect can_load(ann, "/questions")
    }

    wait(25m)
    expect not can_load(ann, "/questions")
  })
}

fn can_load(person: TestClient, address: Str) -> Bool {
  tab = person.open_tab(address)
  is_loaded = tab.is_visible("Your account")
  expect tab.is_visible("Sign in") == (not is_loaded)
  tab.close()
  is_loaded
}
