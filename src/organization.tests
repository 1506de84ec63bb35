import server/scenarios { anonymous }
import ./account { signed_in }
import ./main { play }

with scenarios

test "a new server has no departments or sites, and a visitor can't ask for them" {
  play(() => {
    expect signed_in("admin").send(Server.organization.choices())
      == Choices { departments: [], sites: [] }
    expect anonymous().send(Server.organization.choices()) fails e and e.kind is :signed_out
  })
}
