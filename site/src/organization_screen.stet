// The lists of departments and sites.
import ../../src/organization
import ./layout { Shell }

view OrganizationScreen() at "/" in Shell {
  live choices = await Server.organization.choices()

  <h1>"Departments and sites"</h1>
  <ul class="list">
    for name in @choices.departments { <li>{name}</li> }
  </ul>
  <ul class="list">
    for name in @choices.sites { <li>{name}</li> }
  </ul>
}
