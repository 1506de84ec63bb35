// The lists of departments and sites.
import ../../src/organization
import ./layout { Layout }

view OrganizationScreen() at "/" in Layout {
  live choices = await Server.organization.choices()

  <header>
    <h1>"Departments and sites"</h1>
    <button on.click={Server.sign_out("/")}>"Sign out"</button>
  </header>
  <ul class="list">
    for name in @choices.departments { <li>{name}</li> }
  </ul>
  <ul class="list">
    for name in @choices.sites { <li>{name}</li> }
  </ul>
}
