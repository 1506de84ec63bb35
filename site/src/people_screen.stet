// The administrator's list of accounts.
import icons { Icon }
import extra/data_table { FilterOption }
import widgets/dialog
import widgets/menus
import widgets/toasts
import ../../src/people { Person, Standing }
import ../../src/roles { Role }
import ./invite_dialogs { InviteEmployees, InviteToOffice }
import ./layout { Shell }
import ../../src/organization

type Invitees = employees | office

view PeopleScreen() at "/people" in Shell {
  live everyone = await Server.people.list()
  live table = data_table.table(@everyone, person => person.id, columns(), default_sort: "name")
  var inviting: Invitees? = none

  <title>"People"</title>
  <main class="flow">
    <header>
      <hgroup>
        <h1>"People"</h1>
        <p>
          "You manage the accounts. You can't see who has enrolled, their profiles, or any question."
        </p>
      </hgroup>
      <button on.click={@inviting = :office}>"Invite to the office"</button>
      <button class="primary" on.click={@inviting = :employees}>
        <Icon name={icons.user_plus}/>"Invite employees"
      </button>
    </header>
    <SetUpReminders everyone={@everyone}/>
    <data_table.DataTable table={@table} label="People">
      view cell(person, field) {
        match field {
          "role" => "{person.role.label}"
          "standing" => <span class="status" class.success={person.standing is :active}>
            {person.standing.label}
          </span>
          "actions" => if person.may_change { <PersonMenu person={person}/> }
          else => "{@table.cell_text(person, field)}"
        }
      }
    </data_table.DataTable>
    if @inviting is some(:employees) { <InviteEmployees on.close={@inviting = none}/> }
    if @inviting is some(:office) { <InviteToOffice on.close={@inviting = none}/> }
  </main>
}

fn columns() -> List<data_table.Column> {
  all_roles = Role.all.map(role => FilterOption { value: role.name, label: role.label })
  standings = Standing.all.map(it => FilterOption { value: it.name, label: it.label })
  [
    data_table.column("name", "Name"),
    data_table.column("email", "Email"),
    data_table.column("role", "Role", options: all_roles),
    data_table.column("standing", "Account", options: standings),
    data_table.actions_column("Actions"),
  ]
}

view SetUpReminders(everyone: [Person]) {
  live choices = Server.organization.choices()

  if @choices is some(lists) and (lists.departments.is_empty() or lists.sites.is_empty()) {
    <p class="alert warning">
      <span>
        "Nobody can enroll until you "
        <a href="/organization">"list the departments and sites"</a> "."
      </span>
    </p>
  }
  if not everyone.any(person => person.role is :adviser and person.standing is :active) {
    <p class="alert warning">"There's no adviser yet to answer questions."</p>
  }
}

view PersonMenu(person: Person) {
  fn set_role(role: Role) {
    if await confirm(person, "Give {person.name} the role of {role.label}?", "Change role") {
      await Server.people.set_role(person.id, role)
    }
  }

  fn disable() {
    if await confirm(person, "Disable {person.name}'s account?", "Disable") {
      await Server.people.set_disabled(person.id, true)
    }
  }

  fn invite_again() {
    sent = await Server.people.invite_employees([person.email])
    toasts.show(
      if sent == 0 { "They already have an account." } else { "A new link is on its way." }
    )
  }

  <menus.Menu class="ghost icon small" aria-label="Manage {person.email}">
    view label() { <Icon name={icons.ellipsis}/> }
    for role in Role.all if role != person.role {
      <menus.MenuItem on.click={await set_role(role)}>
        "Make {role.label.lower_ascii()}"
      </menus.MenuItem>
    }
    match person.standing {
      :active => <menus.MenuItem on.click={await disable()}>"Disable account"</menus.MenuItem>
      :disabled => <menus.MenuItem on.click={await Server.people.set_disabled(person.id, false)}>
        "Enable account"
      </menus.MenuItem>
      :invited => {
        <menus.MenuItem on.click={await invite_again()}>"Invite again"</menus.MenuItem>
        <menus.MenuItem on.click={await Server.people.withdraw(person.id)}>
          "Withdraw invitation"
        </menus.MenuItem>
      }
    }
  </menus.Menu>
}

fn confirm(person: Person, title: Str, accept: Str) -> Bool {
  loss = "They'll lose the access that they have now."
  withdrawal = "every unaccepted invitation to be an adviser or an administrator, whoever sent it"
  detail = match (person.role, person.standing) {
    (:employee, _) => "Any profile that they have will be erased, and they'll lose access to any questions that they've asked."
    (:adviser, _) => loss
    (:admin, :active) => "{loss} This also withdraws {withdrawal}."

    // They could accept, or be enabled, while this is open.
    (:admin, _) =>
      "{loss} Only if their account has just become active does this withdraw {withdrawal}."
  }

  await dialog.confirm(title, detail: detail, accept: accept, is_destructive: true)
}
