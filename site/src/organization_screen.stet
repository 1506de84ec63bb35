// The administrator's lists of departments and sites.
import icons { Icon }
import widgets/dialog
import ../../src/organization { ChoiceList, ChoiceName }
import ./layout { Shell }

view OrganizationScreen() at "/organization" in Shell {
  live choices = await Server.organization.choices()

  <title>"Departments and sites"</title>
  <main class="flow">
    <header>
      <hgroup>
        <h1>"Departments and sites"</h1>
        <p>
          "Employees choose from these when they enroll. Keep them broad, since nobody in a group of under five can ever share it."
        </p>
      </hgroup>
    </header>
    <div class="columns">
      <ChoiceCard
        list={:departments}
        title="Departments"
        noun="department"
        names={@choices.departments}
      />
      <ChoiceCard list={:sites} title="Sites" noun="site" names={@choices.sites}/>
    </div>
  </main>
}

view ChoiceCard(list: ChoiceList, title: Str, noun: Str, names: [ChoiceName]) {
  fn remove(name: ChoiceName) {
    detail =
      "Nobody else will be able to choose it. Anyone who already has keeps it in their profile."
    if await dialog.confirm(
      "Remove {name}?",
      detail: detail,
      accept: "Remove",
      is_destructive: true,
    ) {
      await Server.organization.remove(list, name)
    }
  }

  <div id={list.name} class="card stack">
    <h2>{title}</h2>
    <form
      class="row"
      on.submit={
        await Server.organization.add(list, form)
        form.reset()
      }
    >
      <div><input name="name" aria-label="New {noun}" placeholder="New {noun}" required/></div>
      <button aria-label="Add {noun}"><Icon name={icons.plus}/>"Add"</button>
    </form>
    if names.is_empty() {
      <p class="empty">"Nobody can enroll until there's a {noun} to choose."</p>
    }
    <ul class="list">
      for name in names {
        <li>
          <div>{name}</div>
          <button class="ghost icon small" aria-label="Remove {name}" on.click={await remove(name)}>
            <Icon name={icons.x}/>
          </button>
        </li>
      }
    </ul>
  </div>
}
