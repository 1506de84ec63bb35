// The administrator's lists of departments and sites.
import icons { Icon }
import widgets/dialog
import ../../src/organization { ChoiceList, ChoiceName, Listing }
import ./layout { Field, Shell }

view OrganizationScreen() at "/organization" in Shell {
  live departments = await Server.organization.listings(:departments)
  live sites = await Server.organization.listings(:sites)

  <title>"Departments and sites"</title>
  <main class="flow">
    <header>
      <hgroup>
        <h1>"Departments and sites"</h1>
        <p>
          "Employees choose from these when they enroll. Keep them broad, since nobody in a group of under five can ever share it."
        </p>
      </hgroup>
    </header>
    <div class="columns">
      <ChoiceCard
        list={:departments}
        title="Departments"
        noun="department"
        listings={@departments}
      />
      <ChoiceCard list={:sites} title="Sites" noun="site" listings={@sites}/>
    </div>
  </main>
}

view ChoiceCard(list: ChoiceList, title: Str, noun: Str, listings: [Listing]) {
  var renaming: Listing? = none

  fn remove(name: ChoiceName) {
    detail =
      "Nobody else will be able to choose it. Anyone who already has keeps it in their profile."
    if await dialog.confirm(
      "Remove {name}?",
      detail: detail,
      accept: "Remove",
      is_destructive: true,
    ) {
      await Server.organization.remove(list, name)
    }
  }

  <div id={list.name} class="card stack">
    <h2>{title}</h2>
    <form
      class="row"
      on.submit={
        await Server.organization.add(list, form)
        form.reset()
      }
    >
      <div><input name="name" aria-label="New {noun}" placeholder="New {noun}" required/></div>
      <button aria-label="Add {noun}"><Icon name={icons.plus}/>"Add"</button>
    </form>
    if listings.is_empty() {
      <p class="empty">"Nobody can enroll until there's a {noun} to choose."</p>
    }
    <ul class="list">
      for listing in listings {
        name = listing.name
        <li>
          <div class="prose">{name}</div>
          <button class="ghost small" aria-label="Rename {name}" on.click={@renaming = listing}>
            "Rename"
          </button>
          <button class="ghost icon small" aria-label="Remove {name}" on.click={await remove(name)}>
            <Icon name={icons.x}/>
          </button>
        </li>
      }
    </ul>
  </div>

  // This is outside its row, so that what's typed stays if someone else renames or removes that.
  if @renaming is some(opened) {
    <RenameDialog list={list} noun={noun} opened={opened} on.close={@renaming = none}/>
  }
}

view RenameDialog(list: ChoiceList, noun: Str, opened: Listing, on.close) {
  <dialog.Dialog aria-label="Rename a {noun}" on.close={on.close()}>
    <form
      on.submit={
        // allow(unchecked-edit): The server refuses this if `opened` is out of date.
        await Server.organization.rename(list, opened, form)
        on.close()
      }
    >
      <hgroup>
        <h2 class="prose">"Rename {opened.name}"</h2>
        <p>
          "It stays the same {noun}. Everyone who chose it gets the new name, and so does what has been shared about it."
        </p>
      </hgroup>
      <Field label="Name" name="name" value={opened.name} required autofocus autocomplete="off"/>
      <footer>
        <button type="button" on.click={on.close()}>"Cancel"</button>
        <button class="primary">"Save"</button>
      </footer>
    </form>
  </dialog.Dialog>
}
