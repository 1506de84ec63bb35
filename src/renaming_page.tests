// Renaming on the administrator's screen, and what everyone else's screens then show.
import test_tabs { BrowserTab, css }
import server/scenarios { becomes_true }
import ./helpers {
  add_department, agree, asked_by, enrolled, invited, offered, place_of, play_with, play_with_lists,
  remove_department, rename_to, signed_in, two_teams,
}

with scenarios, test_tabs

fn departments(tab: BrowserTab) -> List<Text> { tab.texts(css("#departments li div")) }

fn save_name(tab: BrowserTab, name: Str) {
  tab.type("Name", name)
  tab.click("Save")
}

test "Rename opens with the present name, and says why a new one won't do" {
  play_with_lists(() => {
    tab = signed_in("admin").open_tab("/organization")
    tab.click("Rename Sales")
    expect tab.value("Name") == "Sales" and tab.is_focused("Name")
    for (name, why) in [
      ("   ", "Enter a name of up to 60 characters."),
      ("a".repeat(61), "Enter a name of up to 60 characters."),
      ("finance", "Finance is already listed."),
    ] {
      save_name(tab, name)
      expect tab.is_visible(why) and tab.value("Name") == name
    }

    tab.click("Cancel")
    tab.click("Rename Sales")
    expect tab.value("Name") == "Sales"
    tab.click("Save")
    expect departments(tab) == ["Finance", "Sales"] and tab.count(css("dialog")) == 0

    tab.click("Rename Sales")
    save_name(tab, " Commercial ")
    tab.click("Rename York")
    expect tab.value("Name") == "York"
    save_name(tab, "Hull")
    expect departments(tab) == ["Commercial", "Finance"]
    expect tab.texts(css("#sites li div")) == ["Hull", "Leeds"]
  })
}

test "the second of two administrators is refused, and keeps what they typed" {
  play_with_lists(() => {
    first = signed_in("admin").open_tab("/organization")
    second = invited("kim", :admin).0.open_tab("/organization")
    for tab in [copy first, copy second] { tab.click("Rename Sales") }
    second.type("Name", "Trade")
    save_name(first, "Commercial")
    if each(false, true) {
      expect becomes_true(15s, () => departments(second) == ["Commercial", "Finance"])
    }

    for _ in 0..2 {
      second.click("Save")
      expect second.is_visible(
        "That wasn't saved. Sales has been renamed or removed since you opened this form."
      )
      expect second.value("Name") == "Trade"
    }

    first.reload()
    expect departments(first) == ["Commercial", "Finance"]
  })
}

test "a profile that's being edited follows a rename, and doesn't move to the old name's successor" {
  play_with(two_teams, () => {
    tab = signed_in("ann").open_tab("/profile")
    tab.type("Site", "York")
    rename_to(:departments, "Sales", "Commercial")
    add_department("Sales")

    // The first press only shows her the change.
    tab.click("Save")
    expect tab.value("Department") == "Commercial" and tab.value("Site") == "York"
    expect tab.texts(css(".caption"))[1] == "Commercial 6 people"
    tab.click("Save")
    expect place_of("ann") == "Commercial (6), York (6)"
  })
}

test "what was asked and shared before a rename goes by the new names, with the same crowds" {
  play_with(two_teams, () => {
    inquiry = asked_by("ann")
    inquiry.share_exact(:department)
    agree(inquiry.asker, inquiry.checked(:site(["York"])))
    inquiry.check(:site(["York", "Leeds"]))
    stale = offered(inquiry.asker, :site)

    // The sites swap names, and someone else is now in Sales.
    rename_to(:departments, "Sales", "Commercial")
    add_department("Sales")
    rename_to(:sites, "York", "Selby")
    rename_to(:sites, "Leeds", "York")
    _ = enrolled("new", "Sales", "York")
    expect agree(inquiry.asker, stale) fails e and e.message.contains("a name in it has changed")

    tab = inquiry.asker.open_tab("/questions/1")
    expect tab.texts(css(".request h2")) == ["Is your site Selby or York?"]
    expect tab.texts(css(".request .caption")) == [
      "Commercial + Site: not Selby 6 people",
      "Commercial + Site: not Selby + Site: Selby or York 6 people",
      "Commercial + Site: not Selby + Site: not Selby or York 0 people",
    ]

    tab.click("Share “yes”")
    tab.type("Add a message", "I'm in Commercial, at York.")
    expect tab.has_text(css(".alert"), "You've written “York”, which")
    expect inquiry.asker.open_tab("/questions")
      .has_text(css("li small"), "Shared Commercial + Site: not Selby + Site: Selby or York")

    desk = inquiry.adviser.open_tab("/desk/{inquiry.id}")
    expect desk.texts(css("dd strong")) == ["Commercial", "not Selby", "Selby or York"]
    expect desk.texts(css(".said"))[2..] == [
      "The asker shared their department: Commercial",
      "pat asked “Is your site Selby?”, saying: “The rules differ.”",
      "The asker answered no. Site: not Selby",
      "pat asked “Is your site Selby or York?”, saying: “The rules differ.”",
      "The asker answered yes. Site: Selby or York",
    ]

    desk.click("All questions")
    expect desk.screen().contains("Commercial; Site: not Selby; Site: Selby or York")
  })
}

test "someone whose removed department has lost its name can tell the two apart" {
  play_with(two_teams, () => {
    remove_department("Finance")
    rename_to(:departments, "Sales", "Finance")
    tab = signed_in("fay").open_tab("/profile")
    expect tab.texts(css("option"))[1..3] == ["Finance", "Finance (former) (no longer listed)"]
    expect tab.value("Department") == "Finance (former)"
    tab.click("Ask a question")
    tab.type("Subject", "Finance bonuses")
    expect tab.has_text(css(".alert"), "You've written “Finance”")
  })
}
