// The departments and sites. Employees choose from these lists, so that they spell each one alike.
// One that's renamed keeps its people. One that's removed and listed again with another spelling is
// a new crowd.
import calls
import unicode
import server/backend { Staff }
import ../share/details { former_mark }
import ./naming { key_of }
import ./state { State }

pub type ChoiceName = state.ChoiceName
pub type ChoiceList = naming.ChoiceList
pub data Choices { departments: List<ChoiceName>, sites: List<ChoiceName> }

// `number` is different each time that the name comes back to its list.
pub data Listing { key name: ChoiceName, number: Int }

export query choices(_: Staff, db: State) -> Choices { all_choices(db) }

pub fn all_choices(db: State) -> Choices {
  Choices { departments: listed(db, :departments), sites: listed(db, :sites) }
}

export query listings(_: Staff, db: State, list: ChoiceList) -> List<Listing> {
  listed(db, list).map(name => listing_of(db, list, name))
}

// This brings back one that was removed under the same name, but not one that was renamed from it.
export mutation add(_: Staff, edit db: State, list: ChoiceList, name: ChoiceName) {
  new_name = trimmed(name)
  check_unmarked(new_name)
  check_free(db, list, new_name)
  spelling = naming.spelling_of(db, list, new_name)

  // No name begins with a space, so this can't be an id that an earlier release saved.
  id = spelling.ids.last() else " {spelling.listings} {new_name}"
  list_as(edit db, list, id, new_name)
}

// `opened` is what the form was opened on.
export mutation rename(
  _: Staff,
  edit db: State,
  list: ChoiceList,
  opened: Listing,
  name: ChoiceName,
) {
  spec renamed_id = naming.listed_id(old db, list, opened.name)
  spec wanted = unicode.trim(name)
  claim if fails or wanted == opened.name { identical(db, old db) }

  // No profile, question or released detail changes, so neither does any crowd.
  claim identical(db, State {
    ..old db,
    choices: db.choices,
    spellings: db.spellings,
    choice_names: db.choice_names,
  })

  // Those who had chosen it are shown the new name, and whoever picks that joins them.
  claim if succeeds and wanted != opened.name {
    renamed_id is some(same)
      and naming.shown_name(db, list, same) == wanted
      and naming.listed_id(db, list, wanted) == same
      and naming.listed_id(db, list, opened.name) is none
  }

  claim every other_list: ChoiceList {
    every other: Text {
      (other_list == list and renamed_id == other)
        or naming.name_of(db, other_list, other) == naming.name_of(old db, other_list, other)
    }
  }

  id = naming.listed_id(db, list, opened.name) else fail out_of_date(opened)
  if opened != listing_of(db, list, opened.name) { fail out_of_date(opened) }
  new_name = trimmed(name)
  if new_name == opened.name { return }
  check_unmarked(new_name)
  if key_of(list, new_name) != key_of(list, opened.name) { check_free(db, list, new_name) }

  var old_spelling = naming.spelling_of(db, list, opened.name)
  _ = old_spelling.ids.pop()
  db.spellings.put((list.name, opened.name), old_spelling)
  db.choices.remove(key_of(list, opened.name))
  list_as(edit db, list, id, new_name)
}

// Profiles keep what they chose. A refusal would tell the administrator that someone had chosen it.
export mutation remove(_: Staff, edit db: State, list: ChoiceList, name: ChoiceName) {
  db.choices.remove(key_of(list, name))
}

fn listed(db: State, list: ChoiceList) -> List<ChoiceName> {
  db.choices.all().under(list.name).values()
}

fn listing_of(db: State, list: ChoiceList, name: ChoiceName) -> Listing {
  Listing { name, number: naming.spelling_of(db, list, name).listings }
}

fn out_of_date(opened: Listing) -> calls.CallError {
  calls.invalid(
    "That wasn't saved. {opened.name} has been renamed or removed since you opened this form."
  )
}

fn trimmed(name: ChoiceName) -> ChoiceName {
  ChoiceName.of(unicode.trim(name)) else fail calls.invalid("Enter a name.", field: "name")
}

fn check_unmarked(name: ChoiceName) {
  if name.lower_ascii().ends_with("(former)") {
    fail calls.invalid(
      "A name can't end in “(former)”, since that's how a removed department or site is marked.",
      field: "name",
    )
  }
}

fn check_free(db: State, list: ChoiceList, name: ChoiceName) {
  if db.choices.get(key_of(list, name)) is some(existing) {
    fail calls.invalid("{existing} is already listed.", field: "name")
  }
}

fn list_as(edit db: State, list: ChoiceList, id: Str, name: ChoiceName) {
  proved require not name.ends_with(former_mark)

  // Nobody in another crowd is shown this name, or they'd answer no to a check that names it.
  claim every other: Text { other == id or naming.shown_name(db, list, other) != name }

  var spelling = naming.spelling_of(db, list, name)
  if spelling.ids.last() != id { spelling.ids.push(id) }
  spelling.listings += 1
  db.spellings.put((list.name, name), spelling)
  db.choice_names.put((list.name, id), name)
  db.choices.insert(key_of(list, name), name)
}
