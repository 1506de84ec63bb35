// The departments and sites. Employees choose from these lists, so that they spell each one alike.
// One that's renamed keeps its people. One that's removed and listed again with another spelling is
// a new crowd. This file says what's refused, and naming.stet keeps the names.
import calls
import unicode
import server/backend { Staff }
import ../share/former { bare_former_mark, looks_former }
import ./naming { listed_names }
import ./state { State }

pub type ChoiceName = state.ChoiceName
pub type ChoiceList = naming.ChoiceList
pub data Choices { departments: List<ChoiceName>, sites: List<ChoiceName> }

// A listed name, as the Rename form is opened on it. `number` is different each time that the name
// comes back to its list.
pub data Listing { key name: ChoiceName, number: Int }

export query choices(_: Staff, db: State) -> Choices { all_choices(db) }

pub fn all_choices(db: State) -> Choices {
  Choices { departments: listed_names(db, :departments), sites: listed_names(db, :sites) }
}

export query listings(_: Staff, db: State, list: ChoiceList) -> List<Listing> {
  listed_names(db, list).map(name => listing_of(db, list, name))
}

export mutation add(_: Staff, edit db: State, list: ChoiceList, name: ChoiceName) {
  new_name = trimmed(name)
  check_unmarked(new_name)
  if naming.listed_like(db, list, new_name) is some(taken) { fail already_listed(taken) }
  naming.add(edit db, list, new_name)
}

// `opened` is what the form was opened on.
export mutation rename(
  _: Staff,
  edit db: State,
  list: ChoiceList,
  opened: Listing,
  name: ChoiceName,
) {
  spec renamed_id = naming.listed_id(old db, list, opened.name)
  spec wanted = unicode.trim(name)
  claim if fails or wanted == opened.name { identical(db, old db) }

  // No profile, question or released detail changes, so neither does any crowd.
  claim identical(db, State {
    ..old db,
    choices: db.choices,
    spellings: db.spellings,
    choice_names: db.choice_names,
  })

  // Those who had chosen it are shown the new name, and whoever picks that joins them.
  claim if succeeds and wanted != opened.name {
    renamed_id is some(same)
      and naming.shown_name(db, list, same) == wanted
      and naming.listed_id(db, list, wanted) == same
      and naming.listed_id(db, list, opened.name) is none
  }

  claim every other_list: ChoiceList {
    every other: Text {
      (other_list == list and renamed_id == other)
        or naming.name_of(db, other_list, other) == naming.name_of(old db, other_list, other)
    }
  }

  if naming.listed_id(db, list, opened.name) is none
      or opened != listing_of(db, list, opened.name) {
    fail out_of_date(opened)
  }

  new_name = trimmed(name)
  if new_name == opened.name { return }
  check_unmarked(new_name)

  // It may keep its own name, in other capitals.
  if naming.listed_like(db, list, new_name) is some(taken) and taken != opened.name {
    fail already_listed(taken)
  }

  naming.rename(edit db, list, opened.name, new_name)
}

// Profiles keep what they chose. A refusal would tell the administrator that someone had chosen it.
export mutation remove(_: Staff, edit db: State, list: ChoiceList, name: ChoiceName) {
  naming.remove(edit db, list, name)
}

fn listing_of(db: State, list: ChoiceList, name: ChoiceName) -> Listing {
  Listing { name, number: naming.times_listed(db, list, name) }
}

fn out_of_date(opened: Listing) -> calls.CallError {
  calls.invalid(
    "That wasn't saved. {opened.name} has been renamed or removed since you opened this form."
  )
}

fn already_listed(taken: ChoiceName) -> calls.CallError {
  calls.invalid("{taken} is already listed.", field: "name")
}

fn trimmed(name: ChoiceName) -> ChoiceName {
  ChoiceName.of(unicode.trim(name)) else fail calls.invalid("Enter a name.", field: "name")
}

fn check_unmarked(name: ChoiceName) {
  if looks_former(name) {
    fail calls.invalid(
      "A name can't end in “{bare_former_mark}”, since that's how a removed department or site is marked.",
      field: "name",
    )
  }
}
