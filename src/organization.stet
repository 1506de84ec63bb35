// The departments and sites. Employees choose from these lists, so that they spell each one alike.
// One that's removed and listed again with another spelling is a new crowd.
import calls
import unicode
import server/backend { Staff }
import ./naming { key_of }
import ./state { State }

pub type ChoiceName = state.ChoiceName
pub type ChoiceList = naming.ChoiceList
pub data Choices { departments: List<ChoiceName>, sites: List<ChoiceName> }

export query choices(_: Staff, db: State) -> Choices { all_choices(db) }

pub fn all_choices(db: State) -> Choices {
  Choices { departments: listed(db, :departments), sites: listed(db, :sites) }
}

export mutation add(_: Staff, edit db: State, list: ChoiceList, name: ChoiceName) {
  trimmed =
    ChoiceName.of(unicode.trim(name)) else fail calls.invalid("Enter a name.", field: "name")
  if db.choices.get(key_of(list, name)) is some(existing) {
    fail calls.invalid("{existing} is already listed.", field: "name")
  }

  db.choices.insert(key_of(list, name), trimmed)
}

// Profiles keep what they chose. A refusal would tell the administrator that someone had chosen it.
export mutation remove(_: Staff, edit db: State, list: ChoiceList, name: ChoiceName) {
  db.choices.remove(key_of(list, name))
}

fn listed(db: State, list: ChoiceList) -> List<ChoiceName> {
  db.choices.all().under(list.name).values()
}
