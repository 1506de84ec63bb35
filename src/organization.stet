// The departments and sites. Employees choose from these lists, so that two people in the same
// department are never counted apart over how they spelled it.
import server/backend { User }
import ./state { State }

pub type ChoiceList = departments | sites
pub data Choices { departments: List<Text>, sites: List<Text> }

export query choices(_user: User, db: State) -> Choices {
  Choices { departments: listed(db, :departments), sites: listed(db, :sites) }
}

fn listed(db: State, list: ChoiceList) -> List<Text> {
  db.choices.all().under(list.name).map(row => Text(row.value()))
}
