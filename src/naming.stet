// What each department and site is called. Profiles, checks and released details are saved with
// ids, so a rename touches none of them. The page deals only in names, so a query puts what it
// sends through one of the `shown_` functions, and a mutation looks up each name that it's sent.
//
// An id is the name that it was first listed under, unless another already had that id.
import unicode
import ../share/conversations { Event, Request }
import ../share/details { Check, Detail, Names, former_mark }
import ./state { ChoiceName, Spelling, State }

pub type ChoiceList = departments | sites

// Two names in a list can't differ only in their capitals.
pub fn key_of(list: ChoiceList, name: Str) -> (Text, Text) { (list.name, unicode.name_key(name)) }

// A name with no row may have been listed by a release from before renaming, and is then its own
// id.
pub fn spelling_of(db: State, list: ChoiceList, name: Str) -> Spelling {
  db.spellings.get((list.name, name)) else Spelling { ids: [name] }
}

// This is none unless the name is listed, and spelled as it is there.
pub fn listed_id(db: State, list: ChoiceList, name: Str) -> Text? {
  if try db.choices.get(key_of(list, name)) != name { return none }
  spelling_of(db, list, name).ids.last()
}

pub fn name_of(db: State, list: ChoiceList, id: Str) -> Text {
  name = db.choice_names.get((list.name, id)) else return id
  name
}

// One that was removed is marked while another has its name, since they're separate crowds.
pub fn shown_name(db: State, list: ChoiceList, id: Str) -> Text {
  claim is_called(db, list, id, result)

  name = name_of(db, list, id)
  if spelling_of(db, list, name).ids.last() == id { name } else { name + former_mark }
}

fn shown_names(db: State, list: ChoiceList, ids: Names) -> Names {
  ids.map(id => shown_name(db, list, id))
}

pub fn shown_check(db: State, check: Check) -> Check {
  match check {
    :department(ids) => :department(shown_names(db, :departments, ids))
    :site(ids) => :site(shown_names(db, :sites, ids))
    :service(_) => check
  }
}

pub fn shown_detail(db: State, detail: Detail) -> Detail {
  claim is_shown_as(db, detail, result)

  match detail {
    :department(id) => :department(shown_name(db, :departments, id))
    :site(id) => :site(shown_name(db, :sites, id))
    :department_in(ids, is_yes) => :department_in(shown_names(db, :departments, ids), is_yes)
    :site_in(ids, is_yes) => :site_in(shown_names(db, :sites, ids), is_yes)
    :service(_, _) | :served(_, _, _) => detail
  }
}

pub fn shown_details(db: State, saved: [Detail]) -> List<Detail> {
  claim are_shown_as(db, saved, result)

  saved.map(detail => shown_detail(db, detail))
}

pub fn shown_request(db: State, request: Request) -> Request {
  Request { ..request, check: request.check.map(check => shown_check(db, check)) }
}

pub fn shown_event(db: State, event: Event) -> Event {
  match event {
    :requested(request) => :requested(shown_request(db, request))
    :released(detail) => :released(shown_detail(db, detail))
    :wrote(_) | :declined(_) | :closed | :reopened => event
  }
}

// ## What showing may change
// Each id gives way to its name, and all else stays as it was saved.

pub spec fn are_shown_as(db: State, saved: [Detail], shown: [Detail]) -> Bool {
  saved.size == shown.size and every i in 0..saved.size { is_shown_as(db, saved[i], shown[i]) }
}

spec fn is_shown_as(db: State, saved: Detail, shown: Detail) -> Bool {
  opaque
  match (saved, shown) {
    (:department(id), :department(name)) => is_called(db, :departments, id, name)
    (:site(id), :site(name)) => is_called(db, :sites, id, name)
    (:department_in(ids, was_yes), :department_in(names, is_yes)) =>
      was_yes == is_yes and are_called(db, :departments, ids, names)
    (:site_in(ids, was_yes), :site_in(names, is_yes)) =>
      was_yes == is_yes and are_called(db, :sites, ids, names)
    (:service(_, _) | :served(_, _, _), _) => shown == saved
    else => false
  }
}

spec fn are_called(db: State, list: ChoiceList, ids: [Text], names: [Text]) -> Bool {
  ids.size == names.size and every i in 0..ids.size { is_called(db, list, ids[i], names[i]) }
}

spec fn is_called(db: State, list: ChoiceList, id: Str, shown: Str) -> Bool {
  name: Str = if db.choice_names.row((list.name, id)) is some(given) { given } else { id }
  is_latest = match db.spellings.row((list.name, name)) {
    some(spelling) => spelling.ids.last() == id
    none => name == id
  }

  if is_latest { shown == name } else { shown == name + former_mark }
}
