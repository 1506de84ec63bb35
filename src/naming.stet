// What each department and site is called. Profiles, checks and released details are saved with
// ids, so a rename touches none of them. The page deals only in names, so a query puts what it
// sends through one of the `shown_` functions, and a mutation looks up each name that it's sent.
//
// An id is the name that it was first listed under, unless another already had that id.
import unicode
import ../share/conversations { Event, Request }
import ../share/details { Check, Detail, Names, former_mark }
import ./state { ChoiceName, Spelling, State }

pub type ChoiceList = departments | sites

// Two names in a list can't differ only in their capitals.
pub fn key_of(list: ChoiceList, name: Str) -> (Text, Text) { (list.name, unicode.name_key(name)) }

// A name with no row may have been listed by a release from before renaming, and is then its own
// id.
pub fn spelling_of(db: State, list: ChoiceList, name: Str) -> Spelling {
  db.spellings.get((list.name, name)) else Spelling { ids: [name] }
}

// This is none unless the name is listed, and spelled as it is there.
pub fn listed_id(db: State, list: ChoiceList, name: Str) -> Text? {
  if try db.choices.get(key_of(list, name)) != name { return none }
  spelling_of(db, list, name).ids.last()
}

pub fn name_of(db: State, list: ChoiceList, id: Str) -> Text {
  name = db.choice_names.get((list.name, id)) else return id
  name
}

// One that was removed is marked while another has its name, since they're separate crowds.
pub fn shown_name(db: State, list: ChoiceList, id: Str) -> Text {
  name = name_of(db, list, id)
  if spelling_of(db, list, name).ids.last() == id { name } else { name + former_mark }
}

fn shown_names(db: State, list: ChoiceList, ids: Names) -> Names {
  Names.of(ids.map(id => shown_name(db, list, id))) else panic("there was at least one id")
}

pub fn shown_check(db: State, check: Check) -> Check {
  match check {
    :department(ids) => :department(shown_names(db, :departments, ids))
    :site(ids) => :site(shown_names(db, :sites, ids))
    :service(_) => check
  }
}

pub fn shown_detail(db: State, detail: Detail) -> Detail {
  match detail {
    :department(id) => :department(shown_name(db, :departments, id))
    :site(id) => :site(shown_name(db, :sites, id))
    :department_in(ids, is_yes) => :department_in(shown_names(db, :departments, ids), is_yes)
    :site_in(ids, is_yes) => :site_in(shown_names(db, :sites, ids), is_yes)
    :service(_, _) | :served(_, _, _) => detail
  }
}

pub fn shown_details(db: State, saved: [Detail]) -> List<Detail> {
  saved.map(detail => shown_detail(db, detail))
}

pub fn shown_request(db: State, request: Request) -> Request {
  Request { ..request, check: request.check.map(check => shown_check(db, check)) }
}

pub fn shown_event(db: State, event: Event) -> Event {
  match event {
    :requested(request) => :requested(shown_request(db, request))
    :released(detail) => :released(shown_detail(db, detail))
    :wrote(_) | :declined(_) | :closed | :reopened => event
  }
}
