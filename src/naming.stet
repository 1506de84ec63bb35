// What each department and site is called. Each is a *choice*, with an id that never changes and a
// name that may. Profiles, checks and released details are saved with ids, so a rename touches none
// of them. The page deals only in names, so a query puts what it sends through one of the `shown_`
// functions, and a mutation looks up each name that it's sent.
//
// Three tables keep this, and only this file changes them. Each key begins with the list's name.
// - `choices` has the names that are *listed*, which are those that can be picked now.
// - `choice_names` leads from an id to its name, which a choice keeps when it's removed.
// - `spellings` leads from a name to the ids that have it. The last is the name's *holder*. Any
//   before it were removed, and are shown as "Legal (former)".
//
// Here is what they hold after each of four steps, which naming.tests follows. Ids are in quotes.
//
//     Step                  choices   choice_names            spellings
//     Add Legal and Sales   Legal     "Legal" is Legal        Legal has "Legal"
//                           Sales     "Sales" is Sales        Sales has "Sales"
//     Remove Legal          Sales     (the same)              (the same)
//     Rename Sales Legal    Legal     "Legal" is Legal        Legal has "Legal", "Sales"
//                                     "Sales" is Legal        Sales has none
//     Add Sales afresh      Legal     "Legal" is Legal        Legal has "Legal", "Sales"
//                           Sales     "Sales" is Legal        Sales has " 1 Sales"
//                                     " 1 Sales" is Sales
//
// A release from before renaming saved only `choices`. So where the other two have no row, a name
// is its own id.
import unicode
import ../share/conversations { Event, Request }
import ../share/details { Check, Detail, Names }
import ../share/former { former_mark }
import ./state { ChoiceName, Spelling, State }

pub type ChoiceList = departments | sites

// ## Looking up

pub fn listed_names(db: State, list: ChoiceList) -> List<ChoiceName> {
  db.choices.all().under(list.name).values()
}

// The listed name that this one is, or differs from only in its capitals.
pub fn listed_like(db: State, list: ChoiceList, name: Str) -> ChoiceName? {
  db.choices.get(key_of(list, name))
}

// This is none unless the name is listed, and spelled as it is there.
pub fn listed_id(db: State, list: ChoiceList, name: Str) -> Text? {
  if try listed_like(db, list, name) != name { return none }
  holder_of(db, list, name)
}

// How often this name has been added to the list, or given by a rename.
pub fn times_listed(db: State, list: ChoiceList, name: Str) -> Int {
  spelling_of(db, list, name).listings
}

pub fn name_of(db: State, list: ChoiceList, id: Str) -> Text {
  name = db.choice_names.get((list.name, id)) else return id
  name
}

// This is none if every choice that had the name has been renamed.
fn holder_of(db: State, list: ChoiceList, name: Str) -> Text? {
  spelling_of(db, list, name).ids.last()
}

fn spelling_of(db: State, list: ChoiceList, name: Str) -> Spelling {
  db.spellings.get((list.name, name)) else Spelling { ids: [name] }
}

// The key in `choices`, so that two listed names can't differ only in their capitals.
fn key_of(list: ChoiceList, name: Str) -> (Text, Text) { (list.name, unicode.name_key(name)) }

// ## Changing a list
// The caller has checked that no other listed name is like the new one.

// This brings back a choice that was removed under this name, but not one that was renamed from it.
pub fn add(edit db: State, list: ChoiceList, name: ChoiceName) {
  proved require not name.ends_with(former_mark)

  id = holder_of(db, list, name) else unused_id(db, list, name)
  give_name(edit db, list, id, name)
}

// The choice keeps its name, for those who chose it and in case it's added again.
pub fn remove(edit db: State, list: ChoiceList, name: Str) { db.choices.remove(key_of(list, name)) }

pub fn rename(edit db: State, list: ChoiceList, old_name: Str, name: ChoiceName) {
  proved require listed_id(db, list, old_name) is not none and not name.ends_with(former_mark)

  remove(edit db, list, old_name)
  id = take_name_from_holder(edit db, list, old_name)
  give_name(edit db, list, id, name)
}

// For a name that's listed afresh, since a renamed choice has the name itself as its id. The count
// sets this apart from the name's earlier ids. The space sets it apart from any id that's a name,
// since names are trimmed.
fn unused_id(db: State, list: ChoiceList, name: Str) -> Text {
  " {times_listed(db, list, name)} {name}"
}

// Returns the holder's id. If a removed choice has the name too, that one is its holder again.
fn take_name_from_holder(edit db: State, list: ChoiceList, name: Str) -> Text {
  var spelling = spelling_of(db, list, name)
  holder = spelling.ids.pop() else panic("a listed name has a holder")
  db.spellings.put((list.name, name), spelling)
  holder
}

// Makes this choice the name's holder, and lists it.
fn give_name(edit db: State, list: ChoiceList, id: Str, name: ChoiceName) {
  proved require not name.ends_with(former_mark)

  // Nobody in another crowd is shown this name, or they'd answer no to a check that names it.
  claim every other: Text { other == id or shown_name(db, list, other) != name }

  var spelling = spelling_of(db, list, name)
  if spelling.ids.last() != id { spelling.ids.push(id) }
  spelling.listings += 1
  db.spellings.put((list.name, name), spelling)
  db.choice_names.put((list.name, id), name)
  db.choices.insert(key_of(list, name), name)
}

// ## Showing

// One that was removed is marked while another has its name, since they're separate crowds.
pub fn shown_name(db: State, list: ChoiceList, id: Str) -> Text {
  claim is_called(db, list, id, result)

  name = name_of(db, list, id)
  if holder_of(db, list, name) == id { name } else { name + former_mark }
}

fn shown_names(db: State, list: ChoiceList, ids: Names) -> Names {
  ids.map(id => shown_name(db, list, id))
}

pub fn shown_check(db: State, check: Check) -> Check {
  match check {
    :department(ids) => :department(shown_names(db, :departments, ids))
    :site(ids) => :site(shown_names(db, :sites, ids))
    :service(_) => check
  }
}

pub fn shown_detail(db: State, detail: Detail) -> Detail {
  claim is_shown_as(db, detail, result)

  match detail {
    :department(id) => :department(shown_name(db, :departments, id))
    :site(id) => :site(shown_name(db, :sites, id))
    :department_in(ids, is_yes) => :department_in(shown_names(db, :departments, ids), is_yes)
    :site_in(ids, is_yes) => :site_in(shown_names(db, :sites, ids), is_yes)
    :service(_, _) | :served(_, _, _) => detail
  }
}

pub fn shown_details(db: State, saved: [Detail]) -> List<Detail> {
  claim are_shown_as(db, saved, result)

  saved.map(detail => shown_detail(db, detail))
}

pub fn shown_request(db: State, request: Request) -> Request {
  Request { ..request, check: request.check.map(check => shown_check(db, check)) }
}

pub fn shown_event(db: State, event: Event) -> Event {
  match event {
    :requested(request) => :requested(shown_request(db, request))
    :released(detail) => :released(shown_detail(db, detail))
    :wrote(_) | :declined(_) | :closed | :reopened => event
  }
}

// ## What showing may change
// Each id gives way to its name, and all else stays as it was saved.

pub spec fn are_shown_as(db: State, saved: [Detail], shown: [Detail]) -> Bool {
  saved.size == shown.size and every i in 0..saved.size { is_shown_as(db, saved[i], shown[i]) }
}

spec fn is_shown_as(db: State, saved: Detail, shown: Detail) -> Bool {
  opaque
  match (saved, shown) {
    (:department(id), :department(name)) => is_called(db, :departments, id, name)
    (:site(id), :site(name)) => is_called(db, :sites, id, name)
    (:department_in(ids, was_yes), :department_in(names, is_yes)) =>
      was_yes == is_yes and are_called(db, :departments, ids, names)
    (:site_in(ids, was_yes), :site_in(names, is_yes)) =>
      was_yes == is_yes and are_called(db, :sites, ids, names)
    (:service(_, _) | :served(_, _, _), _) => shown == saved
    else => false
  }
}

spec fn are_called(db: State, list: ChoiceList, ids: [Text], names: [Text]) -> Bool {
  ids.size == names.size and every i in 0..ids.size { is_called(db, list, ids[i], names[i]) }
}

spec fn is_called(db: State, list: ChoiceList, id: Str, shown: Str) -> Bool {
  name: Str = if db.choice_names.row((list.name, id)) is some(given) { given } else { id }
  is_latest = match db.spellings.row((list.name, name)) {
    some(spelling) => spelling.ids.last() == id
    none => name == id
  }

  if is_latest { shown == name } else { shown == name + former_mark }
}
