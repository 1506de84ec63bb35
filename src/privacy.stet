// Proofs that replies give nothing away. Nothing calls these functions. Most make a call,
// replace the secret tables with any others at all, and make it again. The answers, or the
// refusals, are proved to be identical.
part privacy/colleagues
part privacy/employee_changes
part privacy/offers
part privacy/office_changes

import extra/data_table { Query }
import server/backend { Now, ServerZone, Staff, User }
import server/members { Members }
import ../share/conversations { Status }
import ./account
import ./asking
import ./desk
import ./naming
import ./queue
import ./state { State }

// ## The desk can't tell who asked, or what's in any profile

pub fn queue_hides_people(
  edit db: State,
  other: State,
  user: User,
  status: Status,
  query: Query,
) -> ProofOnly<Bool> fails nothing {
  claim result

  before = outcome(() => queue.list(user, db, status, query))
  replace_people(edit db, other)
  after = outcome(() => queue.list(user, db, status, query))
  proof_only(identical(before, after))
}

pub fn desk_hides_people(edit db: State, other: State, user: User, id: Text) -> ProofOnly<Bool>
    fails nothing {
  claim result

  before = outcome(() => desk.one(user, db, id))
  replace_people(edit db, other)
  after = outcome(() => desk.one(user, db, id))
  proof_only(identical(before, after))
}

pub fn lists_hide_people(edit db: State, other: State, user: User) -> ProofOnly<Bool>
    fails nothing {
  claim result

  before = outcome(() => desk.choices(user, db))
  replace_people(edit db, other)
  after = outcome(() => desk.choices(user, db))
  proof_only(identical(before, after))
}

fn replace_people(edit db: State, other: State) {
  db.profiles = copy other.profiles
  db.asked = copy other.asked
}

fn with_people_of(db: State, other: State) -> State {
  var replaced = copy db
  replace_people(edit replaced, other)
  replaced
}

// This compares whole states, so that it covers a table that's added later.
fn look_alike_to_office(db: State, other: State) -> ProofOnly<Bool> {
  replaced = with_people_of(db, other)
  proof_only(identical(replaced, other))
}

// ## An administrator sees only the accounts, their names, and the departments and sites

pub fn admin_queries_hide_people_and_questions(
  db: State,
  edit other: State,
  accounts: Members,
  staff: Staff,
  user: User,
  list: organization.ChoiceList,
) -> ProofOnly<Bool> fails nothing {
  claim result

  copy_admin_tables(edit other, db)
  first = outcome(
    () => (
      people.listed(accounts, db, staff),
      organization.choices(staff, db),
      organization.listings(staff, db, list),
      account.me(user, db),
    )
  )
  second = outcome(
    () => (
      people.listed(accounts, other, staff),
      organization.choices(staff, other),
      organization.listings(staff, other, list),
      account.me(user, other),
    )
  )
  proof_only(identical(first, second))
}

fn copy_admin_tables(edit db: State, other: State) {
  db.names = copy other.names
  db.choices = copy other.choices
  db.spellings = copy other.spellings
  db.choice_names = copy other.choice_names
}

// ## An asker can't tell what's in the desk notes

pub fn question_hides_notes(
  edit db: State,
  other: State,
  user: User,
  now: Now,
  zone: ServerZone,
  number: Int,
) -> ProofOnly<Bool> fails nothing {
  claim result

  before = outcome(() => asking.one(user, db, now, zone, number))
  db.notes = copy other.notes
  after = outcome(() => asking.one(user, db, now, zone, number))
  proof_only(identical(before, after))
}

pub fn list_hides_notes(edit db: State, other: State, user: User) -> ProofOnly<Bool> fails nothing {
  claim result

  before = outcome(() => asking.mine(user, db))
  db.notes = copy other.notes
  after = outcome(() => asking.mine(user, db))
  proof_only(identical(before, after))
}

type Outcome<T, E> = answered(T) | refused(E)

fn outcome<T, E>(query: fn() -> T fails E) -> Outcome<T, E> {
  :answered(query() catch failure { return :refused(failure) })
}
