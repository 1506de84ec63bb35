// An employee's own profile. Saving one enrolls them.
import calls { Edit }
import time { YearMonth }
import server/backend { Now, ServerZone, Tx, User }
import server/private_rows { Private }
import ../share/details { Detail, DetailKind }
import ./access
import ./conversation { today }
import ./crowd { Profile }
import ./naming { ChoiceList }
import ./organization { Choices }
import ./state { State }

pub type StartMonth = Int where 1 <= it <= 12, "Choose a month."
pub type StartYear = Int where 1900 <= it <= 9999, "Enter a year, such as 2019."

pub data Answers { department: Text, site: Text, start_month: StartMonth, start_year: StartYear }

// How many enrolled employees fit all of these details.
pub data Crowd { details: List<Detail>, size: Int }

// `answers` is none until they've enrolled.
pub data Enrollment { answers: Answers?, choices: Choices, enrolled: Int }

const combinations: List<List<DetailKind>> = [
  [:department],
  [:site],
  [:service],
  [:department, :site],
  [:department, :service],
  [:site, :service],
  [:department, :site, :service],
]

export query mine(user: User, db: State) -> Enrollment {
  Enrollment {
    answers: access.own_profile(db, user).map(saved => answers_of(db, saved)),
    choices: organization.all_choices(db),
    enrolled: db.profiles.size(),
  }
}

// This reads every profile, so it's kept apart from `mine`, which most screens call.
export query crowds(user: User, db: State, now: Now, zone: ServerZone) -> List<Crowd> {
  profile = access.own_profile(db, user) else return []
  month = today(zone, now).year_month()
  combinations.map(kinds => {
    revealed = kinds.map(kind => profile.detail(kind, month))
    Crowd { details: naming.shown_details(db, revealed), size: crowd.size(db.profiles, revealed) }
  })
}

export mutation save(
  user: User,
  edit db: State,
  edit tx: Tx,
  zone: ServerZone,
  change: Edit<Answers?>,
) -> Answers? {
  access.check_may_enroll(user, tx)
  saved = access.own_profile(db, user)
  answers = change.over(saved.map(it => answers_of(db, it)))
    else fail calls.invalid("Fill in your profile first.")
  profile = Profile {
    department: chosen_id(db, :departments, answers.department, saved?.department)
      else fail calls.invalid("Choose a department from the list.", field: "department"),
    site: chosen_id(db, :sites, answers.site, saved?.site)
      else fail calls.invalid("Choose a site from the list.", field: "site"),
    started: YearMonth { year: answers.start_year, month: answers.start_month },
  }

  if profile.started > today(zone, tx.now).year_month() {
    fail calls.invalid("That month hasn't come yet.", field: "start_year")
  }

  db.profiles.put(user.id, Private(user.id, profile))
  answers
}

export mutation erase(user: User, edit db: State) {
  access.check_role(user, :employee)
  db.profiles.remove(user.id)
}

// Someone may keep a department or a site that has been removed since they chose it.
fn chosen_id(db: State, list: ChoiceList, name: Str, saved_id: Text?) -> Text? {
  if saved_id is some(id) and naming.shown_name(db, list, id) == name { return id }
  naming.listed_id(db, list, name)
}

fn answers_of(db: State, profile: Profile) -> Answers {
  Profile { department, site, started } = profile
  Answers {
    department: naming.shown_name(db, :departments, department),
    site: naming.shown_name(db, :sites, site),
    start_month: started.month,
    start_year: started.year,
  }
}
