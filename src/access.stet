// Who may see and do what. Queries and mutations get their rows from these functions, and don't
// test the user themselves.
import calls
import server/backend { Tx, User }
import server/private_rows { Private }
import ./crowd { Profile }
import ./organization { Choices }
import ./roles { Role }
import ./state { Asked, DeskNote, Question, State }

pub fn check_role(user: User, role: Role) {
  claim succeeds == (user.role == role.rank())

  if user.role != role.rank() { fail calls.forbidden(only_for(role)) }
}

table only_for(role: Role) -> Str {
  :employee => "That's only for employees. The personnel office's accounts can't enroll or ask."
  :adviser  => "Only advisers can use the desk."
  :admin    => "Only an administrator can do that."
}

// Returns none if the row is someone else's.
pub fn own<T>(user: User, stored: Private<T>) -> read T? {
  from stored

  claim (result is not none) == (stored.owner == user.id)

  stored.read(private_rows.read_as(user.id))
}

// ## Profiles

pub fn own_profile(db: State, user: User) -> Profile? {
  check_role(user, :employee)
  stored = try db.profiles.get(user.id)
  own(user, stored)
}

pub fn enrolled_profile(db: State, user: User) -> Profile {
  own_profile(db, user) else fail calls.invalid("Fill in your profile first.")
}

// This looks at the account as it is in the change, in case they've been given another role since
// their request arrived.
pub fn check_may_enroll(user: User, tx: Tx) {
  if not state.is_active_employee(tx, user.id) { fail calls.forbidden(only_for(:employee)) }
}

// ## An employee's questions

pub fn own_questions(db: State, user: User) -> Asked {
  check_role(user, :employee)
  stored = db.asked.get(user.id) else return Asked {}
  own(user, stored) else panic("a row's key is its owner")
}

// Their first question is number 1.
pub fn own_question(db: State, user: User, number: Int) -> Question {
  ids = own_questions(db, user).ids
  if not 1 <= number <= ids.size { fail calls.not_found("You have no such question.") }
  question_with_id(db, ids[number - 1])
}

// ## The desk

pub fn desk_questions(db: State, user: User) -> List<Question> {
  check_role(user, :adviser)
  db.questions.all().values()
}

pub fn desk_question(db: State, user: User, id: Str) -> Question {
  check_role(user, :adviser)
  question_with_id(db, id)
}

pub fn desk_notes(db: State, user: User, id: Str) -> List<DeskNote> {
  check_role(user, :adviser)
  db.notes.all().under(id).values()
}

pub fn desk_choices(db: State, user: User) -> Choices {
  check_role(user, :adviser)
  organization.all_choices(db)
}

fn question_with_id(db: State, id: Str) -> Question {
  question = db.questions.get(id) else fail calls.not_found("There's no such question.")
  if question.id != id { panic("a question's key is its id") }
  question
}
