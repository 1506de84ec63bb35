// Who may see and do what. Queries and mutations get their rows from these functions, and don't
// test the user themselves.
import calls
import server/backend { User }
import ./roles { Role }

pub fn check_role(user: User, role: Role) {
  claim succeeds == (user.role == role.rank())

  if user.role != role.rank() { fail calls.forbidden(only_for(role)) }
}

table only_for(role: Role) -> Str {
  :employee => "That's only for employees. The personnel office's accounts can't enroll or ask."
  :adviser  => "Only advisers can use the desk."
  :admin    => "Only an administrator can do that."
}
