// Each account has one role, which is saved as its rank (`user.role`). A higher rank doesn't
// include a lower one: those who read the questions aren't those who know and manage the accounts.

pub table Role | label: Str {
  employee     | "Employee"
  adviser      | "Adviser"
  admin        | "Administrator"
}

// The gap is for later roles, since a saved rank can't change its meaning.
pub table Role.rank(self) -> Int {
  :employee => 0
  :adviser  => 1
  :admin    => 5
}

pub table with_rank(rank: Int) -> Role {
  1    => :adviser
  5    => :admin
  else => :employee
}

claim every role: Role { with_rank(role.rank()) == role }
