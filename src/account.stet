// Signing in, and a user's own account. Nobody can join uninvited, since made-up accounts would
// make a crowd look larger than it is.
import calls
import server/backend { Password, Session, User }
import server/members
import ./roles { Role }
import ./state { database, State }

pub type UserName = state.UserName
pub data Me { name: Text, role: Role }

pub fn name_of(db: State, user_id: Str) -> Text { db.names.get(user_id) else "" }

export query me(user: User, db: State) -> Me {
  Me { name: name_of(db, user.id), role: roles.with_rank(user.role) }
}

// This is apart from `me`, since a query that takes `db` can't read the accounts.
export query address(user: User) -> Text {
  // The answer comes from the caller's own account, and nothing else.
  claim if succeeds {
    any members.Members.get(_, id) returned member { id == user.id and member?.name == result }
  }

  member = database.members().get(user.id) else fail calls.not_found()
  member.name
}

export mutation sign_in(edit session: Session, email: Text, password: Password) by anyone {
  safe to repeat

  backend.sign_in(edit session, email, password, database)
}

export mutation change_password(
  edit session: Session,
  user: User,
  old_password: Password,
  new_password: Password,
) {
  backend.change_password(edit session, user, old_password, new_password, database, (_, _) => {})
}
