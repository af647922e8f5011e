// Signing in, and a user's own account.
import calls { Edit }
import server/backend { Password, Session, User }
import ./roles
import ./state { database, State }

pub type UserName = state.UserName

export query my_name(user: User, db: State) -> UserName { db.name_of(user.id) }

export mutation rename(user: User, edit db: State, change: Edit<UserName>) -> UserName {
  name = change.over(db.name_of(user.id))
  set_name(edit db, user.id, name)
  name
}

// `field` is where a form with several fields shows the refusal.
pub fn set_name(edit db: State, user_id: Str, name: UserName, field: Str? = none) {
  if not db.may_have_name(user_id, name) {
    fail calls.invalid("Someone else on the team has that name.", field: field)
  }

  db.put_name(user_id, name)
}

export query is_maintainer(user: User) -> Bool { roles.with_rank(user.role) is :maintainer }

export mutation sign_in(edit session: Session, email: Text, password: Password) by anyone {
  safe to repeat

  backend.sign_in(edit session, email, password, database)
}

export mutation change_password(
  edit session: Session,
  user: User,
  old_password: Password,
  new_password: Password,
) {
  backend.change_password(edit session, user, old_password, new_password, database, (_, _) => {})
}
