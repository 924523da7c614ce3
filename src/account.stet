// Signing in, and a user's own account.
import server/backend { Password, Session, User }
import ./access
import ./roles { Role }
import ./state { State, database }

pub type UserName = state.UserName

pub fn name_of(db: State, user_id: Str) -> Text { db.names.get(user_id) else "" }

// A buyer typed a contact's name, so they get the address that they signed in with.
export query my_name(user: User) -> Text {
  if access.is_buyer(user) { return name_of(database.state(), user.id) }
  database.members().get(user.id)?.name else ""
}

export query is_buyer(user: User) -> Bool { access.is_buyer(user) }
export query is_admin(user: User) -> Bool { user.role >= Role.admin.rank() }

export mutation sign_in(edit session: Session, email: Text, password: Password) by anyone {
  safe to repeat

  backend.sign_in(edit session, email, password, database)
}

export mutation change_password(
  edit session: Session,
  user: User,
  old_password: Password,
  new_password: Password,
) {
  backend.change_password(edit session, user, old_password, new_password, database, (_, _) => {})
}
