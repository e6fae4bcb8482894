// Signing in, and a user's own account.
import calls { Edit }
import server/backend { Password, Session, User }
import ./roles { Role }
import ./state { database, State }

pub type UserName = state.UserName

pub fn name_of(db: State, user_id: Str) -> Text { db.names.get(user_id) else "" }

fn own_name(db: State, user: User) -> UserName {
  db.names.get(user.id) else panic("every account is saved with a name")
}

export query my_name(user: User, db: State) -> UserName { own_name(db, user) }

export mutation rename(user: User, edit db: State, name: Edit<UserName>) -> UserName {
  new_name = name.over(own_name(db, user))
  if not db.is_name_free(user.id, new_name) {
    fail calls.invalid("Someone else here has that name. Add a surname or an initial.")
  }

  db.names.put(user.id, new_name)
  new_name
}

export query is_foreman(user: User) -> Bool { user.role >= Role.foreman.rank() }
export query is_admin(user: User) -> Bool { user.role >= Role.admin.rank() }

// People get in only by `people.invite`, since nobody could withdraw a stranger's rating. The page
// never calls this. It's here so that a request to join is told why it's refused.
export mutation join(
  edit _session: Session,
  name: UserName,
  email: Text,
  password: Password,
  code: Text?,
) by anyone {
  safe to repeat

  _ = (name, email, password, code)
  fail calls.forbidden("You need an invitation to join.")
}

export mutation sign_in(edit session: Session, email: Text, password: Password) by anyone {
  safe to repeat

  backend.sign_in(edit session, email, password, database)
}

export mutation change_password(
  edit session: Session,
  user: User,
  old_password: Password,
  new_password: Password,
) {
  backend.change_password(edit session, user, old_password, new_password, database, (_, _) => {})
}
