// Signing in, and a user's own account.
import calls
import server/backend { Password, Session, User }
import ../share/roles { Role }
import ./access
import ./state { database, State }

pub type UserName = state.UserName

pub fn name_of(db: State, user_id: Str) -> Text { db.names.get(user_id) else "" }

pub data Me { name: Text, role: Role, is_engineer: Bool, is_operator: Bool }

export query me(user: User, db: State) -> Me {
  actor = access.reader(user)
  Me {
    name: name_of(db, user.id),
    role: actor.role,
    is_engineer: actor.is_engineer(),
    is_operator: actor.is_operator(),
  }
}

// Everyone comes by an invitation, from people.stet. This only says so to whoever asks to join. The
// parameters keep their names, since a call with an unknown field gets a different refusal.
export mutation join(name: UserName, email: Text, password: Password, code: Text?) by anyone {
  _ = (name, email, password, code)
  fail calls.forbidden("You need an invitation to join.")
}

export mutation sign_in(edit session: Session, email: Text, password: Password) by anyone {
  safe to repeat

  backend.sign_in(edit session, email, password, database)
}

export mutation change_password(
  edit session: Session,
  user: User,
  old_password: Password,
  new_password: Password,
) {
  backend.change_password(edit session, user, old_password, new_password, database, (_, _) => {})
}
