// Signing in, and a user's own account.
import calls
import server/backend { Password, Session, User }
import ./roles
import ./roles { Role }
import ./state { database, State }

pub type UserName = state.UserName

pub fn name_of(db: State, user_id: Str) -> Text { db.names.get(user_id) else "" }

pub data Me { name: Text, role: Role, chain_id: Text? }

export query me(user: User, db: State) -> Me {
  Me {
    name: name_of(db, user.id),
    role: roles.with_rank(user.role),
    chain_id: db.managers.get(user.id),
  }
}

// The ratings are the group's own business, so everyone comes in by `people.invite`. The page never
// calls this, and anyone else who does is told why they can't join.
export mutation join(name: UserName, email: Text, password: Password, code: Text?) by anyone {
  _ = (name, email, password, code)  // A call is only read if it has these names.
  fail calls.forbidden("You need an invitation to join.")
}

export mutation sign_in(edit session: Session, email: Text, password: Password) by anyone {
  safe to repeat

  backend.sign_in(edit session, email, password, database)
}

export mutation change_password(
  edit session: Session,
  user: User,
  old_password: Password,
  new_password: Password,
) {
  backend.change_password(edit session, user, old_password, new_password, database, (_, _) => {})
}
