// Signing in, and a user's own account.
import calls
import server/backend { Password, Session, User }
import ./roles { Role }
import ./state { database, State }

pub type UserName = state.UserName

pub fn name_of(db: State, user_id: Str) -> Text { db.names.get(user_id) else "" }

// Only a team member has a `river_id`.
pub data Me { name: Text, role: Role, river_id: Text? }

export query me(user: User, db: State) -> Me {
  role = roles.with_rank(user.role)
  Me {
    name: name_of(db, user.id),
    role,
    river_id: if role is :team { db.postings.get(user.id) } else { none },
  }
}

// The page never calls this. It's here so that whoever asks to join is told why they can't.
// allow(unread): without these parameters, the request would be refused as a malformed one.
export mutation join(
  edit session: Session,
  name: UserName,
  email: Text,
  password: Password,
  code: Text?,
) by anyone {
  safe to repeat

  fail calls.forbidden("You need an invitation to join.")
}

export mutation sign_in(edit session: Session, email: Text, password: Password) by anyone {
  safe to repeat

  backend.sign_in(edit session, email, password, database)
}

export mutation change_password(
  edit session: Session,
  user: User,
  old_password: Password,
  new_password: Password,
) {
  backend.change_password(edit session, user, old_password, new_password, database, (_, _) => {})
}
