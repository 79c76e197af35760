// Signing in, and a user's own account. People get one by an admin's invitation (people.stet).
import calls
import server/backend { Password, Session, User }
import ./access
import ./roles
import ./roles { Role }
import ./state { database, State }

pub type UserName = state.UserName

pub fn name_of(db: State, user_id: Str) -> Text { db.names.get(user_id) else "" }

// Who is signed in, and what the page should offer them.
pub data Me { name: Text, role: Role, may_inspect: Bool, may_manage: Bool }

export query me(user: User, db: State) -> Me {
  Me {
    name: name_of(db, user.id),
    role: roles.with_rank(user.role),
    may_inspect: access.may(user.role, :inspect),
    may_manage: access.may(user.role, :manage),
  }
}

// The page never calls this. It's here to tell a stranger who tries that they need an invitation.
export mutation join(
  edit _session: Session,
  name: UserName,
  email: Text,
  password: Password,
  code: Text?,
) by anyone {
  safe to repeat

  claim fails

  _ = (name, email, password, code)  // Without these, such a call would be refused as malformed.
  fail calls.forbidden("You need an invitation to join.")
}

export mutation sign_in(edit session: Session, email: Text, password: Password) by anyone {
  safe to repeat

  backend.sign_in(edit session, email, password, database)
}

export mutation change_password(
  edit session: Session,
  user: User,
  old_password: Password,
  new_password: Password,
) {
  backend.change_password(edit session, user, old_password, new_password, database, (_, _) => {})
}
