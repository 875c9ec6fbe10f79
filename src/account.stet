// Signing in, and a user's own account. Accounts are made by invitation, in people.stet.
import calls
import server/backend { Password, Session, User }
import ./access { Action }
import ./roles { Role }
import ./rows
import ./state { database, State }

pub type UserName = rows.Name

pub fn name_of(db: State, user_id: Str) -> Text { db.names.get(user_id) else "" }

// The page offers only the actions in `may`, and never tests a role itself.
pub data Me { name: Text, role: Role, may: List<Action> }

export query me(user: User, db: State) -> Me {
  Me {
    name: name_of(db, user.id),
    role: roles.with_rank(user.role),
    may: Action.all.filter(action => access.may(user.role, action)),
  }
}

// No form sends this. It's here to tell a stranger who calls it why they're refused.
export mutation join(name: UserName, email: Text, password: Password, code: Text?) by anyone {
  safe to repeat

  _ = (name, email, password, code)
  fail calls.forbidden("You need an invitation to join.")
}

export mutation sign_in(edit session: Session, email: Text, password: Password) by anyone {
  safe to repeat

  backend.sign_in(edit session, email, password, database)
}

export mutation change_password(
  edit session: Session,
  user: User,
  old_password: Password,
  new_password: Password,
) {
  backend.change_password(edit session, user, old_password, new_password, database, (_, _) => {})
}
