// Signing in, and a user's own account.
import calls { Edit }
import server/backend { Password, Session, User }
import ./access
import ./names
import ./roles
import ./roles { Role }
import ./state { State, database }

pub type UserName = state.UserName

pub fn name_of(db: State, user_id: Str) -> Text { db.names.get(user_id) else "" }

pub fn set_name(edit db: State, user_id: Str, name: UserName) {
  if db.names.get(user_id) != name { names.check_new(db, name, :account(user_id)) }
  db.names.put(user_id, name)
}

pub data Me { name: UserName, role: Role, is_foreman: Bool }

export query me(user: User, db: State) -> Me {
  Me {
    name: own_name(db, user),
    role: roles.with_rank(user.role),
    is_foreman: access.is_foreman(user.role),
  }
}

fn own_name(db: State, user: User) -> UserName {
  db.names.get(user.id) else panic("an account is given a name as it's made")
}

export mutation rename(user: User, edit db: State, change: Edit<UserName>) -> UserName {
  name = change.over(own_name(db, user))
  set_name(edit db, user.id, name)
  name
}

// Accounts are only made by invitation, in people.stet. The page never calls this, but a stranger
// who does is told so.
export mutation join(
  edit _session: Session,
  name: UserName,
  email: Text,
  password: Password,
  code: Text?,
) by anyone {
  safe to repeat

  claim fails

  _ = (name, email, password, code)
  fail calls.forbidden("You need an invitation to join.")
}

export mutation sign_in(edit session: Session, email: Text, password: Password) by anyone {
  safe to repeat

  backend.sign_in(edit session, email, password, database)
}

export mutation change_password(
  edit session: Session,
  user: User,
  old_password: Password,
  new_password: Password,
) {
  backend.change_password(edit session, user, old_password, new_password, database, (_, _) => {})
}
