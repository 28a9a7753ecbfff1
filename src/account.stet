// Signing in, and a user's own account. People join by an invitation, in people.stet.
import calls { Edit }
import server/backend { Password, Session, Tx, User }
import ../share/spelling
import ./access
import ./logbook
import ./roles { Role }
import ./state { database, State }

pub type UserName = state.UserName

pub fn name_of(db: State, user_id: Str) -> Text { db.names.get(user_id) else "" }

// Who is signed in, so that the page can offer just what they may do.
pub data Me { name: UserName, role: Role, is_harbormaster: Bool }

export query me(user: User, db: State) -> Me {
  Me {
    name: own_name(db, user),
    role: roles.with_rank(user.role),
    is_harbormaster: access.is_harbormaster(user.role),
  }
}

fn own_name(db: State, user: User) -> UserName {
  db.names.get(user.id) else panic("every account is given a name")
}

// The logbook shows people by name, so nobody may take another's, and the change is itself logged.
export mutation rename(
  user: User,
  edit db: State,
  edit tx: Tx,
  change: Edit<UserName>,
) -> UserName {
  was = own_name(db, user)
  name = change.over(was)
  if name == was { return name }
  check_name_is_free(db, user.id, name)
  db.names.put(user.id, name)
  logbook.write(edit db, edit tx, :plan, [], "changed their name from {was} to {name}")
  name
}

pub fn check_name_is_free(db: State, user_id: Str, name: Str) {
  others = db.names.all().to_list().filter(((id, _)) => id != user_id)
  if others.any(((_, other)) => spelling.look(other) == spelling.look(name)) {
    fail calls.invalid("Someone else in the crew has that name.")
  }
}

// The page never calls this. It's here so that anyone who does is told why they can't join.
export mutation join(
  edit _session: Session,
  name: UserName,
  email: Text,
  password: Password,
  code: Text?,
) by anyone {
  safe to repeat

  _ = (name, email, password, code)  // A caller sends these by name, so they can't start with _.
  fail calls.forbidden("You need an invitation to join.")
}

export mutation sign_in(edit session: Session, email: Text, password: Password) by anyone {
  safe to repeat

  backend.sign_in(edit session, email, password, database)
}

export mutation change_password(
  edit session: Session,
  user: User,
  old_password: Password,
  new_password: Password,
) {
  backend.change_password(edit session, user, old_password, new_password, database, (_, _) => {})
}
