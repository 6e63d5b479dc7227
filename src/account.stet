// Signing in, and a user's own account.
import calls { Edit }
import error
import server/backend { Password, Session, User }
import ./roles { Role }
import ./state { database, name_key, State }

pub type UserName = state.UserName

pub fn name_of(db: State, user_id: Str) -> Text { db.names.get(user_id) else "" }

// The ids of everyone on the team, including those who are invited or disabled.
pub fn everyone(db: State) -> List<Text> { db.names.all().keys() }

pub fn is_in_use(db: State, name: Str) -> Bool {
  claim result == any id: Text { has_name(db, id, name) }

  db.names.count_by(it => it.by_key, name_key(name)) > 0
}

// People never clash with their own name, even if older data has them sharing it.
pub fn set_name(edit db: State, user_id: Str, name: UserName) {
  claim succeeds == (has_name(old db, user_id, name) or not is_in_use(old db, name))
  claim if succeeds {
    db.names.row(user_id) == name and db.names.differs_only_at(old db.names, user_id)
  }

  is_own = db.names.get(user_id) is some(current) and name_key(current) == name_key(name)
  if not is_own and is_in_use(db, name) {
    fail error.with_sentence(error.bad_request(), "That name is in use. Please choose another.")
  }

  db.names.put(user_id, name)
}

spec fn has_name(db: State, user_id: Str, name: Str) -> Bool {
  db.names.row(user_id) is some(held) and name_key(held) == name_key(name)
}

export query my_name(user: User, db: State) -> Text { name_of(db, user.id) }

export mutation rename(user: User, edit db: State, change: Edit<UserName>) -> UserName {
  name = change.over(db.names.get(user.id) else panic("every account has a name"))
  set_name(edit db, user.id, name)
  name
}

export query is_lead(user: User) -> Bool { user.role >= Role.lead.rank() }
export query is_admin(user: User) -> Bool { user.role >= Role.admin.rank() }

// People join only by invitation, in people.stet. The page doesn't call this, and it stays so that
// anyone who does is told why they can't.
export mutation join(
  edit _session: Session,
  name: UserName,
  email: Text,
  password: Password,
  code: Text?,
) by anyone {
  safe to repeat

  _ = (name, email, password, code)  // A caller sends these by name, so they keep theirs.
  fail calls.forbidden("You need an invitation to join.")
}

export mutation sign_in(edit session: Session, email: Text, password: Password) by anyone {
  safe to repeat

  backend.sign_in(edit session, email, password, database)
}

export mutation change_password(
  edit session: Session,
  user: User,
  old_password: Password,
  new_password: Password,
) {
  backend.change_password(edit session, user, old_password, new_password, database, (_, _) => {})
}
