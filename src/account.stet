// Signing in, and a user's own account.
import server/backend { Password, Session, User }
import ./access
import ./naming
import ./records { Signature }
import ./roles { Role }
import ./state { database, State }

pub type UserName = state.UserName

pub fn name_of(db: State, user_id: Str) -> UserName { db.names.get(user_id) else "Someone" }

// The record shows names, so someone who took a colleague's could seem to sign as them.
pub fn set_name(edit db: State, user_id: Str, name: UserName) {
  others = db.names.all().keys().filter(id => id != user_id)
  naming.check(name, others.map(id => Text(name_of(db, id))))
  db.names.put(user_id, name)
}

// A signature, as the page shows it.
pub data Signed { name: Text, at: Moment }

pub fn Signed.new(db: State, signature: Signature) -> Signed {
  Signed { name: name_of(db, signature.user_id), at: signature.at }
}

// The page offers only what these allow.
pub data Me { name: UserName, role: Role, may_record: Bool, is_lead: Bool }

export query me(user: User, db: State) -> Me {
  Me {
    name: name_of(db, user.id),
    role: roles.with_rank(user.role),
    may_record: access.may_record(user.role),
    is_lead: access.is_lead(user.role),
  }
}

export mutation sign_in(edit session: Session, email: Text, password: Password) by anyone {
  safe to repeat

  backend.sign_in(edit session, email, password, database)
}

export mutation change_password(
  edit session: Session,
  user: User,
  old_password: Password,
  new_password: Password,
) {
  backend.change_password(edit session, user, old_password, new_password, database, (_, _) => {})
}
