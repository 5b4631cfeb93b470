// Signing in, and a user's own account.
import calls { Edit }
import server/backend { Password, Session, User }
import ./access
import ./roles { Role }
import ./state { database, State }

pub type UserName = state.UserName

pub fn name_of(db: State, user_id: Str) -> Text { db.names.get(user_id) else "" }

// A Stamp as the page shows it.
pub data Signature { name: Text, at: Moment }

pub fn signature(db: State, stamp: state.Stamp) -> Signature {
  Signature { name: name_of(db, stamp.user_id), at: stamp.at }
}

pub data LabLink { key id: Text, name: Text }

pub data Me {
  name: Text,
  role: Role,
  labs: List<LabLink>,
  openable_lab_ids: List<Text>,
  has_books: Bool,
}

export query me(user: User, db: State) -> Me {
  labs = db.labs_of(user.id).map(((id, lab)) => LabLink { id, name: lab.name })
  Me {
    name: name_of(db, user.id),
    role: roles.with_rank(user.role),
    labs,
    openable_lab_ids: access.openable_lab_ids(db, user),
    has_books: db.books is not none,
  }
}

export mutation rename(user: User, edit db: State, change: Edit<UserName>) -> UserName {
  name = change.over(db.names.get(user.id) else panic("every account has a name"))
  db.names.put(user.id, name)
  name
}

export mutation sign_in(edit session: Session, email: Text, password: Password) by anyone {
  safe to repeat

  backend.sign_in(edit session, email, password, database)
}

export mutation change_password(
  edit session: Session,
  user: User,
  old_password: Password,
  new_password: Password,
) {
  backend.change_password(edit session, user, old_password, new_password, database, (_, _) => {})
}
