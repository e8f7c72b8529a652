// Signing in, and a user's own account.
import calls { Edit }
import error
import server/backend { Password, Session, User }
import ./access
import ./state { database, State }

pub type UserName = state.UserName

pub fn name_of(db: State, user_id: Str) -> Text { db.names.get(user_id) else "" }

pub fn check_name_is_free(db: State, user_id: Str, name: Str) {
  if db.is_anothers_name(user_id, name) {
    fail error.bad_request("Someone else has that name. Add an initial to tell them apart.")
  }
}

export query my_name(user: User, db: State) -> UserName {
  db.names.get(user.id) else fail calls.not_found()
}

export mutation rename(user: User, edit db: State, name: Edit<UserName>) -> UserName {
  new_name = name.over(db.names.get(user.id) else fail calls.not_found())
  check_name_is_free(db, user.id, new_name)
  db.names.put(user.id, new_name)
  new_name
}

export query is_head(user: User) -> Bool { access.is_head(user) }

// A stranger's counts would be pooled with everyone else's, so the only way in is people.invite.
// This is here to tell a caller so.
export mutation join(
  edit _: Session,
  name: UserName,
  email: Text,
  password: Password,
  code: Text?,
) by anyone {
  safe to repeat

  _ = (name, email, password, code)  // Without these parameters, a call would just be malformed.
  fail calls.forbidden("You need an invitation to join.")
}

export mutation sign_in(edit session: Session, email: Text, password: Password) by anyone {
  safe to repeat

  backend.sign_in(edit session, email, password, database)
}

export mutation change_password(
  edit session: Session,
  user: User,
  old_password: Password,
  new_password: Password,
) {
  backend.change_password(edit session, user, old_password, new_password, database, (_, _) => {})
}
