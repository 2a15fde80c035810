// Joining, signing in, and a user's own account.
import calls
import server/backend { Password, Session, User }
import ./access
import ./account_mail
import ./roles { Role }
import ./state { database, State }

pub type UserName = state.UserName

pub fn name_of(db: State, user_id: Str) -> Text { db.names.get(user_id) else "" }

export query my_name(user: User, db: State) -> UserName {
  db.names.get(user.id) else panic("joining saves a name")
}

// An open page asks every two seconds for a query that doesn't take the State.
export query is_staff(user: User, _db: State) -> Bool { user.role >= Role.staff.rank() }
export query is_admin(user: User, _db: State) -> Bool { user.role >= Role.admin.rank() }

// Staff are prompted until they've chosen some settings, since days end at the wrong hour in the
// wrong time zone.
export query should_set_up(user: User, db: State) -> Bool {
  is_staff(user, db) and db.settings == state.Settings {}
}

// The page calls this twice: the first call mails a code, and the second brings it. Without that, a
// stranger could join under a colleague's address. The function that's passed last runs in the
// transaction that adds the user.
export mutation join(
  edit session: Session,
  name: UserName,
  email: Text,
  password: Password,
  code: Text?,
) by anyone {
  safe to repeat

  access.check_may_join(database.state(), email)
  account_mail.check_can_send()
  backend.sign_up_with_code(edit session, email, password, code, database, (draft, user) => {
    draft.state.names.insert(user.id, name)
  })
}

export mutation sign_in(edit session: Session, email: Text, password: Password) by anyone {
  safe to repeat

  backend.sign_in(edit session, email, password, database)
}

export mutation rename(user: User, edit db: State, change: calls.Edit<UserName>) -> UserName {
  name = change.over(my_name(user, db))
  db.names.put(user.id, name)
  name
}

export mutation change_password(
  edit session: Session,
  user: User,
  old_password: Password,
  new_password: Password,
) {
  backend.change_password(edit session, user, old_password, new_password, database, (_, _) => {})
}
