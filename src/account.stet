// Joining, signing in, and a user's own account.
import calls { Edit }
import error
import server/backend { Password, Session, User }
import ../share/direction { contained }
import ../share/joining { anyone_may_join }
import ./account_mail
import ./names { as_read, is_fit_for_member }
import ./roles { Role }
import ./state { database, State }

pub type UserName = state.UserName

// Gives the name as others are shown it, which can go in a sentence.
pub fn name_of(db: State, user_id: Str) -> Text { contained(db.names.get(user_id) else "") }

pub fn is_name_taken(db: State, name: Str) -> Bool {
  db.names.count_by(it => it.reading, as_read(name)) > 0
}

// An account may always keep its own name, even one from an earlier release that it shares, or that
// couldn't be chosen now.
pub fn save_name(edit db: State, user_id: Str, name: UserName) {
  if db.names.get(user_id) != name { check_fit(name) }
  is_own = db.names.get(user_id) is some(own) and as_read(own) == as_read(name)
  if is_name_taken(db, name) and not is_own {
    fail error.with_field(error.bad_request("That name is taken. Choose another."), "name")
  }

  db.names.put(user_id, name)
}

fn check_fit(name: Str) {
  if is_fit_for_member(name) { return }
  refusal = error.bad_request(
    "A name needs a letter, and can only have visible letters, digits, punctuation and ordinary spaces."
  )
  fail error.with_field(refusal, "name")
}

export query my_name(user: User, db: State) -> UserName { own_name(db, user) }

fn own_name(db: State, user: User) -> UserName {
  db.names.get(user.id) else panic("every account is made with a name")
}

export mutation rename(user: User, edit db: State, name: Edit<UserName>) -> UserName {
  new_name = name.over(own_name(db, user))
  save_name(edit db, user.id, new_name)
  new_name
}

export query is_staff(user: User) -> Bool { user.role >= Role.secretary.rank() }
export query is_admin(user: User) -> Bool { user.role >= Role.admin.rank() }

// The page calls this twice: the first call mails a code, and the second brings it. Without that, a
// stranger could take someone's address, and pass for them with staff who go by it. The name is
// saved in the transaction that adds the account, so a name that's taken leaves no account behind.
export mutation join(
  edit session: Session,
  name: UserName,
  email: Text,
  password: Password,
  code: Text?,
) by anyone {
  safe to repeat

  if not anyone_may_join { fail calls.forbidden("You need an invitation to join.") }
  account_mail.check_can_send()
  check_fit(name)  // so that they hear of it before a code is mailed
  backend.sign_up_with_code(edit session, email, password, code, database, (draft, user) => {
    save_name(edit draft.state, user.id, name)
  })
}

export mutation sign_in(edit session: Session, email: Text, password: Password) by anyone {
  safe to repeat

  backend.sign_in(edit session, email, password, database)
}

export mutation change_password(
  edit session: Session,
  user: User,
  old_password: Password,
  new_password: Password,
) {
  backend.change_password(edit session, user, old_password, new_password, database, (_, _) => {})
}
