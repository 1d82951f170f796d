// Joining, signing in, and a user's own account.
import calls
import calls { Edit }
import server/backend { Password, Session, User }
import server/members { Members }
import ../share/joining { anyone_may_join }
import ./account_mail
import ./records { Account, AccountNumber }
import ./roles { Role }
import ./state { database, State }

pub type UserName = state.UserName

// Who did something, as they are now. Anyone may take any name, so it's never shown by itself.
pub data Byline { name: Text, number: AccountNumber, role: Role }

pub fn byline(db: State, user_id: Str) -> Byline {
  // A number is a row's key, so no two accounts can be given the same one.
  claim db.accounts.row(result.number)?.user_id == user_id

  (number, account) =
    db.accounts.find(it => it.user_id, user_id) else panic("every account is given a number")
  Byline { name: db.names.get(user_id) else "", number, role: roles.with_rank(account.rank) }
}

// Gives an account a number if it has none, and brings the copy of its role up to date.
pub fn enroll(edit db: State, everyone: Members, user_id: Str) {
  account = Account { user_id, rank: everyone.get(user_id)?.role else panic("they're a member") }
  match db.accounts.find(it => it.user_id, user_id) {
    none => db.accounts.insert(db.accounts.size() + 1, account)
    some((number, saved)) => if saved != account { db.accounts.put(number, account) }
  }
}

pub data Profile { name: UserName, number: AccountNumber, role: Role }

export query me(user: User, db: State) -> Profile {
  number = byline(db, user.id).number
  Profile { name: own_name(db, user), number, role: roles.with_rank(user.role) }
}

// The record goes by account, so past claims and rulings show the new name too.
export mutation rename(user: User, edit db: State, change: Edit<UserName>) -> UserName {
  name = change.over(own_name(db, user))
  db.names.put(user.id, name)
  name
}

fn own_name(db: State, user: User) -> UserName {
  db.names.get(user.id) else panic("every account is given a name")
}

// The page calls this twice: the first call mails a code, and the second brings it. Without that, a
// stranger could take someone's address, and be given their records by staff who go by it. The
// function that's passed last runs in the transaction that adds the user. It can refuse them or
// save rows.
export mutation join(
  edit session: Session,
  name: UserName,
  email: Text,
  password: Password,
  code: Text?,
) by anyone {
  safe to repeat

  if not anyone_may_join { fail calls.forbidden("You need an invitation to join.") }
  account_mail.check_can_send()
  backend.sign_up_with_code(edit session, email, password, code, database, (draft, user) => {
    draft.state.names.insert(user.id, name)
    enroll(edit draft.state, draft.tx.members, user.id)
  })
}

export mutation sign_in(edit session: Session, email: Text, password: Password) by anyone {
  safe to repeat

  backend.sign_in(edit session, email, password, database)
}

export mutation change_password(
  edit session: Session,
  user: User,
  old_password: Password,
  new_password: Password,
) {
  backend.change_password(edit session, user, old_password, new_password, database, (_, _) => {})
}
