// Joining, signing in, and a user's own account.
import calls { Edit }
import error
import server/backend { Password, Session, User }
import ../share/joining { anyone_may_join }
import ./account_mail
import ./roles { Role }
import ./saved/profile { Profile, name_key }
import ./state { database, State }

pub type UserName = profile.UserName

pub data Me { name: UserName, wants_mail: Bool, is_steward: Bool, is_admin: Bool }

export query me(user: User, db: State) -> Me {
  mine = db.profiles.get(user.id) else panic("joining saves a profile")
  Me {
    name: mine.name,
    wants_mail: mine.wants_mail,
    is_steward: roles.is_steward(user.role),
    is_admin: user.role >= Role.admin.rank(),
  }
}

// Fails if the account may not be given this name. One that already shares it keeps it.
// `account_id` is none for someone who has no account yet.
pub fn check_name(db: State, account_id: Str?, name: Str) {
  spec is_own = account_id is some(id)
    and db.profiles.row(id) is some(own)
    and name_key(own.name) == name_key(name)
  claim fails
    == (not is_own and any other_id: Text {
      db.profiles.row(other_id) is some(other) and name_key(other.name) == name_key(name)
    })

  holders = db.profiles.all_with_key(it => it.name, name_key(name)).keys()
  prove if holders.first() is some(first) {
    db.profiles.row(first) is some(holder) and name_key(holder.name) == name_key(name)
  }

  is_holder = account_id is some(id) and holders.has(id)
  if not holders.is_empty() and not is_holder {
    // This isn't `calls.invalid`, since the change that signs someone up can't fail with that.
    fail error.with_field(error.bad_request("Someone already has that name."), "name")
  }
}

pub data Preferences { name: UserName, wants_mail: Bool }

export mutation update(user: User, edit db: State, change: Edit<Preferences>) -> Preferences {
  mine = db.profiles.get(user.id) else panic("joining saves a profile")
  edited = change.over(Preferences { name: mine.name, wants_mail: mine.wants_mail })
  check_name(db, user.id, edited.name)
  db.profiles.put(user.id, Profile { ..mine, name: edited.name, wants_mail: edited.wants_mail })
  edited
}

// The page calls this twice: the first call mails a code, and the second brings it. Without that, a
// stranger could take someone's address, and be made a steward in their place.
export mutation join(
  edit session: Session,
  name: UserName,
  email: Text,
  password: Password,
  code: Text?,
) by anyone {
  safe to repeat

  if not anyone_may_join { fail calls.forbidden("You need an invitation to join.") }
  account_mail.check_can_send()

  // This only saves them a wait for the code, since the name may be taken meanwhile.
  if code is none { check_name(database.state(), none, name) }
  backend.sign_up_with_code(edit session, email, password, code, database, (draft, _) => {
    check_name(draft.state, draft.tx.user_id, name)
    draft.state.profiles.insert(draft.tx.user_id, Profile { name })
  })
}

export mutation sign_in(edit session: Session, email: Text, password: Password) by anyone {
  safe to repeat

  backend.sign_in(edit session, email, password, database)
}

export mutation change_password(
  edit session: Session,
  user: User,
  old_password: Password,
  new_password: Password,
) {
  backend.change_password(edit session, user, old_password, new_password, database, (_, _) => {})
}
