// Joining, signing in, and a user's own account.
import calls { Edit }
import server/backend { Password, Session, User }
import ../share/joining { anyone_may_join }
import ./account_mail
import ./roles { Role }
import ./saved/profile { Profile }
import ./state { database, State }

pub type UserName = profile.UserName

pub data Me { name: UserName, wants_mail: Bool, is_steward: Bool, is_admin: Bool }

export query me(user: User, db: State) -> Me {
  mine = db.profiles.get(user.id) else panic("joining saves a profile")
  Me {
    name: mine.name,
    wants_mail: mine.wants_mail,
    is_steward: roles.is_steward(user.role),
    is_admin: user.role >= Role.admin.rank(),
  }
}

pub data Preferences { name: UserName, wants_mail: Bool }

export mutation update(user: User, edit db: State, change: Edit<Preferences>) -> Preferences {
  mine = db.profiles.get(user.id) else panic("joining saves a profile")
  edited = change.over(Preferences { name: mine.name, wants_mail: mine.wants_mail })
  db.profiles.put(user.id, Profile { ..mine, name: edited.name, wants_mail: edited.wants_mail })
  edited
}

// The page calls this twice: the first call mails a code, and the second brings it. Without that, a
// stranger could take someone's address, and be made a steward in their place.
export mutation join(
  edit session: Session,
  name: UserName,
  email: Text,
  password: Password,
  code: Text?,
) by anyone {
  safe to repeat

  if not anyone_may_join { fail calls.forbidden("You need an invitation to join.") }
  account_mail.check_can_send()
  backend.sign_up_with_code(edit session, email, password, code, database, (draft, _) => {
    draft.state.profiles.insert(draft.tx.user_id, Profile { name })
  })
}

export mutation sign_in(edit session: Session, email: Text, password: Password) by anyone {
  safe to repeat

  backend.sign_in(edit session, email, password, database)
}

export mutation change_password(
  edit session: Session,
  user: User,
  old_password: Password,
  new_password: Password,
) {
  backend.change_password(edit session, user, old_password, new_password, database, (_, _) => {})
}
