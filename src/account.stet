// Joining, signing in, and a user's own account.
import calls { Edit }
import error
import server/backend { Password, Session, User }
import ../share/joining { anyone_may_join }
import ./access { Caller }
import ./account_mail
import ./entries { UnsavedEntryId }
import ./state { database, FamilyName, Profile, State, UserName }

pub data OwnDetails { name: UserName, family: FamilyName }
pub data Me { details: OwnDetails, is_leader: Bool }

fn own_details(db: State, user: User) -> OwnDetails {
  Profile { name, family } = access.profile(db, Caller.of(user), user.id)
  OwnDetails { name, family }
}

export query me(user: User, db: State) -> Me {
  Me { details: own_details(db, user), is_leader: Caller.of(user).is_leader }
}

export mutation edit_details(
  user: User,
  edit db: State,
  change: Edit<OwnDetails>,
  _entry: UnsavedEntryId? = none,
) -> OwnDetails {
  details = change.over(own_details(db, user))
  db.put_profile(user.id, Profile { name: details.name, family: details.family })
  details
}

// The page calls this twice: the first call mails a code, and the second brings it. Without that, a
// stranger could take someone's address, and be given their records by a leader who goes by it. The
// function that's passed last runs in the transaction that adds the user. It can refuse them or
// save rows.
export mutation join(
  edit session: Session,
  name: UserName,
  email: Text,
  password: Password,
  code: Text?,
) by anyone {
  safe to repeat

  if not anyone_may_join { fail calls.forbidden("You need an invitation to join.") }
  account_mail.check_can_send()
  backend.sign_up_with_code(edit session, email, password, code, database, (draft, user) => {
    draft.state.put_profile(user.id, Profile { name }) catch _ {
      fail error.conflict("Someone else has that name.")
    }
  })
}

export mutation sign_in(edit session: Session, email: Text, password: Password) by anyone {
  safe to repeat

  backend.sign_in(edit session, email, password, database)
}

export mutation change_password(
  edit session: Session,
  user: User,
  old_password: Password,
  new_password: Password,
) {
  backend.change_password(edit session, user, old_password, new_password, database, (_, _) => {})
}
