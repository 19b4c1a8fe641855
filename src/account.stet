// Signing in, and a user's own account.
import calls { Edit }
import server/backend { Password, Session, User }
import ./access { Caller }
import ./entries { UnsavedEntryId }
import ./state { database, FamilyName, Profile, State, UserName }

pub data OwnDetails { name: UserName, family: FamilyName }
pub data Me { details: OwnDetails, is_leader: Bool }

fn own_details(db: State, user: User) -> OwnDetails {
  Profile { name, family } = access.profile(db, Caller.of(user), user.id)
  OwnDetails { name, family }
}

export query me(user: User, db: State) -> Me {
  Me { details: own_details(db, user), is_leader: Caller.of(user).is_leader }
}

export mutation edit_details(
  user: User,
  edit db: State,
  change: Edit<OwnDetails>,
  _entry: UnsavedEntryId? = none,
) -> OwnDetails {
  details = change.over(own_details(db, user))
  db.put_profile(user.id, Profile { name: details.name, family: details.family })
  details
}

// Every account sees the whole log, so only a leader's invitation gives one. The page never calls
// this. It keeps its parameters, or a caller who sent them would be told that they aren't known.
export mutation join(name: UserName, email: Text, password: Password, code: Text?) by anyone {
  _ = (name, email, password, code)
  fail calls.forbidden("You need an invitation to join.")
}

export mutation sign_in(edit session: Session, email: Text, password: Password) by anyone {
  safe to repeat

  backend.sign_in(edit session, email, password, database)
}

export mutation change_password(
  edit session: Session,
  user: User,
  old_password: Password,
  new_password: Password,
) {
  backend.change_password(edit session, user, old_password, new_password, database, (_, _) => {})
}
