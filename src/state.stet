// What the server saves, and the rules that it follows. Rows are held in memory, and each change is
// synced to a log on disk before the reply is sent.
import server/members
import server/saved_state
import server/store
import ../share/stretch { Stretch }
import ./roles { Role }

// A form shows the message that follows each `where`.
pub type UserName = Text
  where not it.is_blank() and it.char_count() <= 100, "Enter a name of up to 100 characters."

// This is blank for someone who hasn't said.
pub type FamilyName = Text where it.char_count() <= 60, "Enter a family of up to 60 characters."

pub data Profile { name: UserName, family: FamilyName = "" }

pub type PlaceName = Text
  where not it.is_blank() and it.char_count() <= 60, "Enter a name of up to 60 characters."

pub data Fence { name: PlaceName, extent: Stretch }

// Everyone in the group may see all of these rows.
pub type State {
  // By user id. Show these to others, and not email addresses.
  pub profiles: store.Table<Text, Profile> = store.Table(),
  pub fences: store.Table<Text, Fence> = store.Table(),  // by id
}

pub State is store.Tables

pub const database = saved_state.Database<State>.new()

// Users sign in with an email address that they've shown is theirs. Their session is in a cookie.
pub const store_options: saved_state.Options = saved_state.Options {
  members: members.Options {
    token_transport: :cookie,
    names: :confirmed_emails,
    // So that a leader who leaves can be removed by another.
    top_role: Role.leader.rank(),
  },
}

pub State is saved_state.Stored {
  keeps_members = true
  keeps_jobs = true
  staff_role = Role.leader.rank()  // The lowest rank for an export that takes `Staff`.

  // This runs after every change, whichever mutation, job or sign-up made it. If a rule is broken,
  // nothing is saved. To add a rule, copy one of these, and test it in state.tests.
  fn rules(before: State, after: State, edit tx: saved_state.Tx) {
    // A new table won't compile until it's listed here. Give it a rule, or write `name: _`.
    State { profiles, fences } = after

    is_leader = roles.is_leader(tx.role)

    only_own_profile = profiles.all_changes(before.profiles, (id, _, _) => id == tx.user_id)
    tx.guard_rule("only a leader names someone else", is_leader or only_own_profile)

    fences_unchanged = fences.all_changes(before.fences, (_, _, _) => false)
    kept_fences = tx.keeps_rule("only a leader changes a fence", is_leader or fences_unchanged)
    proved require kept_fences
  }
}
