// Who may see and do what. Queries and mutations get their rows from these functions, and don't
// test the user themselves.
//
// The group shares its whole log, so reading a row only takes someone who is signed in.
import calls
import server/backend { Tx, User }
import ./claim_book { ClaimBook }
import ./roles
import ./state { Fence, Patrol, Profile, State }

// Someone who is signed in.
pub type Caller { pub readonly id: Text, pub readonly is_leader: Bool }

pub fn Caller.of(user: User) -> Caller {
  Caller { id: user.id, is_leader: roles.is_leader(user.role) }
}

// A mutation takes its caller from the transaction, since that's who `State.rules` judges.
pub fn Caller.behind(tx: Tx) -> Caller {
  Caller { id: tx.user_id, is_leader: roles.is_leader(tx.role) }
}

// Whether they may correct or take back something that `author_id` entered.
pub fn Caller.may_change(self, author_id: Str) -> Bool { @is_leader or @id == author_id }

pub fn profile(db: State, _caller: Caller, id: Str) -> Profile {
  db.profiles.get(id) else panic("every account is saved with a profile")
}

// ## Fences

pub fn fences(db: State, _caller: Caller) -> List<(Text, Fence)> { db.fences.all().to_list() }

pub fn fence(db: State, _caller: Caller, id: Str) -> Fence {
  db.fences.get(id) else fail calls.not_found("There's no such fence. It may have been removed.")
}

// ## Patrols

pub fn patrols(db: State, _caller: Caller) -> List<(Text, Patrol)> { db.patrols.all().to_list() }

pub fn patrols_on(db: State, _caller: Caller, fence_id: Str) -> List<(Text, Patrol)> {
  db.patrols.all_with_key(it => it.fence, fence_id).to_list()
}

pub fn check_may_remove_patrol(db: State, caller: Caller, id: Str) {
  patrol = db.patrols.get(id) else fail calls.not_found("That patrol has already been removed.")
  if not caller.may_change(patrol.herder_id) {
    fail calls.forbidden("Only the herder who logged a patrol, or a leader, can remove it.")
  }
}

// ## Claims

pub fn claims_on(db: State, _caller: Caller, fence_id: Str) -> ClaimBook {
  db.claims.get(fence_id) else ClaimBook {}
}

pub fn claims_to_release(db: State, caller: Caller, fence_id: Str, herder_id: Str) -> ClaimBook {
  if not caller.may_change(herder_id) {
    fail calls.forbidden("Only the herder who made a claim, or a leader, can release it.")
  }

  claims_on(db, caller, fence_id)
}
