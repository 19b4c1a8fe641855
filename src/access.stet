// Who may see and do what. Queries and mutations don't test the user themselves, and get from these
// functions the rows that they show or act on. The tables are only read directly by what's just for
// `Staff`, by entries.stet, and by State's own yes-or-no questions, such as `has_history`.
//
// The group shares its whole log, so reading a row only takes someone who is signed in.
import calls
import server/backend { Tx, User }
import ./claim_book { ClaimBook }
import ./roles
import ./state { Break, BreakClaim, Fence, Finished, Patrol, Profile, State }

// Someone who is signed in.
pub type Caller { pub readonly id: Text, pub readonly is_leader: Bool }

pub fn Caller.of(user: User) -> Caller {
  Caller { id: user.id, is_leader: roles.is_leader(user.role) }
}

// A mutation takes its caller from the transaction, since that's who `State.rules` judges.
pub fn Caller.behind(tx: Tx) -> Caller {
  Caller { id: tx.user_id, is_leader: roles.is_leader(tx.role) }
}

// Whether they may correct or take back something that `author_id` entered.
pub fn Caller.may_change(self, author_id: Str) -> Bool { @is_leader or @id == author_id }

// The same for a claim to use, so that it doesn't depend on `Caller`.
pub spec fn is_author_or_leader(tx: Tx, author_id: Str) -> Bool {
  tx.user_id == author_id or roles.is_leader(tx.role)
}

pub fn profile(db: State, _caller: Caller, id: Str) -> Profile {
  db.profiles.get(id) else panic("every account is saved with a profile")
}

pub fn profiles(db: State, _caller: Caller) -> List<(Text, Profile)> { db.profiles.all().to_list() }

// ## Fences

pub fn fences(db: State, _caller: Caller) -> List<(Text, Fence)> { db.fences.all().to_list() }

pub fn fence(db: State, _caller: Caller, id: Str) -> Fence {
  db.fences.get(id) else fail calls.not_found("There's no such fence. It may have been removed.")
}

// ## Patrols

pub fn patrols(db: State, _caller: Caller) -> List<(Text, Patrol)> { db.patrols.all().to_list() }

pub fn patrols_on(db: State, _caller: Caller, fence_id: Str) -> List<(Text, Patrol)> {
  claim every (id, patrol) in result {
    db.patrols.row(id) == patrol and patrol.fence_id == fence_id
  }

  claim every id: Text {
    if db.patrols.row(id) is some(patrol) and patrol.fence_id == fence_id {
      result.has((id, patrol))
    }
  }

  db.patrols.all_with_key(it => it.fence, fence_id).to_list()
}

pub fn patrol_to_remove(db: State, caller: Caller, id: Str) -> Patrol {
  patrol = db.patrols.get(id) else fail calls.not_found("That patrol has already been removed.")
  if not caller.may_change(patrol.herder_id) {
    fail calls.forbidden("Only the herder who logged a patrol, or a leader, can remove it.")
  }

  patrol
}

// What a patrol keeps finished, if it's the caller's own. Not even a leader gives back another's.
pub fn own_finished(db: State, caller: Caller, id: Str) -> List<Finished>? {
  if db.patrols.get(id)?.herder_id == caller.id { db.finished.get(id) } else { none }
}

// ## Claims

pub fn claims_on(db: State, _caller: Caller, fence_id: Str) -> ClaimBook {
  db.claims.get(fence_id) else ClaimBook {}
}

pub fn claims_to_release(db: State, caller: Caller, fence_id: Str, herder_id: Str) -> ClaimBook {
  check_may_release(caller, herder_id)
  claims_on(db, caller, fence_id)
}

pub fn claims_to_move(db: State, caller: Caller, fence_id: Str, herder_id: Str) -> ClaimBook {
  check_may_move(caller, herder_id)
  claims_on(db, caller, fence_id)
}

pub fn claim_on_break(db: State, _caller: Caller, id: Str) -> BreakClaim? {
  db.break_claims.get(id)
}

pub fn check_may_release(caller: Caller, herder_id: Str) {
  if not caller.may_change(herder_id) {
    fail calls.forbidden("Only the herder who made a claim, or a leader, can release it.")
  }
}

pub fn check_may_move(caller: Caller, herder_id: Str) {
  if caller.id != herder_id {
    fail calls.forbidden("Only the herder who made a claim can move its day.")
  }
}

// ## Breaks

pub fn breaks(db: State, _caller: Caller) -> List<(Text, Break)> { db.breaks.all().to_list() }

pub fn breaks_on(db: State, _caller: Caller, fence_id: Str) -> List<(Text, Break)> {
  claim every (id, saved) in result { db.breaks.row(id) == saved and saved.fence_id == fence_id }
  claim every id: Text {
    if db.breaks.row(id) is some(saved) and saved.fence_id == fence_id { result.has((id, saved)) }
  }

  claim every j in 0..result.size {
    every i in 0..j { result[i].0 != result[j].0 }
  }

  db.breaks.all_with_key(it => it.fence, fence_id).to_list()
}

pub type BreakAction = claim | correct | repair | reopen

// Returns why the caller may not do this, or none if they may. The lists ask this too, so the page
// offers only what the server would allow.
pub fn break_refusal(caller: Caller, saved: Break, action: BreakAction) -> Str? {
  author_id = saved.repair?.herder_id else saved.reporter_id
  break_rules(
    action,
    is_repaired: saved.repair is not none,
    may_change: caller.may_change(author_id),
  )
}

// The first row that matches wins.
table break_rules(action: BreakAction, is_repaired: Bool, may_change: Bool) -> Str? {
  :claim or :correct or :repair | true  | _     => "That break has already been marked repaired."
  :reopen                       | false | _     => "That break is already open."
  :correct                      | _     | false => "Only the herder who reported a break, or a leader, can correct it."
  :reopen                       | _     | false => "Only the herder who marked a repair, or a leader, can take it back."
  _                             | _     | _     => none
}

pub fn break_for(db: State, caller: Caller, id: Str, action: BreakAction) -> Break {
  saved = db.breaks.get(id) else fail calls.not_found("There's no such break.")
  if break_refusal(caller, saved, action) is some(reason) { fail calls.forbidden(reason) }
  saved
}
