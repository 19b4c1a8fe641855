// The conditions that `State.rules` and `State.invariants` put on a change. Each compares the State
// before it with the State after, by a test of each row that has changed. The prover can follow
// such a test, but not a list that's gathered from those rows.
import time { Date }
import server/members { Member }
import ../share/stretch { Stretch }
import ./claim_book { Claim, ClaimBook, has_promise }
import ./giving_back
import ./roles
import ./state { Finished, name_key, Patrol, State }

// A fence has no book until someone has claimed there.
fn claims_in(book: ClaimBook?) -> [Claim] {
  if book is some(found) { found.open } else { [] }
}

// ## Names

pub fn only_changes_own_profile(before: State, after: State, user_id: Str) -> Bool {
  after.profiles.all_changes(before.profiles, (id, _, _) => id == user_id)
}

pub fn new_names_are_unique(before: State, after: State) -> Bool {
  after.profiles.all_new_values(
    before.profiles,
    profile => name_key(profile.name),
    name => after.profiles.count_by(it => it.name, name) <= 1,
  )
}

// ## Invitations

// Inviting someone is the only way to name them, so no invitation can go unrecorded.
pub fn invites_in_own_name(before: State, after: State, user_id: Str) -> Bool {
  after.inviters.all_changes(before.inviters, (_, _, sender) => sender is none or sender == user_id)
    and after.profiles.all_changes(before.profiles, (id, _, profile) => {
      profile is none or id == user_id or after.inviters.get(id) == user_id
    })
}

// Every sender is still a leader, and none is forgotten while their invitation waits.
pub fn invitations_have_leaders(before: State, after: State, account: fn(Str) -> Member?) -> Bool {
  after.inviters.all().values().all(id => {
    account(id) is some(sender) and roles.is_leader(sender.role) and not sender.disabled
  })
    and after.inviters.all_changes(before.inviters, (id, _, sender) => {
      sender is not none or account(id)?.invited != true
    })
}

// ## Fences

pub fn leaves_fences_alone(before: State, after: State) -> Bool {
  after.fences.all_changes(before.fences, (_, _, _) => false)
}

fn is_on_fence(db: State, fence_id: Str, stretch: Stretch) -> Bool {
  db.fences.get(fence_id) is some(fence) and fence.extent.contains(stretch)
}

pub fn patrols_lie_on_fences(before: State, after: State) -> Bool {
  after.patrols.all_new_values(
    before.patrols,
    patrol => (patrol.fence_id, patrol.stretch),
    ((fence_id, stretch)) => is_on_fence(after, fence_id, stretch),
  )
}

// An end that lies on an earlier claim needs no new look.
pub fn claims_lie_on_fences(before: State, after: State) -> Bool {
  after.claims.all_changes(before.claims, (fence_id, old_book, new_book) => {
    extent = after.fences.get(fence_id)?.extent
    claims_in(new_book).all(held => {
      [held.stretch.start, held.stretch.end].all(mark => {
        extent?.has_mark(mark) == true or claims_in(old_book).any(was => was.stretch.has_mark(mark))
      })
    })
  })
}

pub fn breaks_lie_on_fences(before: State, after: State) -> Bool {
  after.breaks.all_new_values(
    before.breaks,
    saved => (saved.fence_id, saved.damage.at),
    ((fence_id, at)) => after.fences.get(fence_id) is some(fence) and fence.extent.has_mark(at),
  )
}

pub fn fences_hold_their_records(before: State, after: State) -> Bool {
  after.fences.all_changes(before.fences, (id, old_fence, new_fence) => {
    was = old_fence else return true
    fence = new_fence else return not after.has_saved_rows(id)
    fence.extent == was.extent or after.records_fit(id, fence.extent)
  })
}

// ## Patrols

pub fn patrols_in_own_name(before: State, after: State, user_id: Str) -> Bool {
  after.patrols.all_changes(before.patrols, (_, _, new_patrol) => {
    patrol = new_patrol else return true
    patrol.herder_id == user_id
  })
}

pub fn only_changes_own_patrols(before: State, after: State, user_id: Str) -> Bool {
  after.patrols.all_old_rows(before.patrols, patrol => patrol.herder_id == user_id)
}

pub fn patrols_are_never_edited(before: State, after: State) -> Bool {
  after.patrols.all_changes(before.patrols, (_, old_patrol, new_patrol) => {
    old_patrol is none or new_patrol is none
  })
}

// So a patrol can't be swapped for another either, and no change can empty the log.
pub fn removes_a_patrol_alone(before: State, after: State) -> Bool {
  after.patrols.all_changes(before.patrols, (id, _, new_patrol) => {
    new_patrol is not none
      or (after.patrols.all_changes(before.patrols, (other_id, _, _) => other_id == id)
        and leaves_fences_alone(before, after)
        and leaves_breaks_alone(before, after))
  })
}

fn leaves_patrols_alone(before: State, after: State) -> Bool {
  after.patrols.all_changes(before.patrols, (_, _, _) => false)
}

// A table has `all_changes` but no `any_changes`, so this asks whether it's false that none passes.
fn any_removed_patrol(before: State, after: State, test: fn(Str, Patrol) -> Bool) -> Bool {
  none_passes = after.patrols.all_changes(before.patrols, (id, old_patrol, new_patrol) => {
    (some(removed), none) = (old_patrol, new_patrol) else return true
    not test(id, removed)
  })

  not none_passes
}

// ## What patrols have finished

// A new patrol takes its parts from the claims, and any other from a patrol that's being removed.
pub fn finishes_only_what_was_claimed(before: State, after: State) -> Bool {
  after.finished.all_changes(before.finished, (id, old_parts, new_parts) => {
    parts = new_parts else return after.patrols.get(id) is none
    patrol = after.patrols.get(id) else return false
    if before.patrols.get(id) is none {
      claimed = claims_in(before.claims.get(patrol.fence_id))
      return parts.all(it => claimed.any(was => it.part.is_part_of(was)))
    }

    had = old_parts else return false
    had.all(it => parts.has(it))
      and parts.all(it => had.has(it) or is_handed_over(before, after, patrol.fence_id, it.part))
  })
}

fn is_handed_over(before: State, after: State, fence_id: Str, part: Claim) -> Bool {
  any_removed_patrol(before, after, (id, patrol) => {
    patrol.fence_id == fence_id
      and (before.finished.get(id) else []).any(was => part.is_part_of(was.part))
  })
}

// Only its own herder's removal of a patrol changes any claim. They gain nothing but what it kept
// finished, and nobody loses anything but what had run out there.
pub fn gives_back_only_what_was_finished(
  before: State,
  after: State,
  user_id: Str,
  today: Date,
) -> Bool {
  after.patrols.all_changes(before.patrols, (id, old_patrol, new_patrol) => {
    (some(patrol), none) = (old_patrol, new_patrol) else return true
    after.claims.all_changes(before.claims, (fence_id, old_book, new_book) => {
      (earlier, later) = (claims_in(old_book), claims_in(new_book))
      patrol.herder_id == user_id
        and fence_id == patrol.fence_id
        and only_gains(before.finished.get(id) else [], earlier, later, today)
    })
  })
}

fn only_gains(parts: [Finished], earlier: [Claim], later: [Claim], today: Date) -> Bool {
  claim result == giving_back.stay_within(parts, earlier, later, today)

  claimed = earlier + parts.map(it => copy it.part)
  prove every like: Claim {
    every step: Int {
      has_promise(claimed, like, step)
        == (has_promise(earlier, like, step) or giving_back.has_part(parts, like, step))
    }
  }

  later.all(held => held.is_within(claimed)) and earlier.all(held => {
    held.is_within(later)
      or (not held.holds_on(today) and parts.any(it => it.part.stretch.overlaps(held.stretch)))
  })
}

// A part that was there before needs no new look.
pub fn finished_parts_have_patrols(before: State, after: State) -> Bool {
  after.finished.all_changes(before.finished, (id, old_parts, new_parts) => {
    parts = new_parts else return true
    patrol = after.patrols.get(id) else return false
    parts.all(it => {
      (it.part.herder_id == patrol.herder_id and patrol.stretch.contains(it.part.stretch))
        or (old_parts else []).has(it)
    })
  })
    and after.patrols.all_changes(before.patrols, (id, _, patrol) => {
      patrol is not none or not after.finished.has(id)
    })
}

// ## Claims

// So only its herder changes a claim's days. What's left of one that has run out keeps its own.
pub fn claims_in_own_name(before: State, after: State, user_id: Str, today: Date) -> Bool {
  after.claims.all_changes(before.claims, (_, old_book, new_book) => {
    earlier = claims_in(old_book)
    claims_in(new_book).all(held => {
      held.herder_id == user_id
        or earlier.has(held)
        or (not held.holds_on(today) and earlier.any(was => held.is_part_of(was)))
    })
  })
}

pub fn only_changes_own_claims(before: State, after: State, user_id: Str, today: Date) -> Bool {
  all_released(before, after, user_id, today, _ => false)
}

// Setting up a fence, patrolling it or mending it costs nobody else a claim, apart from those that
// `all_released` leaves out.
pub fn releases_claims_alone(before: State, after: State, user_id: Str, today: Date) -> Bool {
  only_changes_own_claims(before, after, user_id, today)
    or (leaves_fences_alone(before, after)
      and leaves_patrols_alone(before, after)
      and leaves_breaks_alone(before, after))
}

pub fn releases_one_herder(before: State, after: State, user_id: Str, today: Date) -> Bool {
  all_released(before, after, user_id, today, gone => {
    releases_only_from(gone.herder_id, before, after, user_id, today)
  })
}

pub fn releases_one_claim(
  before: State,
  after: State,
  user_id: Str,
  today: Date,
  is_disabled: fn(Str) -> Bool,
) -> Bool {
  all_released(before, after, user_id, today, gone => {
    is_disabled(gone.herder_id) or releases_only_at(gone.place, before, after, user_id, today)
  })
}

// With no list of the released claims to count, the two rules above say "just one" by taking each
// in turn, and asking one of these whether all the others are like it.
fn releases_only_from(
  herder_id: Str,
  before: State,
  after: State,
  user_id: Str,
  today: Date,
) -> Bool {
  all_released(before, after, user_id, today, gone => gone.herder_id == herder_id)
}

fn releases_only_at(
  place: SavedPlace,
  before: State,
  after: State,
  user_id: Str,
  today: Date,
) -> Bool {
  all_released(before, after, user_id, today, gone => gone.place == place)
}

type SavedPlace = along(fence_id: Str, stretch: Stretch) | at_break(break_id: Str)

// A claim that has gone, and wasn't the user's.
type Released { herder_id: Str, place: SavedPlace }

// Whether `rule` is true of each released claim. One doesn't count if its break is repaired, or if
// it had run out and has lost its place.
fn all_released(
  before: State,
  after: State,
  user_id: Str,
  today: Date,
  rule: fn(Released) -> Bool,
) -> Bool {
  after.claims.all_changes(before.claims, (fence_id, old_book, new_book) => {
    (later, extent) = (claims_in(new_book), after.fences.get(fence_id)?.extent)
    claims_in(old_book).all(held => {
      held.herder_id == user_id
        or later.has(held)
        or (not held.holds_on(today) and has_lost_its_place(held, later, extent, user_id))
        or rule(Released { herder_id: held.herder_id, place: :along(fence_id, held.stretch) })
    })
  })
    and after.break_claims.all_changes(before.break_claims, (id, old_claim, new_claim) => {
      held = old_claim else return true
      held.herder_id == user_id
        or is_repaired(after, id)
        or (not held.holds_on(today) and new_claim?.herder_id == user_id)
        or rule(Released { herder_id: held.herder_id, place: :at_break(id) })
    })
}

fn has_lost_its_place(held: Claim, later: [Claim], extent: Stretch?, user_id: Str) -> Bool {
  extent?.contains(held.stretch) != true
    or later.any(it => it.stretch.overlaps(held.stretch) and it.herder_id == user_id)
}

// ## Breaks

pub fn breaks_stay(before: State, after: State) -> Bool {
  after.breaks.all_changes(before.breaks, (_, old_break, new_break) => {
    was = old_break else return true
    new_break is some(saved)
      and saved.fence_id == was.fence_id
      and saved.reporter_id == was.reporter_id
  })
}

pub fn repaired_breaks_only_reopen(before: State, after: State) -> Bool {
  after.breaks.all_changes(before.breaks, (_, old_break, new_break) => {
    (some(was), some(saved)) = (old_break, new_break) else return true
    was.repair is none or (saved.repair is none and saved.damage == was.damage)
  })
}

pub fn patrols_leave_breaks_alone(before: State, after: State) -> Bool {
  leaves_patrols_alone(before, after) or after.breaks.all_old_rows(before.breaks, _ => false)
}

fn leaves_breaks_alone(before: State, after: State) -> Bool {
  after.breaks.all_changes(before.breaks, (_, _, _) => false)
}

pub fn breaks_in_own_name(before: State, after: State, user_id: Str) -> Bool {
  after.breaks.all_new_values(before.breaks, saved => saved.reporter_id, id => id == user_id)
    and after.breaks.all_new_values(
      before.breaks,
      saved => saved.repair,
      repair => repair is none or repair?.herder_id == user_id,
    )
}

// Anyone may add a repair. A report is its reporter's to change, and a repair its repairer's.
pub fn only_changes_own_breaks(before: State, after: State, user_id: Str) -> Bool {
  after.breaks.all_changes(before.breaks, (_, old_break, new_break) => {
    (some(was), some(saved)) = (old_break, new_break) else return true
    (saved.damage == was.damage or was.reporter_id == user_id)
      and (saved.repair == was.repair or was.repair is none or was.repair?.herder_id == user_id)
  })
}

// ## Claims on breaks

pub fn break_claims_in_own_name(before: State, after: State, user_id: Str) -> Bool {
  after.break_claims.all_changes(before.break_claims, (_, _, held) => {
    held is none or held?.herder_id == user_id
  })
}

// So claiming a break never closes it, and no patrol, correction or new plan ends its claim.
pub fn break_claims_change_alone(before: State, after: State) -> Bool {
  after.break_claims.all_changes(before.break_claims, (id, _, held) => {
    leaves_fences_alone(before, after)
      and leaves_patrols_alone(before, after)
      and (leaves_breaks_alone(before, after) or (held is none and is_repaired(after, id)))
  })
}

pub fn claimed_breaks_are_open(before: State, after: State) -> Bool {
  after.break_claims.all_changes(
    before.break_claims,
    (id, _, held) => held is none or is_open(after, id),
  )
    and after.breaks.all_changes(
      before.breaks,
      (id, _, _) => is_open(after, id) or not after.break_claims.has(id),
    )
}

fn is_open(db: State, id: Str) -> Bool { db.breaks.get(id) is some(saved) and saved.repair is none }

fn is_repaired(db: State, id: Str) -> Bool {
  db.breaks.get(id) is some(saved) and saved.repair is not none
}

// ## Days

pub fn new_days_have_come(before: State, after: State, today: Date) -> Bool {
  after.patrols.all_new_values(before.patrols, patrol => patrol.day, day => day <= today)
    and after.breaks.all_new_values(before.breaks, saved => saved.damage.day, day => day <= today)
    and after.breaks.all_new_values(
      before.breaks,
      saved => saved.repair?.day,
      day => (day else today) <= today,
    )
}

// ## Entries

pub fn only_adds_own_entries(before: State, after: State, user_id: Str) -> Bool {
  after.entries.all_changes(before.entries, (key, was, _) => was is none and key.0 == user_id)
}
