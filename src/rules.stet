// The conditions that `State.rules` and `State.invariants` put on a change. Each compares the State
// before it with the State after.
import ../share/stretch { Stretch }
import ./calendar
import ./state { State }

pub fn only_changes_own_profile(before: State, after: State, user_id: Str) -> Bool {
  after.profiles.all_changes(before.profiles, (id, _, _) => id == user_id)
}

// ## Fences

pub fn leaves_fences_alone(before: State, after: State) -> Bool {
  after.fences.all_changes(before.fences, (_, _, _) => false)
}

fn is_on_fence(db: State, fence_id: Str, stretch: Stretch) -> Bool {
  db.fences.get(fence_id) is some(fence) and fence.extent.contains(stretch)
}

pub fn new_records_lie_on_fences(before: State, after: State) -> Bool {
  after.patrols.all_new_values(
    before.patrols,
    patrol => (patrol.fence_id, patrol.stretch),
    ((fence_id, stretch)) => is_on_fence(after, fence_id, stretch),
  )
}

pub fn fences_hold_their_records(before: State, after: State) -> Bool {
  after.fences.all_changes(before.fences, (id, old_fence, new_fence) => {
    was = old_fence else return true
    fence = new_fence else return not after.has_records(id)
    fence.extent == was.extent or after.records_fit(id, fence.extent)
  })
}

// ## Patrols

pub fn patrols_in_own_name(before: State, after: State, user_id: Str) -> Bool {
  after.patrols.all_changes(before.patrols, (_, _, new_patrol) => {
    patrol = new_patrol else return true
    patrol.herder_id == user_id
  })
}

pub fn only_changes_own_patrols(before: State, after: State, user_id: Str) -> Bool {
  after.patrols.all_old_rows(before.patrols, patrol => patrol.herder_id == user_id)
}

pub fn new_days_have_come(before: State, after: State, now: Moment) -> Bool {
  today = calendar.today(now)
  after.patrols.all_new_values(before.patrols, patrol => patrol.day, day => day <= today)
}
