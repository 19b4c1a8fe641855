// What the server saves, and the rules that it follows. Rows are held in memory, and each change is
// synced to a log on disk before the reply is sent.
import calls
import json { Json }
import time { Date }
import unicode
import server/members
import server/saved_state
import server/store
import ../share/stretch { Mark, Stretch }
import ./calendar
import ./claim_book { Claim, ClaimBook }
import ./plan { Plan }
import ./roles { Role }
import ./rules

// A form shows the message that follows each `where`.
pub type UserName = Text
  where not it.is_blank() and it.char_count() <= 100, "Enter a name of up to 100 characters."

// This is blank for someone who hasn't said.
pub type FamilyName = Text where it.char_count() <= 60, "Enter a family of up to 60 characters."

pub data Profile { name: UserName, family: FamilyName = "" }

// Two people's names are the same if they have one key.
pub fn name_key(name: Str) -> Text { unicode.name_key(unicode.words(name).join(" ")) }

// This can't be a unique index, since people who already shared a name may keep it.
pub data ProfileIndexes { name: store.Index<Text> }

pub ProfileIndexes is store.Indexes<Text, Profile> {
  fn add_keys(edit self, _id: Text, profile: Profile) { @name.add(name_key(profile.name)) }
}

pub type PlaceName = Text
  where not it.is_blank() and it.char_count() <= 60, "Enter a name of up to 60 characters."

pub data Landmark { key id: Int, name: PlaceName, at: Mark }

pub Landmark is Json

pub type Landmarks = List<Landmark> where it.size <= 30, "A fence can have up to 30 landmarks."

pub data Fence { name: PlaceName, extent: Stretch, landmarks: Landmarks = [], plan: Plan = Plan {} }

pub spec fn Fence.has_marks(self, from: Mark, to: Mark) -> Bool {
  from != to and @extent.has_mark(from) and @extent.has_mark(to)
}

// Turns a form's two marks into a stretch, or says which of them is wrong.
pub fn Fence.stretch_between(self, from: Mark, to: Mark) -> Stretch {
  claim succeeds == @has_marks(from, to)
  claim if succeeds { result.is_between(from, to) }

  @check_has_mark(from, field: "from")
  @check_has_mark(to, field: "to")
  Stretch.between(from, to) else fail calls.invalid("Enter two different marks.", field: "to")
}

pub fn Fence.check_has_mark(self, mark: Mark, field: Str = "at") {
  if not @extent.has_mark(mark) {
    fail calls.invalid("This fence covers {@extent.label()}.", field)
  }
}

pub type Note = Text where it.char_count() <= 500, "Keep the note to 500 characters."

// `day` is when the herder was out, which may be long before they entered it.
pub data Patrol { fence_id: Text, stretch: Stretch, day: Date, herder_id: Text, note: Note }

pub data PatrolIndexes { fence: store.Index<Text> }

pub PatrolIndexes is store.Indexes<Text, Patrol> {
  fn add_keys(edit self, _id: Text, patrol: Patrol) { @fence.add(patrol.fence_id) }
}

// A part of a claim, as it was when a patrol finished it. `first_by` is that patrol's id, which
// sorts after those of the patrols that were entered before it.
pub data Finished { part: Claim, first_by: Text }

// Animals can get through a gap. A weak place still holds them.
pub type Severity = gap | weak

pub Severity is Json

// `day` is when it was found.
pub data Damage { at: Mark, severity: Severity, day: Date, note: Note = "" }

pub Damage is Json

pub data Repair { day: Date, herder_id: Text, note: Note }

pub data Break { fence_id: Text, damage: Damage, reporter_id: Text, repair: Repair? = none }
  where (repair?.day else damage.day) >= damage.day

pub data BreakIndexes { fence: store.Index<Text> }

pub BreakIndexes is store.Indexes<Text, Break> {
  fn add_keys(edit self, _id: Text, saved: Break) { @fence.add(saved.fence_id) }
}

// A herder's word that they'll repair a break. It's kept apart from the break, which it never
// changes, and stays after it has run out until something takes its place.
pub data BreakClaim { herder_id: Text, since: Date, promised: Date }

pub fn BreakClaim.holds_on(self, today: Date) -> Bool { today <= @promised }

// Everyone in the group may see all of these rows, apart from the entries, which nobody is shown.
pub type State {
  // By user id. Show these to others, and not email addresses.
  pub profiles: store.Table<Text, Profile, store.InMemory, ProfileIndexes> = store.Table(),
  // The id of whoever sent each unaccepted invitation's latest link, by the invitee's id. One that
  // was saved before senders were recorded has no row.
  pub inviters: store.Table<Text, Text> = store.Table(),
  pub fences: store.Table<Text, Fence> = store.Table(),  // by id
  // Other modules change these by the methods below, whose callers are listed in main.stet.
  pub readonly patrols: store.Table<Text, Patrol, store.InMemory, PatrolIndexes> = store.Table(),
  pub readonly claims: store.Table<Text, ClaimBook> = store.Table(),  // by fence id
  // What each patrol keeps finished, by its id. One that was entered before claims were given back
  // has no row, and any other has one, even if it's empty.
  pub readonly finished: store.Table<Text, List<Finished>> = store.Table(),
  pub readonly breaks: store.Table<Text, Break, store.InMemory, BreakIndexes> = store.Table(),
  // By break id, so two herders can't have one.
  pub readonly break_claims: store.Table<Text, BreakClaim> = store.Table(),
  // A hash of what each saved entry said, by its user's id and its own (entries.stet).
  pub readonly entries: store.Table<(Text, Text), u64> = store.Table(),
}

pub State is store.Tables

pub fn State.has_name(self, name: Str) -> Bool {
  @profiles.count_by(it => it.name, name_key(name)) > 0
}

// Someone who already shares their name may keep it.
pub fn State.put_profile(edit self, id: Str, take profile: Profile) {
  keeps_name = @profiles.get(id) is some(was) and name_key(was.name) == name_key(profile.name)
  if not keeps_name and @has_name(profile.name) {
    fail calls.invalid(
      "Someone else has that name. Add something to tell them apart, such as an initial.",
      field: "name",
    )
  }

  @profiles.put(id, profile)
}

pub fn State.add_patrol(edit self, id: Str, take patrol: Patrol) { @patrols.insert(id, patrol) }

pub fn State.remove_patrol(edit self, id: Str) {
  @patrols.remove(id)
  @finished.remove(id)
}

pub fn State.put_finished(edit self, patrol_id: Str, take parts: List<Finished>) {
  @finished.put(patrol_id, parts)
}

pub fn State.put_claims(edit self, fence_id: Str, take book: ClaimBook) {
  @claims.put(fence_id, book)
}

pub fn State.add_break(edit self, id: Str, take found: Break) { @breaks.insert(id, found) }
pub fn State.put_break(edit self, id: Str, take saved: Break) { @breaks.put(id, saved) }

pub fn State.put_break_claim(edit self, id: Str, take held: BreakClaim) {
  @break_claims.put(id, held)
}

pub fn State.end_break_claim(edit self, id: Str) { @break_claims.remove(id) }

pub fn State.add_entry(edit self, user_id: Str, id: Str, digest: u64) {
  @entries.insert((user_id, id), digest)
}

// Its book of claims goes with it, so that has to be empty.
pub fn State.remove_fence(edit self, id: Str) {
  proved require (@claims.row(id) else ClaimBook {}).open.is_empty()

  @fences.remove(id)
  @claims.remove(id)
}

// A claim that has run out counts here, since it's still saved. `claims.make_room` drops those.
pub fn State.has_saved_rows(self, fence_id: Str) -> Bool {
  claim if not result {
    every id: Text {
      @patrols.row(id)?.fence_id != fence_id and @breaks.row(id)?.fence_id != fence_id
    }
  }

  claim if not result and @claims.row(fence_id) is some(book) { book.open.is_empty() }

  @has_history(fence_id) or (@claims.get(fence_id) is some(book) and not book.open.is_empty())
}

pub fn State.has_history(self, fence_id: Str) -> Bool {
  @patrols.count_by(it => it.fence, fence_id) > 0 or @breaks.count_by(it => it.fence, fence_id) > 0
}

// Whether all that's saved for a fence lies within `extent`, even a claim that has run out.
pub fn State.records_fit(self, fence_id: Str, extent: Stretch) -> Bool {
  // The invariant and the mutation both call this, so only these claims would notice a mistake in
  // it.
  claim if result {
    every id: Text {
      (if @patrols.row(id) is some(patrol) and patrol.fence_id == fence_id {
        extent.contains(patrol.stretch)
      })
        and (if @breaks.row(id) is some(saved) and saved.fence_id == fence_id {
          extent.has_mark(saved.damage.at)
        })
    }
  }

  claim if result and @claims.row(fence_id) is some(book) {
    every held in book.open { extent.contains(held.stretch) }
  }

  @patrols.all_with_key(it => it.fence, fence_id).values().all(it => extent.contains(it.stretch))
    and @breaks
      .all_with_key(it => it.fence, fence_id)
      .values()
      .all(it => extent.has_mark(it.damage.at))
    and (@claims.get(fence_id) else ClaimBook {}).open.all(it => extent.contains(it.stretch))
}

pub const database = saved_state.Database<State>.new()

// Users sign in with an email address that they've shown is theirs. Their session is in a cookie.
pub const store_options: saved_state.Options = saved_state.Options {
  members: members.Options {
    token_transport: :cookie,
    names: :confirmed_emails,
    // So that a leader who leaves can be removed by another.
    top_role: Role.leader.rank(),
  },
}

pub State is saved_state.Stored {
  keeps_members = true
  keeps_jobs = true
  staff_role = Role.leader.rank()  // The lowest rank for an export that takes `Staff`.

  // This runs after every change, whichever mutation made it. If a rule is broken, nothing is
  // saved. `proved require` also has the prover show that no mutation can break the rule above it.
  fn rules(before: State, after: State, edit tx: saved_state.Tx) {
    // A new table won't compile until it's listed here, so give it its rules then.
    State {
      profiles: _,
      inviters: _,
      fences: _,
      patrols: _,
      claims: _,
      finished: _,
      breaks: _,
      break_claims: _,
      entries: _,
    } = after

    (user_id, is_leader) = (copy tx.user_id, roles.is_leader(tx.role))
    today = calendar.today(tx.now)

    kept_profiles = tx.keeps_rule(
      "only a leader names someone else",
      is_leader or rules.only_changes_own_profile(before, after, user_id),
    )
    proved require kept_profiles

    kept_unique_names = tx.keeps_rule(
      "nobody is given a name that another account has",
      rules.new_names_are_unique(before, after),
    )
    proved require kept_unique_names

    kept_inviters = tx.keeps_rule(
      "an invitation is saved under its sender's name",
      rules.invites_in_own_name(before, after, user_id),
    )
    proved require kept_inviters

    // A proof doesn't know the accounts' roles, so this one is only checked.
    have_leaders = rules.invitations_have_leaders(before, after, id => tx.members.get(id))
    tx.guard_rule("an invitation lasts only while its sender is a leader", have_leaders)

    kept_fences = tx.keeps_rule(
      "only a leader changes a fence",
      is_leader or rules.leaves_fences_alone(before, after),
    )
    proved require kept_fences

    kept_own_accounts = tx.keeps_rule(
      "nobody acts in someone else's name",
      rules.patrols_in_own_name(before, after, user_id)
        and rules.claims_in_own_name(before, after, user_id, today)
        and rules.break_claims_in_own_name(before, after, user_id)
        and rules.breaks_in_own_name(before, after, user_id),
    )
    proved require kept_own_accounts

    kept_authors = tx.keeps_rule(
      "only its author or a leader takes something back",
      is_leader
        or (rules.only_changes_own_patrols(before, after, user_id)
          and rules.only_changes_own_claims(before, after, user_id, today)
          and rules.only_changes_own_breaks(before, after, user_id)),
    )
    proved require kept_authors

    kept_patrols = tx.keeps_rule(
      "a patrol is never edited, and only removed by itself",
      rules.patrols_are_never_edited(before, after) and rules.removes_a_patrol_alone(before, after),
    )
    proved require kept_patrols

    kept_finished = tx.keeps_rule(
      "only what was claimed is saved as finished",
      rules.finishes_only_what_was_claimed(before, after),
    )
    proved require kept_finished

    kept_given_back = tx.keeps_rule(
      "removing a patrol changes no claim, except to give its herder back what it finished",
      rules.gives_back_only_what_was_finished(before, after, user_id, today),
    )
    proved require kept_given_back

    kept_claims = tx.keeps_rule(
      "a change that releases others' claims releases one herder's, and does nothing else",
      rules.releases_claims_alone(before, after, user_id, today)
        and rules.releases_one_herder(before, after, user_id, today),
    )
    proved require kept_claims

    // A proof doesn't know which accounts are disabled, so this one is only checked.
    is_one_claim = rules.releases_one_claim(
      before,
      after,
      user_id,
      today,
      id => tx.members.get(id)?.disabled == true,
    )
    tx.guard_rule("someone else's claims go one at a time, unless they're disabled", is_one_claim)

    kept_breaks = tx.keeps_rule(
      "a break keeps its fence and its reporter for ever, and a patrol never changes one",
      rules.breaks_stay(before, after) and rules.patrols_leave_breaks_alone(before, after),
    )
    proved require kept_breaks

    kept_break_claims = tx.keeps_rule(
      "a break's claim changes by itself, unless a repair ends it",
      rules.break_claims_change_alone(before, after),
    )
    proved require kept_break_claims

    kept_repairs = tx.keeps_rule(
      "a repaired break can only be reopened",
      rules.repaired_breaks_only_reopen(before, after),
    )
    proved require kept_repairs

    kept_days = tx.keeps_rule(
      "nothing is dated in the future",
      rules.new_days_have_come(before, after, today),
    )
    proved require kept_days

    kept_entries = tx.keeps_rule(
      "a saved entry is remembered for ever, under its own user's name",
      rules.only_adds_own_entries(before, after, user_id),
    )
    proved require kept_entries
  }

  // These are also tested on the rows that a new release starts with.
  fn invariants(before: State, after: State, edit checks: saved_state.Checks) {
    kept_places = checks.keeps_rule(
      "every record lies on its fence",
      rules.patrols_lie_on_fences(before, after)
        and rules.claims_lie_on_fences(before, after)
        and rules.breaks_lie_on_fences(before, after)
        and rules.fences_hold_their_records(before, after),
    )
    proved require kept_places

    kept_parts = checks.keeps_rule(
      "what a patrol keeps finished is its own herder's, and lies along it",
      rules.finished_parts_have_patrols(before, after),
    )
    proved require kept_parts

    kept_open = checks.keeps_rule(
      "only an open break has a claim",
      rules.claimed_breaks_are_open(before, after),
    )
    proved require kept_open
  }
}
