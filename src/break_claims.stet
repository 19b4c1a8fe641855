// Claiming a break, moving its promised day, and giving it up. Nothing here changes the break.
import calls { Edit }
import time { Date }
import server/backend { Tx }
import server/store
import ../share/promise { Promise }
import ./access { Caller }
import ./calendar
import ./claims { has_changed, has_run_out }
import ./entries { EntryId, UnsavedEntryId }
import ./holders { FlatHolder }
import ./plan { Plan, Timing }
import ./state { BreakClaim, State }

pub data BreakHolder { by: FlatHolder, timing: Timing }

// Whether a break is shown as held exactly while its saved claim holds, with the right warning.
pub spec fn is_right_holder(
  db: State,
  id: Str,
  plan: Plan,
  today: Date,
  shown: BreakHolder?,
) -> Bool {
  match shown {
    none => not (db.break_claims.row(id) is some(held) and today <= held.promised)
    some(holder) => db.break_claims.row(id) is some(held)
      and today <= held.promised
      and holder.by.value.herder_id == held.herder_id
      and holder.by.value.promised == held.promised
      and holder.timing is not :too_early
      and (holder.timing is :too_late) == plan.misses_the_herd(held.promised, today)
      and (holder.timing is :too_far_ahead) == plan.is_too_far_ahead(held.promised, today)
  }
}

pub fn holder_of(db: State, caller: Caller, id: Str, plan: Plan, today: Date) -> BreakHolder? {
  claim is_right_holder(db, id, plan, today, result)

  held = try access.claim_on_break(db, caller, id)
  if not held.holds_on(today) { return none }
  BreakHolder {
    by: holders.shown(db, caller, held.herder_id, held.promised),
    timing: plan.timing_of_repair(held.promised, today),
  }
}

export mutation add(edit db: State, edit tx: Tx, id: Text, day: Date?, entry: EntryId? = none) {
  spec user_id = old tx.user_id
  spec this_day = calendar.today(old tx.now)

  claim succeeds
    == (entries.is_new(old db, user_id, entry)
      and may_promise(old db, id, day, this_day)
      and if (old db).break_claims.row(id) is some(was) {
        was.herder_id == user_id or was.promised < this_day
      })

  claim if succeeds { entries.is_used_up(db, user_id, entry) }

  claim if succeeds {
    day is some(promised)
      and db.break_claims.row(id) == BreakClaim { herder_id: user_id, since: this_day, promised }
      and db.break_claims.differs_only_at(old db.break_claims, id)
  }

  entries.use_up(edit db, tx, entry, (id, day))
  (caller, today) = (Caller.behind(tx), calendar.today(tx.now))
  plan = plan_for(db, caller, id)
  if holder_of(db, caller, id, plan, today)?.by.value is some(holder) and not holder.is_mine {
    fail calls.invalid("{holder.herder} has already claimed that break.")
  }

  promised = calendar.checked_promise(day, plan.days_for_break(today))
  db.put_break_claim(id, BreakClaim { herder_id: tx.user_id, since: today, promised })
}

export mutation move(
  edit db: State,
  edit tx: Tx,
  id: Text,
  change: Edit<Promise>,
  _entry: UnsavedEntryId? = none,
) -> Promise {
  spec this_day = calendar.today(old tx.now)

  claim succeeds
    == ((old db).break_claims.row(id) is some(was)
      and was.herder_id == old tx.user_id
      and this_day <= was.promised
      and change.over(Promise { day: was.promised }) succeeds
      and may_promise(old db, id, change.over(Promise { day: was.promised }).day, this_day))
  claim if succeeds {
    (old db).break_claims.row(id) is some(was)
      and result == change.over(Promise { day: was.promised })
      and result.day is some(promised)
      and db.break_claims.row(id) == BreakClaim { ..was, promised }
      and db.break_claims.differs_only_at(old db.break_claims, id)
  }

  (caller, today) = (Caller.behind(tx), calendar.today(tx.now))
  plan = plan_for(db, caller, id)
  held = access.claim_on_break(db, caller, id) else fail calls.invalid(has_changed)
  access.check_may_move(caller, held.herder_id)
  if not held.holds_on(today) { fail calls.invalid(has_run_out) }

  wanted = change.over(Promise { day: held.promised })
  promised = calendar.checked_promise(wanted.day, plan.days_for_break(today))
  db.put_break_claim(id, BreakClaim { ..held, promised })
  wanted
}

// As with a stretch, the claim has to be just as the person saw it.
export mutation release(
  edit db: State,
  edit tx: Tx,
  id: Text,
  herder_id: Text,
  promised: Date,
  _entry: UnsavedEntryId? = none,
) {
  claim succeeds
    == (access.is_author_or_leader(old tx, herder_id)
      and (old db).break_claims.row(id) is some(was)
      and was.herder_id == herder_id
      and was.promised == promised)
  claim if succeeds {
    db.break_claims.row(id) is none and db.break_claims.differs_only_at(old db.break_claims, id)
  }

  caller = Caller.behind(tx)
  access.check_may_release(caller, herder_id)
  held = access.claim_on_break(db, caller, id) else fail calls.invalid(has_changed)
  if held.herder_id != herder_id or held.promised != promised { fail calls.invalid(has_changed) }
  db.end_break_claim(id)
}

pub fn release_all(edit db: State, herder_id: Str) {
  claim frees_just(herder_id, old db.break_claims, db.break_claims)

  for id in db.break_claims.all().keys() {
    if db.break_claims.get(id)?.herder_id == herder_id { db.end_break_claim(id) }
  }
}

// Whether all of one herder's claims on breaks have gone, and the rest are as they were.
pub spec fn frees_just(
  herder_id: Str,
  before: store.Table<Text, BreakClaim>,
  after: store.Table<Text, BreakClaim>,
) -> Bool {
  every id: Text {
    if before.row(id)?.herder_id == herder_id {
      after.row(id) is none
    } else {
      after.row(id) == before.row(id)
    }
  }
}

// Whether a break is open, and its fence's plan allows that day for the repair.
spec fn may_promise(db: State, id: Str, day: Date?, today: Date) -> Bool {
  db.breaks.row(id) is some(saved)
    and saved.repair is none
    and db.fences.row(saved.fence_id) is some(fence)
    and day is some(promised)
    and fence.plan.is_soon_enough(promised, today)
}

// Refuses a break that's repaired.
fn plan_for(db: State, caller: Caller, id: Str) -> Plan {
  access.fence(db, caller, access.break_for(db, caller, id, :claim).fence_id).plan
}
