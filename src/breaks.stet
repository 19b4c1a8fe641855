// Breaks and their repairs. Nothing here looks at patrols, and nothing deletes a break.
import calls { Edit, Seen }
import time { Date }
import server/backend { Tx, User }
import ../share/stretch { Stretch }
import ./access { Caller }
import ./break_claims { BreakHolder }
import ./calendar
import ./entries { EntryId, UnsavedEntryId }
import ./plan { Plan }
import ./state { Break, Damage, Note, Repair, State }

pub data ShownRepair { day: Date, herder: Text, note: Text }

// What someone goes by when they mark a break repaired, or take that back.
pub data BreakFacts { key id: Text, damage: Damage, repair: ShownRepair? }

pub data ListedBreak {
  facts: BreakFacts,
  fence_id: Text,
  reporter: Text,
  may_correct: Bool,
  may_reopen: Bool,
  holder: BreakHolder?,
}

fn facts_of(db: State, caller: Caller, id: Str, saved: Break) -> BreakFacts {
  repair = saved.repair.map(done => ShownRepair {
    day: done.day,
    herder: access.profile(db, caller, done.herder_id).name,
    note: done.note,
  })

  BreakFacts { id, damage: saved.damage, repair }
}

fn listed(
  db: State,
  caller: Caller,
  id: Str,
  saved: Break,
  take holder: BreakHolder?,
) -> ListedBreak {
  claim result.facts.id == id and result.facts.damage == saved.damage and result.holder == holder

  ListedBreak {
    facts: facts_of(db, caller, id, saved),
    fence_id: saved.fence_id,
    reporter: access.profile(db, caller, saved.reporter_id).name,
    may_correct: access.break_refusal(caller, saved, :correct) is none,
    may_reopen: access.break_refusal(caller, saved, :reopen) is none,
    holder,
  }
}

// Whether `shown` has each of a fence's unrepaired breaks once, as it was saved, and nothing else.
pub spec fn are_open_on(db: State, fence_id: Str, shown: [ListedBreak]) -> Bool {
  (every id: Text {
    if db.breaks.row(id) is some(saved) and saved.fence_id == fence_id and saved.repair is none {
      any it in shown { it.facts.id == id }
    }
  })
    and (every it in shown {
      db.breaks.row(it.facts.id) is some(saved)
        and saved.fence_id == fence_id
        and saved.repair is none
        and it.facts.damage == saved.damage
    })
    and every j in 0..shown.size {
      every i in 0..j { shown[i].facts.id != shown[j].facts.id }
    }
}

pub fn open_on(
  db: State,
  caller: Caller,
  fence_id: Str,
  plan: Plan,
  today: Date,
) -> List<ListedBreak> {
  claim are_open_on(db, fence_id, result)
  claim every it in result {
    break_claims.is_right_holder(db, it.facts.id, plan, today, it.holder)
  }

  access.breaks_on(db, caller, fence_id)
    .filter(((_, saved)) => saved.repair is none)
    .map(((id, saved)) => {
      listed(db, caller, id, saved, break_claims.holder_of(db, caller, id, plan, today))
    })
}

pub fn count_open_along(db: State, caller: Caller, fence_id: Str, stretch: Stretch) -> Int {
  access.breaks_on(db, caller, fence_id)
    .count(((_, saved)) => saved.repair is none and stretch.has_mark(saved.damage.at))
}

// Gives the latest repairs first.
export query repaired(user: User, db: State) -> List<ListedBreak> {
  caller = Caller.of(user)
  access.breaks(db, caller)
    .filter(((_, saved)) => saved.repair is not none)
    .map(((id, saved)) => listed(db, caller, id, saved, holder: none))
    .sorted_by(it => it.facts.repair?.day.day_number() else 0)
    .reversed()
}

export mutation report(
  edit db: State,
  edit tx: Tx,
  fence_id: Text,
  damage: Damage,
  entry: EntryId? = none,
) {
  claim succeeds
    == (entries.is_new(old db, old tx.user_id, entry)
      and is_possible(old db, fence_id, damage, old tx.now))
  claim if succeeds { entries.is_used_up(db, old tx.user_id, entry) }
  claim if succeeds {
    any id: Text {
      (old db).breaks.row(id) is none
        and saves_just(old db, db, id, Break { fence_id, damage, reporter_id: old tx.user_id })
    }
  }

  entries.use_up(edit db, tx, entry, (fence_id, damage))
  check_damage(db, tx, fence_id, damage)
  db.add_break(tx.new_id(), Break { fence_id, damage, reporter_id: tx.user_id })
}

export mutation correct(
  edit db: State,
  edit tx: Tx,
  id: Text,
  change: Edit<Damage>,
  _entry: UnsavedEntryId? = none,
) -> Damage {
  claim if succeeds {
    (old db).breaks.row(id) is some(was)
      and was.repair is none
      and result == change.over(was.damage)
      and saves_just(old db, db, id, Break { ..was, damage: result })
  }

  saved = access.break_for(db, Caller.behind(tx), id, :correct)
  damage = change.over(saved.damage)
  check_damage(db, tx, saved.fence_id, damage)
  db.put_break(id, Break { ..saved, damage })
  damage
}

export mutation repair(
  edit db: State,
  edit tx: Tx,
  seen: Seen<BreakFacts>,
  day: Date,
  note: Note = "",
  entry: EntryId? = none,
) {
  claim succeeds
    == (entries.is_new(old db, old tx.user_id, entry)
      and (old db).breaks.row(seen.value.id) is some(was)
      and was.repair is none
      and seen.value.repair is none
      and seen.value.damage == was.damage
      and was.damage.day <= day
      and calendar.has_come(day, old tx.now))
  claim if succeeds { entries.is_used_up(db, old tx.user_id, entry) }
  claim if succeeds {
    db.breaks.differs_only_at(old db.breaks, seen.value.id)
      and db.breaks.row(seen.value.id) is some(saved)
      and saved.damage == seen.value.damage
      and saved.repair == Repair { day, herder_id: old tx.user_id, note }
  }

  claim if succeeds {
    db.break_claims.row(seen.value.id) is none
      and db.break_claims.differs_only_at(old db.break_claims, seen.value.id)
  }

  (caller, id) = (Caller.behind(tx), copy seen.value.id)
  entries.use_up(edit db, tx, entry, (id, day, note))
  saved = access.break_for(db, caller, id, :repair)
  seen.check_unchanged(facts_of(db, caller, id, saved))
  calendar.check_has_come(day, tx.now)
  if day < saved.damage.day {
    fail calls.invalid("That's before the break was found.", field: "day")
  }

  db.put_break(id, Break { ..saved, repair: Repair { day, herder_id: tx.user_id, note } })
  db.end_break_claim(id)
}

// This is for a break that was marked by mistake. If a mended place breaks again, that's a new
// break.
export mutation reopen(
  edit db: State,
  edit tx: Tx,
  seen: Seen<BreakFacts>,
  _entry: UnsavedEntryId? = none,
) {
  claim if succeeds {
    (old db).breaks.row(seen.value.id) is some(was)
      and saves_just(old db, db, seen.value.id, Break { ..was, repair: none })
  }

  (caller, id) = (Caller.behind(tx), copy seen.value.id)
  saved = access.break_for(db, caller, id, :reopen)
  seen.check_unchanged(facts_of(db, caller, id, saved))
  db.put_break(id, Break { ..saved, repair: none })
}

spec fn is_possible(db: State, fence_id: Str, damage: Damage, now: Moment) -> Bool {
  db.fences.row(fence_id) is some(fence)
    and fence.extent.has_mark(damage.at)
    and calendar.has_come(damage.day, now)
}

spec fn saves_just(before: State, after: State, id: Str, saved: Break) -> Bool {
  after.breaks.row(id) == saved and after.breaks.differs_only_at(before.breaks, id)
}

fn check_damage(db: State, tx: Tx, fence_id: Str, damage: Damage) {
  access.fence(db, Caller.behind(tx), fence_id).check_has_mark(damage.at)
  calendar.check_has_come(damage.day, tx.now)
}
