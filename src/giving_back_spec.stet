// What it means to give claims back rightly, a hundred meters at a time. Only proofs use this.
// `like` stands for a herder and two days, whatever its stretch.
part of giving_back

// ## What stays finished

pub spec fn has_part(parts: [Finished], like: Claim, step: Int) -> Bool {
  any it in parts { it.part.stretch.has_step(step) and it.part.agrees_with(like) }
}

spec fn are_pieces_of(pieces: [Finished], parts: [Finished]) -> Bool {
  every it in pieces {
    any was in parts { it.part.is_part_of(was.part) }
  }
}

spec fn would_finish(patrol: Patrol, like: Claim, step: Int) -> Bool {
  patrol.herder_id == like.herder_id and patrol.stretch.has_step(step) and like.since <= patrol.day
}

spec fn stays_finished(db: State, fence_id: Str, like: Claim, step: Int, today: Date) -> Bool {
  db.fences.row(fence_id) is some(fence) and any id: Text {
    db.patrols.row(id) is some(other)
      and other.fence_id == fence_id
      and would_finish(other, like, step)
      and fence.plan.counts(other.day, today)
  }
}

// Whether a patrol that covers it has it saved, or is too old to save anything.
spec fn is_saved_as_finished(db: State, fence_id: Str, like: Claim, step: Int) -> Bool {
  any id: Text {
    db.patrols.row(id) is some(other)
      and other.fence_id == fence_id
      and would_finish(other, like, step)
      and if db.finished.row(id) is some(has) { has_part(has, like, step) }
  }
}

// Whether what each patrol keeps finished has only grown, by pieces of `parts` that lie along it.
spec fn only_gain_pieces(
  parts: [Finished],
  before: store.Table<Text, List<Finished>>,
  db: State,
  fence_id: Str,
) -> Bool {
  every id: Text {
    identical(db.finished.row(id), before.row(id))
      or (before.row(id) is some(had)
        and db.finished.row(id) is some(has)
        and db.patrols.row(id) is some(other)
        and other.fence_id == fence_id
        and (every it in had { has.has(it) })
        and every it in has {
          had.has(it)
            or (it.part.herder_id == other.herder_id
              and other.stretch.contains(it.part.stretch)
              and any was in parts { it.part.is_part_of(was.part) })
        })
  }
}

pub spec fn keeps_the_rest_finished(
  parts: [Finished],
  db: State,
  fence_id: Str,
  today: Date,
) -> Bool {
  every like: Claim {
    every step: Int {
      if has_part(parts, like, step) and stays_finished(db, fence_id, like, step, today) {
        is_saved_as_finished(db, fence_id, like, step)
      }
    }
  }
}

// Whether nothing differs but claims on stretches, and what's finished of them.
spec fn differ_only_in_claims(db: State, other: State) -> Bool {
  identical(db.profiles, other.profiles)
    and identical(db.inviters, other.inviters)
    and identical(db.fences, other.fences)
    and identical(db.patrols, other.patrols)
    and identical(db.breaks, other.breaks)
    and identical(db.break_claims, other.break_claims)
    and identical(db.entries, other.entries)
}

// ## What comes back

// Whether `there` keeps a part from coming back. A claim that holds always does, a notice unless
// the part holds, and an older one only if the part is too old to be shown as well.
spec fn is_in_the_way(there: Claim, part: Claim, today: Date) -> Bool {
  today <= there.promised
    or (part.promised < today
      and (days_between(there.promised, today) <= 7 or days_between(part.promised, today) > 7))
}

spec fn has_room(claims: [Claim], part: Claim, step: Int, today: Date) -> Bool {
  part.stretch.has_step(step) and every there in claims {
    not (there.stretch.has_step(step) and is_in_the_way(there, part, today))
  }
}

// `before` is the fence's claims as they were, and `db` has them as they are now.
pub spec fn are_given_back(
  parts: [Finished],
  before: [Claim],
  db: State,
  fence_id: Str,
  today: Date,
) -> Bool {
  after = book_of(db.claims, fence_id).open

  // Nothing is gained but what was finished, with both its days, and doesn't stay so.
  gains_only_parts = every like: Claim {
    every step: Int {
      if has_promise(after, like, step) and not has_promise(before, like, step) {
        has_part(parts, like, step) and not stays_finished(db, fence_id, like, step, today)
      }
    }
  }

  loses_only_to_parts = every held in before {
    every step: Int {
      if held.stretch.has_step(step) and not has_promise(after, held, step) {
        any it in parts {
          it.part.stretch.has_step(step) and not is_in_the_way(held, it.part, today)
        }
      }
    }
  }

  leaves_nothing_out = every it in parts {
    every step: Int {
      if has_room(after, it.part, step, today) {
        stays_finished(db, fence_id, it.part, step, today)
      }
    }
  }

  gains_only_parts and loses_only_to_parts and leaves_nothing_out
}

// The same for parts of which none stays finished.
spec fn are_put_back(parts: [Claim], before: [Claim], after: [Claim], today: Date) -> Bool {
  (every like: Claim {
    every step: Int {
      if has_promise(after, like, step) {
        has_promise(before, like, step) or has_promise(parts, like, step)
      }
    }
  })
    and (every held in before {
      every step: Int {
        if held.stretch.has_step(step) {
          has_promise(after, held, step) or any part in parts {
            part.stretch.has_step(step) and not is_in_the_way(held, part, today)
          }
        }
      }
    })
    and every part in parts {
      every step: Int { not has_room(after, part, step, today) }
    }
}

spec fn has_step(claims: [Claim], herder_id: Str, step: Int) -> Bool {
  any held in claims { held.herder_id == herder_id and held.stretch.has_step(step) }
}

// The herder loses no ground. Someone else's claim stays as it is, unless it had run out and the
// herder now has some of it.
spec fn spares_others(herder_id: Str, before: [Claim], after: [Claim], today: Date) -> Bool {
  (every step: Int {
    if has_step(before, herder_id, step) { has_step(after, herder_id, step) }
  })
    and (every held in before {
      held.herder_id == herder_id
        or after.has(held)
        or (held.promised < today and any step: Int {
          held.stretch.has_step(step) and has_step(after, herder_id, step)
        })
    })
    and every held in after {
      held.herder_id == herder_id
        or before.has(held)
        or (held.promised < today and any was in before { held.is_part_of(was) })
    }
}

proof fn sparing_twice(
  herder_id: Str,
  first: [Claim],
  second: [Claim],
  third: [Claim],
  today: Date,
) {
  require spares_others(herder_id, first, second, today)
  require spares_others(herder_id, second, third, today)
  claim spares_others(herder_id, first, third, today)
}

// ## What the herder is told

spec fn is_held(claims: [Claim], step: Int, today: Date) -> Bool {
  any held in claims { held.stretch.has_step(step) and today <= held.promised }
}

pub spec fn are_newly_held(told: [Stretch], before: [Claim], after: [Claim], today: Date) -> Bool {
  every step: Int {
    (any stretch in told { stretch.has_step(step) })
      == (is_held(after, step, today) and not is_held(before, step, today))
  }
}

// ## What the store's rules need

pub spec fn stay_within(parts: [Finished], before: [Claim], after: [Claim], today: Date) -> Bool {
  (every held in after {
    every step: Int {
      if held.stretch.has_step(step) {
        has_promise(before, held, step) or has_part(parts, held, step)
      }
    }
  })
    and every held in before {
      held.is_within(after)
        or (held.promised < today and any it in parts { it.part.stretch.overlaps(held.stretch) })
    }
}

spec fn is_known(mark: Mark, extent: Stretch, before: [Claim]) -> Bool {
  extent.has_mark(mark) or any was in before { was.stretch.has_mark(mark) }
}

spec fn end_on(extent: Stretch, before: [Claim], after: [Claim]) -> Bool {
  every held in after {
    is_known(held.stretch.start, extent, before) and is_known(held.stretch.end, extent, before)
  }
}

proof fn what_the_rules_need(
  parts: [Finished],
  before: [Claim],
  db: State,
  fence_id: Str,
  extent: Stretch,
  today: Date,
) {
  spec after = book_of(db.claims, fence_id).open

  require are_given_back(parts, before, db, fence_id, today)
  require every it in parts { extent.contains(it.part.stretch) }

  claim stay_within(parts, before, after, today)
  claim end_on(extent, before, after)

  prove every held in after {
    has_promise(after, held, held.stretch.start.units)
      and has_promise(after, held, held.stretch.end.units - 1)
  }
}
