// What becomes of the claims that a patrol finished, when its herder removes it.
part giving_back_spec

import time { Date, days_between }
import server/store
import ../share/stretch { Mark, Stretch }
import ./access { Caller }
import ./claim_book { Claim, ClaimBook, fit_in_a_book, has_promise }
import ./claims { book_of }
import ./notices
import ./plan { Plan }
import ./state { Finished, Patrol, State }

// `patrol` has just been removed, and had kept `parts` finished. Returns the stretches that its
// herder holds again.
pub fn give_back(
  edit db: State,
  caller: Caller,
  patrol: Patrol,
  parts: [Finished],
  today: Date,
) -> List<Stretch> {
  spec fence_id = patrol.fence_id
  spec was = book_of(old db.claims, fence_id).open

  claim are_given_back(parts, was, db, fence_id, today)
  claim keeps_the_rest_finished(parts, db, fence_id, today)
  claim only_gain_pieces(parts, (old db).finished, db, fence_id)
  claim spares_others(caller.id, was, book_of(db.claims, fence_id).open, today)
  claim are_newly_held(result, was, book_of(db.claims, fence_id).open, today)
  claim db.claims.differs_only_at(old db.claims, fence_id) and differ_only_in_claims(db, old db)

  // The rest say the same in the terms of `State.rules`.
  claim stay_within(parts, was, book_of(db.claims, fence_id).open, today)
  claim db.fences.row(fence_id) is some(fence)
    and end_on(fence.extent, was, book_of(db.claims, fence_id).open)

  fence = access.fence(db, caller, patrol.fence_id) catch _ { panic("a patrol's fence stays") }
  is_along =
    parts.all(it => it.part.herder_id == caller.id and patrol.stretch.contains(it.part.stretch))
  if not is_along or not fence.extent.contains(patrol.stretch) {
    panic("a patrol lies on its fence, and what it has finished is its herder's and lies along it")
  }

  freed = hand_over(edit db, caller, patrol, parts, fence.plan, today)
  before = access.claims_on(db, caller, patrol.fence_id)
  returning = last_first(freed)
  after = with_parts(before, caller.id, returning, today)
  prove every it in parts {
    every step: Int {
      if has_room(after.open, it.part, step, today) {
        has_part(parts, it.part, step) and not has_part(freed, it.part, step)
      }
    }
  }

  db.put_claims(patrol.fence_id, after)
  prove are_given_back(parts, was, db, fence_id, today)
  proof what_the_rules_need(parts, was, db, fence_id, fence.extent, today)
  newly_held(before, after, today)
}

// ## What stays finished

// Each of the herder's other patrols keeps what it would have finished. Returns what none does.
fn hand_over(
  edit db: State,
  caller: Caller,
  patrol: Patrol,
  parts: [Finished],
  plan: Plan,
  today: Date,
) -> List<Finished> {
  proved require db.fences.row(patrol.fence_id)?.plan == plan
  proved require every it in parts {
    it.part.herder_id == caller.id and patrol.stretch.contains(it.part.stretch)
  }

  claim are_pieces_of(result, parts)
  claim every like: Claim {
    every step: Int {
      has_part(result, like, step)
        == (has_part(parts, like, step)
          and not stays_finished(db, patrol.fence_id, like, step, today))
    }
  }

  claim keeps_the_rest_finished(parts, db, patrol.fence_id, today)
  claim only_gain_pieces(parts, (old db).finished, db, patrol.fence_id)
  claim identical(db.claims, (old db).claims) and differ_only_in_claims(db, old db)

  others = keepers(db, caller, patrol, plan, today)
  prove every like: Claim {
    every step: Int {
      if has_part(parts, like, step) {
        stays_finished(db, patrol.fence_id, like, step, today)
          == any (_, other) in others { would_finish(other, like, step) }
      }
    }
  }

  var rest: List<Finished> = parts
  for done, (id, other) in others {
    invariant are_pieces_of(rest, parts)
    invariant only_gain_pieces(parts, (old db).finished, db, patrol.fence_id)
    invariant every like: Claim {
      every step: Int {
        has_part(rest, like, step)
          == (has_part(parts, like, step)
            and every (_, it) in others[..done] { not would_finish(it, like, step) })
      }
    }

    invariant every like: Claim {
      every step: Int {
        if has_part(parts, like, step) and not has_part(rest, like, step) {
          is_saved_as_finished(db, patrol.fence_id, like, step)
        }
      }
    }

    kept = take_finished(edit rest, by: other)
    if not kept.is_empty() { add_finished(edit db, caller, id, kept) }
  }

  rest
}

// The caller's patrols that overlap `patrol` and count, the latest first, since it counts for
// longest. One from before claims were given back goes last, since what's handed to it is lost.
fn keepers(
  db: State,
  caller: Caller,
  patrol: Patrol,
  plan: Plan,
  today: Date,
) -> List<(Text, Patrol)> {
  claim every (id, other) in result {
    db.patrols.row(id) == other
      and other.fence_id == patrol.fence_id
      and other.herder_id == caller.id
      and plan.counts(other.day, today)
  }

  claim every id: Text {
    if db.patrols.row(id) is some(other)
        and other.fence_id == patrol.fence_id
        and other.herder_id == caller.id
        and other.stretch.overlaps(patrol.stretch)
        and plan.counts(other.day, today) {
      result.has((id, other))
    }
  }

  counts_from = plan.counts_from(today)
  access.patrols_on(db, caller, patrol.fence_id)
    .filter(
      ((_, other)) => other.herder_id == caller.id
        and other.day >= counts_from
        and other.stretch.overlaps(patrol.stretch)
    )
    .sorted_by(((id, other)) => (access.own_finished(db, caller, id) is not none, other.day))
    .reversed()
}

// Takes out of `parts` what a patrol would have finished.
fn take_finished(edit parts: List<Finished>, by: Patrol) -> List<Finished> {
  claim are_pieces_of(parts, old parts) and are_pieces_of(result, old parts)
  claim every it in result {
    it.part.herder_id == by.herder_id and by.stretch.contains(it.part.stretch)
  }

  claim every like: Claim {
    every step: Int {
      has_part(result, like, step)
        == (has_part(old parts, like, step) and would_finish(by, like, step))
    }
  }

  claim every like: Claim {
    every step: Int {
      has_part(parts, like, step)
        == (has_part(old parts, like, step) and not would_finish(by, like, step))
    }
  }

  kept = parts.filter_map(it => kept_by(by, it))
  if not kept.is_empty() { parts = parts.flat_map(it => left_by(by, it)) }
  prove every it in parts {
    every step: Int {
      not (it.part.stretch.has_step(step) and would_finish(by, it.part, step))
    }
  }

  kept
}

fn kept_by(patrol: Patrol, whole: Finished) -> Finished? {
  Finished {
    ..whole,
    part: try whole.part.finished_by(patrol.herder_id, patrol.stretch, patrol.day),
  }
}

fn left_by(patrol: Patrol, whole: Finished) -> List<Finished> {
  claim every it in result { it.part.is_part_of(whole.part) }
  claim every step: Int {
    (any it in result { it.part.stretch.has_step(step) })
      == (whole.part.stretch.has_step(step) and not would_finish(patrol, whole.part, step))
  }

  if kept_by(patrol, whole) is none { return [whole] }
  whole.part.around(patrol.stretch).map(part => Finished { ..whole, part })
}

fn add_finished(edit db: State, caller: Caller, id: Str, kept: [Finished]) {
  if access.own_finished(db, caller, id) is some(had) { db.put_finished(id, had + kept) }
}

// ## What comes back

// Of two claims that were finished at one place, the later is the herder's last word.
fn last_first(freed: [Finished]) -> List<Claim> {
  claim every part in result {
    any it in freed { it.part == part }
  }

  claim every it in freed { result.has(it.part) }

  freed.sorted_by(it => it.first_by[..]).reversed().map(it => copy it.part)
}

// Puts back each part in turn, wherever there's room for it.
fn with_parts(book: ClaimBook, herder_id: Str, parts: [Claim], today: Date) -> ClaimBook {
  proved require every part in parts { part.herder_id == herder_id }
  claim never panics
  claim are_put_back(parts, book.open, result.open, today)
  claim spares_others(herder_id, book.open, result.open, today)

  var open = copy book.open
  for done, part in parts {
    invariant are_put_back(parts[..done], book.open, open, today)
    invariant spares_others(herder_id, book.open, open, today)
    invariant fit_in_a_book(open)

    spec earlier = open
    put_back(edit open, part, today)
    proof sparing_twice(herder_id, book.open, earlier, open, today)
  }

  ClaimBook { open }
}

fn put_back(edit open: List<Claim>, part: Claim, today: Date) {
  claim every like: Claim {
    every step: Int {
      has_promise(open, like, step)
        == if has_room(old open, part, step, today) {
          part.agrees_with(like)
        } else {
          has_promise(old open, like, step)
        }
    }
  }

  claim spares_others(part.herder_id, old open, open, today)
  claim if fit_in_a_book(old open) { fit_in_a_book(open) }

  // It makes no room for another part, and leaves none for this one.
  claim every other: Claim {
    every step: Int {
      if has_room(open, other, step, today) { has_room(old open, other, step, today) }
    }
  }

  claim every step: Int { not has_room(open, part, step, today) }

  in_the_way = open.filter(
    held => held.stretch.overlaps(part.stretch) and not gives_way(held, to: part, today)
  )
  pieces = part.outside(in_the_way)
  prove every step: Int {
    has_room(open, part, step, today) == any it in pieces { it.stretch.has_step(step) }
  }

  for done, piece in pieces {
    invariant every like: Claim {
      every step: Int {
        has_promise(open, like, step)
          == if any it in pieces[..done] { it.stretch.has_step(step) } {
            part.agrees_with(like)
          } else {
            has_promise(old open, like, step)
          }
      }
    }

    invariant spares_others(part.herder_id, old open, open, today)
    invariant if fit_in_a_book(old open) { fit_in_a_book(open) }

    spec earlier = open
    claim_book.put_joined(edit open, piece)
    prove every step: Int {
      if piece.stretch.has_step(step) or has_step(earlier, part.herder_id, step) {
        has_step(open, part.herder_id, step)
      }
    }

    prove every held in earlier {
      if held.herder_id != part.herder_id and held.stretch.overlaps(piece.stretch) {
        step = max(held.stretch.start.units, piece.stretch.start.units)
        has_room(old open, part, step, today)
          and held.stretch.has_step(step)
          and held.promised < today
          and has_step(open, part.herder_id, step)
      }
    }

    prove spares_others(part.herder_id, earlier, open, today)
    proof sparing_twice(part.herder_id, old open, earlier, open, today)
  }

  prove every there in old open {
    every step: Int {
      if there.stretch.has_step(step) {
        has_promise(open, there, step)
          or (has_promise(open, part, step) and not is_in_the_way(there, part, today))
      }
    }
  }
}

type Standing = forgotten | notice | holding

fn standing(held: Claim, today: Date) -> Standing {
  if held.holds_on(today) { return :holding }
  if notices.is_shown(held.promised, today) { :notice } else { :forgotten }
}

// Of two with the same standing, the one that's there already stays.
fn gives_way(held: Claim, to: Claim, today: Date) -> Bool {
  Int(standing(held, today)) < Int(standing(to, today))
}

fn newly_held(before: ClaimBook, after: ClaimBook, today: Date) -> List<Stretch> {
  claim are_newly_held(result, before.open, after.open, today)

  holding = before.open.filter(held => held.holds_on(today))
  changed = after.open.filter(held => held.holds_on(today) and not holding.has(held))
  parts = changed.flat_map(held => held.outside(holding))
  prove every step: Int {
    (any part in parts { part.stretch.has_step(step) })
      == (is_held(after.open, step, today) and not is_held(before.open, step, today))
  }

  parts.map(part => part.stretch).sorted_by(stretch => stretch.start)
}
