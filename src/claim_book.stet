// The claims on one fence. A claim is a herder's word that they'll patrol a stretch by a promised
// day. Nothing is saved when that has passed, so a claim that has run out stays in the book until
// something takes its place.
import time { Date }
import server/store
import ../share/stretch { Stretch }

pub data Claim { herder_id: Text, stretch: Stretch, since: Date, promised: Date }

pub Claim is store.Row {
  version = 2

  fn upgrade(take old: ClaimV1) -> Claim {
    promised = old.since.plus_days(14) else panic("the calendar goes on for two weeks")
    Claim { herder_id: old.herder_id, stretch: old.stretch, since: old.since, promised }
  }
}

// A claim from before there were promised days. Its day came from the server's clock.
data ClaimV1 { herder_id: Text, stretch: Stretch, since: Date } where since.year < 9999
pub ClaimV1 is store.Row

pub fn Claim.holds_on(self, today: Date) -> Bool { today <= @promised }

// Nobody can make or load a book in which two herders' claims overlap.
pub data ClaimBook { open: List<Claim> = [] } where are_apart(open)

fn are_apart(claims: [Claim]) -> Bool {
  claims.all(a => claims.all(b => a.herder_id == b.herder_id or not a.stretch.overlaps(b.stretch)))
}

// Whether these claims could be a book's.
pub spec fn fit_in_a_book(claims: [Claim]) -> Bool { are_apart(claims) }

pub spec fn ClaimBook.covers(self, herder_id: Str, step: Int) -> Bool {
  any held in @open { held.herder_id == herder_id and held.stretch.has_step(step) }
}

spec fn others_are_the_same(before: ClaimBook, after: ClaimBook, herder_id: Str) -> Bool {
  (every held in after.open { held.herder_id == herder_id or before.open.has(held) })
    and (every held in before.open { held.herder_id == herder_id or after.open.has(held) })
}

// Whether two claims have the same herder and the same two days.
pub fn Claim.agrees_with(self, other: Claim) -> Bool {
  @herder_id == other.herder_id and @since == other.since and @promised == other.promised
}

// What's left of a claim keeps its herder and both its days.
pub fn Claim.is_part_of(self, whole: Claim) -> Bool {
  @agrees_with(whole) and whole.stretch.contains(@stretch)
}

// Whether one of `claims` has that step, with the herder and the days of `like`.
pub spec fn has_promise(claims: [Claim], like: Claim, step: Int) -> Bool {
  any held in claims { held.stretch.has_step(step) and held.agrees_with(like) }
}

// Whether every step of it is under one of `claims` that agrees with it.
pub fn Claim.is_within(self, claims: [Claim]) -> Bool {
  claim result == every step: Int {
    if @stretch.has_step(step) { has_promise(claims, self, step) }
  }

  if claims.has(self) { return true }
  for step in @stretch.start.units..@stretch.end.units {
    if not claims.any(it => it.stretch.has_step(step) and it.agrees_with(self)) {
      prove @stretch.has_step(step) and not has_promise(claims, self, step)
      return false
    }
  }

  true
}

// The part of a claim that a patrol finishes, if the patrol counts.
pub fn Claim.finished_by(self, herder_id: Str, patrolled: Stretch, day: Date) -> Claim? {
  if @herder_id != herder_id or @since > day or not @stretch.overlaps(patrolled) { return none }
  (start, end) = (max(@stretch.start, patrolled.start), min(@stretch.end, patrolled.end))
  Claim { ..self, stretch: Stretch { start, end } }
}

// The harm that the `where` is there to prevent: two herders are sent to the same place.
pub proof fn one_herder_to_a_step(book: ClaimBook, one: Str, other: Str, step: Int) {
  claim if book.covers(one, step) and book.covers(other, step) { one == other }
}

// The claim that's in a new one's way.
pub data Taken { by: Claim }

// A herder's own claims give way to their new one, and so does anyone's that has run out.
pub fn ClaimBook.with_claim(self, wanted: Claim) -> ClaimBook {
  claim never panics
  claim succeeds == every held in @open {
    held.herder_id == wanted.herder_id
      or held.promised < wanted.since
      or not held.stretch.overlaps(wanted.stretch)
  }

  claim if succeeds {
    every herder_id: Text {
      every step: Int {
        result.covers(herder_id, step)
          == if wanted.stretch.has_step(step) {
            herder_id == wanted.herder_id
          } else {
            @covers(herder_id, step)
          }
      }
    }
  }

  claim if succeeds {
    every held in @open {
      held.stretch.overlaps(wanted.stretch) or result.open.has(held)
    }
  }

  claim if succeeds {
    every held in result.open {
      held == wanted or @open.has(held) or any was in @open {
        held.is_part_of(was) and was.stretch.overlaps(wanted.stretch)
      }
    }
  }

  // No place is left under both the new claim and an earlier one.
  claim if succeeds {
    result.open.filter(held => held.stretch.overlaps(wanted.stretch)) == [wanted]
  }

  for held in @open {
    gives_way = held.herder_id == wanted.herder_id or not held.holds_on(wanted.since)
    if not gives_way and held.stretch.overlaps(wanted.stretch) { fail Taken { by: held } }
  }

  var open = cut_out(@open, wanted.stretch, held => held.stretch.overlaps(wanted.stretch))
  open.push(wanted)
  ClaimBook { open }
}

// A patrol finishes the part of its herder's claims that it covers. A trip from before a claim was
// made isn't the one that was promised, so it leaves that claim alone.
pub fn ClaimBook.after_patrol(self, herder_id: Str, patrolled: Stretch, day: Date) -> ClaimBook {
  claim never panics
  claim every someone: Text {
    every step: Int {
      result.covers(someone, step) == any held in @open {
        held.herder_id == someone
          and held.stretch.has_step(step)
          and not (someone == herder_id and patrolled.has_step(step) and held.since <= day)
      }
    }
  }

  claim others_are_the_same(self, result, herder_id)
  claim every held in result.open {
    any was in @open { held.is_part_of(was) }
  }

  ClaimBook {
    open: cut_out(@open, patrolled, held => held.herder_id == herder_id and held.since <= day),
  }
}

pub spec fn moves_just(moved: Claim, promised: Date, before: [Claim], after: [Claim]) -> Bool {
  after.size == before.size and every i, held in before {
    after[i] == if held == moved { Claim { ..held, promised } } else { held }
  }
}

pub fn ClaimBook.with_promise(self, moved: Claim, promised: Date) -> ClaimBook {
  claim never panics
  claim moves_just(moved, promised, @open, result.open)

  ClaimBook {
    open: @open.map(held => if held == moved { Claim { ..held, promised } } else { copy held }),
  }
}

pub fn ClaimBook.without(self, is_released: fn(Claim) -> Bool) -> ClaimBook {
  claim every held in result.open { @open.has(held) and not is_released(held) }
  claim every held in @open { is_released(held) or result.open.has(held) }

  ClaimBook { open: @open.filter(held => not is_released(held)) }
}

// Puts a part in the place of whatever is there, and joins it to each neighbor that agrees with it.
pub fn put_joined(edit claims: List<Claim>, part: Claim) {
  claim every like: Claim {
    every step: Int {
      has_promise(claims, like, step)
        == if part.stretch.has_step(step) {
          part.agrees_with(like)
        } else {
          has_promise(old claims, like, step)
        }
    }
  }

  claim if fit_in_a_book(old claims) { fit_in_a_book(claims) }
  claim every held in old claims {
    held.herder_id == part.herder_id or held.stretch.overlaps(part.stretch) or claims.has(held)
  }

  claim every held in claims {
    held.herder_id == part.herder_id
      or (old claims).has(held)
      or any was in old claims { held.is_part_of(was) and was.stretch.overlaps(part.stretch) }
  }

  Stretch { start, end } = part.stretch
  behind = claims.first_where(it => it.stretch.end == start and it.agrees_with(part))
  ahead = claims.first_where(it => it.stretch.start == end and it.agrees_with(part))
  stretch = Stretch { start: behind?.stretch.start else start, end: ahead?.stretch.end else end }

  under = claims.filter(held => held.stretch.overlaps(part.stretch))
  remains = under.flat_map(held => held.around(part.stretch))
  prove every was in under {
    every step: Int {
      if was.stretch.has_step(step) and not part.stretch.has_step(step) {
        has_promise(remains, was, step)
      }
    }
  }

  claims.retain(
    held => not held.stretch.overlaps(part.stretch) and held != behind and held != ahead
  )
  claims.extend(remains)
  prove every held in claims {
    not held.stretch.overlaps(part.stretch)
      and ((old claims).has(held)
        or any was in old claims { held.is_part_of(was) and was.stretch.overlaps(part.stretch) })
  }

  prove every was in old claims {
    every step: Int {
      if was.stretch.has_step(step) and not part.stretch.has_step(step) {
        has_promise(claims, was, step) or (was.agrees_with(part) and stretch.has_step(step))
      }
    }
  }

  prove if fit_in_a_book(old claims) {
    fit_in_a_book(claims) and every held in claims {
      held.herder_id == part.herder_id or not held.stretch.overlaps(stretch)
    }
  }

  claims.push(Claim { ..part, stretch })
}

// Takes a stretch out of some of the claims.
fn cut_out(claims: [Claim], hole: Stretch, is_cut: fn(Claim) -> Bool) -> List<Claim> {
  claims.flat_map(held => if is_cut(held) { held.around(hole) } else { [copy held] })
}

// The parts of a claim that none of `others` overlaps.
pub fn Claim.outside(self, others: [Claim]) -> List<Claim> {
  claim every part in result { part.is_part_of(self) }
  claim every step: Int {
    (any part in result { part.stretch.has_step(step) })
      == (@stretch.has_step(step) and every other in others { not other.stretch.has_step(step) })
  }

  var parts: List<Claim> = [self]
  for done, other in others {
    invariant every part in parts { part.is_part_of(self) }
    invariant every step: Int {
      (any part in parts { part.stretch.has_step(step) })
        == (@stretch.has_step(step)
          and every it in others[..done] { not it.stretch.has_step(step) })
    }

    if other.stretch.overlaps(@stretch) { parts = parts.flat_map(it => it.around(other.stretch)) }
  }

  parts
}

pub fn Claim.around(self, hole: Stretch) -> List<Claim> {
  Stretch { start, end } = @stretch
  var parts = List<Claim>()
  if start < hole.start {
    parts.push(Claim { ..self, stretch: Stretch { start, end: min(end, hole.start) } })
  }

  if hole.end < end {
    parts.push(Claim { ..self, stretch: Stretch { start: max(start, hole.end), end } })
  }

  parts
}
