// What becomes of the claims that a patrol finished, when its herder removes it.
import time { Date }
import ../share/stretch { Stretch }
import ./access { Caller }
import ./claim_book { Claim, ClaimBook }
import ./notices
import ./state { Finished, Patrol, State }

// `patrol` has just been removed, and had kept `parts` finished. Returns the stretches that its
// herder holds again.
pub fn give_back(
  edit db: State,
  caller: Caller,
  patrol: Patrol,
  parts: [Finished],
  today: Date,
) -> List<Stretch> {
  if parts.is_empty() { return [] }
  fence = access.fence(db, caller, patrol.fence_id)
  if parts.any(it => it.part.herder_id != caller.id or not fence.extent.contains(it.part.stretch)) {
    panic("what a patrol has finished is its own herder's, and lies on its fence")
  }

  // A later patrol counts for longer. One from before claims were given back goes last, since
  // what's handed to it is lost.
  others = access.patrols_on(db, caller, patrol.fence_id)
    .filter(((_, other)) => other.herder_id == caller.id and other.stretch.overlaps(patrol.stretch))
    .filter(((_, other)) => fence.plan.freshness(other.day, today) is :ready)
    .sorted_by(((id, other)) => (access.own_finished(db, caller, id) is not none, other.day))
    .reversed()
  freed = hand_over(edit db, caller, parts, others)

  before = access.claims_on(db, caller, patrol.fence_id)
  last_first = freed.sorted_by(it => it.first_by[..]).reversed().map(it => copy it.part)
  after = with_parts(before, last_first, today)
  if after != before { db.put_claims(patrol.fence_id, after) }
  newly_held(before, after, today)
}

fn newly_held(before: ClaimBook, after: ClaimBook, today: Date) -> List<Stretch> {
  holding = before.open.filter(held => held.holds_on(today))
  after.open
    .filter(held => held.holds_on(today) and not holding.has(held))
    .flat_map(held => held.outside(holding.filter(it => it.stretch.overlaps(held.stretch))))
    .map(part => part.stretch)
    .sorted_by(stretch => stretch.start)
}

// Each of `others` in turn keeps what it would have finished. Returns what none of them does.
fn hand_over(
  edit db: State,
  caller: Caller,
  parts: [Finished],
  others: [(Text, Patrol)],
) -> List<Finished> {
  var rest: List<Finished> = parts
  for (id, other) in others {
    kept = rest.filter_map(it => kept_by(other, it))
    if kept.is_empty() { continue }
    rest = rest.flat_map(it => left_by(other, it))
    if access.own_finished(db, caller, id) is some(had) { db.put_finished(id, had + kept) }
  }

  rest
}

fn kept_by(patrol: Patrol, whole: Finished) -> Finished? {
  Finished {
    ..whole,
    part: try whole.part.finished_by(patrol.herder_id, patrol.stretch, patrol.day),
  }
}

fn left_by(patrol: Patrol, whole: Finished) -> List<Finished> {
  if kept_by(patrol, whole) is none { return [whole] }
  whole.part.around(patrol.stretch).map(part => Finished { ..whole, part })
}

type Standing = forgotten | notice | holding

fn standing(held: Claim, today: Date) -> Standing {
  if held.holds_on(today) { return :holding }
  if notices.is_shown(held.promised, today) { :notice } else { :forgotten }
}

// Of two with the same standing, the one that's there already stays.
fn gives_way(held: Claim, to: Claim, today: Date) -> Bool {
  Int(standing(held, today)) < Int(standing(to, today))
}

// Puts back each part in turn, wherever there's room for it.
fn with_parts(book: ClaimBook, parts: [Claim], today: Date) -> ClaimBook {
  var open = copy book.open
  for part in parts {
    in_the_way = open.filter(
      held => held.stretch.overlaps(part.stretch) and not gives_way(held, to: part, today)
    )
    for piece in part.outside(in_the_way) { claim_book.put_joined(edit open, piece) }
  }

  ClaimBook { open }
}
