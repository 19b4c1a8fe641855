// What becomes of the claims that a patrol finished, when its herder removes it.
import time { Date }
import ./access { Caller }
import ./claim_book { Claim, ClaimBook }
import ./notices
import ./state { Finished, Patrol, State }

// `patrol` has just been removed, and had kept `parts` finished.
pub fn give_back(edit db: State, caller: Caller, patrol: Patrol, parts: [Finished], today: Date) {
  fence = access.fence(db, caller, patrol.fence_id)
  if parts.any(it => it.part.herder_id != caller.id or not fence.extent.contains(it.part.stretch)) {
    panic("what a patrol has finished is its own herder's, and lies on its fence")
  }

  before = access.claims_on(db, caller, patrol.fence_id)
  after = with_parts(before, parts.map(it => copy it.part), today)
  if after != before { db.put_claims(patrol.fence_id, after) }
}

type Standing = forgotten | notice | holding

fn standing(held: Claim, today: Date) -> Standing {
  if held.holds_on(today) { return :holding }
  if notices.is_shown(held.promised, today) { :notice } else { :forgotten }
}

// Of two with the same standing, the one that's there already stays.
fn gives_way(held: Claim, to: Claim, today: Date) -> Bool {
  Int(standing(held, today)) < Int(standing(to, today))
}

// Puts back each part in turn, wherever there's room for it.
fn with_parts(book: ClaimBook, parts: [Claim], today: Date) -> ClaimBook {
  var later = copy book
  for part in parts {
    in_the_way = later.open.filter(
      held => held.stretch.overlaps(part.stretch) and not gives_way(held, to: part, today)
    )
    for piece in part.outside(in_the_way) { later = later.with_joined(piece) }
  }

  later
}
