// For a week after its promised day, a claim is shown as a notice that it has run out.
import time { Date, days_between }
import ./access { Caller }
import ./breaks { ListedBreak }
import ./claim_book { ClaimBook }
import ./holders { FlatHolder, Place }
import ./state { State }

pub data Notice { place: Place, by: FlatHolder }

const days_shown = 7

pub fn is_shown(promised: Date, today: Date) -> Bool {
  0 < days_between(promised, today) <= days_shown
}

// Whether `shown` has each claim on a fence, or on its open breaks, that ran out in the last seven
// days, once.
pub spec fn are_due_on(
  db: State,
  fence_id: Str,
  open: [ListedBreak],
  today: Date,
  shown: [Notice],
) -> Bool {
  on_stretches = (db.claims.row(fence_id) else ClaimBook {}).open.map(
    held => (Place.along(held.stretch), held.herder_id, held.promised)
  )
  on_breaks = open.filter_map(
    it => db.break_claims.row(it.facts.id)
      .map(held => (Place.at_break(it.facts.id, it.facts.damage.at), held.herder_id, held.promised))
  )
  shown.map(it => (it.place, it.by.value.herder_id, it.by.value.promised))
    == (on_stretches + on_breaks).filter(
      ((_, _, promised)) => 1 <= days_between(promised, today) <= 7
    )
}

pub fn on_fence(
  db: State,
  caller: Caller,
  fence_id: Str,
  open: [ListedBreak],
  today: Date,
) -> List<Notice> {
  claim are_due_on(db, fence_id, open, today, result)

  on_stretches = access.claims_on(db, caller, fence_id).open
    .map(held => (Place.along(held.stretch), copy held.herder_id, held.promised))
  on_breaks = open.filter_map(it => {
    held = try access.claim_on_break(db, caller, it.facts.id)
    (Place.at_break(it.facts.id, it.facts.damage.at), held.herder_id, held.promised)
  })

  (on_stretches + on_breaks)
    .filter(((_, _, promised)) => is_shown(promised, today))
    .map(((place, herder_id, promised)) => {
      Notice { place, by: holders.shown(db, caller, herder_id, promised) }
    })
}
