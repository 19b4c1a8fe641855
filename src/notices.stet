// For a week after its promised day, a claim is shown as a notice that it has run out.
import time { Date, days_between }
import ../share/stretch { Stretch }
import ./access { Caller }
import ./claim_book { ClaimBook }
import ./state { State }

pub data Notice {
  stretch: Stretch,
  herder_id: Text,
  herder: Text,
  promised: Date,
  is_mine: Bool,
  may_release: Bool,
}

const days_shown = 7

fn is_shown(promised: Date, today: Date) -> Bool { 0 < days_between(promised, today) <= days_shown }

// Whether `shown` has each claim on a fence that ran out in the last seven days, once.
pub spec fn are_due_on(db: State, fence_id: Str, today: Date, shown: [Notice]) -> Bool {
  shown.map(it => (it.stretch, it.herder_id, it.promised))
    == (db.claims.row(fence_id) else ClaimBook {})
      .open
      .filter(held => 1 <= days_between(held.promised, today) <= 7)
      .map(held => (held.stretch, held.herder_id, held.promised))
}

pub fn on_fence(db: State, caller: Caller, fence_id: Str, today: Date) -> List<Notice> {
  claim are_due_on(db, fence_id, today, result)

  access.claims_on(db, caller, fence_id)
    .open
    .filter(held => is_shown(held.promised, today))
    .map(held => notice(db, caller, held.stretch, held.herder_id, held.promised))
}

fn notice(db: State, caller: Caller, stretch: Stretch, herder_id: Str, promised: Date) -> Notice {
  Notice {
    stretch,
    herder_id,
    herder: access.profile(db, caller, herder_id).name,
    promised,
    is_mine: herder_id == caller.id,
    may_release: caller.may_change(herder_id),
  }
}
