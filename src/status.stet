// Where each fence stands today. Nothing here is saved: it's worked out from the log each time.
import time { Date }
import server/backend { Now, User }
import ../share/stretch { Km, Stretch }
import ./access { Caller }
import ./calendar
import ./coverage { Run, Trip }
import ./fences { FenceDetails }
import ./plan { Freshness, Plan }
import ./state { Fence, Patrol, State }

// A part of a fence that was all last seen on one day.
pub data Piece { stretch: Stretch, last_seen: Date?, seen_by: List<Text>, freshness: Freshness }

pub data FenceStatus {
  key id: Text,
  name: Text,
  extent: Stretch,
  details: FenceDetails,
  has_records: Bool,
  plan: Plan,
  today: Date,
  counts_from: Date,
  pieces: List<Piece>,
  ready: Km,
}

// Gives the fences in the order that the herd will reach them, and then the rest by name.
export query all(user: User, db: State, now: Now) -> List<FenceStatus> {
  (caller, today) = (Caller.of(user), calendar.today(now))
  statuses = access.fences(db, caller).map(((id, fence)) => status_of(db, caller, id, fence, today))
  statuses.sorted_by(status => (days_until_herd(status) else Int.max_value(), status.name[..]))
}

export query one(user: User, db: State, now: Now, id: Text) -> FenceStatus {
  caller = Caller.of(user)
  status_of(db, caller, id, access.fence(db, caller, id), calendar.today(now))
}

fn days_until_herd(status: FenceStatus) -> Int? {
  days = time.days_between(status.today, try status.plan.herd_day)
  if days >= 0 { days } else { none }
}

fn status_of(db: State, caller: Caller, id: Str, fence: Fence, today: Date) -> FenceStatus {
  patrols = access.patrols_on(db, caller, id).map(((_, patrol)) => copy patrol)
  trips = patrols.map(patrol => Trip { stretch: patrol.stretch, day: patrol.day })
  pieces = coverage.last_seen(fence.extent, trips).map(run => Piece {
    stretch: run.stretch,
    last_seen: run.value,
    seen_by: who_saw(db, caller, patrols, run),
    freshness: fence.plan.freshness(run.value, today),
  })

  FenceStatus {
    id,
    name: fence.name,
    extent: fence.extent,
    details: fences.details_of(fence),
    has_records: db.has_records(id),
    plan: fence.plan,
    today,
    counts_from: fence.plan.counts_from(today),
    ready: pieces.filter(piece => piece.freshness is :ready).sum(piece => piece.stretch.length()),
    pieces,
  }
}

// Several herders may have been out on the same day.
fn who_saw(db: State, caller: Caller, patrols: [Patrol], run: Run<Date?>) -> List<Text> {
  var herder_ids = Set<Text>()
  for patrol in patrols {
    if run.value == patrol.day and patrol.stretch.overlaps(run.stretch) {
      herder_ids.add(patrol.herder_id)
    }
  }

  var names = List<Text>()
  for id in herder_ids { names.push(access.profile(db, caller, id).name) }
  names.sorted()
}
