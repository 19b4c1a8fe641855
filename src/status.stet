// Where each fence stands today. Nothing here is saved: it's worked out from the log each time.
part status_spec

import time { Date }
import server/backend { Now, User }
import ../share/stretch { Km, Stretch }
import ./access { Caller }
import ./break_claims
import ./breaks { ListedBreak }
import ./calendar
import ./claim_book { Claim, ClaimBook }
import ./coverage { Run, Trip }
import ./fences { FenceDetails }
import ./holders { FlatHolder }
import ./lengths
import ./notices { Notice }
import ./plan { Freshness, Plan, Timing }
import ./state { Fence, Patrol, State }

// A part of a fence that was all last seen on one day.
pub data Piece { stretch: Stretch, last_seen: Date?, seen_by: List<Text>, freshness: Freshness }

// When a claimed stretch was seen. It's `incomplete` while any part lacks a patrol that counts.
// `oldest` is the oldest last inspection along it.
pub type Sighting = incomplete | before_claim(oldest: Date) | since_claim

pub data OpenClaim {
  stretch: Stretch,
  by: FlatHolder,
  since: Date,
  sighting: Sighting,
  timing: Timing,
}

pub data FenceStatus {
  key id: Text,
  name: Text,
  extent: Stretch,
  details: FenceDetails,
  // Whether a patrol, a break or a claim that still holds keeps it from being removed.
  has_records: Bool,
  plan: Plan,
  today: Date,
  counts_from: Date,
  pieces: List<Piece>,
  ready: Km,
  to_claim: List<Piece>,
  claims: List<OpenClaim>,
  ran_out: List<Notice>,
  open_breaks: List<ListedBreak>,
}

// Gives the fences in the order that the herd will reach them, and then the rest by name.
export query all(user: User, db: State, now: Now) -> List<FenceStatus> {
  claim succeeds
    and is_permutation(result.map(status => status.id), db.fences.entries().map(((id, _)) => id))
  claim succeeds and every status in result { status.is_right(db, calendar.today(now)) }

  (caller, today) = (Caller.of(user), calendar.today(now))
  statuses = access.fences(db, caller).map(((id, fence)) => status_of(db, caller, id, fence, today))
  prove identical(statuses.map(status => status.id), db.fences.entries().map(((id, _)) => id))
  statuses.sorted_by(status => (days_until_herd(status) else Int.max_value(), status.name[..]))
}

export query one(user: User, db: State, now: Now, id: Text) -> FenceStatus {
  claim succeeds == (db.fences.row(id) is not none)
  claim if succeeds { result.id == id and result.is_right(db, calendar.today(now)) }

  caller = Caller.of(user)
  status_of(db, caller, id, access.fence(db, caller, id), calendar.today(now))
}

fn days_until_herd(status: FenceStatus) -> Int? {
  days = time.days_between(status.today, try status.plan.herd_day)
  if days >= 0 { days } else { none }
}

fn status_of(db: State, caller: Caller, id: Str, fence: Fence, today: Date) -> FenceStatus {
  proved require db.fences.row(id) == fence
  claim result.id == id and result.has_saved_plan(db, today)
  claim result.has_latest_patrols(db)
  claim result.lists_what_is_left(db)
  claim result.has_saved_claims(db)
  claim result.warns_rightly()
  claim result.warns_of_every_late_promise()
  claim result.has_notices(db)
  claim result.has_open_breaks(db)
  claim result.marks_seen_claims(db)
  claim result.spares_no_needed_trip(db)
  claim result.has_ready_length()

  patrols = access.patrols_on(db, caller, id).map(((_, patrol)) => copy patrol)
  holding = access.claims_on(db, caller, id).open.filter(held => held.holds_on(today))
  claims = holding.sorted_by(held => held.stretch.start)
  trips = patrols.map(patrol => Trip { stretch: patrol.stretch, day: patrol.day })
  claimed = claims.map(held => held.stretch)
  counts_from = fence.plan.counts_from(today)
  prove are_trips_on(db, id, trips)
  prove every step: Int {
    is_claimed(db, id, step, today) == any held in claimed { held.has_step(step) }
  }

  proof trips_stand_for_the_log(db, id, trips)

  seen = coverage.last_seen(fence.extent, trips)
  unclaimed = coverage.to_claim(fence.extent, trips, claimed, counts_from)
  pieces = pieces_of(db, caller, patrols, seen, fence.plan, today)

  open_claims = claims.map(held => open_claim(db, caller, held, pieces, fence.plan, today))
  prove identical(open_claims.map(it => it.saved()), claims)

  open_breaks = breaks.open_on(db, caller, id, fence.plan, today)
  status = FenceStatus {
    id,
    name: fence.name,
    extent: fence.extent,
    details: fences.details_of(fence),
    has_records: db.has_history(id) or not claims.is_empty(),
    plan: fence.plan,
    today,
    counts_from,
    ready: pieces.filter(piece => piece.freshness is :ready).sum(piece => piece.stretch.length()),
    to_claim: pieces_of(db, caller, patrols, unclaimed, fence.plan, today),
    claims: open_claims,
    ran_out: notices.on_fence(db, caller, id, open_breaks, today),
    open_breaks,
    pieces,
  }

  prove status.has_saved_plan(db, today)
  prove status.has_latest_patrols(db)
  prove every step in fence.extent.start.units..fence.extent.end.units {
    (any run in unclaimed { run.stretch.has_step(step) }) == status.is_left(db, step)
  }

  proof ready_pieces_mark_claims(status, db, today)
  status
}

fn pieces_of(
  db: State,
  caller: Caller,
  patrols: [Patrol],
  runs: [Run<Date?>],
  plan: Plan,
  today: Date,
) -> List<Piece> {
  claim result.map(piece => piece.stretch) == runs.map(run => run.stretch)
  claim result.size == runs.size
  claim every i, piece in result {
    piece.stretch == runs[i].stretch
      and piece.last_seen == runs[i].value
      and plan.is_right_color(piece.freshness, piece.last_seen, today)
  }

  runs.map(run => Piece {
    stretch: run.stretch,
    last_seen: run.value,
    seen_by: who_saw(db, caller, patrols, run),
    freshness: plan.freshness(run.value, today),
  })
}

fn open_claim(
  db: State,
  caller: Caller,
  held: Claim,
  pieces: [Piece],
  plan: Plan,
  today: Date,
) -> OpenClaim {
  claim result.saved() == held
  claim plan.is_right_timing(result.timing, held.promised, today)
  claim result.sighting.fits(pieces, held.stretch, held.since)

  OpenClaim {
    stretch: held.stretch,
    by: holders.shown(db, caller, held.herder_id, held.promised),
    since: held.since,
    sighting: sighting_of(held, pieces),
    timing: plan.timing_of_patrol(held.promised, today),
  }
}

fn sighting_of(held: Claim, pieces: [Piece]) -> Sighting {
  along = pieces.filter(piece => piece.stretch.overlaps(held.stretch))
  if along.any(piece => piece.freshness is not :ready) { return :incomplete }
  oldest = along.filter_map(piece => piece.last_seen).min()
  if oldest is some(day) and day < held.since { :before_claim(day) } else { :since_claim }
}

// Several herders may have been out on the same day.
fn who_saw(db: State, caller: Caller, patrols: [Patrol], run: Run<Date?>) -> List<Text> {
  var herder_ids = Set<Text>()
  for patrol in patrols {
    if run.value == patrol.day and patrol.stretch.overlaps(run.stretch) {
      herder_ids.add(patrol.herder_id)
    }
  }

  var names = List<Text>()
  for id in herder_ids { names.push(access.profile(db, caller, id).name) }
  names.sorted()
}
