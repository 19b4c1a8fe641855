// What it means for a fence's status to be right, in terms of the saved rows alone. Only proofs use
// this, and it calls none of the code that fetches those rows or combines them.
part of status

spec fn FenceStatus.is_right(self, db: State, today: Date) -> Bool {
  @has_saved_plan(db, today)
    and @has_latest_patrols(db)
    and @lists_what_is_left(db)
    and @has_saved_claims(db)
    and @warns_rightly()
    and @warns_of_every_late_promise()
    and @has_notices(db)
    and @has_open_breaks(db)
    and @marks_seen_claims(db)
    and @spares_no_needed_trip(db)
    and @has_ready_length()
}

spec fn FenceStatus.has_saved_plan(self, db: State, today: Date) -> Bool {
  db.fences.row(@id) is some(fence)
    and @name == fence.name
    and @extent == fence.extent
    and @plan == fence.plan
    and @today == today
    and every day: Date { (day >= @counts_from) == fence.plan.counts(day, today) }
}

// The pieces cover the fence once, each with the day and the color of its latest patrol.
spec fn FenceStatus.has_latest_patrols(self, db: State) -> Bool {
  @extent.has_in_order(@pieces.map(piece => piece.stretch))
    and (every step in @extent.start.units..@extent.end.units { has_step(@pieces, step) })
    and every piece in @pieces { @dates_rightly(db, piece) }
}

// A place is listed, once, exactly when it has no patrol that counts and no claim that holds.
spec fn FenceStatus.lists_what_is_left(self, db: State) -> Bool {
  @extent.has_in_order(@to_claim.map(piece => piece.stretch))
    and (every step in @extent.start.units..@extent.end.units {
      has_step(@to_claim, step) == @is_left(db, step)
    })
    and every piece in @to_claim { @dates_rightly(db, piece) }
}

spec fn FenceStatus.has_saved_claims(self, db: State) -> Bool {
  is_permutation(
    @claims.map(it => it.saved()),
    (db.claims.row(@id) else ClaimBook {}).open.filter(held => @today <= held.promised),
  )
}

spec fn OpenClaim.saved(self) -> Claim {
  Claim {
    herder_id: @by.value.herder_id,
    stretch: @stretch,
    since: @since,
    promised: @by.value.promised,
  }
}

spec fn FenceStatus.warns_rightly(self) -> Bool {
  every held in @claims {
    @plan.is_right_timing(held.timing, held.by.value.promised, @today)
  }
}

// The harm: a claim hides its place for longer than anyone could now promise, and nobody is told.
spec fn FenceStatus.warns_of_every_late_promise(self) -> Bool {
  (every held in @claims { @allows_or_warns(held.by.value.promised, held.timing) })
    and every it in @open_breaks {
      if it.holder is some(holder) { @allows_or_warns(holder.by.value.promised, holder.timing) }
    }
}

spec fn FenceStatus.allows_or_warns(self, promised: Date, timing: Timing) -> Bool {
  promised < @today or @plan.is_soon_enough(promised, @today) or timing is not :in_time
}

spec fn FenceStatus.has_notices(self, db: State) -> Bool {
  notices.are_due_on(db, @id, @open_breaks, @today, @ran_out)
}

spec fn FenceStatus.has_open_breaks(self, db: State) -> Bool {
  breaks.are_open_on(db, @id, @open_breaks) and every it in @open_breaks {
    break_claims.is_right_holder(db, it.facts.id, @plan, @today, it.holder)
  }
}

spec fn FenceStatus.marks_seen_claims(self, db: State) -> Bool {
  every held in @claims {
    match held.sighting {
      :incomplete => not @is_all_seen_since(db, held.stretch, @counts_from)
      :before_claim(oldest) => @counts_from <= oldest < held.since
        and @is_all_seen_since(db, held.stretch, oldest)
        and any step in @extent.start.units..@extent.end.units {
          held.stretch.has_step(step) and is_last_seen(db, @id, step, oldest)
        }
      :since_claim => @is_all_seen_since(db, held.stretch, @counts_from)
        and @is_all_seen_since(db, held.stretch, held.since)
    }
  }
}

// The harm: a herder stays at home, though nobody has been there since they saw a need to go.
spec fn FenceStatus.spares_no_needed_trip(self, db: State) -> Bool {
  every held in @claims {
    every step in @extent.start.units..@extent.end.units {
      if held.sighting is :since_claim and held.stretch.has_step(step) {
        is_seen_since(db, @id, step, held.since)
      }
    }
  }
}

spec fn FenceStatus.has_ready_length(self) -> Bool {
  @ready.units
    == @pieces.filter(piece => piece.freshness is :ready).sum(piece => piece.stretch.length().units)
}

// These are the three distances that the page shows for a fence. Each is the number of steps that
// it's about, so none is negative and no place is counted twice.
pub proof fn distances_are_exact(status: FenceStatus, db: State, today: Date) {
  require status.is_right(db, today)

  spec steps = range_list(status.extent.start.units, status.extent.end.units)
  spec left = status.to_claim.sum(piece => piece.stretch.length().units)
  claim status.ready.units == steps.count(step => status.is_seen(db, step))
  claim left == steps.count(step => status.is_left(db, step))
  claim status.extent.length().units - status.ready.units - left
    == steps.count(step => is_claimed(db, status.id, step, today) and not status.is_seen(db, step))

  colors_follow_the_log(status, db, today)
  lengths.lengths_add_up(
    status.extent,
    status.to_claim.map(piece => piece.stretch),
    step => status.is_left(db, step),
  )
  lengths.lengths_add_up(
    status.extent,
    status.pieces.filter(piece => piece.freshness is :ready).map(piece => piece.stretch),
    step => status.is_seen(db, step),
  )
}

// ## One piece or one step

spec fn FenceStatus.is_seen(self, db: State, step: Int) -> Bool {
  is_seen_since(db, @id, step, @counts_from)
}

spec fn FenceStatus.is_all_seen_since(self, db: State, part: Stretch, since: Date) -> Bool {
  every step in @extent.start.units..@extent.end.units {
    if part.has_step(step) { is_seen_since(db, @id, step, since) }
  }
}

spec fn FenceStatus.dates_rightly(self, db: State, piece: Piece) -> Bool {
  @plan.is_right_color(piece.freshness, piece.last_seen, @today)
    and every step in piece.stretch.start.units..piece.stretch.end.units {
      is_last_seen(db, @id, step, piece.last_seen)
    }
}

spec fn FenceStatus.is_left(self, db: State, step: Int) -> Bool {
  not @is_seen(db, step) and not is_claimed(db, @id, step, @today)
}

spec fn has_step(pieces: [Piece], step: Int) -> Bool {
  any piece in pieces { piece.stretch.has_step(step) }
}

// The day of a saved patrol, if it went over this step of this fence.
spec fn day_over(db: State, patrol_id: Str, fence_id: Str, step: Int) -> Date? {
  patrol = try db.patrols.row(patrol_id)
  if patrol.fence_id == fence_id and patrol.stretch.has_step(step) { patrol.day } else { none }
}

spec fn is_last_seen(db: State, fence_id: Str, step: Int, last_seen: Date?) -> Bool {
  match last_seen {
    none => every id: Text { day_over(db, id, fence_id, step) is none }
    some(latest) => (any id: Text { day_over(db, id, fence_id, step) == latest })
      and every id: Text {
        if day_over(db, id, fence_id, step) is some(day) { day <= latest }
      }
  }
}

spec fn is_seen_since(db: State, fence_id: Str, step: Int, since: Date) -> Bool {
  any id: Text {
    day_over(db, id, fence_id, step) is some(day) and day >= since
  }
}

// A claim holds through its promised day.
spec fn is_claimed(db: State, fence_id: Str, step: Int, today: Date) -> Bool {
  db.claims.row(fence_id) is some(book)
    and any held in book.open { held.stretch.has_step(step) and today <= held.promised }
}

// ## Lemmas

spec fn are_trips_on(db: State, fence_id: Str, trips: [Trip]) -> Bool {
  (every trip in trips {
    any id: Text {
      db.patrols.row(id) is some(patrol)
        and patrol.fence_id == fence_id
        and patrol.stretch == trip.stretch
        and patrol.day == trip.day
    }
  })
    and every id: Text {
      if db.patrols.row(id) is some(patrol) and patrol.fence_id == fence_id {
        any trip in trips { patrol.stretch == trip.stretch and patrol.day == trip.day }
      }
    }
}

proof fn trips_stand_for_the_log(db: State, fence_id: Str, trips: [Trip]) {
  require are_trips_on(db, fence_id, trips)
  claim every step: Int {
    every day: Date? {
      if coverage.is_latest(day, trips, step) { is_last_seen(db, fence_id, step, day) }
    }
  }

  claim every step: Int {
    every since: Date {
      is_seen_since(db, fence_id, step, since)
        == any trip in trips { trip.stretch.has_step(step) and trip.day >= since }
    }
  }
}

proof fn colors_follow_the_log(status: FenceStatus, db: State, today: Date) {
  require status.has_saved_plan(db, today) and status.has_latest_patrols(db)
  claim every piece in status.pieces {
    every step in piece.stretch.start.units..piece.stretch.end.units {
      (piece.freshness is :ready) == status.is_seen(db, step)
    }
  }
}

proof fn ready_pieces_mark_claims(status: FenceStatus, db: State, today: Date) {
  require status.has_saved_plan(db, today) and status.has_latest_patrols(db)
  require every held in status.claims {
    held.sighting.fits(status.pieces, held.stretch, held.since)
  }

  claim status.marks_seen_claims(db)

  colors_follow_the_log(status, db, today)
}

spec fn Sighting.fits(self, pieces: [Piece], part: Stretch, claimed_on: Date) -> Bool {
  match self {
    :incomplete => not is_all_ready(pieces, part)
    :before_claim(oldest) => oldest < claimed_on
      and is_all_ready_since(pieces, part, oldest)
      and any piece in pieces { piece.stretch.overlaps(part) and piece.last_seen == oldest }
    :since_claim => is_all_ready_since(pieces, part, claimed_on)
  }
}

spec fn is_all_ready_since(pieces: [Piece], part: Stretch, since: Date) -> Bool {
  is_all_ready(pieces, part) and every piece in pieces {
    if piece.stretch.overlaps(part) and piece.last_seen is some(day) { day >= since }
  }
}

spec fn is_all_ready(pieces: [Piece], part: Stretch) -> Bool {
  every piece in pieces {
    if piece.stretch.overlaps(part) { piece.freshness is :ready }
  }
}
