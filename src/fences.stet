// The group's fences, which its leaders set up.
import calls { Edit, Seen }
import json { Json }
import unicode
import server/backend { Staff, Tx }
import ../share/stretch { Mark, Stretch }
import ./access { Caller }
import ./calendar
import ./claims
import ./entries { EntryId, UnsavedEntryId }
import ./plan { Plan }
import ./state { Fence, Landmarks, PlaceName, State }

pub data FenceDetails {
  name: PlaceName,
  first_mark: Mark = 0,
  last_mark: Mark,
  landmarks: Landmarks = [],
}

pub FenceDetails is Json

pub fn details_of(fence: Fence) -> FenceDetails {
  Stretch { start, end } = fence.extent
  FenceDetails { name: fence.name, first_mark: start, last_mark: end, landmarks: fence.landmarks }
}

export mutation add(
  _: Staff,
  edit db: State,
  edit tx: Tx,
  details: FenceDetails,
  entry: EntryId? = none,
) -> Text {
  entries.use_up(edit db, tx, entry, details)
  id = tx.new_id()
  check_name_is_free(db, Caller.behind(tx), id, details.name)
  db.fences.insert(id, details.to_fence(Plan {}))
  id
}

export mutation update(
  _: Staff,
  edit db: State,
  edit tx: Tx,
  id: Text,
  change: Edit<FenceDetails>,
  _entry: UnsavedEntryId? = none,
) -> FenceDetails {
  // Renaming a fence doesn't lose the herd's date.
  claim if succeeds {
    db.fences.differs_only_at(old db.fences, id)
      and db.fences.row(id)?.plan == (old db).fences.row(id)?.plan
  }

  claim if succeeds {
    claims.drops_just_what_ran_out(
      id,
      db.fences.row(id)?.extent,
      calendar.today(old tx.now),
      (old db).claims,
      db.claims,
    )
  }

  saved = access.fence(db, Caller.behind(tx), id)
  fence = change.over(details_of(saved)).to_fence(saved.plan)
  check_name_is_free(db, Caller.behind(tx), id, fence.name)
  claims.make_room(edit db, id, fence.extent, calendar.today(tx.now))
  if not db.records_fit(id, fence.extent) {
    fail calls.invalid("The log has entries outside those marks, so the fence can't be that short.")
  }

  db.fences.put(id, fence)
  details_of(fence)
}

// This is for a fence that was added by mistake. One that has a history keeps it.
export mutation remove(_: Staff, edit db: State, edit tx: Tx, id: Text, seen: Seen<FenceDetails>) {
  claim if succeeds {
    claims.drops_just_what_ran_out(id, none, calendar.today(old tx.now), (old db).claims, db.claims)
  }

  seen.check_unchanged(details_of(access.fence(db, Caller.behind(tx), id)))
  claims.make_room(edit db, id, none, calendar.today(tx.now))
  if db.has_saved_rows(id) {
    fail calls.invalid("The log has entries for this fence, so it has to stay.")
  }

  db.remove_fence(id)
}

// A day that has passed is accepted, since the herd may already be there.
export mutation set_plan(
  _: Staff,
  edit db: State,
  edit tx: Tx,
  id: Text,
  change: Edit<Plan>,
  _entry: UnsavedEntryId? = none,
) -> Plan {
  claim if succeeds {
    (old db).fences.row(id) is some(was)
      and result == change.over(was.plan)
      and db.fences.row(id) == Fence { ..was, plan: result }
      and db.fences.differs_only_at(old db.fences, id)
  }

  fence = access.fence(db, Caller.behind(tx), id)
  plan = change.over(fence.plan)
  if plan.herd_day is some(day) and not 2000 <= day.year < 2100 {
    fail calls.invalid("Check the year.", field: "herd_day")
  }

  db.fences.put(id, Fence { ..fence, plan })
  plan
}

// Herders pick a fence by its name, so two alike would get each other's patrols.
fn check_name_is_free(db: State, caller: Caller, id: Str, name: Str) {
  for (other_id, other) in access.fences(db, caller) {
    if other_id != id and unicode.name_key(other.name) == unicode.name_key(name) {
      fail calls.invalid("Another fence has that name.", field: "name")
    }
  }
}

fn FenceDetails.to_fence(self, plan: Plan) -> Fence {
  if @first_mark >= @last_mark {
    fail calls.invalid("The last mark has to be higher than the first.", field: "last_mark")
  }

  if Set.of(@landmarks.map(it => it.id)).size < @landmarks.size {
    fail calls.invalid("The same landmark is listed twice.")
  }

  extent = Stretch { start: @first_mark, end: @last_mark }
  fence = Fence { name: @name, extent, landmarks: @landmarks, plan }
  for i, landmark in @landmarks {
    fence.check_has_mark(landmark.at, field: "landmarks[{i}].at")
  }

  fence
}
