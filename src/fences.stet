// The group's fences, which its leaders set up.
import calls { Edit }
import server/backend { Staff, Tx }
import ../share/stretch { Mark, Stretch }
import ./access { Caller }
import ./plan { Plan }
import ./state { Fence, PlaceName, State }

pub data FenceDetails { name: PlaceName, first_mark: Mark, last_mark: Mark }

export mutation add(_: Staff, edit db: State, edit tx: Tx, details: FenceDetails) -> Text {
  id = tx.new_id()
  db.fences.insert(id, Fence { name: details.name, extent: details.extent() })
  id
}

fn FenceDetails.extent(self) -> Stretch {
  if @first_mark >= @last_mark {
    fail calls.invalid("The last mark has to be higher than the first.", field: "last_mark")
  }

  Stretch { start: @first_mark, end: @last_mark }
}

// A day that has passed is accepted, since the herd may already be there.
export mutation set_plan(
  _: Staff,
  edit db: State,
  edit tx: Tx,
  id: Text,
  change: Edit<Plan>,
) -> Plan {
  fence = access.fence(db, Caller.behind(tx), id)
  plan = change.over(fence.plan)
  if plan.herd_day is some(day) and not 2000 <= day.year < 2100 {
    fail calls.invalid("Check the year.", field: "herd_day")
  }

  db.fences.put(id, Fence { ..fence, plan })
  plan
}
