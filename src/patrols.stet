// The log of patrols.
import calls
import time { Date }
import server/backend { Tx, User }
import ../share/stretch { Mark, Stretch }
import ./access { Caller }
import ./breaks
import ./calendar
import ./state { Note, Patrol, State }

pub data PatrolReport { from: Mark, to: Mark, day: Date, note: Note = "" }

// `counts` is whether the patrol is recent enough for the herd. `open_breaks` are those it passed.
pub data Receipt { counts: Bool, open_breaks: Int }

pub data LoggedPatrol {
  key id: Text,
  fence_id: Text,
  fence_name: Text,
  stretch: Stretch,
  day: Date,
  herder: Text,
  note: Text,
  may_remove: Bool,
}

// Gives the latest trips first, and of those on one day, the one that was entered last.
fn latest_first(db: State, caller: Caller, rows: [(Text, Patrol)]) -> List<LoggedPatrol> {
  logged = rows.map(((id, patrol)) => LoggedPatrol {
    id,
    fence_id: patrol.fence_id,
    fence_name: access.fence(db, caller, patrol.fence_id).name,
    stretch: patrol.stretch,
    day: patrol.day,
    herder: access.profile(db, caller, patrol.herder_id).name,
    note: patrol.note,
    may_remove: caller.may_change(patrol.herder_id),
  })

  logged.sorted_by(patrol => (patrol.day, patrol.id[..])).reversed()
}

export query list(user: User, db: State) -> List<LoggedPatrol> {
  caller = Caller.of(user)
  latest_first(db, caller, access.patrols(db, caller))
}

const lanes_shown = 8

export query latest_on(user: User, db: State, fence_id: Text) -> List<LoggedPatrol> {
  caller = Caller.of(user)
  var logged = latest_first(db, caller, access.patrols_on(db, caller, fence_id))
  logged.truncate(lanes_shown)
  logged
}

export mutation log(edit db: State, edit tx: Tx, fence_id: Text, report: PatrolReport) -> Receipt {
  fence = access.fence(db, Caller.behind(tx), fence_id)
  stretch = fence.stretch_between(report.from, report.to)
  calendar.check_has_come(report.day, tx.now)
  patrol = Patrol { fence_id, stretch, day: report.day, herder_id: tx.user_id, note: report.note }
  db.patrols.insert(tx.new_id(), patrol)

  // After a patrol that doesn't count the stretch still needs one, so its claim stays open.
  counts = fence.plan.freshness(report.day, calendar.today(tx.now)) is :ready
  if counts and db.claims.get(fence_id) is some(book) {
    db.claims.put(fence_id, book.after_patrol(tx.user_id, stretch, report.day))
  }

  known = breaks.open_on(db, Caller.behind(tx), fence_id)
  Receipt { counts, open_breaks: known.count(it => stretch.has_mark(it.facts.damage.at)) }
}

// A patrol is never edited, so its id is enough to say which one the person saw.
export mutation remove(edit db: State, edit tx: Tx, id: Text) {
  access.check_may_remove_patrol(db, Caller.behind(tx), id)
  db.patrols.remove(id)
}
