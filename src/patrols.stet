// The log of patrols.
import calls
import json { Json }
import time { Date }
import server/backend { Tx, User }
import ../share/stretch { is_between, Mark, Stretch }
import ./access { Caller }
import ./breaks
import ./calendar
import ./claim_book { Claim, has_promise }
import ./claims { book_of }
import ./entries { EntryId }
import ./giving_back
import ./state { Finished, Note, Patrol, State }

pub data PatrolReport { from: Mark, to: Mark, day: Date, note: Note = "" }

pub PatrolReport is Json

spec fn PatrolReport.describes(self, patrol: Patrol) -> Bool {
  patrol.stretch.is_between(@from, @to) and patrol.day == @day and patrol.note == @note
}

// `counts` is whether the patrol is recent enough for the herd. `open_breaks` are those it passed.
pub data Receipt { counts: Bool, open_breaks: Int }

pub data LoggedPatrol {
  key id: Text,
  fence_id: Text,
  fence_name: Text,
  stretch: Stretch,
  day: Date,
  herder: Text,
  note: Text,
  may_remove: Bool,
}

// Gives the latest trips first, and of those on one day, the one that was entered last.
fn latest_first(db: State, caller: Caller, rows: [(Text, Patrol)]) -> List<LoggedPatrol> {
  logged = rows.map(((id, patrol)) => LoggedPatrol {
    id,
    fence_id: patrol.fence_id,
    fence_name: access.fence(db, caller, patrol.fence_id).name,
    stretch: patrol.stretch,
    day: patrol.day,
    herder: access.profile(db, caller, patrol.herder_id).name,
    note: patrol.note,
    may_remove: caller.may_change(patrol.herder_id),
  })

  logged.sorted_by(patrol => (patrol.day, patrol.id[..])).reversed()
}

export query list(user: User, db: State) -> List<LoggedPatrol> {
  caller = Caller.of(user)
  latest_first(db, caller, access.patrols(db, caller))
}

const lanes_shown = 8

export query latest_on(user: User, db: State, fence_id: Text) -> List<LoggedPatrol> {
  caller = Caller.of(user)
  var logged = latest_first(db, caller, access.patrols_on(db, caller, fence_id))
  logged.truncate(lanes_shown)
  logged
}

export mutation log(
  edit db: State,
  edit tx: Tx,
  fence_id: Text,
  report: PatrolReport,
  entry: EntryId? = none,
) -> Receipt {
  spec user_id = old tx.user_id
  spec now = old tx.now

  // Any trip that can have happened is accepted once, and added to the log as it was entered.
  claim succeeds
    == (entries.is_new(old db, user_id, entry)
      and (old db).fences.row(fence_id) is some(fence)
      and fence.has_marks(report.from, report.to)
      and calendar.has_come(report.day, now))
  claim if succeeds { entries.is_used_up(db, user_id, entry) }
  claim if succeeds {
    any id: Text {
      (old db).patrols.row(id) is none
        and db.patrols.differs_only_at(old db.patrols, id)
        and db.patrols.row(id) is some(saved)
        and saved.fence_id == fence_id
        and saved.herder_id == user_id
        and report.describes(saved)
    }
  }

  claim if succeeds {
    db.fences.row(fence_id) is some(fence)
      and result.counts == fence.plan.counts(report.day, calendar.today(now))
  }

  // If it counts, it ends what it covers of its own herder's claims from that day or earlier.
  claim if succeeds {
    every id: Text {
      every herder_id: Text {
        every step: Int {
          book_of(db.claims, id).covers(herder_id, step)
            == any held in book_of(old db.claims, id).open {
              held.herder_id == herder_id
                and held.stretch.has_step(step)
                and not (result.counts
                  and id == fence_id
                  and herder_id == user_id
                  and is_between(step, report.from, report.to)
                  and held.since <= report.day)
            }
        }
      }
    }
  }

  // What's left of a claim keeps both its days.
  claim if succeeds {
    every held in book_of(db.claims, fence_id).open {
      any whole in book_of(old db.claims, fence_id).open { held.is_part_of(whole) }
    }
  }

  // What it ends is saved with it, as it was, and nothing else is.
  claim if succeeds {
    any id: Text {
      (old db).patrols.row(id) is none
        and db.patrols.row(id) is not none
        and db.finished.differs_only_at(old db.finished, id)
        and db.finished.row(id) is some(parts)
        and every like: Claim {
          every step: Int {
            giving_back.has_part(parts, like, step)
              == (has_promise(book_of(old db.claims, fence_id).open, like, step)
                and result.counts
                and like.herder_id == user_id
                and is_between(step, report.from, report.to)
                and like.since <= report.day)
          }
        }
    }
  }

  entries.use_up(edit db, tx, entry, (fence_id, report))
  (caller, today) = (Caller.behind(tx), calendar.today(tx.now))
  fence = access.fence(db, caller, fence_id)
  stretch = fence.stretch_between(report.from, report.to)
  calendar.check_has_come(report.day, tx.now)
  patrol = Patrol { fence_id, stretch, day: report.day, herder_id: tx.user_id, note: report.note }
  patrol_id = tx.new_id()
  db.add_patrol(patrol_id, patrol)

  // After a patrol that doesn't count the stretch still needs one, so its claim stays open.
  counts = report.day >= fence.plan.counts_from(today)
  var parts = List<Claim>()
  if counts {
    book = access.claims_on(db, caller, fence_id)
    parts = book.open.filter_map(held => held.finished_by(tx.user_id, stretch, report.day))
    if not book.open.is_empty() {
      db.put_claims(fence_id, book.after_patrol(tx.user_id, stretch, report.day))
    }
  }

  db.put_finished(patrol_id, parts.map(part => Finished { part, first_by: patrol_id }))
  Receipt { counts, open_breaks: breaks.count_open_along(db, caller, fence_id, stretch) }
}

// A patrol is never edited, so its id is enough to say which one the person saw. Returns the
// stretches that they hold again.
export mutation remove(edit db: State, edit tx: Tx, id: Text) -> List<Stretch> {
  claim succeeds
    == ((old db).patrols.row(id) is some(patrol)
      and access.is_author_or_leader(old tx, patrol.herder_id))
  claim if succeeds {
    db.patrols.row(id) is none and db.patrols.differs_only_at(old db.patrols, id)
  }

  // Its own herder gets back what it kept finished, and is told what they hold again.
  claim if succeeds and (old db).patrols.row(id) is some(patrol) {
    (fence_id, today) = (patrol.fence_id, calendar.today(old tx.now))
    (was, now) = (book_of((old db).claims, fence_id).open, book_of(db.claims, fence_id).open)
    if patrol.herder_id == old tx.user_id and (old db).finished.row(id) is some(parts) {
      giving_back.are_given_back(parts, was, db, fence_id, today)
        and giving_back.keeps_the_rest_finished(parts, db, fence_id, today)
        and giving_back.are_newly_held(result, was, now, today)
        and db.claims.differs_only_at(old db.claims, fence_id)
    } else {
      identical(db.claims, (old db).claims)
        and db.finished.differs_only_at(old db.finished, id)
        and result.is_empty()
    }
  }

  caller = Caller.behind(tx)
  patrol = access.patrol_to_remove(db, caller, id)
  finished = access.own_finished(db, caller, id)
  db.remove_patrol(id)
  parts = finished else return []
  if parts.is_empty() { return [] }
  giving_back.give_back(edit db, caller, patrol, parts, calendar.today(tx.now))
}
