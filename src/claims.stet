// Claiming a stretch, moving its promised day, and giving it up.
import calls { Edit }
import time { Date }
import server/backend { Tx }
import server/store
import ../share/promise { Promise }
import ../share/stretch { is_between, Mark, Stretch }
import ./access { Caller }
import ./calendar
import ./claim_book { Claim, ClaimBook }
import ./entries { EntryId, UnsavedEntryId }
import ./state { State }

pub const has_changed = "That claim has since been changed, finished or released."
pub const has_run_out = "That claim has run out, so its day can't be moved. You can claim it again."

// Any stretch may be claimed, even one that was seen lately, since a storm can call for a new look.
// `day` is the promised one. It's optional so that a blank one is also told the allowed range.
export mutation add(
  edit db: State,
  edit tx: Tx,
  fence_id: Text,
  from: Mark,
  to: Mark,
  day: Date?,
  entry: EntryId? = none,
) {
  spec user_id = old tx.user_id
  spec this_day = calendar.today(old tx.now)
  spec was = book_of(old db.claims, fence_id)

  // Only a stretch that's off the fence, or that someone else still holds part of, or a day that
  // isn't allowed, or an entry that has been saved, is refused.
  claim succeeds
    == (entries.is_new(old db, user_id, entry)
      and (old db).fences.row(fence_id) is some(fence)
      and fence.has_marks(from, to)
      and day is some(given)
      and fence.plan.is_soon_enough(given, this_day)
      and fence.plan.counts(given, this_day)
      and every held in was.open {
        held.herder_id == user_id or held.promised < this_day or every step: Int {
          not (held.stretch.has_step(step) and is_between(step, from, to))
        }
      })

  claim if succeeds { entries.is_used_up(db, user_id, entry) }

  // The herder gains that stretch from today, in place of whatever had run out there. Nobody gains
  // or loses anything else.
  claim if succeeds {
    every herder_id: Text {
      every step: Int {
        book_of(db.claims, fence_id).covers(herder_id, step)
          == if is_between(step, from, to) {
            herder_id == user_id
          } else {
            was.covers(herder_id, step)
          }
      }
    }
  }

  claim if succeeds {
    every held in book_of(db.claims, fence_id).open {
      if held.stretch.is_between(from, to) {
        held.since == this_day and held.promised == day
      } else {
        any whole in was.open { held.is_part_of(whole) }
      }
    }
  }

  // It's a claim of its own, even inside one that the herder already had.
  claim if succeeds {
    any held in book_of(db.claims, fence_id).open { held.stretch.is_between(from, to) }
  }

  claim if succeeds { db.claims.differs_only_at(old db.claims, fence_id) }

  entries.use_up(edit db, tx, entry, (fence_id, from, to, day))
  (caller, today) = (Caller.behind(tx), calendar.today(tx.now))
  fence = access.fence(db, caller, fence_id)
  stretch = fence.stretch_between(from, to)
  promised = calendar.checked_promise(day, fence.plan.days_for_stretch(today))
  wanted = Claim { herder_id: tx.user_id, stretch, since: today, promised }
  book = access.claims_on(db, caller, fence_id).with_claim(wanted) catch taken {
    name = access.profile(db, caller, taken.by.herder_id).name
    fail calls.invalid("{name} has already claimed {taken.by.stretch.label()}.")
  }

  db.put_claims(fence_id, book)
}

export mutation move(
  edit db: State,
  edit tx: Tx,
  fence_id: Text,
  herder_id: Text,
  stretch: Stretch,
  change: Edit<Promise>,
  _entry: UnsavedEntryId? = none,
) -> Promise {
  spec this_day = calendar.today(old tx.now)
  spec before = book_of(old db.claims, fence_id).open
  spec found = before.first_where(it => it.herder_id == herder_id and it.stretch == stretch)

  // Only its own herder moves a claim, while it holds, and to a day that's allowed now.
  claim succeeds
    == (herder_id == old tx.user_id
      and found is some(was)
      and this_day <= was.promised
      and change.over(Promise { day: was.promised }) succeeds
      and change.over(Promise { day: was.promised }).day is some(promised)
      and (old db).fences.row(fence_id) is some(fence)
      and fence.plan.is_soon_enough(promised, this_day)
      and fence.plan.counts(promised, this_day))

  // That day is all that changes.
  claim if succeeds {
    found is some(was)
      and result == change.over(Promise { day: was.promised })
      and result.day is some(promised)
      and claim_book.moves_just(was, promised, before, book_of(db.claims, fence_id).open)
  }

  claim if succeeds { db.claims.differs_only_at(old db.claims, fence_id) }

  (caller, today) = (Caller.behind(tx), calendar.today(tx.now))
  plan = access.fence(db, caller, fence_id).plan
  book = access.claims_to_move(db, caller, fence_id, herder_id)
  held = book.open.first_where(it => it.herder_id == herder_id and it.stretch == stretch)
    else fail calls.invalid(has_changed)
  if not held.holds_on(today) { fail calls.invalid(has_run_out) }

  wanted = change.over(Promise { day: held.promised })
  promised = calendar.checked_promise(wanted.day, plan.days_for_stretch(today))
  db.put_claims(fence_id, book.with_promise(held, promised))
  wanted
}

// The claim has to be just as the person saw it, so nobody releases more than they meant to,
// such as a new claim that has taken a notice's place.
export mutation release(
  edit db: State,
  edit tx: Tx,
  fence_id: Text,
  herder_id: Text,
  stretch: Stretch,
  promised: Date,
  _entry: UnsavedEntryId? = none,
) {
  claim succeeds
    == (access.is_author_or_leader(old tx, herder_id)
      and (old db).claims.row(fence_id) is some(was)
      and any held in was.open {
        held.herder_id == herder_id and held.stretch == stretch and held.promised == promised
      })

  claim if succeeds {
    every id: Text {
      every held: Claim {
        is_saved(db.claims, id, held)
          == (is_saved((old db).claims, id, held)
            and not (id == fence_id
              and held.herder_id == herder_id
              and held.stretch == stretch
              and held.promised == promised))
      }
    }
  }

  book = access.claims_to_release(db, Caller.behind(tx), fence_id, herder_id)
  rest = book.without(
    held => held.herder_id == herder_id and held.stretch == stretch and held.promised == promised
  )
  if rest == book { fail calls.invalid(has_changed) }

  db.put_claims(fence_id, rest)
}

// Someone who can't sign in mustn't keep a stretch off the list.
pub fn release_all(edit db: State, herder_id: Str) {
  claim frees_just(herder_id, old db.claims, db.claims)

  fence_ids = db.claims.all().keys()
  for done, fence_id in fence_ids {
    invariant every id: Text {
      every held: Claim {
        is_saved(db.claims, id, held)
          == (is_saved(old db.claims, id, held)
            and not (held.herder_id == herder_id and fence_ids[..done].has(id)))
      }
    }

    book = db.claims.get(fence_id) else continue
    db.put_claims(fence_id, book.without(held => held.herder_id == herder_id))
  }
}

// Nothing that has run out stops a fence from being shortened to `extent`, or with none, removed.
pub fn make_room(edit db: State, fence_id: Str, extent: Stretch?, today: Date) {
  claim drops_just_what_ran_out(fence_id, extent, today, old db.claims, db.claims)

  book = db.claims.get(fence_id) else return
  rest = book.without(held => not held.holds_on(today) and extent?.contains(held.stretch) != true)
  if rest != book { db.put_claims(fence_id, rest) }
}

// Whether the claims that have gone are those on one fence that had run out, and don't fit
// `extent`.
pub spec fn drops_just_what_ran_out(
  fence_id: Str,
  extent: Stretch?,
  today: Date,
  before: store.Table<Text, ClaimBook>,
  after: store.Table<Text, ClaimBook>,
) -> Bool {
  every id: Text {
    every held: Claim {
      is_saved(after, id, held)
        == (is_saved(before, id, held)
          and (id != fence_id
            or today <= held.promised
            or (extent is some(kept) and kept.contains(held.stretch))))
    }
  }
}

pub spec fn book_of(books: store.Table<Text, ClaimBook>, fence_id: Str) -> ClaimBook {
  books.row(fence_id) else ClaimBook {}
}

pub spec fn is_saved(books: store.Table<Text, ClaimBook>, fence_id: Str, held: Claim) -> Bool {
  books.row(fence_id) is some(book) and book.open.has(held)
}

// Whether all of one herder's claims have gone, on every fence, and the rest are as they were.
pub spec fn frees_just(
  herder_id: Str,
  before: store.Table<Text, ClaimBook>,
  after: store.Table<Text, ClaimBook>,
) -> Bool {
  every fence_id: Text {
    every held: Claim {
      is_saved(after, fence_id, held)
        == (is_saved(before, fence_id, held) and held.herder_id != herder_id)
    }
  }
}
