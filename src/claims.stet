// Claiming a stretch, and giving it up.
import calls
import server/backend { Tx }
import server/store
import ../share/stretch { Mark, Stretch }
import ./access { Caller }
import ./calendar
import ./claim_book { Claim, ClaimBook }
import ./state { State }

// Any stretch may be claimed, even one that was seen lately, since a storm can call for a new look.
export mutation add(edit db: State, edit tx: Tx, fence_id: Text, from: Mark, to: Mark) {
  caller = Caller.behind(tx)
  stretch = access.fence(db, caller, fence_id).stretch_between(from, to)
  wanted = Claim { herder_id: tx.user_id, stretch, since: calendar.today(tx.now) }
  book = access.claims_on(db, caller, fence_id).with_claim(wanted) catch taken {
    name = access.profile(db, caller, taken.by.herder_id).name
    fail calls.invalid("{name} has already claimed {taken.by.stretch.label()}.")
  }

  db.claims.put(fence_id, book)
}

// The claim has to be just as the person saw it, so nobody releases more than they meant to.
export mutation release(
  edit db: State,
  edit tx: Tx,
  fence_id: Text,
  herder_id: Text,
  stretch: Stretch,
) {
  book = access.claims_to_release(db, Caller.behind(tx), fence_id, herder_id)
  rest = book.without(held => held.herder_id == herder_id and held.stretch == stretch)
  if rest == book {
    fail calls.invalid("That claim has since been changed, finished or released.")
  }

  db.claims.put(fence_id, rest)
}

// Someone who can't sign in mustn't keep a stretch off the list.
pub fn release_all(edit books: store.Table<Text, ClaimBook>, herder_id: Str) {
  claim adds_no_claims(old books, books)

  for fence_id in books.all().keys() {
    invariant adds_no_claims(old books, books)

    book = books.get(fence_id) else continue
    books.put(fence_id, book.without(held => held.herder_id == herder_id))
  }
}

spec fn adds_no_claims(
  before: store.Table<Text, ClaimBook>,
  after: store.Table<Text, ClaimBook>,
) -> Bool {
  every fence_id: Text {
    if after.row(fence_id) is some(book) {
      before.row(fence_id) is some(was) and every held in book.open { was.open.has(held) }
    }
  }
}
