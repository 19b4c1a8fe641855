// An entry is one form, for as long as it's open, or one press of a button. The page makes up an id
// for it, which tells it from any other with the same details. A button passes that itself. In a
// dialog it's the hidden field called "entry" that `DialogButtons` draws, and `form` reads a field
// into the parameter with its name, with or without a leading underscore.
import calls
import json { Json }
import xxh
import server/backend { Tx }
import ../share/entry_refusals
import ./state { State }

// A mutation that adds something takes `entry: EntryId?`, and passes it to `use_up`. The id is
// saved for good, since a form may be sent again long after Stet has forgotten the first try.
pub type EntryId = Text where it.size <= 64

// Any other mutation that can be undone and made again takes `_entry: UnsavedEntryId?`, and never
// reads it. It only has to be among the arguments: Stet's page takes a call for a retry if those
// are the same as in one that's in doubt, and would then report a new change as done without making
// it.
pub type UnsavedEntryId = EntryId

// A call with no id, as from a script or an earlier release's page, is an entry by itself.
pub spec fn is_new(db: State, user_id: Str, entry: EntryId?) -> Bool {
  if entry is some(id) { db.entries.row((user_id, id)) is none }
}

pub spec fn is_used_up(db: State, user_id: Str, entry: EntryId?) -> Bool {
  entry is none or not is_new(db, user_id, entry)
}

// Refuses an entry that has been saved. Call it first, so that no other refusal hides that.
pub fn use_up<T: Json>(edit db: State, tx: Tx, entry: EntryId?, details: T) {
  claim succeeds == is_new(old db, tx.user_id, entry)
  claim if succeeds { is_used_up(db, tx.user_id, entry) }

  id = entry else return
  digest = xxh.xxh64(json.encode(details))
  if db.entries.get((tx.user_id, id)) is some(saved) {
    if saved == digest {
      fail calls.invalid("An earlier try had already saved this, so it wasn't saved again.")
        .with_code(entry_refusals.already_saved)
    }

    fail calls.invalid(
      "An earlier try saved this form as it was then, so these changes can't be saved with it. Press Cancel, and check what was saved."
    )
  }

  db.add_entry(tx.user_id, id, digest)
}
