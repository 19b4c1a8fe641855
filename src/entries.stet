// A form that adds something is one entry, with an id that the page makes as the form opens. Each
// id is saved for good, since a form may be sent again long after Stet has forgotten the first try.
//
// Stet's page also takes any call for a retry if it has the same arguments as one that's in doubt.
// So a mutation that can be undone and made again needs an id even if it adds nothing. That's its
// `_entry`, which isn't saved.
import calls
import json { Json }
import xxh
import server/backend { Tx }
import ../share/repeats
import ./state { EntryId, State }

// A call with no id, as from a script or an earlier release's page, is an entry by itself.
pub spec fn is_new(db: State, user_id: Str, entry: EntryId?) -> Bool {
  if entry is some(id) { db.entries.row((user_id, id)) is none }
}

pub spec fn is_used_up(db: State, user_id: Str, entry: EntryId?) -> Bool {
  entry is none or not is_new(db, user_id, entry)
}

// Refuses an entry that has been saved. Call it first, so that no other refusal hides that.
pub fn use_up<T: Json>(edit db: State, tx: Tx, entry: EntryId?, details: T) {
  claim succeeds == is_new(old db, tx.user_id, entry)
  claim if succeeds { is_used_up(db, tx.user_id, entry) }

  id = entry else return
  digest = xxh.xxh64(json.encode(details))
  if db.entries.get((tx.user_id, id)) is some(saved) {
    if saved == digest {
      fail calls.invalid("An earlier try had already saved this, so it wasn't saved again.")
        .with_code(repeats.same_entry)
    }

    fail calls.invalid(
      "An earlier try saved this form as it was then, so these changes can't be saved with it. Press Cancel, and check what was saved."
    )
  }

  db.add_entry(tx.user_id, id, digest)
}
