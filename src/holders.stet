// What the page is told of any claim, whether it's on a stretch or a break, and holds or has run
// out.
import format
import time { Date }
import ../share/stretch { Mark, Stretch }
import ./access { Caller }
import ./state { State }

// What a claim is on.
pub type Place = along(Stretch) | at_break(id: Text, at: Mark)

// Who has a claim, and by when.
pub data Holder { herder_id: Text, herder: Text, promised: Date, is_mine: Bool, may_release: Bool }

// A reply has these fields beside those of the record around them, where scripts and pages that are
// already open look for them. Code finds them under `value`.
pub type FlatHolder = format.Flat<Holder>

pub fn shown(db: State, caller: Caller, herder_id: Str, promised: Date) -> FlatHolder {
  format.Flat(Holder {
    herder_id,
    herder: access.profile(db, caller, herder_id).name,
    promised,
    is_mine: herder_id == caller.id,
    may_release: caller.may_change(herder_id),
  })
}
