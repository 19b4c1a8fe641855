// These tests break each rule in `State.rules` on purpose. The mutations never do, so nothing else
// would notice if a rule were weakened or removed. The same works for a rule that you add.

const north = Fence { name: "North", extent: Stretch { start: 0, end: 20 } }

// Returns whether the rules let `user_id` make this edit, starting from a State in which there's
// one fence.
fn is_allowed(user_id: Str, role: Int = 0, make_edit: fn(edit State)) -> Bool {
  var before = State {}
  before.fences.insert("north", north)
  var after = copy before, tx = saved_state.fake_tx(user_id, Moment.epoch(), role)
  make_edit(edit after)
  saved_state.run_rules(before, after, edit tx)
  tx.broken_rule is none  // It's an Error, whose text() is the rule's message, or else its name.
}

test "only a leader names someone else" {
  ann = Profile { name: "Ann" }
  expect is_allowed("ann", current => current.profiles.put("ann", ann))
  expect not is_allowed("bo", current => current.profiles.put("ann", ann))
  expect is_allowed("bo", Role.leader.rank(), current => current.profiles.put("ann", ann))
}

test "only a leader changes a fence" {
  expect is_allowed("ann", Role.leader.rank(), current => current.fences.put("south", north))
  expect not is_allowed("ann", current => current.fences.put("south", north))
  expect not is_allowed("ann", current => current.fences.remove("north"))
}
