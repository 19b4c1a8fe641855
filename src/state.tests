// These tests break each rule on purpose. The mutations never do, so nothing else would notice if a
// rule were weakened or removed.
import ../share/stretch { Km }
import ./claim_book { Claim }
import ./helpers { day }

const north = Fence { name: "North", extent: Stretch { start: 0, end: 20 } }

const anns_patrol = Patrol {
  fence_id: "north",
  stretch: Stretch { start: 0, end: 5 },
  day: day(-2),
  herder_id: "ann",
  note: "",
}

const open_break = Break {
  fence_id: "north",
  damage: Damage { at: 12, severity: :gap, day: day(-2) },
  reporter_id: "ann",
}

fn repaired_by(herder_id: Str, on: Int = 0) -> Break {
  Break { ..open_break, repair: Repair { day: day(on), herder_id, note: "" } }
}

fn found_at(at: Mark, on: Int = -2) -> Break {
  Break { ..open_break, damage: Damage { at, severity: :gap, day: day(on) } }
}

fn claim_by(herder_id: Str, start: Mark, end: Mark) -> Claim {
  Claim { herder_id, stretch: Stretch { start, end }, since: day(0), promised: day(3) }
}

// Leaves Ann's claim in the book, beside a new one.
fn add_claim(edit db: State, added: Claim) {
  db.claims.put("north", ClaimBook { open: [claim_by("ann", 5, 10), added] })
}

fn sample_state() -> State {
  var sample = State {}
  sample.fences.insert("north", north)
  sample.patrols.insert("1", anns_patrol)
  sample.claims.insert("north", ClaimBook { open: [claim_by("ann", 5, 10)] })
  sample.breaks.insert("open", open_break)
  sample.breaks.insert("mended", repaired_by("bo"))
  sample
}

// Returns the first rule that stops `user_id` from making this edit. Only "leader" is a leader.
fn broken_rule(user_id: Str, before: State, make_edit: fn(edit State)) -> Text? {
  role = if user_id == "leader" { Role.leader } else { Role.herder }
  var after = copy before, tx = saved_state.fake_tx(user_id, day(0).start_of_day(), role.rank())
  make_edit(edit after)
  saved_state.run_rules(before, after, edit tx)
  tx.broken_rule.map(rule => "{rule.text()}")
}

fn is_allowed(user_id: Str, before: State = sample_state(), make_edit: fn(edit State)) -> Bool {
  broken_rule(user_id, before, make_edit) is none
}

// A change by a leader who has an account, and the id of someone who is invited.
fn leader_and_invitee() -> (saved_state.Tx, Text) {
  var tx = saved_state.fake_tx("", day(0).start_of_day(), Role.leader.rank())
  leader = members.add_account(edit tx, "inga", members.no_password(), database)
  invitee = members.add_account(edit tx, "nils", members.no_password(), database)
  members.set_role(edit tx, leader.id, Role.leader.rank(), members.allowed_by_app(), database)
  saved_state.act_as(edit tx, leader.id)
  (tx, invitee.id)
}

fn passes(edit tx: saved_state.Tx, before: State, after: State) -> Bool {
  saved_state.run_rules(before, after, edit tx)
  tx.broken_rule is none
}

fn with_invitation(id: Str, sender_id: Text?) -> State {
  var db = State {}
  db.profiles.put(id, Profile { name: "Nils" })
  if sender_id is some(sender) { db.inviters.put(id, sender) }
  db
}

test "only a leader names someone else" {
  ann = Profile { name: "Ann" }
  expect is_allowed("ann", db => db.profiles.put("ann", ann))
  expect broken_rule("bo", sample_state(), db => db.profiles.put("ann", ann)) is some(rule)
    and rule.contains("only a leader names")
}

fn may_take_name(wanted: Str, beside: Str) -> Bool {
  var before = State {}
  before.profiles.put("ann", Profile { name: beside })
  if each(true, false) { before.profiles.put("bo", Profile { name: "Bo" }) }
  is_allowed("bo", before, db => db.profiles.put("bo", Profile { name: wanted }))
}

test "nobody is given another's name, in any case or spacing, but accents count" {
  same = each(
    "Nils Ánte",
    " nils  ánte ",
    "NILS ÁNTE",
    "Nils\u{a0}Ánte",
    "Nils\tÁnte\n",
    "Nils A\u{301}nte",
  )
  expect not may_take_name(same, beside: "Nils Ánte")
  expect not may_take_name("Nils Ánte", beside: same)
  expect may_take_name(each("Nils Ante", "NilsÁnte", "Nils Ánte S"), beside: same)
}

test "a leader names someone by inviting them, and is saved as the sender" {
  var (tx, id) = leader_and_invitee()
  expect passes(edit tx, State {}, with_invitation(id, tx.user_id))
  expect not passes(edit tx, State {}, with_invitation(id, none))
  expect broken_rule("leader", State {}, db => db.inviters.put("nils", "per")) is some(rule)
    and rule.contains("under its sender's name")
}

test "a leader isn't disabled or demoted while their invitation waits" {
  var (tx, id) = leader_and_invitee()
  (leader_id, permission) = (copy tx.user_id, members.allowed_by_app())
  db = with_invitation(id, leader_id)
  expect passes(edit tx, db, db)
  if each(true, false) {
    members.disable(edit tx, leader_id, permission, database)
  } else {
    members.set_role(edit tx, leader_id, Role.herder.rank(), permission, database)
  }

  expect not passes(edit tx, db, db)
}

test "an invitation's sender isn't forgotten while it waits" {
  var (tx, id) = leader_and_invitee()
  expect not passes(edit tx, with_invitation(id, tx.user_id), with_invitation(id, none))
}

test "only a leader changes a fence" {
  expect is_allowed("leader", db => db.fences.put("south", north))
  expect not is_allowed("ann", db => db.fences.put("south", north))
  expect not is_allowed("ann", db => db.fences.remove("north"))
}

test "nobody patrols in someone else's name" {
  expect is_allowed("ann", db => db.patrols.put("2", anns_patrol))
  expect not is_allowed(each("bo", "leader"), db => db.patrols.put("2", anns_patrol))
}

test "only its herder or a leader removes a patrol" {
  expect is_allowed(each("ann", "leader"), db => db.patrols.remove("1"))
  expect not is_allowed("bo", db => db.patrols.remove("1"))
}

test "a patrol can't be edited, even by its own herder" {
  edited = each(
    Patrol { ..anns_patrol, day: day(0) },
    Patrol { ..anns_patrol, stretch: Stretch { start: 0, end: 20 } },
    Patrol { ..anns_patrol, note: "Deep snow" },
  )
  expect not is_allowed("ann", db => db.patrols.put("1", edited))
  expect not is_allowed("leader", db => db.patrols.put("1", Patrol {
    ..edited,
    herder_id: "leader",
  }))

  expect not is_allowed("ann", db => {
    db.patrols.remove("1")
    db.patrols.put("2", edited)
  })
}

// Something that a leader may do by itself, but not along with taking away someone's record.
type OtherWork = plan_fence | log_patrol | report_break

fn OtherWork.apply(self, edit db: State) {
  match self {
    :plan_fence => db.fences.put("north", Fence { ..north, plan: Plan { max_age: 7 } })
    :log_patrol => db.patrols.put("9", Patrol { ..anns_patrol, herder_id: "leader" })
    :report_break => db.breaks.put("new", Break { ..open_break, reporter_id: "leader" })
  }
}

test "a leader's other work takes away nobody's patrol or claim" {
  work = each(OtherWork.plan_fence, :log_patrol, :report_break)
  expect is_allowed("leader", db => work.apply(edit db))
  expect not is_allowed("leader", db => {
    work.apply(edit db)
    if each(true, false) { db.patrols.remove("1") } else { db.claims.remove("north") }
  })
}

test "a patrol is removed by itself, with no other patrol and no claim" {
  var before = sample_state()
  before.patrols.insert("2", anns_patrol)
  expect not is_allowed(each("ann", "leader"), before, db => {
    db.patrols.remove("1")
    if each(true, false) { db.patrols.remove("2") } else { db.claims.remove("north") }
  })
}

fn finished(parts: [Claim]) -> List<Finished> {
  parts.map(part => Finished { part, first_by: "2" })
}

// It overlaps Ann's claim from km 5 to km 8.
const second_patrol = Patrol { ..anns_patrol, stretch: Stretch { start: 4, end: 8 }, day: day(0) }

fn may_finish(part: Claim, by: Str = "ann") -> Bool {
  is_allowed(by, db => {
    db.patrols.put("2", Patrol { ..second_patrol, herder_id: by })
    db.finished.put("2", finished([part]))
  })
}

test "a patrol is saved as finishing only what it covers of its own herder's claims" {
  part = claim_by("ann", 5, 8)
  expect may_finish(part)
  expect not may_finish(each(claim_by("ann", 4.9, 8), claim_by("ann", 5, 8.1)))
  expect not may_finish(each(Claim { ..part, since: day(-1) }, Claim { ..part, promised: day(4) }))
  expect not may_finish(part, by: "bo")
}

// Ann's second patrol has finished km 5–8, and she still holds km 8–10.
fn with_finished_part() -> State {
  var db = sample_state()
  db.patrols.put("2", second_patrol)
  db.finished.put("2", finished([claim_by("ann", 5, 8)]))
  db.claims.put("north", ClaimBook { open: [claim_by("ann", 8, 10)] })
  db
}

test "what a patrol has finished goes when the patrol does, and no sooner" {
  (patrol_goes, parts_go) = (each(true, false), each(true, false))
  is_done = is_allowed(each("ann", "leader"), with_finished_part(), db => {
    if patrol_goes { db.patrols.remove("2") }
    if parts_go { db.finished.remove("2") }
  })

  expect is_done == (patrol_goes == parts_go)
  expect not is_allowed("ann", with_finished_part(), db => db.finished.put("2", []))
}

test "another patrol takes over only what a removed one had finished" {
  var before = with_finished_part()
  before.patrols.put("3", Patrol { ..second_patrol, stretch: Stretch { start: 0, end: 20 } })
  (is_removed, is_old, end) = (each(true, false), each(true, false), each(80, 81))
  if not is_old { before.finished.put("3", []) }
  is_done = is_allowed("ann", before, db => {
    if is_removed { db.remove_patrol("2") }
    db.finished.put("3", finished([claim_by("ann", 6, Km.units(end))]))
  })

  expect is_done == (is_removed and not is_old and end == 80)
}

fn may_get_back(user_id: Str, open: [Claim], before: State = with_finished_part()) -> Bool {
  is_allowed(user_id, before, db => {
    db.remove_patrol("2")
    db.claims.put("north", ClaimBook { open })
  })
}

test "removing a patrol gives its herder no other place or day than it had finished" {
  (part, rest) = (claim_by("ann", 5, 8), claim_by("ann", 8, 10))
  expect may_get_back("ann", [claim_by("ann", 5, 10)]) and may_get_back("ann", [part, rest])
  expect not may_get_back("ann", [each(claim_by("ann", 4.9, 10), claim_by("ann", 5, 10.1))])
  redated = each(Claim { ..part, since: day(-1) }, Claim { ..part, promised: day(4) })
  expect not may_get_back("ann", [redated, rest])
  expect not may_get_back("ann", [part])
  expect not may_get_back("leader", [part, rest])
}

test "what's given back takes the place only of a claim that has run out" {
  var before = with_finished_part()
  promised = each(-1, 0)
  bos = Claim { ..claim_by("bo", 5, 8), since: day(-1), promised: day(promised) }
  before.claims.put("north", ClaimBook { open: [bos] })
  expect may_get_back("ann", [claim_by("ann", 5, 8)], before) == (promised < 0)
}

test "a patrol isn't dated in the future" {
  expect is_allowed("ann", db => db.patrols.put("2", Patrol { ..anns_patrol, day: day(0) }))
  expect not is_allowed("ann", db => db.patrols.put("2", Patrol { ..anns_patrol, day: day(1) }))
}

test "a patrol lies on its fence" {
  too_far = Patrol { ..anns_patrol, stretch: Stretch { start: 5, end: 20.1 } }
  expect not is_allowed("ann", db => db.patrols.put("2", too_far))
  expect not is_allowed("ann", db => db.patrols.put("2", Patrol { ..anns_patrol, fence_id: "x" }))
}

test "a fence isn't shortened or removed from under its records" {
  // Each of these cuts off just one record: the patrol, the breaks, and then a claim.
  (extent, claim_end) = each(
    (Stretch { start: 0.1, end: 20 }, 14),
    (Stretch { start: 0, end: 11.9 }, 11),
    (Stretch { start: 0, end: 13.9 }, 14),
  )
  var before = sample_state()
  add_claim(edit before, claim_by("bo", 10, Km.units(claim_end * 10)))
  expect not is_allowed("leader", before, db => db.fences.put("north", Fence { ..north, extent }))
  expect not is_allowed("leader", db => db.fences.remove("north"))
}

test "a claim is in its maker's name, and lies on its fence" {
  expect is_allowed("bo", db => add_claim(edit db, claim_by("bo", 10, 20)))
  expect not is_allowed(each("ann", "leader"), db => add_claim(edit db, claim_by("bo", 10, 20)))
  expect not is_allowed("bo", db => add_claim(edit db, claim_by("bo", 10, 20.1)))
}

test "only its herder or a leader releases a claim" {
  expect is_allowed(each("ann", "leader"), db => db.claims.remove("north"))
  expect not is_allowed("bo", db => db.claims.remove("north"))
}

// Ann's claim on km 5–10 was promised for yesterday.
const run_out = Claim {
  herder_id: "ann",
  stretch: Stretch { start: 5, end: 10 },
  since: day(-4),
  promised: day(-1),
}

fn with_claims(open: [Claim]) -> State {
  var db = State {}
  db.fences.put("north", north)
  db.claims.put("north", ClaimBook { open })
  db
}

fn may_turn(user_id: Str, before: [Claim], into: [Claim]) -> Bool {
  is_allowed(user_id, with_claims(before), db => db.claims.put("north", ClaimBook { open: into }))
}

test "a claim gives way to someone else's only once it has run out" {
  taker = each("bo", "leader")
  (wanted, rest) =
    (claim_by(taker, 8, 12), Claim { ..run_out, stretch: Stretch { start: 5, end: 8 } })
  expect may_turn(taker, [run_out], into: [rest, wanted])
  expect not may_turn(taker, [Claim { ..run_out, promised: day(0) }], into: [
    Claim { ..rest, promised: day(0) },
    wanted,
  ])
  expect not may_turn("bo", [Claim { ..run_out, promised: day(0) }], into: [claim_by("bo", 5, 10)])
}

test "one that has run out is otherwise still its herder's or a leader's to release" {
  expect may_turn(each("ann", "leader"), [run_out], into: [])
  expect not may_turn("bo", [run_out], into: [claim_by("bo", 10, 12)])
}

test "nobody but its herder changes a promised day" {
  held = Claim { ..run_out, promised: day(each(-1, 0)) }
  moved = Claim { ..held, promised: day(each(-2, 5)) }
  expect may_turn("ann", [held], into: [moved])
  expect not may_turn(each("bo", "leader"), [held], into: [moved])
}

test "a shorter fence takes away only a claim that has run out, and no longer fits" {
  (promised, end) = each((-1, 99), (0, 99), (-1, 100))
  is_dropped = is_allowed(
    "leader",
    with_claims([Claim { ..run_out, promised: day(promised) }]),
    db => {
      db.fences.put("north", Fence { ..north, extent: Stretch { start: 0, end: Km.units(end) } })
      db.claims.remove("north")
    },
  )

  expect is_dropped == (promised < 0 and end < 100)
}

test "a leader releases just one claim of a herder who isn't disabled" {
  var before = sample_state()
  add_claim(edit before, claim_by("ann", 12, 14))
  before.fences.insert("south", north)
  before.claims.insert("south", ClaimBook { open: [claim_by("ann", 12, 14)] })
  expect is_allowed("leader", before, db => db.claims.remove("south"))
  expect not is_allowed("leader", before, db => db.claims.remove("north"))
  expect not is_allowed("leader", before, db => {
    db.claims.remove("south")
    db.claims.put("north", ClaimBook { open: [claim_by("ann", 5, 10)] })
  })
}

// The rule of the test above refuses this too, but wouldn't if both herders were disabled.
test "no change releases the claims of two other herders" {
  var before = sample_state()
  add_claim(edit before, claim_by("bo", 12, 14))
  expect broken_rule("leader", before, db => db.claims.remove("north")) is some(rule)
    and rule.contains("releases one herder's")
}

test "a break is never deleted, and a patrol never clears one" {
  expect not is_allowed(each("ann", "leader"), db => db.breaks.remove("open"))
  expect is_allowed("ann", db => db.breaks.put("open", repaired_by("ann")))
  expect not is_allowed("ann", db => {
    db.patrols.put("2", anns_patrol)
    db.breaks.put("open", repaired_by("ann"))
  })
}

test "nobody reports or repairs in someone else's name" {
  expect is_allowed("ann", db => db.breaks.put("new", open_break))
  expect not is_allowed(each("bo", "leader"), db => db.breaks.put("new", open_break))
  expect not is_allowed(each("ann", "leader"), db => db.breaks.put("open", repaired_by("bo")))
}

test "only its author or a leader changes a report or a repair" {
  expect is_allowed(each("ann", "leader"), db => db.breaks.put("open", found_at(13)))
  expect not is_allowed("bo", db => db.breaks.put("open", found_at(13)))
  expect is_allowed(each("bo", "leader"), db => db.breaks.put("mended", open_break))
  expect not is_allowed("ann", db => db.breaks.put("mended", each(open_break, repaired_by("ann"))))
}

test "a break lies on its fence, and neither it nor its repair is in the future" {
  wrong = each(found_at(20.1), found_at(5, on: 1), repaired_by("ann", on: 1))
  expect not is_allowed("ann", db => db.breaks.put("open", wrong))
}

test "a break keeps its fence and its reporter, so nobody can make a report their own to change" {
  taker = each("bo", "leader")
  expect not is_allowed(taker, db => db.breaks.put("open", Break {
    ..open_break,
    reporter_id: taker,
  }))

  var before = sample_state()
  before.fences.insert("south", north)
  expect not is_allowed("ann", before, db => db.breaks.put("open", Break {
    ..open_break,
    fence_id: "south",
  }))
}

test "a repaired break has to be reopened before anything else about it changes" {
  moved = found_at(13).damage
  changed = each(Break { ..repaired_by("bo"), damage: moved }, found_at(13), repaired_by("leader"))
  expect not is_allowed("leader", db => db.breaks.put("mended", changed))
}

// ## Claims on breaks

fn promised_by(herder_id: Str, on: Int = 3) -> BreakClaim {
  BreakClaim { herder_id, since: day(-2), promised: day(on) }
}

// Ann has the open break, as well as km 5–10.
fn with_break_claim(until: Int = 0) -> State {
  var db = sample_state()
  db.break_claims.put("open", promised_by("ann", on: until))
  db
}

test "a break is claimed in one's own name, and only while it's open" {
  expect is_allowed("bo", db => db.break_claims.put("open", promised_by("bo")))
  expect not is_allowed(each("ann", "leader"), db => db.break_claims.put("open", promised_by("bo")))
  expect not is_allowed("bo", db => db.break_claims.put(each("mended", "x"), promised_by("bo")))
  expect not is_allowed("bo", with_break_claim(), db => db.breaks.put("open", repaired_by("bo")))
}

test "only its herder moves a break's day, and only they or a leader release it" {
  (before, user_id) = (with_break_claim(until: each(-1, 0)), each("ann", "bo", "leader"))
  expect is_allowed(user_id, before, db => db.break_claims.put("open", promised_by("ann")))
    == (user_id == "ann")
  expect is_allowed(user_id, before, db => db.break_claims.remove("open")) == (user_id != "bo")
}

test "another herder takes a break only once its claim has run out" {
  until = each(-1, 0)
  expect is_allowed(
    "bo",
    with_break_claim(until),
    db => db.break_claims.put("open", promised_by("bo")),
  ) == (until < 0)
}

test "a repair ends a break's claim, and no other work does, even its herder's" {
  expect is_allowed("bo", with_break_claim(), db => {
    db.breaks.put("open", repaired_by("bo"))
    db.break_claims.remove("open")
  })

  var before = sample_state()
  before.break_claims.put("open", promised_by("leader"))
  expect not is_allowed("leader", before, db => {
    each(OtherWork.plan_fence, :log_patrol, :report_break).apply(edit db)
    db.break_claims.remove("open")
  })
}

test "claiming a break changes nothing about it" {
  expect not is_allowed("ann", db => {
    db.break_claims.put("open", promised_by("ann"))
    db.breaks.put("open", each(found_at(13), repaired_by("ann")))
  })
}

test "a leader doesn't release a stretch and a break together" {
  var before = with_break_claim()
  (herder_id, rule) = each(("ann", "one at a time"), ("bo", "releases one herder's"))
  before.break_claims.put("open", promised_by(herder_id))
  broken = broken_rule("leader", before, db => {
    db.claims.remove("north")
    db.break_claims.remove("open")
  })

  expect broken is some(text) and text.contains(rule)
}

test "nobody forgets or changes a saved entry, or uses up someone else's" {
  var before = sample_state()
  before.entries.put(("leader", "1"), 7)
  expect is_allowed("leader", before, db => db.entries.put(("leader", "2"), 7))
  expect not is_allowed("leader", before, db => db.entries.put(("leader", "1"), 8))
  expect not is_allowed("leader", before, db => { db.entries.remove(("leader", "1")) })
  expect not is_allowed("leader", before, db => db.entries.put(("ann", "2"), 7))
}
