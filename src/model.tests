// Compares the real server with a plain model of one short fence, which is written from NOTES.md
// and shares no code with the server. Several people call at once, and some order of their calls
// has to explain every reply. They also take turns over some weeks, while the herd's date changes.
import calls { Edit, Seen }
import concurrency_check { Call, Timing }
import sim
import tasks
import server/scenarios { TestClient, kill, move_clock, start }
import ../share/stretch { Km, Stretch }
import ./break_claims
import ./breaks { BreakFacts }
import ./claims
import ./fences { FenceDetails }
import ./helpers {
  add_fence, day, expect_herd, id_of, invited, patrol, promise_moved, rename, report_break,
  signed_in,
}
import ./main { play }
import ./notices { Notice }
import ./patrols { PatrolReport }
import ./people
import ./status { OpenClaim }

with scenarios

type Person = leader | ann | bo

// These are whole kilometers of a fence that's 4 km long, and few enough that they often overlap.
table Span | start: Int | end: Int {
  west     | 0          | 2
  middle   | 1          | 3
  east     | 2          | 4
  tip      | 3          | 4
}

table Trip | days_ago: Int {
  today    | 0
  recent   | 2
  lately   | 14
  long_ago | 15
}

type Position = Int where 0 <= it <= 5

type Action =
  | claim(Span)
  | move(whose: Person, span: Span)
  | release(whose: Person, span: Span)
  | patrol(Span, Trip)
  | remove(whose: Person, which: Position)
  | claim_break
  | move_break
  | release_break(whose: Person)
  | repair
  | cut_off_tip
  | disable_ann
  | look

type Actions = List<Action> where it.size <= 6

// Days count from 1 March. `due` is the day that's promised, and a move is to the day after that.
// `seen` is the day that the caller believes a claim to have. `note` tells the patrol that's logged
// or removed from its herder's others.
data Step { by: Person, action: Action, today: Int = 0, due: Int = 3, seen: Int = 3, note: Int = 0 }

// ## The model

// `number` tells one claim from the next. Unlike the server, the model marks a claim at the
// midnight when it runs out, and drops it a week later.
data Holder { person: Person, number: Int, since: Int, promised: Int, days_out: Int = 0 }
data Kilometer { holder: Holder? = none, last_seen: Int? = none }
data Logged { person: Person, note: Int, span: Span, on: Int }

// A kilometer of a claim, and the patrol that keeps it finished.
data Done { km: Int, holder: Holder, by: Logged }

data Model {
  fence: List<Kilometer> = List.filled(4, Kilometer {}),
  log: List<Logged> = [],
  done: List<Done> = [],  // in the order that they were finished
  today: Int = 0,
  herd: Int? = none,
  is_broken: Bool = true,
  break_holder: Holder? = none,
  is_ann_disabled: Bool = false,
}

fn Model.answer(edit self, step: Step) -> Text {
  if step.action is :look { return @picture() }
  if step.by is :ann and @is_ann_disabled { return "refused" }
  holding = @kms_held_by(step.by)
  is_done = match step.action {
    :claim(span) => @add_claim(step, span)
    :move(whose, span) => step.by == whose and @move(step, span)
    :release(whose, span) =>
      (step.by == whose or step.by is :leader) and @release(whose, span, step.seen)
    :patrol(span, trip) => @patrol(step, span, trip)
    :remove(whose, _) => (step.by == whose or step.by is :leader) and @remove(step, whose)
    :claim_break => @claim_break(step)
    :move_break => @move_break(step)
    :release_break(whose) =>
      (step.by == whose or step.by is :leader) and @release_break(whose, step.seen)
    :repair => {
      @break_holder = none
      replace(edit @is_broken, false)
    }
    :cut_off_tip => step.by is :leader and @cut_off_tip()
    :disable_ann => step.by is :leader and @disable_ann()
    :look => panic("that's answered above")
  }

  @number_claims()
  if not is_done { return "refused" }
  if step.action is not :remove(_, _) { return "done" }
  told(@kms_held_by(step.by).filter(km => not holding.has(km)))
}

const all_kms: List<Int> = [0, 1, 2, 3]

fn told(kms: [Int]) -> Text { "holds again {kms.map(km => "{km}").join(" ")}" }

fn Model.kms_held_by(self, person: Person) -> List<Int> {
  all_kms.filter(
    km => @fence.get(km)?.holder is some(it) and it.person == person and it.days_out == 0
  )
}

// Numbers each claim by its first kilometer, so one that was cut in two is two claims.
fn Model.number_claims(edit self) {
  was = @fence.map(km => km.holder)
  var first = 0
  for i, edit km in @fence {
    if i > 0 and was[i] != was[i - 1] { first = i }
    if edit km.holder is some(holder) { holder.number = first }
  }
}

fn Model.pass_midnight(edit self) {
  for edit km in @fence { km.holder = overnight(km.holder, @today) }
  @done = @done.filter_map(it => Done { ..it, holder: try overnight(it.holder, @today) })
  @break_holder = overnight(@break_holder, @today)
  @today += 1
}

fn overnight(claimed: Holder?, ending: Int) -> Holder? {
  holder = try claimed
  if holder.days_out == 7 { return none }
  if holder.promised > ending { holder } else { Holder { ..holder, days_out: holder.days_out + 1 } }
}

fn Model.coming_herd(self) -> Int? {
  if @herd is some(herd) and herd > @today { herd } else { none }
}

fn Model.counts(self, on: Int) -> Bool { (@coming_herd() else @today) - on <= 14 }
fn Model.allows(self, due: Int) -> Bool { @today <= due < (@coming_herd() else @today + 31) }

fn is_in_the_way(claimed: Holder?, of: Person) -> Bool {
  claimed is some(holder) and holder.days_out == 0 and holder.person != of
}

const new_number = -1

fn Model.new_holder(self, step: Step) -> Holder {
  Holder { person: step.by, number: new_number, since: @today, promised: step.due }
}

fn Model.add_claim(edit self, step: Step, span: Span) -> Bool {
  if span.end > @fence.size or not @allows(step.due) or not @counts(step.due) { return false }
  if @fence[span.start..span.end].any(km => is_in_the_way(km.holder, of: step.by)) { return false }

  holder = @new_holder(step)
  for km in span.start..span.end { @fence[km].holder = holder }
  true
}

// The claim or the notice that's on just that span, if it's as the caller saw it.
fn Model.holder_of(self, whose: Person, span: Span, seen: Int) -> Holder? {
  holder = try @fence.get(span.start)?.holder
  if holder.person != whose or holder.promised != seen or span.end > @fence.size { return none }
  if @fence.count(km => km.holder == holder) != span.end - span.start { return none }
  if @fence[span.start..span.end].any(km => km.holder != holder) { return none }
  holder
}

fn Model.move(edit self, step: Step, span: Span) -> Bool {
  holder = @holder_of(step.by, span, step.seen) else return false
  if holder.days_out > 0 or not @allows(step.due + 1) or not @counts(step.due + 1) { return false }
  for km in span.start..span.end {
    @fence[km].holder = Holder { ..holder, promised: step.due + 1 }
  }

  true
}

fn Model.release(edit self, whose: Person, span: Span, seen: Int) -> Bool {
  if @holder_of(whose, span, seen) is none { return false }
  for km in span.start..span.end { @fence[km].holder = none }
  true
}

fn Model.patrol(edit self, step: Step, span: Span, trip: Trip) -> Bool {
  if span.end > @fence.size { return false }
  logged = Logged { person: step.by, note: step.note, span, on: @today - trip.days_ago }
  @log.push(logged)
  for km in span.start..span.end {
    @fence[km].last_seen = max(@fence[km].last_seen else logged.on, logged.on)
    holder = copy (@fence[km].holder else continue)
    if @finishes(logged, km, holder) {
      @done.push(Done { km, holder, by: logged })
      @fence[km].holder = none
    }
  }

  true
}

fn Logged.covers(self, km: Int) -> Bool { @span.start <= km < @span.end }

fn Model.finishes(self, logged: Logged, km: Int, holder: Holder) -> Bool {
  logged.covers(km)
    and logged.person == holder.person
    and logged.on >= holder.since
    and @counts(logged.on)
}

fn Model.remove(edit self, step: Step, whose: Person) -> Bool {
  at = @log.find_where(it => it.person == whose and it.note == step.note) else return false
  removed = @log.remove(at)
  for km in 0..@fence.size {
    @fence[km].last_seen = @log.filter(it => it.covers(km)).map(it => it.on).max()
  }

  for i in reverse 0..@done.size {
    Done { km, holder, by } = copy @done[i]
    if by != removed or step.by != whose { continue }
    others = @log.filter(it => @finishes(it, km, holder)).sorted_by(it => it.on)
    if others.last() is some(latest) { @done[i].by = latest } else { @give_back(km, holder) }
  }

  @done.retain(it => it.by != removed)
  true
}

fn Model.give_back(edit self, km: Int, holder: Holder) {
  if @fence[km].holder is some(there) and (there.days_out == 0 or holder.days_out > 0) { return }
  returned = Holder { ..holder, number: new_number }
  @fence[km].holder = returned
  @number_claims()
  touched = [km - 1, km, km + 1].filter_map(it => @fence.get(it)?.holder)
  for edit other in @fence {
    if other.holder is some(it)
        and touched.has(it)
        and Holder { ..it, number: new_number } == returned {
      other.holder = returned
    }
  }

  @number_claims()
}

fn Model.claim_break(edit self, step: Step) -> Bool {
  if not @is_broken or not @allows(step.due) or is_in_the_way(@break_holder, of: step.by) {
    return false
  }

  @break_holder = @new_holder(step)
  true
}

fn Model.move_break(edit self, step: Step) -> Bool {
  holder = @break_holder else return false
  if holder.person != step.by or holder.promised != step.seen { return false }
  if holder.days_out > 0 or not @allows(step.due + 1) { return false }
  @break_holder = Holder { ..holder, promised: step.due + 1 }
  true
}

fn Model.release_break(edit self, whose: Person, seen: Int) -> Bool {
  if @break_holder?.person != whose or @break_holder?.promised != seen { return false }
  @break_holder = none
  true
}

fn Model.cut_off_tip(edit self) -> Bool {
  tip = copy (@fence.get(3) else return false)
  if tip.last_seen is not none or tip.holder?.days_out == 0 { return false }
  @fence.truncate(3)
  for edit km in @fence {
    if km.holder == tip.holder { km.holder = none }
  }

  true
}

fn Model.disable_ann(edit self) -> Bool {
  @is_ann_disabled = true
  for edit km in @fence {
    if km.holder?.person == Person.ann { km.holder = none }
  }

  if @break_holder?.person == Person.ann { @break_holder = none }
  true
}

fn Model.picture(self) -> Text {
  parts = @fence.map(km => {
    is_listed = km.holder?.days_out != 0 and not @counts(km.last_seen else -99)
    describe(km.last_seen, km.holder.map(it => "{it.number} {@claim_of(it)}") else "", is_listed)
  })

  "{parts.join(", ")}; {Int(@is_broken)} open {@break_holder.map(it => @break_claim_of(it)) else ""}"
}

fn Model.claim_of(self, holder: Holder) -> Text {
  if holder.days_out > 0 { return "{holder.person.name} ran out {day(holder.promised)}" }
  days = @fence.filter(km => km.holder == holder).map(km => km.last_seen else -99)
  oldest = days.min() else panic("a claim has a length")
  words = if not @counts(oldest) {
    "neither"
  } else if oldest < holder.since {
    "last seen {day(oldest)}"
  } else {
    "seen"
  }

  timing = if @counts(holder.promised) { @lateness(holder) } else { "too_early" }
  "{holder.person.name} {day(holder.since)} to {day(holder.promised)} {timing} {words}"
}

fn Model.break_claim_of(self, holder: Holder) -> Text {
  if holder.days_out > 0 { return "{holder.person.name} ran out {day(holder.promised)}" }
  "{holder.person.name} to {day(holder.promised)} {@lateness(holder)}"
}

fn Model.lateness(self, holder: Holder) -> Text {
  match @coming_herd() {
    some(herd) if holder.promised >= herd => "too_late"
    none if holder.promised > @today + 30 => "too_far_ahead"
    else => "in_time"
  }
}

fn describe(last_seen: Int?, holder: Str, is_listed: Bool) -> Text {
  "{last_seen else -99} {holder} {is_listed}"
}

// ## The server

data Group { clients: List<TestClient>, ids: List<Text>, fence_id: Text, found: BreakFacts }

fn set_up_group() -> Group {
  admin = signed_in("admin")
  rename(admin, "admin")  // The model's own leader needs the name that this one starts with.
  clients: List<TestClient> = [invited("leader", :leader), invited("ann"), invited("bo")]
  fence_id = add_fence(admin, "North", 4)
  found = report_break(admin, fence_id, 1.5, on: -20)
  Group { clients, ids: Person.all.map(it => id_of(admin, it.name)), fence_id, found }
}

fn Span.stretch(self) -> Stretch {
  Stretch { start: Km.units(@start * 10), end: Km.units(@end * 10) }
}

fn Group.answer(self, step: Step) -> Text {
  (client, moved) = (@clients[Int(step.by)], promise_moved(step.seen, to: step.due + 1))
  reply = match step.action {
    :look => return @picture()
    :claim(span) => client.post_call(
      Server.claims.add(@fence_id, span.stretch().end, span.stretch().start, day(step.due))
    )
    :move(whose, span) =>
      client.post_call(Server.claims.move(@fence_id, @ids[Int(whose)], span.stretch(), moved))
    :release(whose, span) => client.post_call(
      Server.claims.release(@fence_id, @ids[Int(whose)], span.stretch(), day(step.seen))
    )
    :claim_break => client.post_call(Server.break_claims.add(@found.id, day(step.due)))
    :move_break => client.post_call(Server.break_claims.move(@found.id, moved))
    :release_break(whose) =>
      client.post_call(Server.break_claims.release(@found.id, @ids[Int(whose)], day(step.seen)))
    :patrol(span, trip) => {
      Stretch { start: from, end: to } = span.stretch()
      client.post_call(Server.patrols.log(@fence_id, PatrolReport {
        from,
        to,
        day: day(step.today - trip.days_ago),
        note: "{step.note}",
      }))
    }
    :remove(whose, _) => return @remove(step, whose)
    :repair => client.post_call(Server.breaks.repair(Seen.of(@found), day(0)))
    :cut_off_tip => {
      whole = FenceDetails { name: "North", last_mark: 4 }
      client.post_call(Server.fences.update(@fence_id, Edit.of(whole, FenceDetails {
        ..whole,
        last_mark: 3,
      })))
    }
    :disable_ann => client.post_call(Server.people.set_disabled(@ids[Int(Person.ann)], true))
  }

  expect reply.status() < 500
  if reply.status() < 300 { "done" } else { "refused" }
}

fn Group.remove(self, step: Step, whose: Person) -> Text {
  listed = @clients[Int(Person.bo)].send(Server.patrols.list())
  found = listed.first_where(it => it.herder == whose.name and it.note == "{step.note}")
  id = found?.id else return "refused"
  held = @clients[Int(step.by)].send(Server.patrols.remove(id)) catch e {
    expect e.kind is :forbidden | :not_found | :signed_out
    return "refused"
  }

  told(held.flat_map(stretch => all_kms.filter(km => stretch.has_step(km * 10))))
}

// It's Bo who looks, since he's never disabled.
fn Group.picture(self) -> Text {
  fence = @clients[Int(Person.bo)].send(Server.status.one(@fence_id))
  parts = List.filled_by(fence.extent.end.units / 10, km => {
    piece =
      fence.pieces.first_where(it => it.stretch.has_step(km * 10)) else panic("a piece is missing")
    claims = fence.claims.filter(it => it.stretch.has_step(km * 10)).map(it => claim_text(it))
    notices = fence.ran_out.filter(it => it.place is :along(part) and part.has_step(km * 10))
    describe(
      piece.last_seen.map(seen => seen.day_number() - day(0).day_number()),
      (claims + notices.map(it => notice_text(it))).join("+"),
      fence.to_claim.any(it => it.stretch.has_step(km * 10)),
    )
  })

  holders = fence.open_breaks.filter_map(listed => {
    listed.holder.map(it => "{it.by.value.herder} to {it.by.value.promised} {it.timing.name}")
  })

  notices = fence.ran_out.filter(it => it.place is :at_break(_, _)).map(it => notice_text(it))
  "{parts.join(", ")}; {fence.open_breaks.size} open {(holders + notices).join("+")}"
}

fn claim_text(held: OpenClaim) -> Text {
  words = match held.sighting {
    :incomplete => "neither"
    :before_claim(oldest) => "last seen {oldest}"
    :since_claim => "seen"
  }

  (first, by) = (held.stretch.start.units / 10, held.by.value)
  "{first} {by.herder} {held.since} to {by.promised} {held.timing.name} {words}"
}

fn notice_text(notice: Notice) -> Text {
  first = if notice.place is :along(stretch) { "{stretch.start.units / 10} " } else { "" }
  "{first}{notice.by.value.herder} ran out {notice.by.value.promised}"
}

// ## Comparing them

// Each person does their own actions in order. What's left after a restart has to fit too.
fn check_at_once(leaders: [Action], anns: [Action], bos: [Action]) {
  play(() => {
    (group, actions) = (set_up_group(), [leaders, anns, bos])
    var history = simulate(only: [], () => {
      tasks.map_index(3, i => {
        List.filled_by(actions[i].size, at => {
          action = actions[i][at]
          note = if action is :remove(_, which) { which } else { at }
          group.call(Step { by: Person.all[i], action, note })
        })
      })
    })

    kill()
    start([])
    history.push([group.call(Step { by: :bo, action: :look })])
    calls_made = concurrency_check.merge(history)
    expect calls_made.all(call => call.result is not none)
    expect concurrency_check.find_violation(
      Model {},
      calls_made,
      (edit model, call) => call.result == model.answer(call.request),
    ) is none
  })
}

fn Group.call(self, step: Step) -> Call<Step, Text> {
  concurrency_check.call(step, Timing {}, it => @answer(it))
}

test "whatever three people do at once, some order of it explains what they're told" (
  leaders: Actions,
  anns: Actions,
  bos: Actions,
) {
  check_at_once(leaders, anns, bos)
}

test "a claim that's made as its herder is disabled doesn't stay behind" (_seed: sim.Seed) {
  check_at_once([:disable_ann], [:claim(:west), :claim(:tip)], [:claim(:middle)])
}

test "a fence isn't shortened from under a claim or a patrol that's on its way" (_seed: sim.Seed) {
  check_at_once([:cut_off_tip], [:claim(:tip)], [:patrol(:east, :today)])
}

test "a claim is released, patrolled and wanted by someone else, all at once" (_seed: sim.Seed) {
  check_at_once(
    [:look, :release(:ann, :west)],
    [:claim(:west), :patrol(:middle, :today)],
    [:repair, :claim(:middle)],
  )
}

test "a break is claimed, repaired and wanted by someone else, as its herder is disabled" (
  _seed: sim.Seed,
) {
  check_at_once([:look, :disable_ann], [:claim_break, :move_break], [:claim_break, :look, :repair])
}

test "a patrol is removed by its herder and a leader, as someone else claims its stretch" (
  _seed: sim.Seed,
) {
  check_at_once(
    [:look, :look, :remove(:ann, 1)],
    [:claim(:west), :patrol(:west, :today), :remove(:ann, 1)],
    [:look, :claim(:middle), :claim(:middle)],
  )
}

// ## As the days pass

// Days from today, for a promise or the herd.
table Ahead | days: Int {
  past      | -1
  today     | 0
  tomorrow  | 1
  soon      | 3
  later     | 15
  last      | 30
}

table Night | count: Int {
  no_night  | 0
  one       | 1
  four      | 4
}

// What's done in one turn, after some nights have passed. Few actions drawn at random would find a
// claim to act on, so each turn also has a herder claim something.
data Turn {
  nights: Night,
  herd: Ahead?,
  claimer: Person,
  span: Span?,
  due: Ahead,
  by: Person,
  action: Action,
}

// The promised day that the page would show for what an action is about.
fn Model.day_seen(self, action: Action) -> Int {
  holder = match action {
    :move(_, span) | :release(_, span) => @fence.get(span.start)?.holder
    else => @break_holder
  }

  holder?.promised else 99
}

// A new note for a patrol, or that of one of its herder's, counting from the last.
fn Model.note_for(self, action: Action) -> Int {
  :remove(whose, which) = action else return (@log.last()?.note else 0) + 1
  theirs = @log.filter(it => it.person == whose).reversed()
  if theirs.is_empty() { 0 } else { theirs[which % theirs.size].note }
}

fn Group.compare(self, edit model: Model, by: Person, action: Action, due: Int = 0) {
  (seen, note) = (model.day_seen(action), model.note_for(action))
  step = Step { by, action, today: model.today, due, seen, note }
  expect @answer(step) == model.answer(step)
  expect @picture() == model.picture()
}

fn Group.take_turn(self, edit model: Model, turn: Turn) {
  // A sign-in lasts for 30 days.
  for _ in 0..min(turn.nights.count, 29 - model.today) {
    move_clock(24h)
    model.pass_midnight()
  }

  if turn.herd is some(ahead) {
    model.herd = model.today + ahead.days
    expect_herd(@clients[0], @fence_id, on: model.today + ahead.days)
  }

  claiming = turn.span.map(span => Action.claim(span)) else Action.claim_break
  for (by, action) in [(turn.by, turn.action), (turn.claimer, claiming)] {
    @compare(edit model, by, action, due: model.today + turn.due.days)
  }
}

test "as the days pass and the herd's date changes, every reply is the model's" (
  turns: [Turn; 16],
) {
  set_time_limit(2m)
  play(() => {
    group = set_up_group()
    var model = Model {}
    for turn in turns { group.take_turn(edit model, turn) }
  })
}

// No turn puts the herd far enough off for these promises.
test "promises that were made for a distant herd warn as the model's do" (turns: [Turn; 6]) {
  set_time_limit(2m)
  play(() => {
    group = set_up_group()
    var model = Model { herd: 45 }
    expect_herd(group.clients[0], group.fence_id, on: 45)
    group.compare(edit model, :ann, :claim(:west), due: 33)
    group.compare(edit model, :bo, :claim_break, due: 36)
    for turn in turns { group.take_turn(edit model, turn) }
  })
}

// Few removals drawn at random would find anything to give back. So after each turn, Bo may remove
// some patrols and claim a span, and then logs two more.
data Slip { turn: Turn, removes: [Position?; 3], claims: Span?, logs: [Span; 2] }

test "a herder who keeps logging and removing patrols gets back what the model does" (
  slips: [Slip; 10],
) {
  set_time_limit(2m)
  play(() => {
    group = set_up_group()
    var model = Model {}
    for slip in slips {
      group.take_turn(edit model, slip.turn)
      for removal in slip.removes {
        if removal is some(which) { group.compare(edit model, :bo, :remove(:bo, which)) }
      }

      if slip.claims is some(span) {
        group.compare(edit model, :bo, :claim(span), due: model.today + 2)
      }

      for span in slip.logs { group.compare(edit model, :bo, :patrol(span, :today)) }
    }
  })
}
