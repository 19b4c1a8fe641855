// Compares the real server with a plain model of one short fence, which is written from NOTES.md
// and shares no code with the server. Several people call at once, and some order of their calls
// has to explain every reply.
import calls { Edit, Seen }
import concurrency_check { Call, Timing }
import sim
import tasks
import server/scenarios { TestClient, kill, start }
import ../share/stretch { Km, Stretch }
import ./account { signed_in }
import ./breaks { BreakFacts }
import ./claims
import ./fences { FenceDetails }
import ./helpers { add_fence, day, report_break }
import ./main { play }
import ./names { rename }
import ./patrols { PatrolReport }
import ./people { invited }
import ./status { OpenClaim }

with scenarios

type Person = leader | ann | bo

// These are whole kilometers of a fence that's 4 km long, and few enough that they often overlap.
table Span | start: Int | end: Int {
  west     | 0          | 2
  middle   | 1          | 3
  east     | 2          | 4
  tip      | 3          | 4
}

table Trip | days_ago: Int {
  today    | 0
  lately   | 14
  long_ago | 15
}

type Action =
  | claim(Span)
  | release(whose: Person, span: Span)
  | patrol(Span, Trip)
  | repair
  | cut_off_tip
  | disable_ann
  | look

type Actions = List<Action> where it.size <= 6

data Step { by: Person, action: Action }

// ## The model

// `number` tells one claim from the next. No span is long enough to be cut in two.
data Holder { person: Person, number: Int }
data Kilometer { holder: Holder? = none, days_ago: Int? = none }

data Model {
  fence: List<Kilometer> = List.filled(4, Kilometer {}),
  claims_made: Int = 0,
  is_broken: Bool = true,
  is_ann_disabled: Bool = false,
}

fn Model.answer(edit self, step: Step) -> Text {
  if step.action is :look { return @picture() }
  if step.by is :ann and @is_ann_disabled { return "refused" }
  is_done = match step.action {
    :claim(span) => @add_claim(step.by, span)
    :release(whose, span) => (step.by == whose or step.by is :leader) and @release(whose, span)
    :patrol(span, trip) => @patrol(step.by, span, trip)
    :repair => replace(edit @is_broken, false)
    :cut_off_tip => step.by is :leader and @cut_off_tip()
    :disable_ann => step.by is :leader and @disable_ann()
    :look => panic("that's answered above")
  }

  if is_done { "done" } else { "refused" }
}

fn Model.add_claim(edit self, person: Person, span: Span) -> Bool {
  if span.end > @fence.size { return false }
  holders = @fence[span.start..span.end].map(km => km.holder)
  if holders.any(it => it is some(holder) and holder.person != person) { return false }

  @claims_made += 1
  for km in span.start..span.end { @fence[km].holder = Holder { person, number: @claims_made } }
  true
}

fn Model.release(edit self, whose: Person, span: Span) -> Bool {
  holder = @fence.get(span.start)?.holder else return false
  if holder.person != whose or span.end > @fence.size { return false }
  if @fence.count(km => km.holder == holder) != span.end - span.start { return false }
  if @fence[span.start..span.end].any(km => km.holder != holder) { return false }

  for km in span.start..span.end { @fence[km].holder = none }
  true
}

// Every claim is made today, so only today's trip finishes one.
fn Model.patrol(edit self, person: Person, span: Span, trip: Trip) -> Bool {
  if span.end > @fence.size { return false }
  for edit km in @fence[span.start..span.end] {
    km.days_ago = min(km.days_ago else trip.days_ago, trip.days_ago)
    if trip is :today and km.holder?.person == person { km.holder = none }
  }

  true
}

fn Model.cut_off_tip(edit self) -> Bool {
  if @fence.get(3) != Kilometer {} { return false }
  @fence.truncate(3)
  true
}

fn Model.disable_ann(edit self) -> Bool {
  @is_ann_disabled = true
  for edit km in @fence {
    if km.holder?.person == Person.ann { km.holder = none }
  }

  true
}

fn Model.picture(self) -> Text {
  parts = @fence.map(km => {
    is_listed = km.holder is none and (km.days_ago else 99) > 14
    describe(km.days_ago, km.holder.map(it => @claim_of(it)) else "", is_listed)
  })

  "{parts.join(", ")}; {Int(@is_broken)} open"
}

fn Model.claim_of(self, holder: Holder) -> Text {
  ages = @fence.filter(km => km.holder == holder).map(km => km.days_ago else 99)
  oldest = ages.max() else panic("a claim has a length")
  words = if oldest > 14 {
    "neither"
  } else if oldest > 0 {
    "last seen {day(-oldest)}"
  } else {
    "seen"
  }

  "{holder.person.name} {words}"
}

fn describe(days_ago: Int?, holder: Str, is_listed: Bool) -> Text {
  "{days_ago else -1} {holder} {is_listed}"
}

// ## The server

data Group { clients: List<TestClient>, ids: List<Text>, fence_id: Text, found: BreakFacts }

fn set_up_group() -> Group {
  admin = signed_in("admin")
  rename(admin, "admin")  // The model's own leader needs the name that this one starts with.
  (leader, leader_id) = invited("leader", :leader)
  ((ann, ann_id), (bo, bo_id)) = (invited("ann"), invited("bo"))
  fence_id = add_fence(admin, "North", 4)
  found = report_break(admin, fence_id, 1.5, on: -20)
  Group { clients: [leader, ann, bo], ids: [leader_id, ann_id, bo_id], fence_id, found }
}

fn Span.stretch(self) -> Stretch {
  Stretch { start: Km.units(@start * 10), end: Km.units(@end * 10) }
}

fn Group.answer(self, step: Step) -> Text {
  client = @clients[Int(step.by)]
  reply = match step.action {
    :look => return @picture()
    :claim(span) => client.post_call(
      Server.claims.add(@fence_id, span.stretch().end, span.stretch().start, day(3))
    )
    :release(whose, span) =>
      client.post_call(Server.claims.release(@fence_id, @ids[Int(whose)], span.stretch(), day(3)))
    :patrol(span, trip) => {
      Stretch { start: from, end: to } = span.stretch()
      client.post_call(Server.patrols.log(@fence_id, PatrolReport {
        from,
        to,
        day: day(-trip.days_ago),
      }))
    }
    :repair => client.post_call(Server.breaks.repair(Seen.of(@found), day(0)))
    :cut_off_tip => {
      whole = FenceDetails { name: "North", last_mark: 4 }
      client.post_call(Server.fences.update(@fence_id, Edit.of(whole, FenceDetails {
        ..whole,
        last_mark: 3,
      })))
    }
    :disable_ann => client.post_call(Server.people.set_disabled(@ids[Int(Person.ann)], true))
  }

  expect reply.status() < 500
  if reply.status() < 300 { "done" } else { "refused" }
}

// It's Bo who looks, since he's never disabled.
fn Group.picture(self) -> Text {
  fence = @clients[Int(Person.bo)].send(Server.status.one(@fence_id))
  parts = List.filled_by(fence.extent.end.units / 10, km => {
    piece =
      fence.pieces.first_where(it => it.stretch.has_step(km * 10)) else panic("a piece is missing")
    describe(
      piece.last_seen.map(seen => day(0).day_number() - seen.day_number()),
      fence.claims.filter(it => it.stretch.has_step(km * 10)).map(it => claim_text(it)).join("+"),
      fence.to_claim.any(it => it.stretch.has_step(km * 10)),
    )
  })

  "{parts.join(", ")}; {fence.open_breaks.size} open"
}

fn claim_text(held: OpenClaim) -> Text {
  match held.sighting {
    :incomplete => "{held.herder} neither"
    :before_claim(oldest) => "{held.herder} last seen {oldest}"
    :since_claim => "{held.herder} seen"
  }
}

// ## Comparing them

// Each person does their own actions in order. What's left after a restart has to fit too.
fn check_at_once(leaders: [Action], anns: [Action], bos: [Action]) {
  play(() => {
    (group, actions) = (set_up_group(), [leaders, anns, bos])
    var history = simulate(only: [], () => {
      tasks.map_index(3, i => {
        actions[i].map(action => group.call(Step { by: Person.all[i], action }))
      })
    })

    kill()
    start([])
    history.push([group.call(Step { by: :bo, action: :look })])
    calls_made = concurrency_check.merge(history)
    expect calls_made.all(call => call.result is not none)
    expect concurrency_check.find_violation(
      Model {},
      calls_made,
      (edit model, call) => call.result == model.answer(call.request),
    ) is none
  })
}

fn Group.call(self, step: Step) -> Call<Step, Text> {
  concurrency_check.call(step, Timing {}, it => @answer(it))
}

test "whatever three people do at once, some order of it explains what they're told" (
  leaders: Actions,
  anns: Actions,
  bos: Actions,
) {
  check_at_once(leaders, anns, bos)
}

test "a claim that's made as its herder is disabled doesn't stay behind" (_seed: sim.Seed) {
  check_at_once([:disable_ann], [:claim(:west), :claim(:tip)], [:claim(:middle)])
}

test "a fence isn't shortened from under a claim or a patrol that's on its way" (_seed: sim.Seed) {
  check_at_once([:cut_off_tip], [:claim(:tip)], [:patrol(:east, :today)])
}

test "a claim is released, patrolled and wanted by someone else, all at once" (_seed: sim.Seed) {
  check_at_once(
    [:look, :release(:ann, :west)],
    [:claim(:west), :patrol(:middle, :today)],
    [:repair, :claim(:middle)],
  )
}
