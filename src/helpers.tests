// What the scenes share. A scene starts on 1 March 2027.
import calls { Edit, Seen }
import test_tabs { BrowserTab, css }
import time { Date }
import server/scenarios { TestClient, kill, move_clock, start, wait }
import ../share/promise { Promise }
import ../share/stretch { Mark }
import ./break_claims
import ./breaks { BreakFacts }
import ./claims
import ./fences { FenceDetails }
import ./patrols { PatrolReport }
import ./plan { MaxAge, Plan }
import ./state { Damage, Severity }
import ./status

// Counts from the day that a scene starts on, so -1 is 28 February.
pub fn day(offset: Int) -> Date {
  Date.of(2027, 3, 1)?.plus_days(offset) else panic("that's a day")
}

// Adds a fence from km 0, and returns its id.
pub fn add_fence(leader: TestClient, name: Str = "North", last_mark: Mark = 20) -> Text {
  leader.send(Server.fences.add(FenceDetails { name, first_mark: 0, last_mark }))
}

pub fn patrol(herder: TestClient, fence_id: Str, from: Mark, to: Mark, on: Int, note: Str = "") {
  _ = herder.send(Server.patrols.log(fence_id, PatrolReport { from, to, day: day(on), note }))
}

// Removes the first patrol in the log that reads as "HERDER STRETCH", and gives what's held again.
pub fn remove_patrol(herder: TestClient, which: Str) -> List<Text> {
  listed = herder.send(Server.patrols.list())
  found = listed.first_where(it => "{it.herder} {it.stretch.label()}" == which)
  herder.send(Server.patrols.remove(found?.id else panic("it's in the log"))).map(it => it.label())
}

pub fn expect_herd(leader: TestClient, fence_id: Str, on: Int, max_age: MaxAge = 14) {
  was = leader.send(Server.status.one(fence_id)).plan
  _ = leader.send(Server.fences.set_plan(fence_id, Edit.of(was, Plan {
    herd_day: day(on),
    max_age,
  })))
}

// Reads back where one element is drawn, as "LEFT+WIDTH" in percent, with whichever of those it
// has.
pub fn placed(tab: BrowserTab, selector: Str) -> Text {
  style = tab.attribute(css(selector), "style") else ""
  style.split(';').list().filter_map(it => it.cut(':').1?.trim().strip_suffix("%")).join("+")
}

// Reads back a row of a drawing's parts, each as "LEFT+WIDTH CLASS LABEL".
pub fn drawn(tab: BrowserTab, selector: Str) -> List<Text> {
  List.filled_by(tab.count(css(selector)), i => {
    part = "{selector}:nth-child({i + 1})"
    class = (tab.attribute(css(part), "class") else "").words().list().last() else ""
    "{placed(tab, part)} {class} {tab.attribute(css(part), "aria-label") else ""}"
  })
}

pub fn claim_stretch(herder: TestClient, fence_id: Str, from: Mark, to: Mark, until: Int = 3) {
  herder.send(Server.claims.add(fence_id, from, to, day(until)))
}

pub fn promise_moved(was: Int, to: Int) -> Edit<Promise> {
  Edit.of(Promise { day: day(was) }, Promise { day: day(to) })
}

// Gives each claim that holds as "HERDER STRETCH CLAIMED..PROMISED", with the days as `day` counts.
pub fn promises(herder: TestClient, fence_id: Str) -> List<Text> {
  herder.send(Server.status.one(fence_id)).claims.map(it => {
    "{it.herder} {it.stretch.label()} {offset(it.since)}..{offset(it.promised)}"
  })
}

// Gives each notice as "HERDER PLACE PROMISED".
pub fn ran_out(herder: TestClient, fence_id: Str) -> List<Text> {
  herder.send(Server.status.one(fence_id)).ran_out.map(it => {
    place = match it.place {
      :along(stretch) => stretch.label()
      :at_break(_, at) => "km {at}"
    }

    "{it.herder} {place} {offset(it.promised)}"
  })
}

pub fn left_to_claim(herder: TestClient, fence_id: Str) -> List<Text> {
  herder.send(Server.status.one(fence_id)).to_claim.map(piece => piece.stretch.label())
}

fn offset(of: Date) -> Int { time.days_between(day(0), of) }

// Leaves the server off for some days.
pub fn skip_days(count: Int) {
  kill()
  move_clock(24h * count)
  start([])
}

pub fn report_break(
  herder: TestClient,
  fence_id: Str,
  at: Mark,
  on: Int,
  severity: Severity = :gap,
  note: Str = "",
) -> BreakFacts {
  herder.send(Server.breaks.report(fence_id, Damage { at, severity, day: day(on), note }))
  open = herder.send(Server.status.one(fence_id)).open_breaks
  copy (open.last() else panic("it has just been reported")).facts
}

pub fn claim_break(herder: TestClient, found: BreakFacts, until: Int = 3) {
  herder.send(Server.break_claims.add(found.id, day(until)))
}

pub fn mark_repaired(herder: TestClient, found: BreakFacts, on: Int, note: Str = "") {
  herder.send(Server.breaks.repair(Seen.of(found), day(on), note))
}

// The save reaches the server, and the page hears nothing of it until it has given up.
pub fn press_with_replies_lost(tab: BrowserTab, button: Str) {
  tab.set_network(:lost_reply(100))
  tab.click(button)
  wait(1m)
  expect tab.has_text(css(".form-error, #notices"), "may or may not have been saved")
  tab.set_network(:ok)
  wait(5s)
}

// The page may stop one press to warn of an earlier try, if it reports nothing as done.
pub fn press_past_warning(tab: BrowserTab, button: Str) {
  tab.click(button)
  if tab.count(css("button", text: button)) == 0 { return }
  expect tab.count(css(".toast")) == 0
  wait(1s)
  tab.click(button)
}

// Out of coverage, so that the time passes quickly.
pub fn leave_in_pocket(tab: BrowserTab, time: Duration) {
  tab.hide()
  tab.set_network(:offline)
  wait(time)
  tab.set_network(:ok)
  tab.show()
  wait(10s)
}
