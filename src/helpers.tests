// What the scenes share. `Server.FILE.NAME(…)` makes the call that the page would, and a client's
// `send` returns its result, or fails as it would on the page. `post_call` returns the whole reply.
import calls { Edit, Seen }
import test_server { NetworkMode }
import test_tabs { BrowserTab, css }
import time { Date }
import server/scenarios {
  Checkpoint, TestClient, anonymous, as_user, becomes_true, checkpoint, kill, last_as_reply,
  move_clock, start, wait,
}
import ../share/promise { Promise }
import ../share/stretch { Mark }
import ./account { OwnDetails }
import ./break_claims
import ./breaks { BreakFacts }
import ./claims
import ./fences { FenceDetails }
import ./patrols { PatrolReport }
import ./people
import ./plan { MaxAge, Plan }
import ./reset
import ./roles { Role }
import ./state { Damage, Severity }
import ./status

// ## Days

// Counts from 1 March 2027, when a scene starts, so -1 is 28 February.
pub fn day(offset: Int) -> Date {
  Date.of(2027, 3, 1)?.plus_days(offset) else panic("that's a day")
}

fn offset(of: Date) -> Int { time.days_between(day(0), of) }

// Leaves the server off for some days.
pub fn skip_days(count: Int) {
  kill()
  move_clock(24h * count)
  start([])
}

// ## People

// Someone's address is LOGIN@example.com. The settings in `play` add the first leader, "admin".
pub fn signed_in(login: Str) -> TestClient {
  signing_in = Server.account.sign_in("{login}@example.com", "a-password")
  as_user(login).with_login(anonymous().post_call(signing_in))
}

pub fn sign_in_by_form(tab: BrowserTab, login: Str, password: Str = "a-password") {
  tab.type("Email", "{login}@example.com")
  tab.type("Password", password)
  tab.click("Sign in")
}

// Returns the code at the end of the link that starts the newest mail to them.
pub fn mailed_code(login: Str, since: Checkpoint) -> Text {
  to_them: Text = "MAIL {login.lower_ascii()}@example.com"
  expect becomes_true(20s, () => not since.outgoing_calls(to_them).is_empty())
  link = copy last_as_reply(since.outgoing_calls(to_them)).body.lines()[0]
  Text(link.cut('#').1 else panic("a link ends in its code"))
}

// Returns the code in their link. They go by their login, unless they're given a name.
pub fn invite(
  sender: TestClient,
  login: Str,
  role: Role = :herder,
  name: Str? = none,
  family: Str = "",
) -> Text {
  since = checkpoint()
  sender.send(Server.people.invite(name else login, family, "{login}@example.com", role))
  mailed_code(login, since)
}

// Tries to accept an invitation.
pub fn gets_in(code: Str) -> Bool {
  anonymous().send(Server.reset.set_password(code, "a-password")) catch e {
    expect e.kind is :invalid
    return false
  }

  true
}

// Returns someone whom the first leader has invited, and who has accepted and signed in.
pub fn invited(
  login: Str,
  role: Role = :herder,
  name: Str? = none,
  family: Str = "",
) -> TestClient {
  expect gets_in(invite(signed_in("admin"), login, role, name, family))
  signed_in(login)
}

pub fn id_of(leader: TestClient, login: Str) -> Text {
  listed = leader.send(Server.people.list())
  copy (listed.first_where(it => it.email == "{login}@example.com") else panic("not listed")).id
}

pub fn all_names(leader: TestClient) -> List<Text> {
  leader.send(Server.people.list()).map(it => copy it.name)
}

pub fn rename(person: TestClient, name: Str, family: Str = "") {
  was = person.send(Server.account.me()).details
  _ = person.send(Server.account.edit_details(Edit.of(was, OwnDetails { name, family })))
}

// ## Fences, patrols, claims and breaks

// Adds a fence from km 0, and returns its id.
pub fn add_fence(leader: TestClient, name: Str = "North", last_mark: Mark = 20) -> Text {
  leader.send(Server.fences.add(FenceDetails { name, first_mark: 0, last_mark }))
}

pub fn patrol(herder: TestClient, fence_id: Str, from: Mark, to: Mark, on: Int, note: Str = "") {
  _ = herder.send(Server.patrols.log(fence_id, PatrolReport { from, to, day: day(on), note }))
}

// Removes the first patrol in the log that reads as "HERDER STRETCH", and gives what's held again.
pub fn remove_patrol(herder: TestClient, which: Str) -> List<Text> {
  listed = herder.send(Server.patrols.list())
  found = listed.first_where(it => "{it.herder} {it.stretch.label()}" == which)
  herder.send(Server.patrols.remove(found?.id else panic("it's in the log"))).map(it => it.label())
}

pub fn expect_herd(leader: TestClient, fence_id: Str, on: Int, max_age: MaxAge = 14) {
  was = leader.send(Server.status.one(fence_id)).plan
  _ = leader.send(Server.fences.set_plan(fence_id, Edit.of(was, Plan {
    herd_day: day(on),
    max_age,
  })))
}

pub fn claim_stretch(herder: TestClient, fence_id: Str, from: Mark, to: Mark, until: Int = 3) {
  herder.send(Server.claims.add(fence_id, from, to, day(until)))
}

pub fn promise_moved(was: Int, to: Int) -> Edit<Promise> {
  Edit.of(Promise { day: day(was) }, Promise { day: day(to) })
}

// Gives each claim that holds as "HERDER STRETCH CLAIMED..PROMISED", with the days as `day` counts.
pub fn promises(herder: TestClient, fence_id: Str) -> List<Text> {
  herder.send(Server.status.one(fence_id)).claims.map(it => {
    "{it.by.value.herder} {it.stretch.label()} {offset(it.since)}..{offset(it.by.value.promised)}"
  })
}

// Gives each notice as "HERDER PLACE PROMISED".
pub fn ran_out(herder: TestClient, fence_id: Str) -> List<Text> {
  herder.send(Server.status.one(fence_id)).ran_out.map(it => {
    place = match it.place {
      :along(stretch) => stretch.label()
      :at_break(_, at) => "km {at}"
    }

    "{it.by.value.herder} {place} {offset(it.by.value.promised)}"
  })
}

pub fn left_to_claim(herder: TestClient, fence_id: Str) -> List<Text> {
  herder.send(Server.status.one(fence_id)).to_claim.map(piece => piece.stretch.label())
}

pub fn report_break(
  herder: TestClient,
  fence_id: Str,
  at: Mark,
  on: Int,
  severity: Severity = :gap,
  note: Str = "",
) -> BreakFacts {
  herder.send(Server.breaks.report(fence_id, Damage { at, severity, day: day(on), note }))
  open = herder.send(Server.status.one(fence_id)).open_breaks
  copy (open.last() else panic("it has just been reported")).facts
}

pub fn claim_break(herder: TestClient, found: BreakFacts, until: Int = 3) {
  herder.send(Server.break_claims.add(found.id, day(until)))
}

pub fn mark_repaired(herder: TestClient, found: BreakFacts, on: Int, note: Str = "") {
  herder.send(Server.breaks.repair(Seen.of(found), day(on), note))
}

// ## The page

// A step is a button to press, "FIELD=TEXT" to type, or the address of a screen to visit.
pub fn take_steps(tab: BrowserTab, steps: [Text], pause: Duration? = none) {
  for step in steps {
    if pause is some(time) { wait(time) }
    if step.starts_with("/") {
      tab.visit(step)
    } else if step.cut('=') is (label, some(text)) {
      tab.type(label, text)
    } else {
      tab.click(step)
    }
  }
}

// Reads back where one element is drawn, as "LEFT+WIDTH" in percent, with whichever of those it
// has.
pub fn placed(tab: BrowserTab, selector: Str) -> Text {
  style = tab.attribute(css(selector), "style") else ""
  style.split(';').list().filter_map(it => it.cut(':').1?.trim().strip_suffix("%")).join("+")
}

// Reads back a row of a drawing's parts, each as "LEFT+WIDTH CLASS LABEL".
pub fn drawn(tab: BrowserTab, selector: Str) -> List<Text> {
  List.filled_by(tab.count(css(selector)), i => {
    part = "{selector}:nth-child({i + 1})"
    class = (tab.attribute(css(part), "class") else "").words().list().last() else ""
    "{placed(tab, part)} {class} {tab.attribute(css(part), "aria-label") else ""}"
  })
}

// ## Bad coverage

// Presses a button on a bad network, and waits for as long as the page keeps trying. The network
// stays bad.
pub fn press_while(tab: BrowserTab, network: NetworkMode, button: Str) {
  tab.set_network(network)
  tab.click(button)
  wait(1m)
}

// The save reaches the server, and the page hears nothing of it until it has given up.
pub fn press_with_replies_lost(tab: BrowserTab, button: Str) {
  press_while(tab, :lost_reply(100), button)
  expect tab.has_text(css(".form-error, #notices"), "may or may not have been saved")
  tab.set_network(:ok)
  wait(5s)
}

// The connection drops just after the server gets the save. It comes back after `meanwhile`, and
// this returns once the page has announced the answer.
pub fn press_before_outage(tab: BrowserTab, button: Str, meanwhile: fn()) {
  tab.set_network(:lost_reply(100), only: "/_calls/")
  tab.click(button)
  tab.set_network(:offline)
  meanwhile()
  tab.set_network(:ok)
  expect test_tabs.becomes_true(30s, () => tab.count(css(".toast")) > 0)
  wait(1s)
}

// The page may stop one press to warn of an earlier try, if it reports nothing as done.
pub fn press_past_warning(tab: BrowserTab, button: Str) {
  tab.click(button)
  if tab.count(css("button", text: button)) == 0 { return }
  expect tab.count(css(".toast")) == 0
  wait(1s)
  tab.click(button)
}

// The tab is hidden and out of coverage for that long, and then comes out to the network `then`.
pub fn leave_in_pocket(tab: BrowserTab, time: Duration, then: NetworkMode = :ok) {
  tab.hide()
  tab.set_network(:offline)
  wait(time)
  tab.set_network(then)
  tab.show()
  wait(10s)
}
