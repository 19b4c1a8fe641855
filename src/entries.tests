// A form is one entry, which is saved once, and a form that's opened afresh is another.
import sim
import tasks
import test_tabs { BrowserTab, css, open_tab }
import server/scenarios { TestClient, checkpoint, wait }
import ./breaks
import ./helpers {
  add_fence, claim_break, claim_stretch, day, gets_in, invited, leave_in_pocket, mailed_code,
  mark_repaired, press_past_warning, press_with_replies_lost, promises, report_break,
  sign_in_by_form, signed_in, skip_days, take_steps,
}
import ./main { play }
import ./patrols
import ./people
import ./state { Damage }
import ./status

with scenarios, test_tabs

const a_gap: List<Text> = ["Report a break", "At km=3"]

fn open_and_repaired(herder: TestClient) -> (Int, Int) {
  (herder.send(Server.status.all())[0].open_breaks.size, herder.send(Server.breaks.repaired()).size)
}

test "a gap that's reported again in a new form, after lost replies, is a new break" {
  play(() => {
    (north, bo) = (add_fence(signed_in("admin")), invited("bo"))
    tab = bo.open_tab("/")
    take_steps(tab, a_gap)
    press_with_replies_lost(tab, "Send report")
    tab.click("Cancel")
    mark_repaired(bo, bo.send(Server.status.one(north)).open_breaks[0].facts, on: 0)
    wait(3h)
    take_steps(tab, a_gap)
    press_past_warning(tab, "Send report")
    expect open_and_repaired(bo) == (1, 1)
  })
}

test "a gap that's sent again in the same form is one break" {
  play(() => {
    (_, bo) = (add_fence(signed_in("admin")), invited("bo"))
    tab = bo.open_tab("/")
    take_steps(tab, a_gap)
    press_with_replies_lost(tab, "Send report")
    tab.click("Send report")
    expect open_and_repaired(bo) == (1, 0) and tab.count(css("dialog")) == 0
  })
}

test "a claim that's made again in a new form is refused if someone else now has it" {
  play(() => {
    (north, ann, bo) = (add_fence(signed_in("admin")), invited("ann"), invited("bo"))
    tab = bo.open_tab("/")
    tab.click("Claim North, km 0–20")
    press_with_replies_lost(tab, "Claim it")
    tab.click("Cancel")
    tab.click("Release North, km 0–20")
    tab.click("Release")
    wait(1h)
    tab.click("Claim North, km 0–20")
    claim_stretch(ann, north, 0, 20)
    wait(3s)
    press_past_warning(tab, "Claim it")
    expect tab.texts(css(".form-error")) == ["ann has already claimed km 0–20."]
    expect tab.count(css(".toast")) == 0 and promises(bo, north) == ["ann km 0–20 0..3"]
  })
}

test "a herder is told that a stretch or a break is theirs" {
  play(() => {
    (north, bo) = (add_fence(signed_in("admin")), invited("bo"))
    _ = report_break(bo, north, 3, on: 0)
    tab = bo.open_tab("/")
    if each(false, true) { tab.set_network(:offline) }
    (button, next_step) = each(
      ("Claim North, km 0–20", "Log the patrol when you've been."),
      ("Claim North, km 3", "Mark it repaired when you've been."),
    )
    tab.click(button)
    wait(1m)
    tab.set_network(each(:ok, :lost_reply(1)))
    tab.click("Claim it")
    wait(4s)
    expect tab.texts(css(".toast")) is [toast] and toast.starts_with("It's yours. {next_step}")
  })
}

test "they aren't told that of a claim that has ended since it was saved" {
  play(() => {
    (north, bo) = (add_fence(signed_in("admin")), invited("bo"))
    _ = report_break(bo, north, 3, on: 0)
    tab = bo.open_tab("/")
    tab.click(each("Claim North, km 0–20", "Claim North, km 3"))
    tab.type("Promised day", "{day(0)}")
    press_with_replies_lost(tab, "Claim it")
    (time, news) =
      each((1m, "It's yours."), (15h, "That claim was saved, but may since have ended."))
    leave_in_pocket(tab, time)
    tab.click("Claim it")
    expect tab.texts(css(".toast")) is [toast] and toast.starts_with(news)
  })
}

const an_invitation: List<Text> = ["Invite someone", "Their name=cy", "Their email=cy@example.com"]

test "someone who is invited again in a new form gets a new link" {
  play(() => {
    tab = signed_in("admin").open_tab("/people")
    take_steps(tab, an_invitation)
    press_with_replies_lost(tab, "Invite")
    tab.click("Cancel")
    tab.click("Manage cy@example.com")
    tab.click("Withdraw invitation")
    since = checkpoint()
    take_steps(tab, an_invitation)
    press_past_warning(tab, "Invite")
    expect tab.texts(css(".list small")) == ["admin@example.com", "cy@example.com"]
    expect gets_in(mailed_code("cy", since))
  })
}

test "an entry that two tabs send at once is saved once, and is still known after a month" (
  _seed: sim.Seed,
) {
  play(() => {
    (north, ann, bo) = (add_fence(signed_in("admin")), invited("ann"), invited("bo"))
    reporting = Server.breaks.report(north, Damage { at: 3, severity: :gap, day: day(0) }, "1")
    simulate(only: [], () => {
      replies = tasks.map_index(2, _ => bo.post_call(reporting))
      expect replies.count(reply => reply.status() < 300) == 1
    })

    skip_days(29)
    expect bo.send(reporting) fails e and e.message.contains("had already saved this")
    expect open_and_repaired(bo) == (1, 0)

    // Nobody's id is in anyone else's way.
    ann.send(reporting)
    expect open_and_repaired(bo) == (2, 0)
  })
}

// ## Every change that can be undone and made again, however its replies are lost

// List a new form or button here. The steps are for `take_steps`, and each change is undone on
// another device.
table Change    | steps: Str                                         | undone_by: Str {
  new_patrol    | "/; Log a patrol; From km=6; To km=7; Save patrol" | "/log; Remove Leader's patrol of North, km 6–7; Remove"
  new_break     | "/; Report a break; At km=7; Send report"          | "/; Repair North, km 7; Save repair"
  new_claim     | "/; Claim North, km 5–20; Claim it"                | "/; Release North, km 5–20; Release"
  break_claim   | "/; Claim North, km 3; Claim it"                   | "/; Release North, km 3; Release"
  invitation    | "/people; Invite someone; Their name=cy; Their email=cy@example.com; Invite" | "/people; Manage cy@example.com; Withdraw invitation"
  new_fence     | "/; Add a fence; Name=South; Last mark (km)=10; Add fence" | "/; South; Edit fence; Remove this fence; Remove"
  repair        | "/; Repair North, km 3; Save repair"               | "/breaks; Reopen North, km 3; Reopen"
  correction    | "/; Correct North, km 3; At km=2; Save"            | "/; Correct North, km 2; At km=3; Save"
  promised_day  | "/; Move the day for North, km 0–5; Promised day=2027-03-09; Save" | "/; Move the day for North, km 0–5; Promised day=2027-03-04; Save"
  repair_day    | "/; Move the day for North, km 4; Promised day=2027-03-09; Save" | "/; Move the day for North, km 4; Promised day=2027-03-04; Save"
  herd_date     | "/fences/NORTH; Herd date; Expected on=2027-03-09; Save" | "/; North; Herd date; Expected on=; Save"
  fence_marks   | "/fences/NORTH; Edit fence; Last mark (km)=25; Save" | "/; North; Edit fence; Last mark (km)=20; Save"
  own_family    | "/account; Family=Sara; Save"                      | "/account; Family=; Save"
  release       | "/; Release North, km 0–5; Release"                | "/; Claim North, km 0–20; To km=5; Claim it"
  break_release | "/; Release North, km 4; Release"                  | "/; Claim North, km 4; Claim it"
  reopening     | "/breaks; Reopen North, km 9; Reopen"              | "/; Repair North, km 9; Save repair"
  promotion     | "/people; Manage bo@example.com; Make leader"      | "/people; Manage bo@example.com; Make herder"
  disabling     | "/people; Manage bo@example.com; Disable; Disable" | "/people; Manage bo@example.com; Enable"
}

// Between steps, so that the page takes none for half of a double click.
const pause = 1s

fn steps_of(script: Str) -> List<Text> { script.split(';').list().map(it => Text(it.trim())) }

// All that those changes touch, without the ids.
fn all_saved(leader: TestClient) -> List<Text> {
  var rows = leader.send(Server.patrols.list()).map(it => "patrol {it.stretch.label()}")
  for it in leader.send(Server.people.list()) {
    rows.push("{it.name} {it.family} {it.role.name} {it.is_disabled}")
  }

  for fence in leader.send(Server.status.all()) {
    rows.push("{fence.name} {fence.extent.label()} {fence.plan.herd_day is none}")
    rows.append(fence.claims.map(it => "claim {it.stretch.label()} {it.by.value.promised}"))
    for it in fence.open_breaks {
      rows.push(
        "break {it.facts.damage.at} {it.holder.map(held => "{held.by.value.promised}") else ""}"
      )
    }
  }

  rows
}

// A change that has been saved unheard. `before` and `after` are from `all_saved`.
data Doubt {
  leader: TestClient,
  tab: BrowserTab,
  button: Text,
  before: List<Text>,
  after: List<Text>,
}

fn Change.make_unheard(self) -> Doubt {
  (leader, _) = (signed_in("admin"), invited("bo"))
  north = add_fence(leader)
  claim_stretch(leader, north, 0, 5)
  _ = report_break(leader, north, 3, on: 0)
  claim_break(leader, report_break(leader, north, 4, on: 0))
  mark_repaired(leader, report_break(leader, north, 9, on: 0), on: 0)

  var steps = steps_of(@steps.replace("NORTH", north))
  (button, before, tab) = (steps.pop() else "", all_saved(leader), leader.open_tab("/"))
  take_steps(tab, steps, pause)
  press_with_replies_lost(tab, button)
  after = all_saved(leader)
  expect after != before
  Doubt { leader, tab, button, before, after }
}

fn Change.undo(self, doubt: Doubt) {
  other = open_tab("/", browser: "another device")
  sign_in_by_form(other, "admin")
  take_steps(other, steps_of(@undone_by), pause)
  other.close()
  wait(5s)
  expect all_saved(doubt.leader) == doubt.before
}

test "a change that's made afresh is saved, whatever became of one like it" {
  set_time_limit(5m)
  play(() => {
    change = Change.all[each(0..Change.all.size)]
    doubt = change.make_unheard()
    doubt.tab.press("escape")
    change.undo(doubt)

    // The page mustn't be loaded again, or it would forget the first try.
    steps = steps_of(change.steps).filter(it => not it.starts_with("/"))
    take_steps(doubt.tab, steps, pause)
    if doubt.tab.count(css(".form-error, #notices"), showing: "so this one wasn't sent") > 0 {
      expect doubt.tab.count(css(".toast")) == 0
      take_steps(
        doubt.tab,
        if doubt.tab.count(css("form")) > 0 { [doubt.button] } else { steps },
        pause,
      )
    }

    expect all_saved(doubt.leader) == doubt.after
  })
}

// The forms that add something and stay open once it's there, each with a way to alter it.
const alterations: List<(Change, Text)> = [
  (:new_patrol, "To km=8"),
  (:new_break, "What's wrong=Elk"),
  (:new_claim, "To km=15"),
  (:break_claim, "Promised day=2027-03-09"),
  (:invitation, "Their family=Sara"),
  (:new_fence, "Name=West"),
]

// Stet itself remembers a try for less than a day.
test "a form is saved once, however much later it's sent again" {
  set_time_limit(5m)
  play(() => {
    (change, _) = alterations[each(0..alterations.size)]
    doubt = change.make_unheard()
    change.undo(doubt)
    leave_in_pocket(doubt.tab, each(1m, 25h))
    press_past_warning(doubt.tab, doubt.button)
    expect all_saved(doubt.leader) == doubt.before
    expect doubt.tab.count(css(".toast"), showing: "It's yours") == 0
  })
}

test "a form that's altered after it was saved isn't saved again, or said to be" {
  set_time_limit(5m)
  play(() => {
    (change, alteration) = alterations[each(0..alterations.size)]
    doubt = change.make_unheard()
    take_steps(doubt.tab, [alteration], pause)
    press_past_warning(doubt.tab, doubt.button)
    expect all_saved(doubt.leader) == doubt.after and doubt.tab.count(css(".toast")) == 0
    expect doubt.tab.has_text(css(".form-error"), "these changes can't be saved")
  })
}
