// A patrol or a report of a break stays on the device until it's saved or canceled.
import calls { Seen }
import test_tabs { BrowserTab, css }
import server/scenarios { TestClient, wait }
import ./fences
import ./helpers {
  add_fence, claim_stretch, day, invited, press_before_outage, press_while, press_with_replies_lost,
  sign_in_by_form, signed_in, skip_days, take_steps,
}
import ./main { play }
import ./patrols
import ./status

with scenarios, test_tabs

fn unsent(tab: BrowserTab) -> List<Text> { tab.texts(css(".unsent li > div")) }

// Gives the patrols, and then the open breaks.
fn saved(herder: TestClient) -> List<Text> {
  var rows = herder.send(Server.patrols.list())
    .map(it => "{it.fence_name} {it.stretch.label()} {it.day} {it.note}")
  for fence in herder.send(Server.status.all()) {
    for damage in fence.open_breaks.map(it => copy it.facts.damage) {
      rows.push("{fence.name} {damage.at} {damage.severity.name} {damage.day} {damage.note}")
    }
  }

  rows
}

test "a report that couldn't be sent is offered again two days later, just as it was" {
  play(() => {
    (leader, bo) = (signed_in("admin"), invited("bo"))
    (_, south) = (add_fence(leader), add_fence(leader, "South", 10))
    tab = bo.open_tab("/")
    tab.click("Report a break")
    tab.type("Fence", south)
    tab.type("At km", "7.3")
    tab.click("Weak, but holding")
    tab.type("Found on", "{day(-1)}")
    press_while(tab, :offline, "Send report")
    skip_days(2)
    tab.set_network(:ok)
    tab.reload()
    wait(1m)
    expect saved(bo).is_empty()
    expect unsent(tab) == ["Unsent report of a break South, km 7.3, Feb 28, 2027"]

    tab.click(css(".unsent button"))
    expect ["Fence", "At km", "Found on", "What's wrong"].map(it => tab.value(it))
      == [south, "7.3", "2027-02-28", ""]
    expect tab.is_checked("Weak, but holding")
    tab.click("Send report")
    expect saved(bo) == ["South 7.3 weak 2027-02-28 "] and unsent(tab).is_empty()
    tab.reload()
    expect unsent(tab).is_empty() and tab.count(css("#notices")) == 0
  })
}

const a_patrol: List<Text> = ["Log a patrol", "From km=2", "To km=9", "Note=Deep snow"]

// Gives Bo, and his overview on the next day.
fn after_a_closed_tab() -> (TestClient, BrowserTab) {
  (north, bo) = (add_fence(signed_in("admin")), invited("bo"))
  first = bo.open_tab("/fences/{north}")
  take_steps(first, a_patrol)
  press_while(first, :offline, "Save patrol")
  first.set_network(:ok)
  first.close()
  skip_days(1)
  tab = bo.open_tab("/")
  expect unsent(tab) == ["Unsent patrol North, km 2–9, Mar 1, 2027"]
  (bo, tab)
}

test "a patrol outlasts its tab, keeps its day, and goes when it's canceled" {
  play(() => {
    (bo, tab) = after_a_closed_tab()
    tab.click(css(".unsent button"))
    expect ["From km", "To km", "Day of the patrol", "Note"].map(it => tab.value(it))
      == ["2", "9", "2027-03-01", "Deep snow"]
    tab.click("Cancel")
    tab.reload()
    expect unsent(tab).is_empty() and saved(bo).is_empty()
  })
}

test "whoever signs in next is shown nothing of it, and it waits for its own herder" {
  play(() => {
    (_, (_, tab)) = (invited("ann"), after_a_closed_tab())
    for (name, count) in [("ann", 0), ("bo", 1)] {
      tab.visit("/account")
      tab.click("Sign out")
      expect tab.count(css(".unsent")) == 0
      sign_in_by_form(tab, name)
      expect unsent(tab).size == count and tab.count(css("#notices")) == 0
      tab.click("Log a patrol")
      expect tab.value("Note") == "" and tab.value("From km") == ""
    }
  })
}

test "a patrol that arrived unheard is in the log once, after a reload" {
  play(() => {
    (_, bo) = (add_fence(signed_in("admin")), invited("bo"))
    tab = bo.open_tab("/")
    take_steps(tab, a_patrol)
    press_with_replies_lost(tab, "Save patrol")
    tab.reload()
    tab.click(css(".unsent button"))
    tab.click("Save patrol")
    expect saved(bo) == ["North km 2–9 2027-03-01 Deep snow"]
    expect tab.count(css("dialog")) == 0 and unsent(tab).is_empty()
  })
}

test "a form that's only opened leaves nothing behind, and nor does one that's saved" {
  play(() => {
    (_, bo) = (add_fence(signed_in("admin")), invited("bo"))
    tab = bo.open_tab("/")
    tab.click(each("Log a patrol", "Report a break"))
    tab.press("escape")
    take_steps(tab, a_patrol)
    expect unsent(tab).is_empty()
    tab.click("Save patrol")
    expect unsent(tab).is_empty() and tab.stored(:unsent, "unsent") == "\{\}"
  })
}

test "a patrol that's sent just as it was suggested is kept too" {
  play(() => {
    (north, bo) = (add_fence(signed_in("admin")), invited("bo"))
    claim_stretch(bo, north, 5, 10)
    tab = bo.open_tab("/")
    tab.click("Log North, km 5–10")
    press_while(tab, :offline, "Save patrol")
    tab.set_network(:ok)
    tab.reload()
    expect unsent(tab) == ["Unsent patrol North, km 5–10, Mar 1, 2027"]
  })
}

test "a save that's answered after its form has closed takes only its own entry away" {
  play(() => {
    (_, bo) = (add_fence(signed_in("admin")), invited("bo"))
    tab = bo.open_tab("/")
    take_steps(tab, a_patrol)
    tab.set_network(:lost_reply(100))
    tab.click("Save patrol")
    press_while(tab, :offline, "Save patrol")
    tab.press("escape")
    tab.click("Log a patrol")
    tab.type("From km", "12")
    tab.set_network(:ok)
    wait(30s)
    expect tab.value("From km") == "12"
    tab.reload()
    expect unsent(tab) == ["Unsent patrol North, Mar 1, 2027"]
    expect saved(bo) == ["North km 2–9 2027-03-01 Deep snow"]
  })
}

test "a report whose fence has been removed can be sent for another" {
  play(() => {
    (leader, bo) = (signed_in("admin"), invited("bo"))
    (north, south) = (add_fence(leader), add_fence(leader, "South"))
    tab = bo.open_tab("/fences/{south}")
    tab.click("Report a break")
    tab.type("At km", "3")
    press_while(tab, :offline, "Send report")
    leader.send(Server.fences.remove(south, Seen.of(leader.send(Server.status.one(south)).details)))
    tab.set_network(:ok)
    tab.reload()
    tab.click(css(".unsent button"))
    tab.click("Send report")
    expect saved(bo).is_empty() and tab.attribute("Fence", "aria-invalid") == "true"
    tab.type("Fence", north)
    tab.click("Send report")
    expect saved(bo) == ["North 3.0 gap 2027-03-01 "]
  })
}

test "two tabs that both have an entry open save it once" {
  play(() => {
    (bo, first) = after_a_closed_tab()
    second = bo.open_tab("/log")
    for tab in [first, second] { tab.click(css(".unsent button")) }
    for tab in [first, second] { tab.click("Save patrol") }
    expect second.is_visible("An earlier try had already saved this, so it wasn't saved again.")
    expect saved(bo).size == 1 and unsent(first).is_empty() and unsent(second).is_empty()
  })
}

test "half-filled forms come back as they were, and a change doesn't alter their order" {
  play(() => {
    (_, bo) = (add_fence(signed_in("admin")), invited("bo"))
    tab = bo.open_tab("/")
    take_steps(tab, ["Report a break", "At km=7,35", "Found on=", "Weak, but holding"])
    tab.press("escape")
    take_steps(tab, ["Log a patrol", "From km=9", "To km=2,5"])
    tab.press("escape")
    skip_days(1)
    tab.reload()
    patrol = "Unsent patrol North, km 2.5–9, Mar 1, 2027"
    expect unsent(tab) == ["Unsent report of a break North", patrol]

    tab.click(css(".unsent li:first-child button"))
    expect tab.value("At km") == "7,35" and tab.value("Found on") == ""
    expect tab.is_checked("Weak, but holding")
    tab.type("At km", "7,3")
    tab.press("escape")
    tab.reload()
    expect unsent(tab) == ["Unsent report of a break North, km 7.3", patrol]
    expect saved(bo).is_empty()
  })
}

test "a patrol that was refused is kept, and is saved once it's put right" {
  play(() => {
    (_, bo) = (add_fence(signed_in("admin")), invited("bo"))
    tab = bo.open_tab("/")
    take_steps(tab, ["Log a patrol", "From km=2", "To km=25", "Save patrol"])
    expect tab.texts(css(".field-error")) == ["This fence covers km 0–20."]
    expect tab.attribute("To km", "aria-invalid") == "true"
    tab.reload()
    expect unsent(tab) == ["Unsent patrol North, km 2–25, Mar 1, 2027"]
    take_steps(tab, [css(".unsent button"), "To km=15", "Save patrol"])
    expect tab.is_visible("Patrol logged.")
    expect saved(bo) == ["North km 2–15 2027-03-01 "] and unsent(tab).is_empty()
  })
}

test "canceling a report that arrived unheard doesn't take it back" {
  play(() => {
    (_, bo) = (add_fence(signed_in("admin")), invited("bo"))
    tab = bo.open_tab("/")
    take_steps(tab, ["Report a break", "At km=3"])
    press_with_replies_lost(tab, "Send report")
    tab.reload()
    expect unsent(tab) == ["Unsent report of a break North, km 3, Mar 1, 2027"]
    take_steps(tab, [css(".unsent button"), "Cancel"])
    tab.reload()
    expect unsent(tab).is_empty() and saved(bo) == ["North 3.0 gap 2027-03-01 "]
  })
}

test "a form takes no typing while it waits out an outage, and is then saved once" {
  play(() => {
    (_, bo) = (add_fence(signed_in("admin")), invited("bo"))
    tab = bo.open_tab("/")
    take_steps(tab, ["Log a patrol", "From km=2", "To km=19"])
    press_before_outage(tab, "Save patrol", () => {
      wait(2m)
      expect tab.count(css("form[aria-busy]")) == 1
      tab.type("To km", "9")
      expect tab.value("To km") == "19"
    })

    expect tab.is_visible("Patrol logged.")
    expect saved(bo) == ["North km 2–19 2027-03-01 "] and unsent(tab).is_empty()
  })
}

test "what an earlier build kept on the device is listed and sent" {
  play(() => {
    (north, bo) = (add_fence(signed_in("admin")), invited("bo"))
    tab = bo.open_tab("/")
    report = `{"fence_id":"NORTH","at":"7,3","day":"2027-02-28","severity":"weak","note":"Elk"}`
    patrol = `{"fence_id":"NORTH","from":"9","to":"2,5","day":"2027-02-27","note":""}`
    kept = `{"b":{"report":REPORT},"a":{"patrol":PATROL}}`
    tab.store(
      :unsent,
      "unsent",
      kept.replace("REPORT", report).replace("PATROL", patrol).replace("NORTH", north),
    )
    tab.reload()
    first = css(".unsent li:first-child button")
    take_steps(tab, [first, "Send report", first, "Save patrol"], pause: 1s)
    expect saved(bo) == ["North km 2.5–9 2027-02-27 ", "North 7.3 weak 2027-02-28 Elk"]
    expect unsent(tab).is_empty()
  })
}

// ## Whatever comes between typing and saving

type Trouble = never_sent | offline | lost_requests | lost_replies | still_sending
type Interruption = reload | closed_tab | sign_out | escape
type Kilometer = Int where 1 <= it <= 9
type Days = Int where 0 <= it <= 2

// `is_noted_late` is whether the note is only typed after the try.
data Trip {
  is_patrol: Bool,
  is_south: Bool,
  km: Kilometer,
  days_ago: Days,
  is_noted_late: Bool,
  trouble: Trouble,
  interruption: Interruption,
}

fn Trip.button(self) -> Str {
  if @is_patrol { "Save patrol" } else { "Send report" }
}

// The note comes last.
fn Trip.fields(self, fence_id: Str, note: Str) -> List<(Text, Text)> {
  (mark, on) = ("{@km},5", "{day(-@days_ago)}")
  if @is_patrol {
    [
      ("Fence", fence_id),
      ("From km", mark),
      ("To km", "0"),
      ("Day of the patrol", on),
      ("Note", note),
    ]
  } else {
    [("Fence", fence_id), ("At km", mark), ("Found on", on), ("What's wrong", note)]
  }
}

fn Trip.as_saved(self, note: Str) -> Text {
  place = if @is_patrol { "km 0–{@km}.5" } else { "{@km}.5 gap" }
  "{if @is_south { "South" } else { "North" }} {place} {day(-@days_ago)} {note}"
}

fn Trip.enter(self, tab: BrowserTab, fields: [(Text, Text)]) {
  tab.click(if @is_patrol { "Log a patrol" } else { "Report a break" })
  is_late = @is_noted_late and @trouble is :offline | :lost_requests
  count = if is_late { fields.size - 1 } else { fields.size }
  for (label, text) in fields[..count] { tab.type(label, text) }
  match @trouble {
    :never_sent => {}
    :offline => press_while(tab, :offline, @button())
    :lost_replies => press_with_replies_lost(tab, @button())
    :lost_requests => press_while(tab, :lost_request(100), @button())
    :still_sending => {
      tab.set_network(:lost_reply(100))
      tab.click(@button())
    }
  }

  for (label, text) in fields[count..] { tab.type(label, text) }
}

// Gives the tab that's open afterward, on the overview.
fn Trip.interrupt(self, herder: TestClient, tab: BrowserTab) -> BrowserTab {
  if @interruption is :escape and @trouble is not :still_sending { tab.press("escape") }
  if @interruption is :closed_tab {
    other = herder.open_tab("/healthz")
    tab.close()
    other.set_network(:ok)
    other.visit("/")
    return other
  }

  tab.set_network(:ok)
  tab.reload()
  if @interruption is :sign_out {
    tab.visit("/account")
    tab.click("Sign out")
    sign_in_by_form(tab, "bo")
  }

  tab
}

const screens: List<Text> = ["/", "/breaks", "/log", "/families", "/account", "/people", "/nowhere"]

type Screen = Int where 0 <= it < 7

test "each entry waits as it was typed, and is saved once when its button is pressed" (
  trips: [Trip; 2],
  days_later: Days,
  screen: Screen,
) {
  set_time_limit(5m)
  play(() => {
    (leader, bo) = (signed_in("admin"), invited("bo"))
    (north, south) = (add_fence(leader), add_fence(leader, "South", 10))
    notes = ["Deep snow", " Elk, \"twice\" "]
    typed = List.filled_by(
      2,
      i => trips[i].fields(if trips[i].is_south { south } else { north }, notes[i]),
    )
    var tab = bo.open_tab("/")
    for i, trip in trips {
      trip.enter(tab, typed[i])
      tab = trip.interrupt(bo, tab)
      wait(15s)  // Until the page has asked what became of a save, the next one would wait.
    }

    skip_days(days_later)
    tab.visit(screens[screen])
    wait(1m)
    reader = signed_in("bo")
    expect saved(reader).size == trips.count(it => it.trouble is :lost_replies | :still_sending)
    if tab.count(css(".shell")) == 0 { tab.click(css(".unsent a")) }
    for i, trip in trips {
      expect unsent(tab).size == trips.size - i
      tab.click(css(".unsent li:first-child button"))
      expect typed[i].all(((label, text)) => tab.value(label) == text)
      tab.click(trip.button())
      wait(1s)
    }

    tab.reload()
    expect unsent(tab).is_empty()
    expect saved(reader).sorted() == List.filled_by(2, i => trips[i].as_saved(notes[i])).sorted()
  })
}
