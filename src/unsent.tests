// A patrol or a report of a break stays on the device until it's saved or canceled.
import test_tabs { BrowserTab, css }
import server/scenarios { TestClient, wait }
import ./account { joined, sign_in_by_form, signed_in }
import ./helpers { add_fence, day, press_with_replies_lost, skip_days }
import ./main { play }
import ./patrols
import ./status

with scenarios, test_tabs

fn press_offline(tab: BrowserTab, button: Str) {
  tab.set_network(:offline)
  tab.click(button)
  wait(1m)
}

fn unsent(tab: BrowserTab) -> List<Text> { tab.texts(css(".unsent li > div")) }

// Gives the patrols, and then the open breaks.
fn saved(herder: TestClient) -> List<Text> {
  var rows = herder.send(Server.patrols.list())
    .map(it => "{it.fence_name} {it.stretch.label()} {it.day} {it.note}")
  for fence in herder.send(Server.status.all()) {
    for damage in fence.open_breaks.map(it => copy it.facts.damage) {
      rows.push("{fence.name} {damage.at} {damage.severity.name} {damage.day} {damage.note}")
    }
  }

  rows
}

test "a report that couldn't be sent is offered again two days later, just as it was" {
  play(() => {
    (leader, bo) = (signed_in("admin"), joined("bo"))
    (_, south) = (add_fence(leader), add_fence(leader, "South", 10))
    tab = bo.open_tab("/")
    tab.click("Report a break")
    tab.type("Fence", south)
    tab.type("At km", "7.3")
    tab.click("Weak, but holding")
    tab.type("Found on", "{day(-1)}")
    press_offline(tab, "Send report")
    skip_days(2)
    tab.set_network(:ok)
    tab.reload()
    wait(1m)
    expect saved(bo).is_empty()
    expect unsent(tab) == ["Unsent report of a break South, km 7.3, Feb 28, 2027"]

    tab.click(css(".unsent button"))
    expect ["Fence", "At km", "Found on", "What's wrong"].map(it => tab.value(it))
      == [south, "7.3", "2027-02-28", ""]
    expect tab.is_checked("Weak, but holding")
    tab.click("Send report")
    expect saved(bo) == ["South 7.3 weak 2027-02-28 "] and unsent(tab).is_empty()
    tab.reload()
    expect unsent(tab).is_empty() and tab.count(css("#notices")) == 0
  })
}

fn fill_in_patrol(tab: BrowserTab) {
  tab.click("Log a patrol")
  tab.type("From km", "2")
  tab.type("To km", "9")
  tab.type("Note", "Deep snow")
}

// Gives Bo, and his overview on the next day.
fn after_a_closed_tab() -> (TestClient, BrowserTab) {
  (north, bo) = (add_fence(signed_in("admin")), joined("bo"))
  first = bo.open_tab("/fences/{north}")
  fill_in_patrol(first)
  press_offline(first, "Save patrol")
  first.set_network(:ok)
  first.close()
  skip_days(1)
  tab = bo.open_tab("/")
  expect unsent(tab) == ["Unsent patrol North, km 2–9, Mar 1, 2027"]
  (bo, tab)
}

test "a patrol outlasts its tab, keeps its day, and goes when it's canceled" {
  play(() => {
    (bo, tab) = after_a_closed_tab()
    tab.click(css(".unsent button"))
    expect ["From km", "To km", "Day of the patrol", "Note"].map(it => tab.value(it))
      == ["2", "9", "2027-03-01", "Deep snow"]
    tab.click("Cancel")
    tab.reload()
    expect unsent(tab).is_empty() and saved(bo).is_empty()
  })
}

test "whoever signs in next is shown nothing of it, and it waits for its own herder" {
  play(() => {
    (_, (_, tab)) = (joined("ann"), after_a_closed_tab())
    for (name, count) in [("ann", 0), ("bo", 1)] {
      tab.visit("/account")
      tab.click("Sign out")
      expect tab.count(css(".unsent")) == 0
      sign_in_by_form(tab, name, "a-password")
      expect unsent(tab).size == count and tab.count(css("#notices")) == 0
      tab.click("Log a patrol")
      expect tab.value("Note") == "" and tab.value("From km") == ""
    }
  })
}

test "a patrol that arrived unheard is in the log once, after a reload" {
  play(() => {
    (_, bo) = (add_fence(signed_in("admin")), joined("bo"))
    tab = bo.open_tab("/")
    fill_in_patrol(tab)
    press_with_replies_lost(tab, "Save patrol")
    tab.reload()
    tab.click(css(".unsent button"))
    tab.click("Save patrol")
    expect saved(bo) == ["North km 2–9 2027-03-01 Deep snow"]
    expect tab.count(css("dialog")) == 0 and unsent(tab).is_empty()
  })
}
