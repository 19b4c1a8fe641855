import test_tabs { css }
import server/scenarios { wait }
import ../share/stretch { Km }
import ./helpers {
  add_fence, claim_stretch, day, expect_herd, invited, patrol, placed, report_break, signed_in,
}
import ./main { play }
import ./plan { MaxAge }
import ./state { Landmark }
import ./status

with scenarios

const north_details = FenceDetails { name: "North", last_mark: 20 }

test "a herder can't add, change or remove a fence, or say when the herd comes" {
  play(() => {
    (north, ann) = (add_fence(signed_in("admin")), invited("ann"))
    renaming = Edit.of(north_details, FenceDetails { ..north_details, name: "Mine" })
    expect add_fence(ann, "South") fails e and e.kind is :forbidden
    expect ann.send(Server.fences.update(north, renaming)) fails e and e.kind is :forbidden
    expect ann.send(Server.fences.remove(north, Seen.of(north_details))) fails e
      and e.kind is :forbidden
    expect expect_herd(ann, north, on: 5) fails e and e.kind is :forbidden
  })
}

test "a fence can't be shortened or removed from under a patrol" {
  play(() => {
    leader = signed_in("admin")
    north = add_fence(leader)
    patrol(leader, north, 5, 15, on: 0)
    for (first_mark, last_mark) in [(Km.units(51), Km.units(200)), (0, 14.9)] {
      shortening = Edit.of(north_details, FenceDetails { name: "North", first_mark, last_mark })
      expect leader.send(Server.fences.update(north, shortening)) fails e
        and e.message.contains("can't be that short")
    }

    expect leader.send(Server.fences.remove(north, Seen.of(north_details))) fails e
      and e.message.contains("has to stay")
    just_enough = FenceDetails { name: "North", first_mark: 5, last_mark: 15 }
    _ = leader.send(Server.fences.update(north, Edit.of(north_details, just_enough)))
    expect leader.send(Server.status.one(north)).extent.label() == "km 5–15"
  })
}

test "nor from under a claim or a break, even the leader's own" {
  play(() => {
    leader = signed_in("admin")
    north = add_fence(leader)
    if each(true, false) {
      claim_stretch(leader, north, 5, 15)
    } else {
      _ = report_break(leader, north, 15, on: 0)
    }

    shortening = Edit.of(north_details, FenceDetails { ..north_details, last_mark: 14.9 })
    expect leader.send(Server.fences.update(north, shortening)) fails e
      and e.message.contains("can't be that short")
    expect leader.send(Server.fences.remove(north, Seen.of(north_details))) fails e
      and e.message.contains("has to stay")
  })
}

test "a fence needs a length and a name of its own, and the herd's date a likely year" {
  play(() => {
    leader = signed_in("admin")
    north = add_fence(leader)
    expect add_fence(leader, "NORTH") fails e and e.message == "Another fence has that name."
    expect add_fence(leader, "South", 0) fails e and e.message.contains("has to be higher")
    expect expect_herd(leader, north, on: each(-20_000, 40_000)) fails e
      and e.message == "Check the year."
  })
}

test "a fence can't be renamed to another's name" {
  play(() => {
    leader = signed_in("admin")
    (north, _) = (add_fence(leader), add_fence(leader, "Čoalbmi"))
    renaming = Edit.of(north_details, FenceDetails { ..north_details, name: "čoalbmi" })
    expect leader.send(Server.fences.update(north, renaming)) fails e
      and e.message == "Another fence has that name."
  })
}

test "the herd may be expected from the first day of 2000 to the last of 2099" {
  play(() => {
    leader = signed_in("admin")
    north = add_fence(leader)
    (first, last) = (-9921, 26_603)
    expect "{day(first)} {day(last)}" == "2000-01-01 2099-12-31"
    expect_herd(leader, north, on: first)
    expect_herd(leader, north, on: last, max_age: 365)
    expect "{leader.send(Server.status.one(north)).counts_from}" == "2098-12-31"
    expect expect_herd(leader, north, on: each(first - 1, last + 1)) fails e
      and e.message == "Check the year."
  })
}

test "a mark, a limit and a list of landmarks end where NOTES.md says" {
  expect Mark.of(999.9) is not none and Mark.of(1000) is none and Mark.of(-0.1) is none
  expect [0, 1, 365, 366].map(days => MaxAge.of(days) is not none) == [false, true, true, false]
  gate = Landmark { id: 1, name: "Gate", at: 3 }
  expect Landmarks.of(List.filled(30, gate)) is not none
    and Landmarks.of(List.filled(31, gate)) is none
}

test "two landmarks can't share an id, by which the form tells its rows apart" {
  play(() => {
    gate = Landmark { id: 1, name: "Gate", at: 3 }
    adding = Server.fences.add(FenceDetails { ..north_details, landmarks: [copy gate, gate] })
    expect signed_in("admin").send(adding) fails e and e.message.contains("listed twice")
  })
}

test "a date from a screen that's out of date doesn't replace another leader's" {
  play(() => {
    leader = signed_in("admin")
    north = add_fence(leader)
    expect_herd(leader, north, on: 5)
    late = Server.fences.set_plan(north, Edit.of(Plan {}, Plan { herd_day: day(9) }))
    expect leader.send(late) fails e and e.code == "changed_elsewhere"
  })
}

// ## Through the page

test "a leader sets up a fence, and a herder sees it but isn't offered the forms" with test_tabs {
  play(() => {
    tab = signed_in("admin").open_tab("/")
    tab.click("Add a fence")
    tab.type("Name", "North")
    tab.type("Last mark (km)", "20")
    tab.click("Add a landmark")
    tab.type("Landmark 1", "River gate")
    tab.type("Mark of landmark 1", "21")
    tab.click("Add fence")
    expect tab.is_visible("This fence covers km 0–20.")
    tab.type("Mark of landmark 1", "7.5")
    tab.click("Add fence")

    tab.click("Herd date")
    tab.type("Expected on", "2027-03-20")
    tab.type("Oldest inspection allowed (days)", "10")
    tab.click("Save")
    tab.click("Edit fence")
    tab.type("Name", "Far north")
    tab.click("Save")

    herder = invited("ann").open_tab("/")
    expect not herder.is_visible("Add a fence")
    herder.click("Far north")
    expect herder.texts(css(".fence-card hgroup > *"))
      == ["Herd expected in 19 days, Mar 20", "Patrols won't count until Mar 10 (10-day limit)"]
    expect herder.texts(css(".landmark b")) == ["River gate"] and placed(herder, ".pole") == "37.5"
    expect not herder.is_visible("Herd date") and not herder.is_visible("Edit fence")
  })
}

test "a leader removes a fence that was added by mistake" with test_tabs {
  play(() => {
    leader = signed_in("admin")
    tab = leader.open_tab("/fences/{add_fence(leader)}")
    tab.click("Edit fence")
    tab.click("Remove this fence")
    tab.click("Remove")
    wait(1s)
    expect tab.address() == "/" and tab.has_text(css(".empty"), "There are no fences yet.")
  })
}
