import sim
import tasks
import test_tabs { css }
import server/scenarios { TestClient, kill, start, wait }
import ./helpers { add_fence, day, drawn, invited, mark_repaired, patrol, report_break, signed_in }
import ./main { play }
import ./patrols { PatrolReport }
import ./status

with scenarios

fn open_marks(herder: TestClient, fence_id: Str) -> List<Text> {
  herder.send(Server.status.one(fence_id)).open_breaks.map(it => "{it.facts.damage.at}")
}

test "a break stays open through later patrols and a restart, until anyone repairs it" {
  play(() => {
    (leader, ann, bo) = (signed_in("admin"), invited("ann"), invited("bo"))
    (north, south) = (add_fence(leader), add_fence(leader, "South"))
    found = report_break(ann, north, 7.3, on: -5)
    for herder in [copy ann, copy bo, leader] { patrol(herder, north, 0, 20, on: 0) }
    kill()
    start([])
    expect open_marks(bo, north) == ["7.3"] and open_marks(bo, south).is_empty()

    mark_repaired(bo, found, on: -5)
    expect open_marks(ann, north).is_empty()
    expect ann.send(Server.breaks.repaired())[0].facts.repair?.herder == "bo"
  })
}

test "a herder is reminded of just the open breaks that they passed" {
  play(() => {
    (north, ann) = (add_fence(signed_in("admin")), invited("ann"))
    _ = (report_break(ann, north, 5, on: -1), report_break(ann, north, 5.1, on: -1))
    mark_repaired(ann, report_break(ann, north, 3, on: -1), on: 0)
    logging = Server.patrols.log(north, PatrolReport { from: 0, to: 5, day: day(0) })
    expect ann.send(logging).open_breaks == 1
  })
}

test "a break or a repair that can't have happened is refused, with the reason" {
  play(() => {
    (north, ann) = (add_fence(signed_in("admin")), invited("ann"))
    expect report_break(ann, north, 20.1, on: 0) fails e
      and e.message == "This fence covers km 0–20."
    expect report_break(ann, north, 5, on: 1) fails e and e.message == "That day hasn't come yet."
    found = report_break(ann, north, 20, on: -2)
    expect mark_repaired(ann, found, on: 1) fails e and e.message == "That day hasn't come yet."
    expect mark_repaired(ann, found, on: -3) fails e
      and e.message == "That's before the break was found."
  })
}

test "only its reporter or a leader corrects a break, and a repair has to follow the correction" {
  play(() => {
    (leader, ann, bo) = (signed_in("admin"), invited("ann"), invited("bo"))
    north = add_fence(leader)
    found = report_break(ann, north, 7.3, on: 0)
    moving =
      Server.breaks.correct(found.id, Edit.of(found.damage, Damage { ..found.damage, at: 17.3 }))
    expect bo.send(moving) fails e and e.kind is :forbidden
    _ = each(ann, leader).send(moving)
    expect mark_repaired(bo, found, on: 0) fails e and e.code == "changed_elsewhere"
    expect open_marks(bo, north) == ["17.3"]
  })
}

test "only its repairer or a leader takes back a repair" {
  play(() => {
    (leader, ann, bo) = (signed_in("admin"), invited("ann"), invited("bo"))
    north = add_fence(leader)
    mark_repaired(bo, report_break(ann, north, 7.3, on: 0), on: 0)
    reopening = Server.breaks.reopen(Seen.of(ann.send(Server.breaks.repaired())[0].facts))
    expect ann.send(reopening) fails e and e.kind is :forbidden
    each(bo, leader).send(reopening)
    expect open_marks(ann, north) == ["7.3"]
  })
}

test "of three herders who mark one break at once, one is recorded" (_seed: sim.Seed) {
  play(() => {
    north = add_fence(signed_in("admin"))
    names = ["ann", "bo", "cy"]
    herders = names.map(name => invited(name))
    repairing = Server.breaks.repair(Seen.of(report_break(herders[0], north, 3, on: 0)), day(0))
    simulate(only: [], () => {
      replies = tasks.map_index(herders.size, i => herders[i].post_call(repairing))
      expect replies.count(reply => reply.status() < 300) == 1
      expect replies.count(reply => reply.contains("already been marked repaired")) == 2
      winner = replies.find_where(reply => reply.status() < 300) else panic("one has succeeded")
      expect herders[0].send(Server.breaks.repaired()).map(it => copy it.facts.repair?.herder)
        == [names[winner]]
    })
  })
}

test "a break is saved once, even if the server crashes or its disk fails" {
  play(() => {
    (north, ann) = (add_fence(signed_in("admin")), invited("ann"))
    same_call = ann.with_header("idempotency-key", "k1")
    reporting = Server.breaks.report(north, Damage { at: 3, severity: :gap, day: day(0) })
    _ = simulate(() => same_call.post_call(reporting))
    same_call.send(reporting)
    expect open_marks(ann, north) == ["3.0"]
  })
}

// ## Through the page

test "a herder reports a break, corrects it, patrols past it, repairs it and reopens it"
    with test_tabs {
  play(() => {
    _ = add_fence(signed_in("admin"))
    tab = invited("ann").open_tab("/breaks")
    tab.click("Report a break")
    tab.type("At km", "25")
    tab.type("What's wrong", "Tree on the wire")
    tab.click("Send report")
    expect tab.is_visible("This fence covers km 0–20.")
    tab.type("At km", "2.5")
    tab.click("Send report")
    wait(1s)
    tab.click("Correct North, km 2.5")
    tab.type("At km", "5")
    tab.click("Weak, but holding")
    tab.click("Save")
    expect tab.texts(css(".open-breaks li p")) == ["Weak, but holding · Tree on the wire"]

    tab.visit("/")
    tab.click("Log a patrol")
    tab.type("From km", "0")
    tab.type("To km", "5")
    tab.click("Save patrol")
    expect tab.is_visible("That stretch still has 1 open break. Mark any that you repaired.")
    expect drawn(tab, ".signs .sign") == ["25 weak km 5: Weak, but holding"]

    tab.visit("/breaks")
    tab.click("Repair North, km 5")
    tab.type("What was done", "New post")
    tab.click("Save repair")
    expect tab.is_visible("No breaks are waiting for repair.") and tab.count(css("dialog")) == 0
    expect tab.texts(css(".repaired small"))
      == ["Found Mar 1 by ann · Tree on the wire", "Repaired Mar 1 by ann · New post"]
    wait(1s)
    tab.click("Reopen North, km 5")
    tab.click("Reopen")
    expect tab.texts(css(".open-breaks strong")) == ["North, km 5"]
  })
}

test "the worst breaks are listed first, and only the open ones are counted" with test_tabs {
  play(() => {
    (leader, ann, bo) = (signed_in("admin"), invited("ann"), invited("bo"))
    (north, south) = (add_fence(leader), add_fence(leader, "South"))
    _ = report_break(bo, north, 1, on: -30, severity: :weak)
    _ = report_break(ann, north, 2, on: -1)
    _ = report_break(bo, south, 3, on: -4)
    mark_repaired(bo, report_break(bo, south, 4, on: -9), on: -1)
    mark_repaired(bo, report_break(bo, south, 5, on: -8), on: -6)

    tab = ann.open_tab("/")
    expect tab.texts(css(".stats dd")).last() == "3"
    expect tab.texts(css(".open-breaks strong")) == ["South, km 3", "North, km 2", "North, km 1"]
    expect tab.is_visible("Found 4 days ago by bo")
    expect tab.is_visible("Correct North, km 2") and not tab.is_visible("Correct North, km 1")
    tab.visit("/breaks")
    expect tab.texts(css(".repaired strong")) == ["South, km 4", "South, km 5"]
    expect tab.count(css(".repaired button")) == 0
  })
}

test "a herder whose form is open is told when someone else has repaired the break" with test_tabs {
  play(() => {
    (north, bo) = (add_fence(signed_in("admin")), invited("bo"))
    found = report_break(bo, north, 3, on: 0)
    tab = invited("ann").open_tab("/")
    tab.click("Repair North, km 3")
    mark_repaired(bo, found, on: 0)
    wait(3s)
    expect tab.is_visible("That break has already been marked repaired.")
  })
}

test "a link in a break's note wraps in the repair's form, on a phone" with test_tabs {
  play(() => {
    (north, ann) = (add_fence(signed_in("admin")), invited("ann"))
    note = "https://maps.example.com/?lat=69.012345&lon=23.041234&zoom=15&layers=topographic"
    _ = report_break(ann, north, 3, on: 0, note: note)
    tab = ann.open_tab("/breaks")
    tab.resize(360, 740)
    tab.click("Repair North, km 3")
    expect not tab.overflows_horizontally(css("dialog"))
  })
}
