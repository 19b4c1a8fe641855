import tasks
import server/scenarios { TestClient, kill, start }
import ./account { joined, signed_in }
import ./helpers { add_fence, day, mark_repaired, patrol, report_break }
import ./main { play }
import ./status

with scenarios

fn open_marks(herder: TestClient, fence_id: Str) -> List<Text> {
  herder.send(Server.status.one(fence_id)).open_breaks.map(it => "{it.facts.damage.at}")
}

test "a break stays open through later patrols and a restart, until anyone repairs it" {
  play(() => {
    (leader, ann, bo) = (signed_in("admin"), joined("ann"), joined("bo"))
    (north, south) = (add_fence(leader), add_fence(leader, "South"))
    found = report_break(ann, north, 7.3, on: -5)
    for herder in [copy ann, copy bo, leader] { patrol(herder, north, 0, 20, on: 0) }
    kill()
    start([])
    expect open_marks(bo, north) == ["7.3"] and open_marks(bo, south).is_empty()

    mark_repaired(bo, found, on: -5)
    expect open_marks(ann, north).is_empty()
    expect ann.send(Server.breaks.repaired())[0].facts.repair?.herder == "bo"
  })
}

test "a break or a repair that can't have happened is refused, with the reason" {
  play(() => {
    (north, ann) = (add_fence(signed_in("admin")), joined("ann"))
    expect report_break(ann, north, 20.1, on: 0) fails e
      and e.message == "This fence covers km 0–20."
    expect report_break(ann, north, 5, on: 1) fails e and e.message == "That day hasn't come yet."
    found = report_break(ann, north, 20, on: -2)
    expect mark_repaired(ann, found, on: 1) fails e and e.message == "That day hasn't come yet."
    expect mark_repaired(ann, found, on: -3) fails e
      and e.message == "That's before the break was found."
  })
}

test "only its reporter or a leader corrects a break, and a repair has to follow the correction" {
  play(() => {
    (leader, ann, bo) = (signed_in("admin"), joined("ann"), joined("bo"))
    north = add_fence(leader)
    found = report_break(ann, north, 7.3, on: 0)
    moving =
      Server.breaks.correct(found.id, Edit.of(found.damage, Damage { ..found.damage, at: 17.3 }))
    expect bo.send(moving) fails e and e.kind is :forbidden
    _ = each(ann, leader).send(moving)
    expect mark_repaired(bo, found, on: 0) fails e and e.code == "changed_elsewhere"
    expect open_marks(bo, north) == ["17.3"]
  })
}

test "only its repairer or a leader takes back a repair" {
  play(() => {
    (leader, ann, bo) = (signed_in("admin"), joined("ann"), joined("bo"))
    north = add_fence(leader)
    mark_repaired(bo, report_break(ann, north, 7.3, on: 0), on: 0)
    reopening = Server.breaks.reopen(Seen.of(ann.send(Server.breaks.repaired())[0].facts))
    expect ann.send(reopening) fails e and e.kind is :forbidden
    each(bo, leader).send(reopening)
    expect open_marks(ann, north) == ["7.3"]
  })
}

test "of three herders who mark one break at once, one is recorded" {
  play(() => {
    north = add_fence(signed_in("admin"))
    herders = ["ann", "bo", "cy"].map(name => joined(name))
    repairing = Server.breaks.repair(Seen.of(report_break(herders[0], north, 3, on: 0)), day(0))
    simulate(only: [], () => {
      replies = tasks.map_index(herders.size, i => herders[i].post_call(repairing))
      expect replies.count(reply => reply.status() < 300) == 1
      expect replies.count(reply => reply.contains("already been marked repaired")) == 2
    })
  })
}

test "a break is saved once, even if the server crashes or its disk fails" {
  play(() => {
    (north, ann) = (add_fence(signed_in("admin")), joined("ann"))
    same_call = ann.with_header("idempotency-key", "k1")
    reporting = Server.breaks.report(north, Damage { at: 3, severity: :gap, day: day(0) })
    _ = simulate(() => same_call.post_call(reporting))
    same_call.send(reporting)
    expect open_marks(ann, north) == ["3.0"]
  })
}
