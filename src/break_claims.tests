import calls { Seen }
import sim
import tasks
import test_tabs { css }
import server/scenarios { TestClient, wait }
import ./breaks
import ./helpers {
  add_fence, claim_break, claim_stretch, day, expect_herd, id_of, invited, mark_repaired, patrol,
  promise_moved, ran_out, report_break, signed_in, skip_days,
}
import ./main { play }
import ./people
import ./state { Damage }
import ./status

with scenarios

// Gives each open break's mark, and who has it by when.
fn holders(herder: TestClient, fence_id: Str) -> List<Text> {
  herder.send(Server.status.one(fence_id)).open_breaks.map(it => {
    "{it.facts.damage.at} {it.holder.map(held => "{held.by.value.herder} {held.by.value.promised}") else "free"}"
  })
}

test "a break stays open and its herder's through a patrol and a correction, and open once that runs out" {
  play(() => {
    (north, ann, bo) = (add_fence(signed_in("admin")), invited("ann"), invited("bo"))
    gap = report_break(ann, north, 7.3, on: 0)
    claim_stretch(ann, north, 5, 10, until: 9)
    claim_break(bo, gap, until: 2)
    expect claim_break(ann, gap) fails e and e.message == "bo has already claimed that break."
    patrol(bo, north, 0, 20, on: 0)
    _ = ann.send(Server.breaks.correct(gap.id, Edit.of(gap.damage, Damage {
      ..gap.damage,
      at: 7.4,
    })))

    skip_days(2)
    expect holders(ann, north) == ["7.4 bo 2027-03-03"]
    expect claim_break(ann, gap) fails e and e.message.contains("bo has already")

    skip_days(1)
    expect holders(ann, north) == ["7.4 free"] and ran_out(ann, north) == ["bo km 7.4 2"]
    expect bo.send(Server.break_claims.move(gap.id, promise_moved(2, to: 5))) fails e
      and e.message == has_run_out
    skip_days(6)
    patrol(bo, north, 0, 20, on: 9)
    expect ran_out(ann, north) == ["bo km 7.4 2"]
    if each(true, false) {
      skip_days(1)
    } else {
      mark_repaired(ann, bo.send(Server.status.one(north)).open_breaks[0].facts, on: 9)
      ann.send(Server.breaks.reopen(Seen.of(ann.send(Server.breaks.repaired())[0].facts)))
    }

    expect holders(ann, north) == ["7.4 free"] and not ran_out(ann, north).has("bo km 7.4 2")
  })
}

test "of two who claim a break at once, one gets it, until anyone repairs it" (_seed: sim.Seed) {
  play(() => {
    (inga, ann, bo) = (signed_in("admin"), invited("ann"), invited("bo"))
    north = add_fence(inga)
    gap = report_break(ann, north, 7.4, on: 0)
    claim_break(bo, gap, until: 2)
    skip_days(3)
    (rivals, names) = ([copy ann, inga], ["ann", "Leader"])
    simulate(only: [], () => {
      replies =
        tasks.map_index(2, i => rivals[i].post_call(Server.break_claims.add(gap.id, day(6))))
      winner = replies.find_where(reply => reply.status() < 300) else panic("one has succeeded")
      expect replies[1 - winner].contains("{names[winner]} has already claimed that break.")
      expect holders(bo, north) == ["7.4 {names[winner]} 2027-03-07"]
      expect ran_out(bo, north).is_empty()
    })

    mark_repaired(bo, gap, on: 3)
    expect claim_break(ann, gap) fails e and e.message.contains("already been marked repaired")
    bo.send(Server.breaks.reopen(Seen.of(bo.send(Server.breaks.repaired())[0].facts)))
    expect holders(ann, north) == ["7.4 free"]
  })
}

test "only its herder moves a break's day, and they or a leader release it, as they saw it" {
  play(() => {
    (leader, ann, bo) = (signed_in("admin"), invited("ann"), invited("bo"))
    (north, bo_id) = (add_fence(leader), id_of(leader, "bo"))
    expect_herd(leader, north, on: 29)
    gap = report_break(ann, north, 3, on: 0)
    claim_break(bo, gap, until: 3)
    moving = Server.break_claims.move(gap.id, promise_moved(3, to: 0))
    for other in [copy ann, copy leader] {
      expect other.send(moving) fails e and e.kind is :forbidden
    }

    expect bo.send(Server.break_claims.move(gap.id, promise_moved(3, to: 29))) fails e
      and e.message == "Choose a day from 1 March 2027 to 29 March 2027."
    _ = bo.send(moving)
    expect leader.send(Server.break_claims.release(gap.id, bo_id, day(3))) fails e
      and e.message == has_changed
    releasing = Server.break_claims.release(gap.id, bo_id, day(0))
    expect ann.send(releasing) fails e and e.kind is :forbidden
    expect holders(ann, north) == ["3.0 bo 2027-03-01"]
    each(bo, leader).send(releasing)
    expect holders(ann, north) == ["3.0 free"]
  })
}

test "disabling a herder frees their breaks and nobody else's, and enabling brings none back" {
  play(() => {
    (leader, ann, bo) = (signed_in("admin"), invited("ann"), invited("bo"))
    (north, bo_id) = (add_fence(leader), id_of(leader, "bo"))
    claim_break(bo, report_break(ann, north, 1, on: 0))
    claim_break(ann, report_break(ann, north, 2, on: 0))
    claim_break(bo, report_break(ann, north, 3, on: 0))
    for is_disabled in [true, false] {
      _ = leader.send(Server.people.set_disabled(bo_id, is_disabled))
      expect holders(ann, north) == ["1.0 free", "2.0 ann 2027-03-04", "3.0 free"]
    }
  })
}

// ## Through the page

test "a herder claims a break, moves its day and releases it, and it keeps its place"
    with test_tabs {
  play(() => {
    (leader, ann, bo) = (signed_in("admin"), invited("ann"), invited("bo"))
    north = add_fence(leader)
    _ = (report_break(bo, north, 3, on: -2), report_break(bo, north, 8, on: -1))
    address = each("/", "/breaks", "/fences/{north}")
    (tab, bos) = (ann.open_tab(address), bo.open_tab("/"))
    tab.click("Claim North, km 3")
    tab.click("Claim it")
    expect tab.texts(css(".holder")) == ["You have it Promised by Mar 4"]
    wait(1s)
    tab.click("Move the day for North, km 3")
    tab.type("Promised day", "{day(5)}")
    tab.click("Save")
    expect_herd(leader, north, on: 5)
    wait(3s)
    expect bos.texts(css(".holder .badge")) == ["Promised by Mar 6", "Too late for the herd"]
    expect bos.texts(css(".holder"))[0].starts_with("ann has it")
    expect bos.texts(css(".open-breaks strong")) == ["North, km 3", "North, km 8"]
    expect bos.texts(css(".open-breaks button:not(.icon)"))
      == ["Mark repaired", "Claim", "Mark repaired"]
    expect bos.texts(css(".stats dd")).last() == "2" and bos.count(css(".signs .sign")) == 2
    expect bos.is_visible("Only breaks are claimed. They're under Open breaks.")

    expect_herd(leader, north, on: 60)
    wait(3s)
    expect bos.texts(css(".holder .badge")) == ["Promised by Mar 6"]
    tab.click("Release North, km 3")
    tab.click("Release")
    expect tab.is_visible("Claim North, km 3") and tab.count(css(".holder")) == 0
  })
}

test "a herder whose form is open is told who got the break first" with test_tabs {
  play(() => {
    (north, bo) = (add_fence(signed_in("admin")), invited("bo"))
    gap = report_break(bo, north, 3, on: 0)
    tab = invited("ann").open_tab("/")
    tab.click("Claim North, km 3")
    claim_break(bo, gap)
    tab.click("Claim it")
    expect tab.is_visible("bo has already claimed that break.")
  })
}

test "a break whose claim ran out is offered again, and its notice is listed with the rest"
    with test_tabs {
  play(() => {
    (leader, ann, bo) = (signed_in("admin"), invited("ann"), invited("bo"))
    north = add_fence(leader)
    claim_stretch(bo, north, 0, 5, until: 2)
    claim_break(bo, report_break(ann, north, 3, on: 0), until: 1)
    skip_days(3)
    tab = leader.open_tab(each("/", "/fences/{north}"))
    expect tab.texts(css(".ran-out strong")) == ["North, km 3", "North, km 0–5"]
    expect tab.texts(css(".ran-out small"))[0] == "bo promised the repair by Mar 2"
    expect tab.is_visible("Claim North, km 3")
    tab.click("Release North, km 3")
    tab.click("Release")
    expect ran_out(bo, north) == ["bo km 0–5 2"] and holders(bo, north) == ["3.0 free"]
  })
}
