import calls { Seen }
import sim
import tasks
import server/scenarios { TestClient }
import ./account { joined, signed_in }
import ./breaks
import ./helpers {
  add_fence, claim_break, claim_stretch, day, expect_herd, mark_repaired, patrol, promise_moved,
  report_break, skip_days,
}
import ./main { play }
import ./people { invited }
import ./state { Damage }
import ./status

with scenarios

// Gives each open break's mark, and who has it by when.
fn holders(herder: TestClient, fence_id: Str) -> List<Text> {
  herder.send(Server.status.one(fence_id)).open_breaks.map(it => {
    "{it.facts.damage.at} {it.holder.map(held => "{held.herder} {held.promised}") else "free"}"
  })
}

test "a break stays open and its herder's through a patrol and a correction, and open once that runs out" {
  play(() => {
    (north, ann, bo) = (add_fence(signed_in("admin")), joined("ann"), joined("bo"))
    gap = report_break(ann, north, 7.3, on: 0)
    claim_stretch(ann, north, 5, 10, until: 9)
    claim_break(bo, gap, until: 2)
    expect claim_break(ann, gap) fails e and e.message == "bo has already claimed that break."
    patrol(bo, north, 0, 20, on: 0)
    _ = ann.send(Server.breaks.correct(gap.id, Edit.of(gap.damage, Damage {
      ..gap.damage,
      at: 7.4,
    })))

    skip_days(2)
    expect holders(ann, north) == ["7.4 bo 2027-03-03"]
    expect claim_break(ann, gap) fails e and e.message.contains("bo has already")

    skip_days(1)
    expect holders(ann, north) == ["7.4 free"]
    expect bo.send(Server.break_claims.move(gap.id, promise_moved(2, to: 5))) fails e
      and e.message == has_run_out
  })
}

test "of two who claim a break at once, one gets it, until anyone repairs it" (_seed: sim.Seed) {
  play(() => {
    (inga, ann, bo) = (signed_in("admin"), joined("ann"), joined("bo"))
    north = add_fence(inga)
    gap = report_break(ann, north, 7.4, on: 0)
    claim_break(bo, gap, until: 2)
    skip_days(3)
    (rivals, names) = ([copy ann, inga], ["ann", "Leader"])
    simulate(only: [], () => {
      replies =
        tasks.map_index(2, i => rivals[i].post_call(Server.break_claims.add(gap.id, day(6))))
      winner = replies.find_where(reply => reply.status() < 300) else panic("one has succeeded")
      expect replies[1 - winner].contains("{names[winner]} has already claimed that break.")
      expect holders(bo, north) == ["7.4 {names[winner]} 2027-03-07"]
    })

    mark_repaired(bo, gap, on: 3)
    expect claim_break(ann, gap) fails e and e.message.contains("already been marked repaired")
    bo.send(Server.breaks.reopen(Seen.of(bo.send(Server.breaks.repaired())[0].facts)))
    expect holders(ann, north) == ["7.4 free"]
  })
}

test "only its herder moves a break's day, and they or a leader release it, as they saw it" {
  play(() => {
    (leader, ann, (bo, bo_id)) = (signed_in("admin"), joined("ann"), invited("bo"))
    north = add_fence(leader)
    expect_herd(leader, north, on: 29)
    gap = report_break(ann, north, 3, on: 0)
    claim_break(bo, gap, until: 3)
    moving = Server.break_claims.move(gap.id, promise_moved(3, to: 0))
    for other in [copy ann, copy leader] {
      expect other.send(moving) fails e and e.kind is :forbidden
    }

    expect bo.send(Server.break_claims.move(gap.id, promise_moved(3, to: 29))) fails e
      and e.message == "Choose a day from 1 March 2027 to 29 March 2027."
    _ = bo.send(moving)
    expect leader.send(Server.break_claims.release(gap.id, bo_id, day(3))) fails e
      and e.message == has_changed
    releasing = Server.break_claims.release(gap.id, bo_id, day(0))
    expect ann.send(releasing) fails e and e.kind is :forbidden
    expect holders(ann, north) == ["3.0 bo 2027-03-01"]
    each(bo, leader).send(releasing)
    expect holders(ann, north) == ["3.0 free"]
  })
}

test "disabling a herder frees their breaks and nobody else's, and enabling brings none back" {
  play(() => {
    (leader, ann, (bo, bo_id)) = (signed_in("admin"), joined("ann"), invited("bo"))
    north = add_fence(leader)
    claim_break(bo, report_break(ann, north, 1, on: 0))
    claim_break(ann, report_break(ann, north, 2, on: 0))
    claim_break(bo, report_break(ann, north, 3, on: 0))
    for is_disabled in [true, false] {
      _ = leader.send(Server.people.set_disabled(bo_id, is_disabled))
      expect holders(ann, north) == ["1.0 free", "2.0 ann 2027-03-04", "3.0 free"]
    }
  })
}
