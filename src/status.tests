import test_tabs { css }
import server/scenarios { TestClient, wait }
import ../share/stretch { Km }
import ./helpers {
  add_fence, claim_break, claim_stretch, day, drawn, expect_herd, id_of, invited, patrol, placed,
  report_break, signed_in, skip_days,
}
import ./main { play }
import ./patrols

with scenarios

fn pieces(herder: TestClient, fence_id: Str) -> List<Text> {
  herder.send(Server.status.one(fence_id)).pieces.map(piece => {
    "{piece.stretch.label()} {piece.freshness.name} {piece.seen_by.join("+")}"
  })
}

test "each piece has its latest patrol's herders, and another fence's patrols don't count" {
  play(() => {
    (leader, ann, bo) = (signed_in("admin"), invited("ann"), invited("bo"))
    (north, south) = (add_fence(leader), add_fence(leader, "South"))
    patrol(bo, north, 4, 8, on: 0)
    patrol(ann, north, 6, 10, on: 0)
    patrol(ann, north, 0, 15, on: -20)
    patrol(bo, south, 0, 20, on: 0)
    expect pieces(ann, north)
      == ["km 0–4 old ann", "km 4–10 ready ann+bo", "km 10–15 old ann", "km 15–20 unseen "]
    expect ann.send(Server.status.one(north)).ready == 6
  })
}

test "a herder who was elsewhere on the same day isn't named" {
  play(() => {
    (north, ann, bo) = (add_fence(signed_in("admin")), invited("ann"), invited("bo"))
    patrol(ann, north, 0, 4, on: 0)
    patrol(bo, north, 6, 20, on: 0)
    expect pieces(ann, north) == ["km 0–4 ready ann", "km 4–6 unseen ", "km 6–20 ready bo"]
  })
}

test "a fence's screen gets just its own eight latest trips" {
  play(() => {
    leader = signed_in("admin")
    (north, south) = (add_fence(leader), add_fence(leader, "South"))
    for age in 1..=9 { patrol(leader, north, 0, 4, on: -age) }
    patrol(leader, south, 0, 4, on: 0)
    trips = leader.send(Server.patrols.latest_on(north))
    expect trips.map(it => it.day) == List.filled_by(8, i => day(-1 - i))
  })
}

test "removing a patrol brings back the one before it" {
  play(() => {
    (north, ann) = (add_fence(signed_in("admin")), invited("ann"))
    patrol(ann, north, 0, 20, on: -30)
    patrol(ann, north, 0, 20, on: 0)
    _ = ann.send(Server.patrols.remove(ann.send(Server.patrols.list())[0].id))
    expect pieces(ann, north) == ["km 0–20 old ann"]
  })
}

test "a fence that was ready for the herd doesn't stay ready after it has come" {
  play(() => {
    leader = signed_in("admin")
    north = add_fence(leader)
    expect_herd(leader, north, on: 1, max_age: 2)
    patrol(leader, north, 0, 20, on: -1)
    wait(24h)
    expect pieces(leader, north) == ["km 0–20 ready Leader"]
    wait(24h)
    expect pieces(leader, north) == ["km 0–20 old Leader"]
  })
}

test "the fences come in the order that the herd reaches them" {
  play(() => {
    leader = signed_in("admin")
    _ = add_fence(leader, "B")
    for (name, on) in [("A", -1), ("C", 9), ("D", 0)] {
      expect_herd(leader, add_fence(leader, name), on)
    }

    expect leader.send(Server.status.all()).map(it => copy it.name) == ["D", "C", "A", "B"]
  })
}

test "a reply says who has a claim, a notice or a break in the fields that open pages read" {
  play(() => {
    (leader, bo) = (signed_in("admin"), invited("bo"))
    (north, bo_id) = (add_fence(leader), id_of(leader, "bo"))
    claim_stretch(bo, north, 0, 5, until: 3)
    claim_stretch(bo, north, 5, 10, until: 0)
    claim_break(bo, report_break(bo, north, 3, on: 0), until: 2)
    skip_days(1)
    reply = leader.post_call(Server.status.one(north))
    for (row, until) in [("claims.0", 3), ("ran_out.0", 0), ("open_breaks.0.holder", 2)] {
      expect ["herder_id", "herder", "promised"].map(field => reply.text_at("{row}.{field}"))
        == [bo_id, "bo", "{day(until)}"]
      expect not reply.bool_at("{row}.is_mine") and reply.bool_at("{row}.may_release")
    }
  })
}

// ## Through the page

test "the drawing shows each piece in its place and its color" with test_tabs {
  play(() => {
    (leader, ann, bo) = (signed_in("admin"), invited("ann"), invited("bo"))
    details = FenceDetails { name: "North", first_mark: 10, last_mark: 30 }
    north = leader.send(Server.fences.add(details))
    expect_herd(leader, north, on: 10)
    patrol(ann, north, 14, 19, on: -1, note: "Deep snow")
    patrol(bo, north, 12, 22, on: -5)
    patrol(bo, north, 25, 20, on: -15)
    patrol(ann, north, 11, 28, on: -100)

    tab = ann.open_tab("/")
    expect tab.texts(css(".progress")) == ["5 km of 20 km seen in time"]
    tab.click("North")
    expect tab.texts(css(".fence-card hgroup > *"))
      == ["Herd expected in 10 days, Mar 11", "Patrols count from Feb 25 (14-day limit)"]
    expect drawn(tab, ".piece") == [
      "0+5 seen-unseen km 10–11: Never seen",
      "5+5 seen-very_old km 11–12: Seen 100 days ago by ann",
      "10+10 seen-too_early km 12–14: Seen 5 days ago by bo",
      "20+25 seen-ready km 14–19: Seen yesterday by ann",
      "45+15 seen-too_early km 19–22: Seen 5 days ago by bo",
      "60+15 seen-old km 22–25: Seen 15 days ago by bo",
      "75+15 seen-very_old km 25–28: Seen 100 days ago by ann",
      "90+10 seen-unseen km 28–30: Never seen",
    ]
    expect tab.texts(css(".posts span")) == ["10", "15", "20", "25", "30"]
    expect placed(tab, ".trips li:nth-child(3) .bar") == "50+25"
    expect tab.texts(css(".trips p")) == [
      "ann km 14–19, yesterday · Deep snow",
      "bo km 12–22, 5 days ago",
      "bo km 20–25, 15 days ago",
      "ann km 11–28, 100 days ago",
    ]
  })
}

test "a hundred meters that nobody has seen show up on a phone" with test_tabs {
  play(() => {
    leader = signed_in("admin")
    north = add_fence(leader, "North", 48)
    patrol(leader, north, 0, 23, on: 0)
    patrol(leader, north, 23.1, 48, on: 0)
    tab = leader.open_tab("/")
    tab.resize(360, 740)

    // The first pixel of every piece is a seam, so this looks just past that.
    wire = tab.bounding_box(css(".wire"))
    tab.point_at(css(".wire"), wire.width * 23.0 / 48.0 + 2.0, 4.0)
    expect tab.attribute(css(".piece:hover"), "aria-label") == "km 23–23.1: Never seen"
  })
}

// Patrols a fence today, apart from a hole at each end and one in the middle, which it returns.
fn patrol_around_holes(herder: TestClient, fence_id: Str, steps: Int, hole: Int) -> List<Int> {
  starts: List<Int> = [0, steps / 2, steps - hole]
  for i in 0..2 {
    patrol(herder, fence_id, Km.units(starts[i] + hole), Km.units(starts[i + 1]), on: 0)
  }

  starts
}

test "whatever needs a look has a few pixels of its own color, however short it is" with test_tabs {
  set_time_limit(2m)
  play(() => {
    leader = signed_in("admin")
    (color, seen_on) =
      each(("too_early", some(-10)), ("old", some(-30)), ("very_old", some(-200)), ("unseen", none))
    tab = leader.open_tab("/")
    tab.resize(360, 740)
    for (steps, hole) in [(64, 1), (480, 1), (480, 5), (9999, 1), (9999, 100)] {
      fence_id = add_fence(leader, "{hole} of {steps}", Km.units(steps))
      expect_herd(leader, fence_id, on: 10)
      if seen_on is some(on) { patrol(leader, fence_id, 0, Km.units(steps), on) }
      starts = patrol_around_holes(leader, fence_id, steps, hole)

      tab.visit("/fences/{fence_id}")
      width = tab.bounding_box(css(".wire")).width
      for start in starts {
        middle = width * (F64(start) + F64(hole) / 2.0) / F64(steps)
        for x in [middle - 2.0, middle + 2.0].filter(it => 0.0 < it < width) {
          tab.point_at(css(".wire"), x, 4.0)
          expect tab.attribute(css(".piece:hover"), "class") == "piece seen-{color}"
        }
      }
    }
  })
}
