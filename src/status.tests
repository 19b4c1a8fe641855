import server/scenarios { TestClient, wait }
import ./account { joined, signed_in }
import ./helpers { add_fence, expect_herd, patrol }
import ./main { play }
import ./patrols

with scenarios

fn pieces(herder: TestClient, fence_id: Str) -> List<Text> {
  herder.send(Server.status.one(fence_id)).pieces.map(piece => {
    "{piece.stretch.label()} {piece.freshness.name} {piece.seen_by.join("+")}"
  })
}

test "each piece has its latest patrol's herders, and another fence's patrols don't count" {
  play(() => {
    (leader, ann, bo) = (signed_in("admin"), joined("ann"), joined("bo"))
    (north, south) = (add_fence(leader), add_fence(leader, "South"))
    patrol(bo, north, 4, 8, on: 0)
    patrol(ann, north, 6, 10, on: 0)
    patrol(ann, north, 0, 15, on: -20)
    patrol(bo, south, 0, 20, on: 0)
    expect pieces(ann, north)
      == ["km 0–4 old ann", "km 4–10 ready ann+bo", "km 10–15 old ann", "km 15–20 unseen "]
    expect ann.send(Server.status.one(north)).ready == 6
  })
}

test "removing a patrol brings back the one before it" {
  play(() => {
    (north, ann) = (add_fence(signed_in("admin")), joined("ann"))
    patrol(ann, north, 0, 20, on: -30)
    patrol(ann, north, 0, 20, on: 0)
    ann.send(Server.patrols.remove(ann.send(Server.patrols.list())[0].id))
    expect pieces(ann, north) == ["km 0–20 old ann"]
  })
}

test "a fence that was ready for the herd doesn't stay ready after it has come" {
  play(() => {
    leader = signed_in("admin")
    north = add_fence(leader)
    expect_herd(leader, north, on: 1, max_age: 2)
    patrol(leader, north, 0, 20, on: -1)
    wait(24h)
    expect pieces(leader, north) == ["km 0–20 ready Leader"]
    wait(24h)
    expect pieces(leader, north) == ["km 0–20 old Leader"]
  })
}

test "the fences come in the order that the herd reaches them" {
  play(() => {
    leader = signed_in("admin")
    _ = add_fence(leader, "B")
    for (name, on) in [("A", -1), ("C", 9), ("D", 0)] {
      expect_herd(leader, add_fence(leader, name), on)
    }

    expect leader.send(Server.status.all()).map(it => copy it.name) == ["D", "C", "A", "B"]
  })
}
