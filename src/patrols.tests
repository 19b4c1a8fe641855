import server/scenarios { TestClient, anonymous, kill, start }
import ./account { joined, signed_in }
import ./helpers { add_fence, day, patrol }
import ./main { play }

with scenarios

fn logged(herder: TestClient) -> List<Text> {
  herder.send(Server.patrols.list()).map(it => "{it.day} {it.stretch.label()} {it.herder}")
}

test "the log is in order of the trips' days, and a trip may go either way" {
  play(() => {
    (north, ann, bo) = (add_fence(signed_in("admin")), joined("ann"), joined("bo"))
    patrol(ann, north, 12.5, 3, on: 0)
    patrol(bo, north, 0, 20, on: -3)
    expect logged(bo) == ["2027-03-01 km 3–12.5 ann", "2027-02-26 km 0–20 bo"]
    expect anonymous().send(Server.patrols.list()) fails e and e.kind is :signed_out
  })
}

test "a patrol that can't have happened is refused, with the reason" {
  play(() => {
    (north, ann) = (add_fence(signed_in("admin")), joined("ann"))
    expect patrol(ann, north, 0, 5, on: 1) fails e and e.message == "That day hasn't come yet."
    expect patrol(ann, north, 0, 5, on: -20_000) fails e and e.message.contains("Check the year")
    expect patrol(ann, north, 5, 20.1, on: 0) fails e and e.message == "This fence covers km 0–20."
    expect patrol(ann, north, 21, 5, on: 0) fails e and e.message == "This fence covers km 0–20."
    expect patrol(ann, north, 5, 5, on: 0) fails e and e.message == "Enter two different marks."
    expect patrol(ann, "nowhere", 0, 5, on: 0) fails e and e.kind is :not_found
    expect logged(ann).is_empty()
  })
}

test "only its herder or a leader removes a patrol" {
  play(() => {
    (leader, ann, bo) = (signed_in("admin"), joined("ann"), joined("bo"))
    north = add_fence(leader)
    for remover in [copy ann, leader] {
      patrol(ann, north, 0, 5, on: 0)
      listed = copy bo.send(Server.patrols.list())[0]
      expect not listed.may_remove and remover.send(Server.patrols.list())[0].may_remove
      expect bo.send(Server.patrols.remove(listed.id)) fails e and e.kind is :forbidden
      remover.send(Server.patrols.remove(listed.id))
      expect logged(ann).is_empty()
    }
  })
}

test "a patrol is logged once, even if it's sent again after the server is killed" {
  play(() => {
    (north, ann) = (add_fence(signed_in("admin")), joined("ann"))
    same_call = ann.with_header("idempotency-key", "k1")
    patrol(same_call, north, 0, 5, on: 0)
    kill()
    start([])
    patrol(same_call, north, 0, 5, on: 0)
    expect logged(ann) == ["2027-03-01 km 0–5 ann"]
  })
}
