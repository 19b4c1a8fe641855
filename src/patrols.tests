import test_tabs { css, open_blank_tab }
import server/scenarios { TestClient, anonymous, kill, start, wait }
import ./helpers {
  add_fence, invited, leave_in_pocket, patrol, press_while, sign_in_by_form, signed_in, take_steps,
}
import ./main { play }

with scenarios

fn logged(herder: TestClient) -> List<Text> {
  herder.send(Server.patrols.list()).map(it => "{it.day} {it.stretch.label()} {it.herder}")
}

test "the log is in order of the trips' days, and a trip may go either way" {
  play(() => {
    (north, ann, bo) = (add_fence(signed_in("admin")), invited("ann"), invited("bo"))
    patrol(ann, north, 12.5, 3, on: 0)
    patrol(bo, north, 0, 20, on: -3)
    expect logged(bo) == ["2027-03-01 km 3–12.5 ann", "2027-02-26 km 0–20 bo"]
    expect anonymous().send(Server.patrols.list()) fails e and e.kind is :signed_out
  })
}

test "a patrol that can't have happened is refused, with the reason" {
  play(() => {
    (north, ann) = (add_fence(signed_in("admin")), invited("ann"))
    expect patrol(ann, north, 0, 5, on: 1) fails e and e.message == "That day hasn't come yet."
    expect patrol(ann, north, 0, 5, on: -20_000) fails e and e.message.contains("Check the year")
    expect patrol(ann, north, 5, 20.1, on: 0) fails e and e.message == "This fence covers km 0–20."
    expect patrol(ann, north, 21, 5, on: 0) fails e and e.message == "This fence covers km 0–20."
    expect patrol(ann, north, 5, 5, on: 0) fails e and e.message == "Enter two different marks."
    expect patrol(ann, "nowhere", 0, 5, on: 0) fails e and e.kind is :not_found
    expect logged(ann).is_empty()
  })
}

test "only its herder or a leader removes a patrol" {
  play(() => {
    (leader, ann, bo) = (signed_in("admin"), invited("ann"), invited("bo"))
    north = add_fence(leader)
    for remover in [copy ann, leader] {
      patrol(ann, north, 0, 5, on: 0)
      listed = copy bo.send(Server.patrols.list())[0]
      expect not listed.may_remove and remover.send(Server.patrols.list())[0].may_remove
      expect bo.send(Server.patrols.remove(listed.id)) fails e and e.kind is :forbidden
      expect remover.send(Server.patrols.remove(listed.id)).is_empty()
      expect logged(ann).is_empty()
    }
  })
}

test "a patrol is logged once, even if it's sent again after the server is killed" {
  play(() => {
    (north, ann) = (add_fence(signed_in("admin")), invited("ann"))
    same_call = ann.with_header("idempotency-key", "k1")
    patrol(same_call, north, 0, 5, on: 0)
    kill()
    start([])
    patrol(same_call, north, 0, 5, on: 0)
    expect logged(ann) == ["2027-03-01 km 0–5 ann"]
  })
}

// ## Through the page

test "a herder picks the fence, is told of a wrong day, and keeps what they typed" with test_tabs {
  play(() => {
    (leader, ann) = (signed_in("admin"), invited("ann"))
    (_, south) = (add_fence(leader), add_fence(leader, "South"))
    tab = ann.open_tab("/")
    take_steps(tab, ["Log a patrol", "From km=12.5", "To km=4"])
    expect tab.value("Day of the patrol") == "2027-03-01"
    tab.click("Save patrol")
    expect logged(ann).is_empty()

    tab.type("Fence", south)
    expect tab.texts(css("output")) == ["8.5 km"]
    tab.type("Day of the patrol", "2027-03-02")
    tab.click("Save patrol")
    expect tab.is_visible("That day hasn't come yet.") and tab.value("From km") == "12.5"
    tab.type("Day of the patrol", "2027-02-27")
    tab.click("Save patrol")
    expect tab.is_visible("Patrol logged.")
    expect tab.texts(css(".progress"))
      == ["0 km of 20 km seen in time", "8.5 km of 20 km seen in time"]
  })
}

test "a herder is told when their patrol doesn't count" with test_tabs {
  play(() => {
    tab = invited("ann").open_tab("/fences/{add_fence(signed_in("admin"))}")
    take_steps(tab, ["Log a patrol", "From km=0", "To km=4"])
    tab.type("Day of the patrol", "2027-02-14")
    tab.click("Save patrol")
    expect tab.is_visible("Patrol logged. It's from too early a day to count for the herd.")
  })
}

test "a patrol is logged once, whatever the network does" with test_tabs {
  play(() => {
    (north, ann) = (add_fence(signed_in("admin")), invited("ann"))
    tab = ann.open_tab("/fences/{north}")
    take_steps(tab, ["Log a patrol", "From km=0", "To km=4"])
    tab.set_network(each(:lost_request(1), :lost_reply(1), :repeat(5s)))
    tab.click("Save patrol")
    wait(45s)
    expect logged(ann) == ["2027-03-01 km 0–4 ann"] and not tab.is_visible("Save patrol")
  })
}

test "the log lists every patrol, and offers a herder to remove just their own" with test_tabs {
  play(() => {
    (north, ann, bo) = (add_fence(signed_in("admin")), invited("ann"), invited("bo"))
    patrol(ann, north, 3, 12.5, on: -4)
    patrol(bo, north, 0, 20, on: -1, note: "Wolf tracks")
    tab = ann.open_tab("/log")
    expect tab.texts(css("tbody td")).filter(it => it != "") == [
      "Feb 28, 2027", "North", "0", "20", "bo", "Wolf tracks",
      "Feb 25, 2027", "North", "3", "12.5", "ann",
    ]
    expect tab.count(css("tbody button")) == 1
    tab.click("Remove ann's patrol of North, km 3–12.5")
    tab.click("Remove")
    expect logged(ann) == ["2027-02-28 km 0–20 bo"]
  })
}

test "a Norwegian phone's decimal comma is understood" with test_tabs {
  play(() => {
    (_, ann, tab) = (add_fence(signed_in("admin")), invited("ann"), open_blank_tab())
    tab.set_language("nb")
    tab.visit("/")
    sign_in_by_form(tab, "ann")
    take_steps(tab, ["Log a patrol", "From km=2,5", "To km=4.5"])
    tab.click("Save patrol")
    expect logged(ann) == ["2027-03-01 km 2.5–4.5 ann"]
  })
}

test "a patrol that's filled in out of coverage keeps its day when it's saved later"
    with test_tabs {
  play(() => {
    (north, ann) = (add_fence(signed_in("admin")), invited("ann"))
    tab = ann.open_tab("/fences/{north}")
    take_steps(tab, ["Log a patrol", "From km=0", "To km=4"])
    press_while(tab, :offline, "Save patrol")
    leave_in_pocket(tab, 24h)
    tab.click("Save patrol")
    expect logged(ann) == ["2027-03-01 km 0–4 ann"]
  })
}
