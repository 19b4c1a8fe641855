import sim
import tasks
import test_tabs { BrowserTab, css }
import server/scenarios { TestClient, becomes_true, wait }
import ../share/stretch { Km }
import ./helpers {
  add_fence, claim_stretch, day, drawn, expect_herd, id_of, invited, left_to_claim, patrol,
  signed_in,
}
import ./main { play }
import ./patrols
import ./people
import ./status

with scenarios

fn claimed(herder: TestClient, fence_id: Str) -> List<Text> {
  herder.send(Server.status.one(fence_id)).claims
    .map(it => "{it.by.value.herder} {it.stretch.label()}")
}

test "a claim takes its stretch off the list, and the next herder is told whose it is" {
  play(() => {
    (leader, ann, bo) = (signed_in("admin"), invited("ann"), invited("bo"))
    (north, south) = (add_fence(leader), add_fence(leader, "South"))
    claim_stretch(ann, north, 10, 5)
    expect left_to_claim(bo, north) == ["km 0–5", "km 10–20"]
    expect claim_stretch(each(bo, leader), north, 9.9, 12) fails e
      and e.message == "ann has already claimed km 5–10."
    expect claim_stretch(bo, north, 15, 21) fails e and e.message == "This fence covers km 0–20."
    claim_stretch(bo, north, 10, 12)
    claim_stretch(bo, south, 5, 10)
    expect claimed(bo, north) == ["ann km 5–10", "bo km 10–12"]
  })
}

// A scene is too long for `simulate` to try many orders by itself, so each seed starts it afresh.
test "four herders race for overlapping stretches, and exactly one gets theirs" (_seed: sim.Seed) {
  play(() => {
    north = add_fence(signed_in("admin"))
    names = ["ann", "bo", "cy", "di"]
    herders = names.map(name => invited(name))
    simulate(only: [], () => {
      replies = tasks.map_index(herders.size, i => {
        herders[i].post_call(
          Server.claims.add(north, Km.units(i * 10), Km.units(i * 10 + 50), day(3))
        )
      })

      expect replies.count(reply => reply.status() < 300) == 1
      winner = replies.find_where(reply => reply.status() < 300) else panic("one has succeeded")
      holding = "{names[winner]} km {winner}–{winner + 5}"
      expect claimed(herders[0], north) == [holding]
      expect replies.count(reply => reply.contains("{names[winner]} has already claimed")) == 3
    })
  })
}

test "a patrol finishes its own herder's claim, and removing it gives the claim back" {
  play(() => {
    (north, ann, bo) = (add_fence(signed_in("admin")), invited("ann"), invited("bo"))
    claim_stretch(ann, north, 0, 20)
    patrol(ann, north, 0, 6, on: 0)
    expect claimed(ann, north) == ["ann km 6–20"]
    _ = ann.send(Server.patrols.remove(ann.send(Server.patrols.list())[0].id))
    expect left_to_claim(ann, north).is_empty()

    expect ann.send(Server.status.one(north)).claims[0].sighting is :incomplete
    patrol(bo, north, 0, 20, on: 0)
    expect claimed(ann, north) == ["ann km 0–20"]
      and ann.send(Server.status.one(north)).claims[0].sighting is :since_claim
  })
}

test "a claim stays open after an older trip, or one that's too early for the herd" {
  play(() => {
    (leader, ann) = (signed_in("admin"), invited("ann"))
    north = add_fence(leader)
    claim_stretch(ann, north, 0, 10)
    patrol(ann, north, 0, 10, on: -1)
    expect_herd(leader, north, on: 15)
    patrol(ann, north, 0, 10, on: 0)
    expect claimed(ann, north) == ["ann km 0–10"]
    wait(24h)
    patrol(ann, north, 0, 10, on: 1)
    expect claimed(ann, north).is_empty()
  })
}

test "only its herder or a leader releases a claim, and only as they saw it" {
  play(() => {
    (leader, ann, bo) = (signed_in("admin"), invited("ann"), invited("bo"))
    (north, ann_id) = (add_fence(leader), id_of(leader, "ann"))
    claim_stretch(ann, north, 0, 10)
    claim_stretch(ann, north, 15, 20)
    releasing = Server.claims.release(north, ann_id, Stretch { start: 0, end: 10 }, day(3))
    expect bo.send(releasing) fails e and e.kind is :forbidden
    each(ann, leader).send(releasing)
    expect claimed(bo, north) == ["ann km 15–20"]

    claim_stretch(ann, north, 0, 12)
    expect leader.send(releasing) fails e and e.message.contains("since been changed")
  })
}

test "disabling a herder frees their claims on every fence, and nobody else's" {
  play(() => {
    (leader, ann) = (signed_in("admin"), invited("ann"))
    ann_id = id_of(leader, "ann")
    (north, south) = (add_fence(leader), add_fence(leader, "South"))
    claim_stretch(ann, north, 0, 10)
    claim_stretch(ann, south, 0, 10)
    claim_stretch(leader, south, 10, 20)
    _ = leader.send(Server.people.set_disabled(ann_id, true))
    expect claimed(leader, north).is_empty() and claimed(leader, south) == ["Leader km 10–20"]
  })
}

// ## Through the page

test "the list has every fence's stretches, longest unseen first, and the figures add up"
    with test_tabs {
  play(() => {
    (leader, ann, bo) = (signed_in("admin"), invited("ann"), invited("bo"))
    (north, south) = (add_fence(leader), add_fence(leader, "South", 10))
    expect_herd(leader, south, on: 10)
    patrol(ann, north, 0, 4, on: -1)
    patrol(ann, north, 2, 9, on: -20)
    patrol(bo, north, 9, 15, on: -200)
    patrol(bo, south, 0, 3, on: -5)
    patrol(bo, south, 3, 8, on: -40)
    claim_stretch(bo, north, 3, 6.5)
    claim_stretch(ann, north, 11, 12)

    tab = ann.open_tab("/")
    expect tab.texts(css(".stats dd")) == ["4 km", "3.5 km", "22.5 km", "0"]
    expect tab.count(css(".to-claim li")) == 6
    tab.click("Show all 7 stretches")
    expect tab.texts(css(".to-claim strong")) == [
      "South, km 8–10", "North, km 15–20", "North, km 9–11", "North, km 12–15", "South, km 3–8",
      "North, km 6.5–9", "South, km 0–3",
    ]
    expect tab.texts(css(".to-claim .badge"))
      == ["Herd in 10 days", "Herd in 10 days", "Herd in 10 days"]
    expect tab.texts(css(".age")) == ["never", "never", "200 d", "200 d", "40 d", "20 d", "5 d"]
    expect tab.texts(css(".to-claim small"))[5] == "2.5 km · Seen 20 days ago by ann"
    expect tab.texts(css(".claims strong")) == ["North, km 11–12", "North, km 3–6.5"]
    expect tab.texts(css(".claims small")) == ["You claimed it today", "bo claimed it today"]
    expect drawn(tab, ".bracket")
      == ["15+17.5 bracket km 3–6.5: Claimed by bo", "55+5 mine km 11–12: Claimed by ann"]
    expect tab.is_visible("Release North, km 11–12")
      and not tab.is_visible("Release North, km 3–6.5")
  })
}

test "a herder claims a part, patrols some of that, and releases the rest" with test_tabs {
  play(() => {
    tab = invited("ann").open_tab("/fences/{add_fence(signed_in("admin"))}")
    tab.click("Claim North, km 0–20")
    tab.type("To km", "8")
    tab.click("Claim it")
    wait(1s)
    tab.click("Log North, km 0–8")
    tab.type("To km", "5")
    tab.click("Save patrol")
    wait(1s)
    expect tab.texts(css(".stats dd")) == ["5 km", "3 km", "12 km", "0"]
    tab.click("Release North, km 5–8")
    tab.click("Release")
    expect tab.texts(css(".to-claim strong")) == ["North, km 5–20"]
    expect tab.is_visible("Nobody has an open claim.")
  })
}

test "of two herders who both see a stretch as free, the second is told, and takes the rest"
    with test_tabs {
  play(() => {
    (north, bo) = (add_fence(signed_in("admin")), invited("bo"))
    tab = invited("ann").open_tab("/")
    tab.click("Claim North, km 0–20")
    claim_stretch(bo, north, 0, 12)
    expect becomes_true(5s, () => tab.count(css("dialog .bracket")) == 1)
    tab.click("Claim it")
    expect tab.is_visible("bo has already claimed km 0–12.")
    tab.type("From km", "12")
    tab.click("Claim it")
    expect claimed(bo, north) == ["bo km 0–12", "ann km 12–20"]
    expect tab.is_visible("Every stretch has been seen recently enough, or is claimed.")
  })
}

test "marks that were typed and canceled don't turn up in the next claim" with test_tabs {
  play(() => {
    (north, ann) = (add_fence(signed_in("admin")), invited("ann"))
    patrol(ann, north, 8, 12, on: 0)
    tab = ann.open_tab("/")
    tab.click("Claim North, km 0–8")
    tab.type("To km", "5")
    tab.click("Cancel")
    tab.click("Claim North, km 12–20")
    tab.click("Claim it")
    expect claimed(ann, north) == ["ann km 12–20"]
  })
}

// ## Second looks

test "a claim for a second look isn't called needless by the patrol before it" with test_tabs {
  play(() => {
    (north, ann, bo) = (add_fence(signed_in("admin")), invited("ann"), invited("bo"))
    patrol(ann, north, 0, 20, on: -3)
    claim_stretch(bo, north, 5, 10)
    expect not bo.open_tab("/").texts(css(".claims small"))[0].contains("Already seen")
  })
}

// What the only claim says, once the page has heard the news, and whether that's in green.
fn claim_shown(tab: BrowserTab) -> (Text, Bool) {
  wait(5s)
  (tab.texts(css(".claims small")).join("\n"), tab.count(css(".claims .success")) > 0)
}

test "a claim gives its oldest last inspection until all of it has been seen again" with test_tabs {
  play(() => {
    (north, ann, bo) = (add_fence(signed_in("admin")), invited("ann"), invited("bo"))
    patrol(ann, north, 0, 20, on: -3)
    patrol(ann, north, 0, 7, on: -1)
    claim_stretch(bo, north, 5, 10)
    tab = ann.open_tab("/")
    expect claim_shown(tab)
      == ("bo claimed it today · Last seen before it was claimed, on Feb 26", false)
    expect tab.texts(css(".stats dd")) == ["20 km", "0 km", "0 km", "0"]
    expect tab.count(css(".to-claim li")) == 0
    tab.close()

    wait(24h)
    next_day = ann.open_tab("/")
    patrol(ann, north, 5, 8, on: 0)
    expect claim_shown(next_day)
      == ("bo claimed it yesterday · Last seen before it was claimed, on Feb 26", false)
    patrol(ann, north, 8, 10, on: 1)
    expect claim_shown(next_day) == ("bo claimed it yesterday · Already seen recently enough", true)
  })
}

test "a claim says neither while any part of it has no inspection that counts" with test_tabs {
  play(() => {
    (north, ann, bo) = (add_fence(signed_in("admin")), invited("ann"), invited("bo"))
    claim_stretch(bo, north, 5, 10)
    tab = bo.open_tab("/")
    patrol(ann, north, 0, 9, on: -2)
    expect claim_shown(tab) == ("You claimed it today", false)
    patrol(ann, north, 9, 20, on: -14)
    expect claim_shown(tab)
      == ("You claimed it today · Last seen before it was claimed, on Feb 15", false)
    tab.close()

    wait(24h)
    expect claim_shown(bo.open_tab("/")) == ("You claimed it yesterday", false)
  })
}
