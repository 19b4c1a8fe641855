import test_tabs { BrowserTab, css }
import server/scenarios { TestClient, kill, start, wait }
import ../share/stretch { Stretch }
import ./claims
import ./helpers {
  add_fence, claim_break, claim_stretch, day, expect_herd, id_of, invited, left_to_claim, patrol,
  promise_moved, promises, ran_out, remove_patrol, report_break, signed_in, skip_days,
}
import ./main { play }
import ./people
import ./status

with scenarios

data Group { inga: TestClient, ann: TestClient, bo: TestClient, bo_id: Text, north: Text }

fn set_up() -> Group {
  (inga, bo) = (signed_in("admin"), invited("bo"))
  (north, bo_id) = (add_fence(inga), id_of(inga, "bo"))
  Group { inga, ann: invited("ann"), bo, bo_id, north }
}

// Bo claims km 5–10, and logs it for 1 March.
fn after_a_mistake(until: Int = 3) -> Group {
  group = set_up()
  claim_stretch(group.bo, group.north, 5, 10, until)
  patrol(group.bo, group.north, 5, 10, on: 0)
  group
}

test "a claim comes back with both its days, even after a restart" {
  play(() => {
    Group { bo, north, .. } = set_up()
    claim_stretch(bo, north, 5, 10, until: 3)
    skip_days(1)
    patrol(bo, north, 3, 12, on: 1)
    expect promises(bo, north).is_empty()
    kill()
    start([])
    expect remove_patrol(bo, "bo km 3–12") == ["km 5–10"]
    expect promises(bo, north) == ["bo km 5–10 0..3"]
    expect bo.send(Server.status.one(north)).pieces.all(it => it.last_seen is none)
    expect left_to_claim(bo, north) == ["km 0–5", "km 10–20"]
  })
}

test "a part joins the claims that it touches, if both days agree" {
  play(() => {
    Group { bo, bo_id, north, .. } = set_up()
    claim_stretch(bo, north, 0, 10, until: 3)
    patrol(bo, north, 4, 6, on: 0)
    expect remove_patrol(bo, "bo km 4–6") == ["km 4–6"]
    expect promises(bo, north) == ["bo km 0–10 0..3"]

    patrol(bo, north, 4, 6, on: 0)
    west = Stretch { start: 0, end: 4 }
    _ = bo.send(Server.claims.move(north, bo_id, west, promise_moved(3, to: 7)))
    bo.send(Server.claims.release(north, bo_id, Stretch { start: 6, end: 10 }, day(3)))
    expect remove_patrol(bo, "bo km 4–6") == ["km 4–6"]
    expect promises(bo, north) == ["bo km 0–4 0..7", "bo km 4–6 0..3"]
    expect left_to_claim(bo, north) == ["km 6–20"]
  })
}

test "it doesn't join another herder's claim, or one from another day, and no others are joined" {
  play(() => {
    Group { ann, bo, north, .. } = after_a_mistake()
    claim_stretch(ann, north, 0, 5)
    claim_stretch(bo, north, 14, 16)
    claim_stretch(bo, north, 16, 18)
    skip_days(1)
    claim_stretch(bo, north, 10, 12)
    expect remove_patrol(bo, "bo km 5–10") == ["km 5–10"]
    expect promises(bo, north) == [
      "ann km 0–5 0..3", "bo km 5–10 0..3", "bo km 10–12 1..3", "bo km 14–16 0..3",
      "bo km 16–18 0..3",
    ]
  })
}

test "someone else's patrol doesn't keep a claim finished" {
  play(() => {
    Group { ann, bo, north, .. } = after_a_mistake()
    patrol(ann, north, 0, 20, on: 0)
    expect remove_patrol(bo, "bo km 5–10") == ["km 5–10"]
    expect promises(bo, north) == ["bo km 5–10 0..3"] and left_to_claim(bo, north).is_empty()
    expect bo.send(Server.status.one(north)).claims[0].sighting is :since_claim
  })
}

test "after its promised day, it's a notice for what's left of its seven days" {
  (days, holding, notices): (Int, List<Text>, List<Text>) = each(
    (3, ["bo km 5–10 0..3"], []),
    (4, [], ["bo km 5–10 3"]),
    (10, [], ["bo km 5–10 3"]),
    (11, [], []),
  )
  play(() => {
    Group { bo, north, .. } = after_a_mistake()
    skip_days(days)
    expect remove_patrol(bo, "bo km 5–10").size == holding.size
    expect promises(bo, north) == holding and ran_out(bo, north) == notices
    expect (left_to_claim(bo, north) == ["km 0–20"]) == holding.is_empty()
    skip_days(11 - days)
    expect promises(bo, north).is_empty() and ran_out(bo, north).is_empty()
  })
}

test "a notice that the patrol settled comes back too" {
  play(() => {
    Group { bo, north, .. } = set_up()
    claim_stretch(bo, north, 5, 10, until: 3)
    skip_days(5)
    patrol(bo, north, 7, 12, on: 2)
    expect ran_out(bo, north) == ["bo km 5–7 3"]
    expect remove_patrol(bo, "bo km 7–12").is_empty()
    expect ran_out(bo, north) == ["bo km 5–10 3"]
  })
}

test "it keeps a promised day that's no longer allowed, and warns, moves and goes like any other" {
  play(() => {
    Group { inga, bo, bo_id, north, .. } = after_a_mistake(until: 9)
    expect_herd(inga, north, on: 7)
    expect remove_patrol(bo, "bo km 5–10") == ["km 5–10"]
    held = copy bo.send(Server.status.one(north)).claims[0]
    expect promises(bo, north) == ["bo km 5–10 0..9"] and held.timing is :too_late
    _ = bo.send(Server.claims.move(north, bo_id, held.stretch, promise_moved(9, to: 6)))
    inga.send(Server.claims.release(north, bo_id, held.stretch, day(6)))
    expect promises(bo, north).is_empty()
  })
}

test "a leader's removal gives nothing back, unless the patrol is their own" {
  play(() => {
    Group { inga, bo, north, .. } = after_a_mistake()
    expect remove_patrol(inga, "bo km 5–10").is_empty()
    expect promises(bo, north).is_empty() and left_to_claim(bo, north) == ["km 0–20"]
    claim_stretch(inga, north, 0, 6)
    patrol(inga, north, 0, 20, on: 0)
    expect remove_patrol(inga, "Leader km 0–20") == ["km 0–6"]
    expect promises(bo, north) == ["Leader km 0–6 0..3"]
  })
}

test "no break or its claim changes" {
  play(() => {
    Group { bo, north, .. } = after_a_mistake()
    claim_break(bo, report_break(bo, north, 7, on: 0))
    breaks = bo.send(Server.status.one(north)).open_breaks
    expect remove_patrol(bo, "bo km 5–10") == ["km 5–10"]
    expect bo.send(Server.status.one(north)).open_breaks == breaks
  })
}

// ## Where something has taken its place

test "a claim that has been made since keeps its place and its days, whoever's it is" {
  play(() => {
    Group { ann, bo, north, .. } = after_a_mistake()
    skip_days(1)
    claim_stretch(ann, north, 6, 7, until: 1)
    claim_stretch(bo, north, 9, 12, until: 5)
    expect remove_patrol(bo, "bo km 5–10") == ["km 5–6", "km 7–9"]
    expect promises(bo, north)
      == ["bo km 5–6 0..3", "ann km 6–7 1..1", "bo km 7–9 0..3", "bo km 9–12 1..5"]
  })
}

test "a part that holds takes a notice's place, and one that has run out only a forgotten one's" {
  (days, holding, notices): (Int, List<Text>, List<Text>) = each(
    (1, ["bo km 5–10 0..3"], ["ann km 10–12 0"]),
    (7, [], ["ann km 8–12 0", "bo km 5–8 3"]),
    (8, [], ["bo km 5–10 3"]),
  )
  play(() => {
    Group { ann, bo, north, .. } = after_a_mistake()
    claim_stretch(ann, north, 8, 12, until: 0)
    skip_days(days)
    expect remove_patrol(bo, "bo km 5–10").size == holding.size
    expect promises(bo, north) == holding and ran_out(bo, north) == notices
  })
}

test "a claim that has come and gone doesn't stop it, nor does having been disabled" {
  play(() => {
    Group { inga, ann, bo_id, north, .. } = after_a_mistake()
    claim_stretch(ann, north, 5, 10)
    patrol(ann, north, 5, 10, on: 0)
    for is_disabled in [true, false] {
      _ = inga.send(Server.people.set_disabled(bo_id, is_disabled))
    }

    expect promises(ann, north).is_empty()
    expect remove_patrol(signed_in("bo"), "bo km 5–10") == ["km 5–10"]
    expect promises(ann, north) == ["bo km 5–10 0..3"]
  })
}

// ## Where another of their patrols covers it

test "a part stays finished until the other patrol is removed too" {
  play(() => {
    Group { bo, north, .. } = after_a_mistake()
    patrol(bo, north, 5, 8, on: 0)
    expect remove_patrol(bo, "bo km 5–10") == ["km 8–10"]
    expect promises(bo, north) == ["bo km 8–10 0..3"]
    expect remove_patrol(bo, "bo km 5–8") == ["km 5–8"]
    expect promises(bo, north) == ["bo km 5–10 0..3"]
  })
}

test "of several such patrols, it's the last to be removed that gives it back, and just once" {
  (first, last) = each(("bo km 0–10", "bo km 5–20"), ("bo km 5–20", "bo km 0–10"))
  play(() => {
    Group { bo, north, .. } = after_a_mistake()
    patrol(bo, north, 0, 10, on: 0)
    patrol(bo, north, 5, 20, on: 0)
    for which in ["bo km 5–10", first] { expect remove_patrol(bo, which).is_empty() }
    expect promises(bo, north).is_empty()
    expect remove_patrol(bo, last) == ["km 5–10"]
    expect promises(bo, north) == ["bo km 5–10 0..3"]
  })
}

test "the latest of them gives it back once the others no longer count" {
  play(() => {
    Group { inga, bo, north, .. } = after_a_mistake()
    skip_days(1)
    patrol(bo, north, 0, 10, on: 1)
    patrol(bo, north, 5, 20, on: 0)
    expect remove_patrol(bo, "bo km 5–10").is_empty()
    expect_herd(inga, north, on: 15)
    expect remove_patrol(bo, "bo km 0–10") == ["km 5–10"]
  })
}

test "a patrol from before the claim doesn't keep it finished, nor does one on another fence" {
  play(() => {
    Group { inga, bo, north, .. } = after_a_mistake()
    patrol(bo, north, 0, 20, on: -1)
    patrol(bo, add_fence(inga, "South"), 0, 20, on: 0)
    expect remove_patrol(bo, "bo km 5–10") == ["km 5–10"]
    expect promises(bo, north) == ["bo km 5–10 0..3"]
  })
}

test "the other patrol has to count now, whether or not it did when it was logged" {
  (herd_then, herd_now) = each((14, 15), (15, 14))
  play(() => {
    Group { inga, bo, north, .. } = after_a_mistake()
    expect_herd(inga, north, on: herd_then)
    patrol(bo, north, 0, 20, on: 0)
    expect_herd(inga, north, on: herd_now)
    _ = remove_patrol(bo, "bo km 5–10")
    expect promises(bo, north).is_empty() == (herd_now == 14)
  })
}

test "nothing comes back if a leader removes either patrol" {
  play(() => {
    Group { inga, bo, north, .. } = after_a_mistake()
    patrol(bo, north, 0, 20, on: 0)
    (first, second) = each((inga, bo), (bo, inga))
    expect remove_patrol(first, "bo km 5–10").is_empty()
    expect remove_patrol(second, "bo km 0–20").is_empty()
    expect promises(bo, north).is_empty()
  })
}

test "of two claims that were finished at one place, the later comes back" {
  (first, last) = each(("bo km 5–10", "bo km 0–20"), ("bo km 0–20", "bo km 5–10"))
  play(() => {
    Group { bo, north, .. } = after_a_mistake()
    claim_stretch(bo, north, 8, 10, until: 2)
    patrol(bo, north, 0, 20, on: 0)
    for which in [first, last] { _ = remove_patrol(bo, which) }
    expect promises(bo, north) == ["bo km 5–8 0..3", "bo km 8–10 0..2"]
  })
}

// ## Through the page

fn remove_from_log(tab: BrowserTab, stretch: Str) {
  tab.visit("/log")
  tab.click("Remove bo's patrol of North, {stretch}")
  tab.click("Remove")
}

test "a herder presses Log it by mistake, removes the patrol, and is told once" with test_tabs {
  play(() => {
    Group { bo, north, .. } = set_up()
    claim_stretch(bo, north, 5, 10, until: 3)
    skip_days(1)
    tab = bo.open_tab("/")
    tab.click("Log North, km 5–10")
    tab.click("Save patrol")
    wait(10s)
    tab.visit("/log")
    tab.click("Remove bo's patrol of North, km 5–10")
    tab.set_network(each(:ok, :lost_reply(1)))
    tab.click("Remove")
    wait(8s)
    expect tab.is_visible("You hold North, km 5–10 again.") and tab.count(css(".toast")) == 1
    tab.visit("/")
    expect tab.texts(css(".claims strong, .claims .badge, .claims small"))
      == ["North, km 5–10", "Promised by Mar 4", "You claimed it yesterday"]
    expect tab.texts(css(".to-claim strong")) == ["North, km 0–5", "North, km 10–20"]
    expect tab.texts(css(".to-claim small")) == ["5 km · Never seen", "10 km · Never seen"]
  })
}

test "they're told just what came back, and the claims say what any other would" with test_tabs {
  play(() => {
    Group { inga, ann, bo, north, .. } = after_a_mistake(until: 9)
    claim_stretch(ann, north, 6, 7.5)
    patrol(ann, north, 0, 6, on: 0)
    expect_herd(inga, north, on: 7)
    tab = bo.open_tab("/")
    remove_from_log(tab, "km 5–10")
    expect tab.is_visible("You hold North, km 5–6 and km 7.5–10 again.")
      and tab.count(css(".toast")) == 1
    tab.visit("/")
    expect tab.texts(css(".claims .warning")) == ["Too late for the herd", "Too late for the herd"]
    expect tab.texts(css(".claims small")) == [
      "You claimed it today · Already seen recently enough",
      "You claimed it today",
      "ann claimed it today",
    ]
  })
}

test "nobody is told that they hold a notice, or what a leader has removed" with test_tabs {
  play(() => {
    Group { inga, bo, .. } = after_a_mistake()
    (remover, days, notices): (TestClient, Int, List<Text>) =
      each((inga, 1, []), (bo, 4, ["North, km 5–10"]))
    skip_days(days)
    tab = remover.open_tab("/")
    remove_from_log(tab, "km 5–10")
    expect tab.is_visible("Nobody has logged a patrol yet.") and tab.count(css(".toast")) == 0
    tab.visit("/")
    expect tab.texts(css(".ran-out strong")) == notices
    expect tab.texts(css(".to-claim strong")) == ["North, km 0–20"]
  })
}
