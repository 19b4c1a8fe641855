// What becomes of a claim after its promised day.
import calls { Edit, Seen }
import test_tabs { css }
import server/scenarios { TestClient, checkpoint, kill, move_clock, start, wait }
import ../share/stretch { Mark, Stretch }
import ./claims
import ./fences { FenceDetails }
import ./helpers {
  add_fence, claim_break, claim_stretch, day, id_of, invited, left_to_claim, patrol, promise_moved,
  promises, ran_out, report_break, signed_in, skip_days,
}
import ./main { play }
import ./people
import ./status

with scenarios, test_tabs

// Sets the clock to 23:59 in Norway, which in winter is an hour ahead of UTC.
fn go_to_last_minute(of: Int) {
  move_clock(Duration.from_ms((day(of).start_of_day() + 22h + 59m).ms() - checkpoint().at))
}

test "a claim holds through its promised day, and runs out while the server is off" {
  play(() => {
    (leader, ann, bo) = (signed_in("admin"), invited("ann"), invited("bo"))
    (north, bo_id) = (add_fence(leader), id_of(leader, "bo"))
    claim_stretch(bo, north, 5, 10, until: 3)
    go_to_last_minute(of: 3)
    before = ann.open_tab("/")
    expect before.texts(css(".stats dd")) == ["0 km", "5 km", "15 km", "0"]
    expect claim_stretch(ann, north, 8, 12, until: 7) fails e
      and e.message == "bo has already claimed km 5–10."
    before.close()

    kill()
    move_clock(2m)
    start([])
    tab = ann.open_tab("/")
    expect tab.texts(css(".to-claim strong")) == ["North, km 0–20"]
    expect tab.texts(css(".stats dd")) == ["0 km", "0 km", "20 km", "0"]
    expect tab.count(css(".bracket")) == 0 and tab.is_visible("Nobody has an open claim.")
    expect tab.texts(css(".ran-out li")) == ["North, km 5–10 bo promised it by Mar 4"]
    moving =
      Server.claims.move(north, bo_id, Stretch { start: 5, end: 10 }, promise_moved(3, to: 7))
    expect bo.send(moving) fails e and e.message.contains("has run out")
    claim_stretch(ann, north, 8, 12, until: 7)
    expect promises(ann, north) == ["ann km 8–12 4..7"] and ran_out(ann, north) == ["bo km 5–8 3"]

    tab.visit("/fences/{north}")
    tab.click("Release North, km 8–12")
    tab.click("Release")
    expect promises(ann, north).is_empty()
    expect tab.texts(css(".ran-out strong")) == ["North, km 5–8"]
    tab.close()
    skip_days(6)
    expect ran_out(ann, north) == ["bo km 5–8 3"]
    skip_days(1)
    expect not ann.open_tab("/").is_visible("Ran out")
  })
}

test "a page that's left open sees a claim run out at midnight" {
  play(() => {
    (north, ann) = (add_fence(signed_in("admin")), invited("ann"))
    claim_stretch(ann, north, 5, 10, until: 0)
    go_to_last_minute(of: 0)
    tab = ann.open_tab("/")
    expect tab.count(css(".bracket")) == 1
    tab.click("Move the day for North, km 5–10")
    wait(70s)
    expect tab.is_visible("That claim has since run out, or been changed, finished or released.")
    tab.click("Close")
    expect tab.texts(css(".to-claim strong")) == ["North, km 0–20"]
  })
}

fn set_last_mark(leader: TestClient, fence_id: Str, last_mark: Mark) {
  was = leader.send(Server.status.one(fence_id)).details
  _ = leader.send(Server.fences.update(fence_id, Edit.of(was, FenceDetails { ..was, last_mark })))
}

test "only a claim that still holds stops a fence from being shortened or removed" {
  play(() => {
    (leader, ann, bo) = (signed_in("admin"), invited("ann"), invited("bo"))
    north = add_fence(leader)
    claim_stretch(bo, north, 15, 20, until: 0)
    claim_stretch(ann, north, 10, 15, until: 0)
    claim_stretch(bo, north, 0, 5, until: 1)
    expect set_last_mark(leader, north, 12) fails e and e.message.contains("can't be that short")

    skip_days(1)
    set_last_mark(leader, north, 12)
    expect left_to_claim(bo, north) == ["km 5–12"] and ran_out(bo, north).is_empty()
    set_last_mark(leader, north, 20)
    expect ran_out(bo, north).is_empty()
    fence = leader.send(Server.status.one(north))
    expect fence.has_records
    expect leader.send(Server.fences.remove(north, Seen.of(fence.details))) fails e
      and e.message.contains("has to stay")

    skip_days(1)
    set_last_mark(leader, north, 5)
    expect ran_out(bo, north) == ["bo km 0–5 1"]
    skip_days(each(0, 9))
    tab = leader.open_tab("/fences/{north}")
    tab.click("Edit fence")
    tab.click("Remove this fence")
    tab.click("Remove")
    expect leader.send(Server.status.all()).is_empty()
  })
}

test "a trip that's entered late settles its notice, and leaves the next herder's claim" {
  play(() => {
    (north, ann, bo) = (add_fence(signed_in("admin")), invited("ann"), invited("bo"))
    claim_stretch(bo, north, 5, 10, until: 3)
    skip_days(4)
    claim_stretch(ann, north, 8, 12, until: 7)
    skip_days(1)
    tab = bo.open_tab("/")
    tab.click("Log North, km 5–8")
    tab.type("To km", "12")
    tab.type("Day of the patrol", "{day(3)}")
    tab.click("Save patrol")
    expect tab.is_visible("Patrol logged.") and not tab.is_visible("Ran out")
    expect promises(bo, north) == ["ann km 8–12 4..7"]
    expect tab.texts(css(".claims small"))
      == ["ann claimed it yesterday · Last seen before it was claimed, on Mar 4"]
  })
}

test "a notice outlasts someone else's patrol or an older trip, but not its herder's account" {
  play(() => {
    (leader, ann, bo) = (signed_in("admin"), invited("ann"), invited("bo"))
    (north, bo_id) = (add_fence(leader), id_of(leader, "bo"))
    claim_stretch(bo, north, 5, 10, until: 0)
    skip_days(1)
    patrol(ann, north, 0, 20, on: 1)
    patrol(bo, north, 0, 20, on: -1)
    patrol(bo, north, 0, 6, on: 1)
    expect ran_out(ann, north) == ["bo km 6–10 0"]
    for is_disabled in [true, false] {
      _ = leader.send(Server.people.set_disabled(bo_id, is_disabled))
      expect ran_out(ann, north).is_empty()
    }
  })
}

test "releasing a notice never ends the claim that has taken its place" {
  play(() => {
    (leader, ann, bo) = (signed_in("admin"), invited("ann"), invited("bo"))
    (north, bo_id) = (add_fence(leader), id_of(leader, "bo"))
    claim_stretch(bo, north, 5, 10, until: 0)
    skip_days(1)
    releasing = Server.claims.release(north, bo_id, Stretch { start: 5, end: 10 }, day(0))
    expect ann.send(releasing) fails e and e.kind is :forbidden
    claim_stretch(bo, north, 5, 10, until: 3)
    expect leader.send(releasing) fails e and e.message.contains("since been changed")
    expect promises(bo, north) == ["bo km 5–10 1..3"] and ran_out(bo, north).is_empty()
  })
}

test "one's own notices come first and then the oldest, and a fence's screen has just its own" {
  play(() => {
    (leader, ann, bo) = (signed_in("admin"), invited("ann"), invited("bo"))
    (north, south) = (add_fence(leader), add_fence(leader, "South"))
    claim_stretch(bo, north, 0, 1, until: 2)
    claim_stretch(ann, north, 1, 2, until: 3)
    claim_stretch(bo, south, 2, 3, until: 0)
    claim_stretch(ann, south, 3, 4, until: 1)
    skip_days(4)
    tab = ann.open_tab("/")
    expect tab.texts(css(".ran-out strong"))
      == ["South, km 3–4", "North, km 1–2", "South, km 2–3", "North, km 0–1"]
    expect tab.texts(css(".ran-out button")) == ["Release", "Log it", "Release", "Log it"]
    tab.visit("/fences/{north}")
    expect tab.texts(css(".ran-out small"))
      == ["You promised it by Mar 4", "bo promised it by Mar 3"]

    leaders = leader.open_tab("/")
    leaders.click("Release North, km 0–1")
    leaders.click("Release")
    expect ran_out(bo, north) == ["ann km 1–2 3"]
  })
}

test "a fence is shortened past a notice, and disabling its herder frees a stretch and a break" {
  play(() => {
    (inga, bo) = (signed_in("admin"), invited("bo"))
    (north, bo_id) = (add_fence(inga), id_of(inga, "bo"))
    claim_stretch(bo, north, 15, 20, until: 0)
    claim_stretch(bo, north, 0, 5, until: 9)
    claim_break(bo, report_break(bo, north, 3, on: 0), until: 9)
    claim_break(bo, report_break(bo, north, 4, on: 0), until: 0)
    expect set_last_mark(inga, north, 12) fails e and e.message.contains("can't be that short")
    skip_days(1)
    set_last_mark(inga, north, 12)
    expect ran_out(inga, north) == ["bo km 4.0 0"] and promises(inga, north) == ["bo km 0–5 0..9"]
    for is_disabled in [true, false] {
      _ = inga.send(Server.people.set_disabled(bo_id, is_disabled))
      expect left_to_claim(inga, north) == ["km 0–12"] and ran_out(inga, north).is_empty()
      expect inga.send(Server.status.one(north)).open_breaks.map(it => it.holder is none)
        == [true, true]
    }
  })
}

// Gives the buttons of each row on the overview, apart from the one that corrects a report.
fn buttons_offered(person: TestClient) -> List<Text> {
  tab = person.open_tab("/")
  [".claims", ".ran-out", ".open-breaks"].flat_map(list => {
    List.filled_by(tab.count(css("{list} li")), i => {
      tab.texts(css("{list} li:nth-child({i + 1}) :is(strong, button:not(.icon))")).join("; ")
    })
  })
}

test "each row offers a claim's herder, a leader and anyone else just what they may do" {
  play(() => {
    (inga, ann, bo) = (signed_in("admin"), invited("ann"), invited("bo"))
    north = add_fence(inga)
    claim_stretch(bo, north, 0, 5, until: 3)
    claim_break(bo, report_break(ann, north, 3, on: 0), until: 3)
    claim_stretch(bo, north, 8, 10, until: 0)
    claim_break(bo, report_break(ann, north, 12, on: 0), until: 0)
    skip_days(1)
    expect buttons_offered(bo) == [
      "North, km 0–5; Release; Move day; Log it",
      "North, km 8–10; Release; Log it",
      "North, km 12; Release",
      "North, km 3; Release; Move day; Mark repaired",
      "North, km 12; Claim; Mark repaired",
    ]
    expect buttons_offered(inga) == [
      "North, km 0–5; Release",
      "North, km 8–10; Release",
      "North, km 12; Release",
      "North, km 3; Release; Mark repaired",
      "North, km 12; Claim; Mark repaired",
    ]
    expect buttons_offered(ann) == [
      "North, km 0–5",
      "North, km 8–10",
      "North, km 12",
      "North, km 3; Mark repaired",
      "North, km 12; Claim; Mark repaired",
    ]
  })
}
