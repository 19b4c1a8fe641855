// What becomes of a claim after its promised day.
import calls { Edit, Seen }
import test_tabs { css }
import server/scenarios { TestClient, checkpoint, kill, move_clock, start, wait }
import ../share/stretch { Mark }
import ./account { joined, signed_in }
import ./fences { FenceDetails }
import ./helpers { add_fence, claim_stretch, day, left_to_claim, promises, skip_days }
import ./main { play }
import ./status

with scenarios, test_tabs

// Sets the clock to 23:59 in Norway, which in winter is an hour ahead of UTC.
fn go_to_last_minute(of: Int) {
  move_clock(Duration.from_ms((day(of).start_of_day() + 22h + 59m).ms() - checkpoint().at))
}

test "a claim holds through its promised day, and runs out while the server is off" {
  play(() => {
    (north, ann, bo) = (add_fence(signed_in("admin")), joined("ann"), joined("bo"))
    claim_stretch(bo, north, 5, 10, until: 3)
    go_to_last_minute(of: 3)
    before = ann.open_tab("/")
    expect before.texts(css(".stats dd")) == ["0 km", "5 km", "15 km", "0"]
    expect claim_stretch(ann, north, 8, 12, until: 7) fails e
      and e.message == "bo has already claimed km 5–10."
    before.close()

    kill()
    move_clock(2m)
    start([])
    tab = ann.open_tab("/")
    expect tab.texts(css(".to-claim strong")) == ["North, km 0–20"]
    expect tab.texts(css(".stats dd")) == ["0 km", "0 km", "20 km", "0"]
    expect tab.count(css(".bracket")) == 0 and tab.is_visible("Nobody has an open claim.")
    claim_stretch(ann, north, 8, 12, until: 7)
    expect promises(ann, north) == ["ann km 8–12 4..7"]
  })
}

test "a page that's left open sees a claim run out at midnight" {
  play(() => {
    (north, ann) = (add_fence(signed_in("admin")), joined("ann"))
    claim_stretch(ann, north, 5, 10, until: 0)
    go_to_last_minute(of: 0)
    tab = ann.open_tab("/")
    expect tab.count(css(".bracket")) == 1
    wait(70s)
    expect tab.texts(css(".to-claim strong")) == ["North, km 0–20"]
  })
}

fn set_last_mark(leader: TestClient, fence_id: Str, last_mark: Mark) {
  was = leader.send(Server.status.one(fence_id)).details
  _ = leader.send(Server.fences.update(fence_id, Edit.of(was, FenceDetails { ..was, last_mark })))
}

test "only a claim that still holds stops a fence from being shortened or removed" {
  play(() => {
    (leader, ann, bo) = (signed_in("admin"), joined("ann"), joined("bo"))
    north = add_fence(leader)
    claim_stretch(bo, north, 15, 20, until: 0)
    claim_stretch(ann, north, 10, 15, until: 0)
    claim_stretch(bo, north, 0, 5, until: 1)
    expect set_last_mark(leader, north, 12) fails e and e.message.contains("can't be that short")

    skip_days(1)
    set_last_mark(leader, north, 12)
    expect left_to_claim(bo, north) == ["km 5–12"]
    fence = leader.send(Server.status.one(north))
    expect fence.has_records
    expect leader.send(Server.fences.remove(north, Seen.of(fence.details))) fails e
      and e.message.contains("has to stay")

    skip_days(each(1, 9))
    tab = leader.open_tab("/fences/{north}")
    tab.click("Edit fence")
    tab.click("Remove this fence")
    tab.click("Remove")
    expect leader.send(Server.status.all()).is_empty()
  })
}
