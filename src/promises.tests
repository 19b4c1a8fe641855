// A claim's promised day, through the page and the server together.
import test_tabs { BrowserTab, css }
import server/scenarios { wait }
import ../share/stretch { Stretch }
import ./claims
import ./helpers {
  add_fence, claim_break, claim_stretch, day, expect_herd, id_of, invited, left_to_claim, patrol,
  promise_moved, promises, ran_out, report_break, signed_in, skip_days,
}
import ./main { play }
import ./plan { MaxAge }

with scenarios, test_tabs

// Days count from 1 March, and `range` is how a refusal gives the earliest and the latest.
table Season | herd: Int? | suggested: Int | earliest: Int | latest: Int | range: Str {
  no_herd    | none       | 3              | 0             | 30          | "1 March 2027 to 31 March 2027"
  herd_gone  | -1         | 3              | 0             | 30          | "1 March 2027 to 31 March 2027"
  herd_today | 0          | 3              | 0             | 30          | "1 March 2027 to 31 March 2027"
  herd_next  | 1          | 0              | 0             | 0           | "1 March 2027 to 1 March 2027"
  herd_soon  | 2          | 1              | 0             | 1           | "1 March 2027 to 2 March 2027"
  herd_later | 29         | 18             | 15            | 28          | "16 March 2027 to 29 March 2027"
  herd_far   | 60         | 49             | 46            | 59          | "16 April 2027 to 29 April 2027"
}

fn refusal(tab: BrowserTab, typed: Str, button: Str) -> List<Text> {
  tab.type("Promised day", typed)
  tab.click(button)
  expect tab.attribute("Promised day", "aria-invalid") == "true"
  tab.texts(css(".field-error"))
}

test "a stretch's form suggests a day, takes any that's allowed, and gives the range for the rest" {
  play(() => {
    (leader, ann, season) =
      (signed_in("admin"), invited("ann"), Season.all[each(0..Season.all.size)])
    north = add_fence(leader)
    if season.herd is some(on) { expect_herd(leader, north, on) }
    tab = ann.open_tab("/")
    tab.click("Claim North, km 0–20")
    expect tab.value("Promised day") == "{day(season.suggested)}"
    for typed in ["{day(season.earliest - 1)}", "{day(season.latest + 1)}", ""] {
      expect refusal(tab, typed, "Claim it") == ["Choose a day from {season.range}."]
    }

    chosen = each(season.earliest, season.latest)
    tab.type("Promised day", "{day(chosen)}")
    tab.click("Claim it")
    expect promises(ann, north) == ["ann km 0–20 0..{chosen}"]
  })
}

test "a break's form has the same limits, except that it's never too early" {
  play(() => {
    (leader, ann) = (signed_in("admin"), invited("ann"))
    (herd, suggested, latest) = each((29, 3, 28), (2, 1, 1), (0, 3, 30))
    north = add_fence(leader)
    expect_herd(leader, north, on: herd)
    _ = report_break(ann, north, 3, on: 0)
    tab = ann.open_tab("/")
    tab.click("Claim North, km 3")
    expect tab.value("Promised day") == "{day(suggested)}"
    for typed in ["{day(-1)}", "{day(latest + 1)}", ""] {
      expect refusal(tab, typed, "Claim it")
        == ["Choose a day from 1 March 2027 to {latest + 1} March 2027."]
    }

    chosen = each(0, latest)
    tab.type("Promised day", "{day(chosen)}")
    tab.click("Claim it")
    expect tab.texts(css(".holder .badge")) == ["Promised by Mar {chosen + 1}"]
  })
}

test "everyone sees a promised day, and one that was typed and canceled isn't suggested again" {
  play(() => {
    (north, bo) = (add_fence(signed_in("admin")), invited("bo"))
    claim_stretch(bo, north, 5, 10, until: 9)
    tab = invited("ann").open_tab("/")
    tab.click("Claim North, km 0–5")
    tab.type("Promised day", "{day(20)}")
    tab.click("Cancel")
    tab.click("Claim North, km 10–20")
    tab.click("Claim it")
    expect tab.texts(css(".claims .badge")) == ["Promised by Mar 4", "Promised by Mar 10"]
  })
}

test "a claim inside one's own is a new one, and what's left of a claim keeps both days" {
  play(() => {
    (north, bo) = (add_fence(signed_in("admin")), invited("bo"))
    claim_stretch(bo, north, 0, 10, until: 7)
    skip_days(2)
    claim_stretch(bo, north, 4, 6, until: 4)
    patrol(bo, north, 9, 12, on: 1)
    expect promises(bo, north) == ["bo km 0–4 0..7", "bo km 4–6 2..4", "bo km 6–9 0..7"]
    claim_stretch(bo, north, 0, 4, until: 2)
    expect promises(bo, north) == ["bo km 0–4 2..2", "bo km 4–6 2..4", "bo km 6–9 0..7"]
  })
}

test "a new herd date or limit moves no promise, and the claims that no longer suit it warn" {
  play(() => {
    (leader, ann, bo) = (signed_in("admin"), invited("ann"), invited("bo"))
    north = add_fence(leader)
    expect_herd(leader, north, on: 19)
    claim_stretch(ann, north, 0, 5, until: 6)
    claim_stretch(bo, north, 5, 10, until: 14)
    tab = leader.open_tab("/")
    (anns, bos) = ("Promised by Mar 7", "Promised by Mar 15")
    (late, early) = ("Too late for the herd", "Too early for the herd")
    plans: List<(Int, MaxAge, List<Text>)> = [
      (19, 14, [anns, bos]),
      (14, 14, [anns, bos, late]),
      (24, 14, [anns, early, bos]),
      (15, 9, [anns, bos]),
      (15, 8, [anns, early, bos]),
      (0, 14, [anns, bos]),
    ]
    for (on, max_age, badges) in plans {
      expect_herd(leader, north, on, max_age)
      wait(3s)
      expect tab.texts(css(".claims .badge")) == badges
      expect left_to_claim(ann, north) == ["km 10–20"]
    }
  })
}

test "a promise from a slip in the herd's year still warns once the herd has come" {
  play(() => {
    (inga, bo) = (signed_in("admin"), invited("bo"))
    north = add_fence(inga)
    expect_herd(inga, north, on: 375)
    claim_stretch(bo, north, 0, 20, until: 364)
    expect_herd(inga, north, on: 9)
    (late, far) = ("Too late for the herd", "Promised too far ahead")
    for (nights, warning) in [(0, late), (8, late), (1, far), (5, far)] {
      skip_days(nights)
      tab = bo.open_tab("/")
      expect tab.texts(css(".claims .badge")) == ["Promised by Feb 28, 2028", warning]
      expect left_to_claim(bo, north).is_empty()
      tab.close()
    }

    tab = bo.open_tab("/")
    tab.click("Move the day for North, km 0–20")
    tab.type("Promised day", "2027-03-18")
    tab.click("Save")
    expect tab.texts(css(".claims .badge")) == ["Promised by Mar 18"]
  })
}

test "with no herd to come, a claim warns for as long as its day is over 30 days off" {
  play(() => {
    (inga, ann, bo) = (signed_in("admin"), invited("ann"), invited("bo"))
    north = add_fence(inga)
    expect_herd(inga, north, on: 40)
    claim_stretch(ann, north, 5, 10, until: 30)
    claim_stretch(bo, north, 0, 5, until: 31)
    claim_break(ann, report_break(ann, north, 3, on: 0), until: 32)
    tab = inga.open_tab("/fences/{north}")
    (bos, anns, breaks) = ("Promised by Apr 1", "Promised by Mar 31", "Promised by Apr 2")
    (badges, far) = (css(".claims .badge, .holder .badge"), "Promised too far ahead")
    expect tab.texts(badges) == [bos, anns, breaks]

    tab.click("Herd date")
    tab.type("Expected on", "")
    tab.click("Save")
    expect tab.texts(badges) == [bos, far, anns, breaks, far]
    tab.visit("/breaks")
    expect tab.texts(badges) == [breaks, far]
    skip_days(1)
    tab.visit("/")
    expect tab.texts(badges) == [bos, anns, breaks, far]
    skip_days(1)
    tab.reload()
    expect tab.texts(badges) == [bos, anns, breaks]
  })
}

// ## Moving the day

test "a moved claim keeps the day it was claimed on, and a claim inside it starts afresh" {
  play(() => {
    (inga, ann, bo) = (signed_in("admin"), invited("ann"), invited("bo"))
    (north, bo_id) = (add_fence(inga), id_of(inga, "bo"))
    claim_stretch(bo, north, 0, 10, until: 3)
    skip_days(1)
    patrol(ann, north, 0, 10, on: 1)
    skip_days(1)
    moving =
      Server.claims.move(north, bo_id, Stretch { start: 0, end: 10 }, promise_moved(3, to: 7))
    for other in [inga, copy ann] {
      expect other.send(moving) fails e and e.kind is :forbidden
      others = other.open_tab("/")
      expect not others.is_visible("Move the day for North, km 0–10")
      others.close()
    }

    tab = bo.open_tab("/")
    tab.click("Move the day for North, km 0–10")
    expect tab.value("Promised day") == "{day(3)}"
    tab.type("Promised day", "{day(7)}")
    tab.click("Save")
    seen = "You claimed it 2 days ago · Already seen recently enough"
    expect tab.texts(css(".claims small")) == [seen] and tab.count(css("dialog")) == 0

    claim_stretch(bo, north, 4, 6, until: 4)
    wait(3s)
    expect tab.texts(css(".claims small"))
      == [seen, "You claimed it today · Last seen before it was claimed, on Mar 2", seen]
    expect promises(bo, north) == ["bo km 0–4 0..7", "bo km 4–6 2..4", "bo km 6–10 0..7"]
    tab.close()
    skip_days(3)
    expect ran_out(ann, north) == ["bo km 4–6 4"] and left_to_claim(ann, north) == ["km 10–20"]
  })
}

test "a day is moved within the limits as they then stand, up to its last day" {
  play(() => {
    (leader, ann) = (signed_in("admin"), invited("ann"))
    north = add_fence(leader)
    claim_stretch(ann, north, 0, 5, until: 2)
    claim_stretch(ann, north, 5, 10, until: 2)
    skip_days(2)
    expect_herd(leader, north, on: 19)
    tab = ann.open_tab("/")
    tab.click("Move the day for North, km 5–10")
    for typed in ["{day(2)}", "{day(4)}", "{day(19)}", ""] {
      expect refusal(tab, typed, "Save") == ["Choose a day from 6 March 2027 to 19 March 2027."]
    }

    chosen = each(5, 18)
    tab.type("Promised day", "{day(chosen)}")
    tab.click("Save")
    expect promises(ann, north) == ["ann km 0–5 0..2", "ann km 5–10 0..{chosen}"]
  })
}

test "a move that arrives late doesn't undo a newer one" {
  play(() => {
    (leader, ann) = (signed_in("admin"), invited("ann"))
    (north, ann_id) = (add_fence(leader), id_of(leader, "ann"))
    claim_stretch(ann, north, 0, 5, until: 3)
    stretch = Stretch { start: 0, end: 5 }
    _ = ann.send(Server.claims.move(north, ann_id, stretch, promise_moved(3, to: 9)))
    expect ann.send(Server.claims.move(north, ann_id, stretch, promise_moved(3, to: 5))) fails _
    expect promises(ann, north) == ["ann km 0–5 0..9"]
  })
}
