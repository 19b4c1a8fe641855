// A group's log as it might look a few weeks before the herd moves. It's also for screenshots:
//
//     stet eval src/main.stet 'a_season().0.open_tab("/").screenshot("overview")'
import test_tabs { css }
import server/scenarios { TestClient }
import ./fences { FenceDetails }
import ./helpers {
  add_fence, claim_stretch, expect_herd, invited, mark_repaired, patrol, report_break, signed_in,
}
import ./main { play }
import ./state { Landmark }

const border_fence = FenceDetails {
  name: "Border fence",
  last_mark: 48,
  landmarks: [
    Landmark { id: 1, name: "Road gate", at: 0 },
    Landmark { id: 2, name: "Gironjohka ford", at: 9.5 },
    Landmark { id: 3, name: "Old cabin", at: 18 },
    Landmark { id: 4, name: "Čuonjávárri pass", at: 27.4 },
    Landmark { id: 5, name: "Birch mire", at: 36 },
    Landmark { id: 6, name: "Lake gate", at: 48 },
  ],
}

// Returns a herder, a leader and the longest fence's id.
pub fn a_season() -> (TestClient, TestClient, Text) {
  leader = signed_in("admin")
  elle = invited("elle", name: "Elle Márjá", family: "Sara")
  mikkel = invited("mikkel", name: "Mihkkal", family: "Eira")
  risten = invited("risten", name: "Risten", family: "Gaup")
  nils = invited("nils", name: "Nils Ánte", family: "Sara")

  border = leader.send(Server.fences.add(border_fence))
  expect_herd(leader, border, on: 9)
  patrol(mikkel, border, 0, 41, on: -140, note: "Autumn round by quad")
  patrol(elle, border, 0, 12.5, on: -1, note: "Hard snow, good going")
  patrol(risten, border, 9, 19, on: -8)
  patrol(nils, border, 26, 17, on: -33, note: "Drifts up to the top wire near the pass")
  patrol(mikkel, border, 30.5, 36, on: -3)
  claim_stretch(elle, border, 19, 26)
  claim_stretch(mikkel, border, 36, 41)
  _ = report_break(elle, border, 7.3, on: -1, note: "Birch across the wire. Bring a saw.")
  _ = report_break(nils, border, 23.8, on: -33, severity: :weak, note: "Three posts leaning")
  mark_repaired(
    elle,
    report_break(risten, border, 11, on: -8, note: "Elk went through"),
    on: -1,
    note: "20 m of new net",
  )

  calving = add_fence(leader, "Calving land fence", 21.5)
  expect_herd(leader, calving, on: 12, max_age: 21)
  patrol(risten, calving, 0, 14, on: -2)
  patrol(nils, calving, 12, 21.5, on: -47)

  patrol(nils, add_fence(leader, "Autumn corral wing", 6.4), 0, 6.4, on: -160)
  (elle, leader, border)
}

test "every screen fits a phone" with scenarios, test_tabs {
  set_time_limit(2m)
  play(() => {
    (_, leader, border) = a_season()
    tab = leader.open_tab("/account")
    tab.resize(360, 740)
    for address in ["/", "/fences/{border}", "/breaks", "/log", "/families", "/people"] {
      tab.visit(address)
      expect not tab.overflows_horizontally(css("html"))
    }
  })
}

test "a stretch is described by its landmarks, and a claim that someone else has covered says so"
    with scenarios, test_tabs {
  play(() => {
    (elle, leader, border) = a_season()
    patrol(leader, border, 18, 28, on: 0)
    tab = elle.open_tab("/fences/{border}")
    expect tab.texts(css(".to-claim small")) == [
      "7 km by Lake gate · Never seen",
      "2.5 km between Čuonjávárri pass and Birch mire · Seen 140 days ago by Mihkkal",
      "5.5 km by Old cabin · Seen 8 days ago by Risten",
    ]
    expect tab.texts(css(".claims small"))
      == ["You claimed it today · Already seen recently enough", "Mihkkal claimed it today"]
  })
}

test "the page survives random clicks and typing" with scenarios, test_tabs {
  set_time_limit(2m)
  play(() => a_season().1.open_tab("/").run_random_steps(120))
}
