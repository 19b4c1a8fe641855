import test_tabs { css }
import server/scenarios
import ./account { signed_in }
import ./main { play }

with scenarios

test "a leader's fence is listed" with test_tabs {
  play(() => {
    leader = signed_in("admin")
    _ = leader.send(Server.fences.add(FenceDetails {
      name: "North",
      first_mark: 0,
      last_mark: 20.5,
    }))

    expect leader.open_tab("/").texts(css("main li")) == ["North, km 0–20.5"]
  })
}
