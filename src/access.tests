import server/access_test { Customer }
import server/scenarios { anonymous }
import server/two_worlds
import ./account { joined, signed_in }
import ./helpers { add_fence, claim_stretch, patrol }
import ./main { play }
import ./people { invited }
import ./status
import ./claims

// This fails if a user can see or change what's another's, or use what's only for staff. It finds
// each export by itself, so keep it when you replace the example. If the app is meant to share
// something, list that here.
test "each route keeps users apart" with scenarios {
  set_time_limit(5m)
  access_test.run(play, set_up_users, [
    :shared("/_calls/account/join"),
    :shared("/_calls/reset/*"),
    :shared("/_calls/patrols/latest_on"),
    :shared("/_calls/patrols/list"),
    :shared("/_calls/patrols/log"),
    :shared("/_calls/claims/add"),
    :shared("/_calls/status/*"),
  ])
}

// The test above lets a `:shared` route send anything. This one plays a scene twice, changing only
// a secret, and fails if any route then sends an outsider something different. Copy it for each
// thing that your app hides, such as a private title or a bid.
test "only a leader can tell what a herder's email address is" with scenarios {
  set_time_limit(5m)
  two_worlds.run(play, worlds => {
    (admin, (bo, _)) = (signed_in("admin"), invited("bo"))
    _ = worlds.secretly_either(
      owner: admin,
      outsiders: [bo, anonymous()],
      () => admin.post_call(Server.people.invite("Ann", "", "ann@example.com", :herder)),
      () => admin.post_call(Server.people.invite("Ann", "", "amy@example.com", :herder)),
    )
  })
}

// This is called for each of two users, on one server. If the test can't make an export work, it
// prints a line to add here, and a release waits for that.
fn set_up_users(name: Str) -> Customer {
  (user, signed_out, admin) = (joined(name), joined("old-{name}"), signed_in("admin"))
  expect signed_out.post("/_calls/sign_out", "").status() == 204
  (leaver, leaver_id) = invited("left-{name}", :leader)
  fence_id = add_fence(admin, "{name}'s fence")
  patrol(user, fence_id, 0, 5, on: -1)
  claim_stretch(user, fence_id, 5, 10)
  held = copy user.send(Server.status.one(fence_id)).claims[0]
  user.send(Server.claims.release(fence_id, held.herder_id, held.stretch))
  claim_stretch(user, fence_id, 5, 10)
  Customer {
    people: [user],
    staff: [copy admin],  // They may see every user's data.
    staff_only: ["/_calls/people/*", "/_calls/fences/*"],
    refused: [(signed_out, "/_calls/account/me")],
    leavers: [(leaver, admin.new_call(Server.people.set_disabled(leaver_id, true)))],
  }
}
