import calls { Edit, Seen }
import server/access_test { Customer }
import server/scenarios { Reply, TestClient, anonymous, checkpoint }
import server/two_worlds
import ../share/stretch { Km }
import ./account
import ./break_claims
import ./breaks { BreakFacts }
import ./claims
import ./fences { FenceDetails }
import ./helpers {
  add_fence, claim_break, claim_stretch, day, id_of, invited, mark_repaired, patrol, promise_moved,
  report_break, signed_in,
}
import ./holders { Holder }
import ./main { play }
import ./patrols
import ./people
import ./state { Damage, Landmark }
import ./status

// This fails if a herder can change what's another's, or use what's only for leaders. It finds each
// export by itself. What the group is meant to share is listed here.
test "each route keeps users apart" with scenarios {
  set_time_limit(5m)
  access_test.run(play, set_up_users, [
    :shared("/_calls/account/join"),
    :shared("/_calls/reset/*"),
    :shared("/_calls/patrols/latest_on"),
    :shared("/_calls/patrols/list"),
    :shared("/_calls/patrols/log"),
    :shared("/_calls/break_claims/add"),
    :shared("/_calls/breaks/report"),
    :shared("/_calls/breaks/repair"),
    :shared("/_calls/breaks/repaired"),
    :shared("/_calls/claims/add"),
    :shared("/_calls/families/shares"),
    :shared("/_calls/status/*"),
  ])
}

// The test above lets a `:shared` route send anything. This one plays a scene twice, changing only
// a secret, and fails if any route then sends an outsider something different.
test "only a leader can tell what a herder's email address is" with scenarios {
  set_time_limit(5m)
  two_worlds.run(play, worlds => {
    (admin, bo) = (signed_in("admin"), invited("bo"))
    _ = worlds.secretly_either(
      owner: admin,
      outsiders: [bo, anonymous()],
      () => admin.post_call(Server.people.invite("Ann", "", "ann@example.com", :herder)),
      () => admin.post_call(Server.people.invite("Ann", "", "amy@example.com", :herder)),
    )
    fill_log(bo, add_fence(admin))
  })
}

// An address could also get out beside something that its herder did, or in a refusal about that.
test "nor does a herder's work give away their address" with scenarios {
  set_time_limit(5m)
  two_worlds.run(
    play,
    worlds => {
      (admin, bo) = (signed_in("admin"), invited("bo"))
      north = add_fence(admin)
      _ = worlds.secretly_either(
        owner: admin,
        outsiders: [bo, anonymous()],
        () => invite_ann_to_work(admin, "ann", north),
        () => invite_ann_to_work(admin, "amy", north),
      )
      run_into_others_work(bo, north)

      // The test would have Bo replay Ann's own sign-in, password and all. So he guesses here
      // instead.
      _ = bo.post_call(Server.account.sign_in("ann@example.com", "a-wrong-one"))
    },
    except: ["POST /_calls/account/sign_in"],
  )
}

// The herder goes by Ann, whatever her address is. Returns the leader's list, which has that.
fn invite_ann_to_work(admin: TestClient, login: Str, fence_id: Str) -> Reply {
  fill_log(invited(login, name: "Ann"), fence_id)
  admin.post_call(Server.people.list())
}

fn run_into_others_work(herder: TestClient, fence_id: Str) {
  fence = herder.send(Server.status.one(fence_id))
  (held, open) = (fence.claims[0], fence.open_breaks[0].facts)
  Holder { herder_id, promised, .. } = held.by.value
  mended = copy herder.send(Server.breaks.repaired())[0].facts
  expect claim_stretch(herder, fence_id, 0, 20) fails _
  expect herder.send(Server.claims.release(fence_id, herder_id, held.stretch, promised)) fails _
  expect herder.send(
    Server.claims.move(fence_id, herder_id, held.stretch, promise_moved(3, to: 4))
  ) fails _
  expect herder.send(Server.patrols.remove(herder.send(Server.patrols.list())[0].id)) fails _
  expect herder.send(Server.breaks.correct(open.id, Edit.of(open.damage, open.damage))) fails _
  expect claim_break(herder, open) fails _
  expect herder.send(Server.break_claims.move(open.id, promise_moved(3, to: 4))) fails _
  expect herder.send(Server.break_claims.release(open.id, herder_id, day(3))) fails _
  expect mark_repaired(herder, mended, on: 0) fails _
  expect herder.send(Server.breaks.reopen(Seen.of(mended))) fails _
}

// A route that's added later is covered too.
const needs_an_account = """
  /_calls/* except /_calls/account/join /_calls/account/sign_in /_calls/reset/* /_calls/session
  /_calls/sign_out
  """

// The test tries each parameter, and can't make up an Edit that works. So each edit below passes an
// entry's id too, for it to copy. It's an `UnsavedEntryId`, so one does for all of them.
const an_entry_id = "1"

// This is called for each of two users, on one server. If the test can't make an export work, it
// prints a line to add here, and a release waits for that.
fn set_up_users(name: Str) -> Customer {
  (user, signed_out, admin) = (invited(name), invited("old-{name}"), signed_in("admin"))
  expect signed_out.post("/_calls/sign_out", "").status() == 204
  leaver = invited("left-{name}", :leader)
  leaver_id = id_of(admin, "left-{name}")
  fill_log(user, set_up_fence(admin, "{name}'s fence"))
  Customer {
    people: [user],
    staff: [copy admin],  // They may see every user's data.
    staff_only: ["/_calls/people/*", "/_calls/fences/*"],
    refused: [(signed_out, needs_an_account)],
    leavers: [(leaver, admin.new_call(Server.people.set_disabled(leaver_id, true)))],
  }
}

fn set_up_fence(leader: TestClient, name: Str) -> Text {
  landmarks = [Landmark { id: 1, name: "Gate", at: 1 }, Landmark { id: 2, name: "Ford", at: 2 }]
  details = FenceDetails { name, last_mark: 20, landmarks }
  id = leader.send(Server.fences.add(details))
  _ = leader.send(
    Server.fences.update(
      id,
      Edit.of(details, FenceDetails { ..details, last_mark: 25 }),
      an_entry_id,
    )
  )

  id
}

// Leaves a record of each kind, and shows the test the calls that it can't make up by itself.
fn fill_log(herder: TestClient, fence_id: Str) {
  patrol(herder, fence_id, 0, 5, on: -1)
  claim_and_release(herder, fence_id)
  claim_stretch(herder, fence_id, 5, 10)

  found = report_break(herder, fence_id, 3, on: -1, note: "Tree down")
  _ = herder.send(
    Server.breaks.correct(
      found.id,
      Edit.of(found.damage, Damage { ..found.damage, at: 2, severity: :weak }),
      an_entry_id,
    )
  )

  claim_and_release_break(herder, found)
  claim_break(herder, found)

  for at in [Km.units(40), Km.units(50)] {
    mark_repaired(herder, report_break(herder, fence_id, at, on: -1, note: "Elk"), on: 0)
  }

  herder.send(Server.breaks.reopen(Seen.of(herder.send(Server.breaks.repaired())[0].facts)))
}

fn claim_and_release(herder: TestClient, fence_id: Str) {
  claim_stretch(herder, fence_id, 5, 10)
  held = copy herder.send(Server.status.one(fence_id)).claims[0]
  herder_id = held.by.value.herder_id
  _ = herder.send(
    Server.claims.move(fence_id, herder_id, held.stretch, promise_moved(3, to: 4), an_entry_id)
  )
  herder.send(Server.claims.release(fence_id, herder_id, held.stretch, day(4)))
}

fn claim_and_release_break(herder: TestClient, found: BreakFacts) {
  claim_break(herder, found)
  _ = herder.send(Server.break_claims.move(found.id, promise_moved(3, to: 4), an_entry_id))
  listed = herder.send(Server.status.all()).flat_map(fence => copy fence.open_breaks)
  holder =
    listed.first_where(it => it.facts.id == found.id)?.holder?.by.value else panic("it's claimed")
  herder.send(Server.break_claims.release(found.id, holder.herder_id, holder.promised))
}
