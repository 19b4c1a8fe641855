// old_data/ was saved in a scene by a build that didn't record who sent an invitation, and let
// people share a name. It has the leaders Leader (admin) and Per, two herders called Ann (ann and
// other-ann), a patrol by the first of those, and an invitation that Leader sent to Nils.
import calls { Seen }
import time { Date }
import server/scenarios { Call, checkpoint, start, stored_rows, wait }
import ./account
import ./break_claims
import ./breaks
import ./claims
import ./fences { FenceDetails }
import ./helpers {
  all_names, claim_stretch, day, gets_in, id_of, invite, left_to_claim, patrol, promises, ran_out,
  remove_patrol, rename, signed_in,
}
import ./main { play_on }
import ./patrols { PatrolReport }
import ./people
import ./state { Damage }
import ./status

with scenarios

const old_files = embed "old_data/"
const code_for_nils = "b21bc9955a11a506d6ef982afb75923n"

fn play_on_old_data(scene: fn()) {
  play_on(old_files, () => {
    wait(25h)  // Every scene uses the same idempotency keys, and the data keeps its own for a day.
    scene()
  })
}

test "old data opens, and its invitation works for as long as no leader is removed" {
  play_on_old_data(() => {
    admin = signed_in("admin")
    expect admin.send(Server.status.all())[0].pieces[0].seen_by == ["Ann"]
    (ann_id, per_id) = (id_of(admin, "ann"), id_of(admin, "per"))
    expect admin.send(Server.people.set_role(ann_id, :herder)).is_empty()
    expect admin.send(Server.people.set_disabled(ann_id, true)).is_empty()
    expect admin.send(Server.people.set_role(per_id, :leader)).is_empty()
    expect admin.send(Server.people.set_disabled(per_id, false)).is_empty()
    start([])
    expect gets_in(code_for_nils)
  })
}

test "an old invitation ends when any leader is disabled or made a herder" {
  play_on_old_data(() => {
    admin = signed_in("admin")
    per_id = id_of(admin, "per")
    removal =
      each(Server.people.set_disabled(per_id, true), Server.people.set_role(per_id, :herder))
    expect admin.send(removal).map(it => copy it.name) == ["Nils"]
    expect all_names(admin) == ["Leader", "Per", "Ann", "Ann"]
    expect not gets_in(code_for_nils)
  })
}

test "an old invitation that's sent again belongs to that sender" {
  play_on_old_data(() => {
    admin = signed_in("admin")
    code = invite(admin, "nils")
    expect admin.send(Server.people.set_disabled(id_of(admin, "per"), true)).is_empty()
    expect gets_in(code)
  })
}

test "two who already share a name keep it, but can't go back to it" {
  play_on_old_data(() => {
    ann = signed_in(each("ann", "other-ann"))
    rename(ann, "Ann", family: "Sara")
    details = ann.send(Server.account.me()).details
    expect details.name == "Ann" and details.family == "Sara"
    expect rename(signed_in("per"), "Ann") fails e and e.field == "name"
    rename(ann, "Ann S")
    expect rename(ann, "Ann") fails e and e.field == "name"
  })
}

test "a new ADMIN_EMAIL on old data gets a name of its own, and ends no invitation" {
  play_on_old_data(() => {
    start(["ADMIN_EMAIL=new@example.com"])
    expect all_names(signed_in("new")) == ["Leader", "Per", "Ann", "Ann", "Nils", "Leader 2"]
    expect gets_in(code_for_nils)
  })
}

// old_claims/ was saved in a scene by a build that had no promised days. On North, Ann claimed km
// 0–5 on 15 February, and Bo km 5–10 on 14 February and km 10–15 on 1 January.
const old_claims = embed "old_claims/"

test "an old claim is promised for 14 days after it was claimed" {
  play_on(old_claims, () => {
    ann = signed_in("ann")
    north = copy ann.send(Server.status.all())[0].id
    expect promises(ann, north) == ["ann km 0–5 -14..0"]
    expect ran_out(ann, north) == ["bo km 5–10 -1"]
    expect left_to_claim(ann, north) == ["km 5–20"]
  })
}

// old_patrols/ was saved in a scene by a build that gave no claim back. On 1 March, Bo claimed km
// 5–10 of North by 4 March, and logged it.
const old_patrols = embed "old_patrols/"

test "removing an old patrol gives nothing back" {
  play_on(old_patrols, () => {
    wait(25h)
    bo = signed_in("bo")
    north = copy bo.send(Server.status.all())[0].id
    expect remove_patrol(bo, "bo km 5–10").is_empty()
    expect promises(bo, north).is_empty() and left_to_claim(bo, north) == ["km 0–20"]
  })
}

test "an old patrol keeps a part finished, but only a new one gives it back" {
  play_on(old_patrols, () => {
    wait(1h)
    bo = signed_in("bo")
    north = copy bo.send(Server.status.all())[0].id

    // This claim has to be from the old patrol's day, while the data still keeps the usual keys.
    claim_stretch(bo.with_header("idempotency-key", "claim"), north, 0, 10)
    wait(24h)
    patrol(bo, north, 0, 20, on: 0)
    patrol(bo, north, 9, 10, on: 0)
    for which in ["bo km 0–20", "bo km 5–10"] { _ = remove_patrol(bo, which) }
    expect promises(bo, north) == ["bo km 0–5 0..3"]
    expect remove_patrol(bo, "bo km 9–10") == ["km 9–10"]
    expect promises(bo, north) == ["bo km 0–5 0..3", "bo km 9–10 0..3"]
  })
}

// old_entries/ was saved in a scene by an earlier build, and shows whether an entry is still known
// by its details. It has the seven that `entry_calls` sends again, and a break at km 4 to repair.
const old_entries = embed "old_entries/"

// With `is_changed`, each has one detail that differs from what was saved.
fn entry_calls(is_changed: Bool) -> List<Call> {
  (admin, bo) = (signed_in("admin"), signed_in("bo"))
  north = copy bo.send(Server.status.all())[0]
  mended = Seen.of(bo.send(Server.breaks.repaired())[0].facts)
  (note, due): (Text, Date) = if is_changed { ("Elk", day(4)) } else { ("", day(3)) }
  report = PatrolReport { from: 2, to: 9, day: day(0), note }
  damage = Damage { at: 3, severity: :gap, day: day(0), note }
  [
    bo.new_call(Server.patrols.log(north.id, report, "patrol")),
    bo.new_call(Server.breaks.report(north.id, damage, "report")),
    bo.new_call(Server.breaks.repair(mended, day(0), note, "repair")),
    bo.new_call(Server.claims.add(north.id, 10, 15, due, "claim")),
    bo.new_call(Server.break_claims.add(north.open_breaks[0].facts.id, due, "break claim")),
    admin.new_call(Server.fences.add(FenceDetails { name: "North{note}", last_mark: 20 }, "fence")),
    admin.new_call(Server.people.invite("cy", note, "cy@example.com", :herder, "invitation")),
  ]
}

test "an entry of each kind that an earlier build saved isn't saved again" {
  (is_changed, refusal) = each(
    (false, "An earlier try had already saved this, so it wasn't saved again."),
    (true, "An earlier try saved this form as it was then"),
  )
  play_on(old_entries, () => {
    wait(25h)
    (entries, since) = (entry_calls(is_changed), checkpoint())
    at_first = stored_rows().filter(row => not row.table.starts_with("kit_"))
    for entry in entries { expect entry.send().text_at("message").starts_with(refusal) }
    wait(1m)
    expect stored_rows().filter(row => not row.table.starts_with("kit_")) == at_first
    expect at_first.count(row => row.table == "entries") == 7
    expect since.outgoing_calls("MAIL").is_empty()
  })
}
