import test_tabs { BrowserTab, css, open_tab }
import server/scenarios { TestClient, anonymous, checkpoint, wait }
import ./account
import ./families
import ./helpers {
  add_fence, claim_break, claim_stretch, gets_in, id_of, invite, invited, mailed_code, patrol,
  promises, report_break, signed_in, skip_days,
}
import ./main { play }
import ./people
import ./status

test "a leader invites someone as a leader, demotes them, and disables them"
    with scenarios, test_tabs {
  play(() => {
    (office, since) = (signed_in("admin").open_tab("/people"), checkpoint())
    office.click("Invite someone")
    office.type("Their name", "ann")
    office.type("Their email", "ann@example.com")
    office.type("Their role", "leader")
    office.click("Invite")
    expect gets_in(mailed_code("ann", since))

    ann = signed_in("ann")
    expect ann.send(Server.people.list()).size == 2
    wait(2s)
    office.click("Manage ann@example.com")
    office.click("Make herder")
    expect ann.send(Server.people.list()) fails e and e.kind is :forbidden
    office.click("Manage ann@example.com")
    office.click("Disable")
    office.click("Disable")
    expect ann.send(Server.people.list()) fails e and e.kind is :signed_out
  })
}

test "a herder can't invite anyone, give a role or disable an account" with scenarios {
  play(() => {
    (leader, ann, _) = (signed_in("admin"), invited("ann"), invited("bo"))
    (ann_id, bo_id) = (id_of(leader, "ann"), id_of(leader, "bo"))
    inviting = Server.people.invite("cy", "", "cy@example.com", :herder)
    expect ann.send(inviting) fails e and e.kind is :forbidden
    expect ann.send(Server.people.set_role(ann_id, :leader)) fails e and e.kind is :forbidden
    expect ann.send(Server.people.set_disabled(bo_id, true)) fails e and e.kind is :forbidden
  })
}

test "a leader can disable another, even the first, but not themselves" with scenarios {
  play(() => {
    (ann, first) = (invited("ann", :leader), signed_in("admin"))
    ann_id = id_of(first, "ann")
    _ = ann.send(Server.people.set_disabled(id_of(ann, "admin"), true))
    expect first.send(Server.people.list()) fails e and e.kind is :signed_out
    expect ann.send(Server.people.set_disabled(ann_id, true)) fails e and e.kind is :forbidden
  })
}

test "a herder who has joined can't be invited again or withdrawn, so their name stays"
    with scenarios {
  play(() => {
    (leader, ann) = (signed_in("admin"), invited("ann"))
    ann_id = id_of(leader, "ann")
    expect leader.send(Server.people.invite("Other", "", "ann@example.com", :herder)) fails _
    expect leader.send(Server.people.withdraw(ann_id)) fails _
    expect ann.send(Server.account.me()).details.name == "ann"
  })
}

test "a withdrawn invitation gives no account, and leaves no name behind" with scenarios {
  play(() => {
    leader = signed_in("admin")
    code = invite(leader, "ann", family: "Sara")
    leader.send(Server.people.withdraw(id_of(leader, "ann")))
    expect not gets_in(code)
    expect leader.send(Server.people.list()).size == 1
    expect leader.send(Server.families.shares())
        .flat_map(it => it.members.map(member => copy member.name))
      == ["Leader"]
  })
}

test "a disabled herder's work stays under their name, and enabling them brings back no claim"
    with scenarios {
  play(() => {
    (leader, ann) = (signed_in("admin"), invited("ann"))
    (north, ann_id) = (add_fence(leader), id_of(leader, "ann"))
    patrol(ann, north, 0, 5, on: 0)
    claim_stretch(ann, north, 5, 10)
    _ = report_break(ann, north, 3, on: 0)
    _ = leader.send(Server.people.set_disabled(ann_id, true))
    fence = leader.send(Server.status.one(north))
    expect fence.pieces[0].seen_by == ["ann"] and fence.open_breaks[0].reporter == "ann"

    _ = leader.send(Server.people.set_disabled(ann_id, false))
    expect signed_in("ann").send(Server.status.one(north)).claims.is_empty()
  })
}

// ## Asking before disabling

fn choose_disable(tab: BrowserTab, name: Str) {
  tab.click("Manage {name}@example.com")
  tab.click("Disable")
}

fn question(tab: BrowserTab) -> Text { tab.texts(css("dialog h2, dialog p")).join(" ") }

fn claims_held(herder: TestClient) -> Int {
  herder.send(Server.status.all())
    .sum(fence => fence.claims.size + fence.open_breaks.count(it => it.holder is not none))
}

test "a leader is asked before disabling someone, and told how many claims that ends"
    with scenarios, test_tabs {
  play(() => {
    (inga, bo) = (signed_in("admin"), invited("bo"))
    north = add_fence(inga)
    claim_stretch(bo, north, 0, 5)
    claim_stretch(bo, north, 8, 10)
    claim_break(bo, report_break(bo, north, 3, on: 0))
    tab = inga.open_tab("/people")
    choose_disable(tab, "bo")
    expect question(tab)
      == "Disable bo? They hold 3 claims on stretches and breaks, which will end and won't come back."
    tab.click("Cancel")
    expect claims_held(bo) == 3

    choose_disable(tab, "bo")
    tab.click("Disable")
    expect claims_held(bo) fails e and e.kind is :signed_out
    expect claims_held(inga) == 0
    tab.click("Manage bo@example.com")
    tab.click("Enable")
    expect tab.count(css("dialog")) == 0 and claims_held(signed_in("bo")) == 0
  })
}

test "the question counts just what they hold now, on every fence, and a leader's invitations"
    with scenarios, test_tabs {
  play(() => {
    (inga, per, ann) = (signed_in("admin"), invited("per", :leader), invited("ann"))
    (north, south) = (add_fence(inga), add_fence(inga, "South"))
    claim_stretch(per, north, 0, 5, until: 0)
    claim_break(per, report_break(per, north, 3, on: 0), until: 0)
    claim_stretch(ann, north, 5, 10)
    claim_break(ann, report_break(per, north, 4, on: 0))
    skip_days(1)
    tab = inga.open_tab("/people")
    choose_disable(tab, "per")
    expect question(tab) == "Disable per? They hold no claims. Their unaccepted invitations end."

    claim_stretch(per, south, 0, 5)
    wait(3s)
    tab.click("Disable")
    expect question(tab)
      == "Disable per? They hold 1 claim on stretches and breaks, which will end and won't come back. Their unaccepted invitations end."
    expect claims_held(per) == 3
    wait(1s)
    tab.click("Disable")
    expect claims_held(inga) == 2
  })
}

test "the question counts both parts of a claim that a patrol has cut, and Escape changes nothing"
    with scenarios, test_tabs {
  play(() => {
    (inga, per) = (signed_in("admin"), invited("per", :leader))
    north = add_fence(inga)
    claim_stretch(per, north, 0, 10, until: 3)
    patrol(per, north, 4, 6, on: 0)
    claim_break(per, report_break(per, north, 3, on: 0))
    tab = inga.open_tab("/people")
    choose_disable(tab, "per")
    expect question(tab)
      == "Disable per? They hold 3 claims on stretches and breaks, which will end and won't come back. Their unaccepted invitations end."
    tab.press("escape")
    expect promises(per, north) == ["per km 0–4 0..3", "per km 6–10 0..3"]
    expect claims_held(per) == 3
  })
}
