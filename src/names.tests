// No change gives someone a name that another account has.
import calls { Edit }
import sim
import tasks
import test_tabs { css }
import server/scenarios { TestClient, checkpoint, start, wait }
import ./account { OwnDetails }
import ./helpers { all_names, gets_in, id_of, invite, invited, rename, signed_in }
import ./main { play }
import ./people

with scenarios

test "a herder can't take another's name" {
  play(() => {
    (_, bo) = (invited("ann"), invited("bo"))
    expect rename(bo, "ann") fails e and e.kind is :invalid and e.field == "name"
  })
}

const refusal = "Someone else has that name. Add something to tell them apart, such as an initial."

test "a taken name is refused at its field, even if its owner is disabled" with test_tabs {
  play(() => {
    (inga, nils, bo) = (signed_in("admin"), invited("nils"), invited("bo"))
    nils_id = id_of(inga, "nils")
    rename(nils, "Nils Ánte")
    _ = inga.send(Server.people.set_disabled(nils_id, each(false, true)))

    (office, since) = (inga.open_tab("/people"), checkpoint())
    office.click("Invite someone")
    office.type("Their name", "NILS ÁNTE")
    office.type("Their email", "new@example.com")
    office.click("Invite")
    expect office.texts(css(".field-error")) == [refusal]
    expect office.attribute("Their name", "aria-invalid") == "true"
    wait(1m)
    expect since.outgoing_calls("MAIL").is_empty()

    tab = bo.open_tab("/account")
    tab.type("Name", " nils  ánte ")
    tab.click("Save")
    expect tab.texts(css(".field-error")) == [refusal]
    expect tab.attribute("Name", "aria-invalid") == "true"
    expect all_names(inga) == ["Leader", "Nils Ánte", "bo"]
    for name in ["Nils Ante", "NILS ANTE"] {
      tab.type("Name", name)
      tab.click("Save")
      expect all_names(inga) == ["Leader", "Nils Ánte", name]
    }
  })
}

test "an invitee holds their name until they're withdrawn" {
  play(() => {
    (inga, bo) = (signed_in("admin"), invited("bo"))
    _ = invite(inga, "sara")
    expect rename(bo, "Sara") fails e and e.message == refusal
    inga.send(Server.people.withdraw(id_of(inga, "sara")))
    rename(bo, "Sara")
    expect all_names(inga) == ["Leader", "Sara"]
  })
}

test "an invitation isn't sent again under a taken name, and its first link still works" {
  play(() => {
    (inga, _) = (signed_in("admin"), invited("bo"))
    code = invite(inga, "sara")
    expect inga.send(Server.people.invite("Bo", "", "sara@example.com", :herder)) fails e
      and e.message == refusal
    expect gets_in(code) and all_names(inga) == ["Leader", "bo", "sara"]
  })
}

test "of several who ask for one name at once, just one gets it" (_seed: sim.Seed) {
  play(() => {
    (inga, ann, bo) = (signed_in("admin"), invited("ann"), invited("bo"))
    simulate(only: [], () => {
      (anns, bos, ingas) = tasks.all(
        () => ask_for_elle(ann, "ann"),
        () => ask_for_elle(bo, "bo"),
        () => inga.post_call(Server.people.invite("Elle", "", "elle@example.com", :herder)),
      )

      (replies, names) = ([anns, bos, ingas], all_names(inga))
      expect replies.count(reply => reply.contains(refusal)) == 2
      expect names.count(name => name == "Elle") == 1
      expect names[1..].find("Elle") == replies.find_where(reply => reply.status() < 300)
    })
  })
}

fn ask_for_elle(herder: TestClient, name: Str) -> scenarios.Reply {
  was = OwnDetails { name, family: "" }
  herder.post_call(Server.account.edit_details(Edit.of(was, OwnDetails { ..was, name: "Elle" })))
}

test "each new ADMIN_EMAIL adds a leader under a name that nobody has" {
  play(() => {
    rename(invited("bo"), "LEADER  2")
    start(["ADMIN_EMAIL=second@example.com"])
    start(["ADMIN_EMAIL=third@example.com"])
    expect all_names(signed_in("third")) == ["Leader", "LEADER  2", "Leader 3", "Leader 4"]
  })
}
