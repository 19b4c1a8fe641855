// An invitation lasts only while its sender is a leader.
import sim
import tasks
import test_tabs { css }
import server/scenarios { TestClient, anonymous, checkpoint, kill, start, wait }
import ./account
import ./helpers { gets_in, id_of, invite, invited, mailed_code, signed_in }
import ./main { play }
import ./people
import ./reset
import ./roles { Role }

with scenarios

test "a disabled leader doesn't get back in by inviting a second address" {
  play(() => {
    (inga, per) = (invited("inga", :leader), invited("per", :leader))
    per_id = id_of(inga, "per")
    code = invite(per, "per-again", :leader)
    _ = inga.send(Server.people.set_disabled(per_id, true))
    expect not gets_in(code)
  })
}

test "disabling a leader ends just his unaccepted invitations, and says whose they were"
    with test_tabs {
  play(() => {
    (inga, per) = (signed_in("admin"), invited("per", :leader))
    (nils, sara) = (invite(per, "nils", :leader), invite(per, "sara"))
    risten = invite(inga, "risten")
    expect gets_in(invite(per, "jon"))

    tab = inga.open_tab("/people")
    tab.click("Manage per@example.com")
    tab.click("Disable")
    tab.click("Disable")
    wait(11m)  // By now, a lost invitation could be mailed again.
    expect tab.is_visible(
      "2 invitations have ended: nils (nils@example.com) and sara (sara@example.com). You can invite them again."
    )
    expect tab.texts(css(".list small"))
      == ["admin@example.com", "per@example.com", "risten@example.com", "jon@example.com"]
    expect not gets_in(nils) and not gets_in(sara)
    expect gets_in(risten) and signed_in("jon").send(Server.account.me()).details.name == "jon"

    since = checkpoint()
    for name in ["nils", "sara", "jon"] {
      anonymous().send(Server.reset.send_link("{name}@example.com"))
    }

    _ = mailed_code("jon", since)
    wait(1m)
    expect since.outgoing_calls("MAIL").size == 1

    tab.click("Manage per@example.com")
    tab.click("Enable")
    expect not gets_in(nils)
    expect gets_in(invite(inga, "nils", :leader))
  })
}

test "an invitation belongs to whoever sent its latest link, also after a restart" with test_tabs {
  play(() => {
    (inga, per) = (signed_in("admin"), invited("per", :leader))
    (nils, from_per) = (invite(per, "nils"), invite(per, "sara"))
    from_inga = invite(inga, "sara")
    start([])

    tab = inga.open_tab("/people")
    tab.click("Manage per@example.com")
    tab.set_network(each(:ok, :lost_reply(1)))
    tab.click("Make herder")
    wait(30s)
    expect tab.is_visible(
      "1 invitation has ended: nils (nils@example.com). You can invite them again."
    )
    expect not gets_in(nils) and not gets_in(from_per) and gets_in(from_inga)
    tab.click("Hide this")
    expect not tab.screen().contains("nils")
  })
}

test "a link that the invitee has asked for again still ends with its leader" {
  play(() => {
    (inga, per) = (signed_in("admin"), invited("per", :leader))
    per_id = id_of(inga, "per")
    _ = invite(per, "nils", :leader)
    wait(11m)
    since = checkpoint()
    anonymous().send(Server.reset.send_link("nils@example.com"))
    code = mailed_code("nils", since)
    _ = inga.send(Server.people.set_disabled(per_id, true))
    expect not gets_in(code)
  })
}

// ## Against a plain model, which is written from NOTES.md

// Inga and Per begin as leaders. The first leader, who always stays one, manages all four.
type Someone = inga | per | nils | sara

type Step =
  | invite(by: Someone, is_nils: Bool, role: Role)
  | accept(Someone)
  | set_disabled(Someone, Bool)
  | set_role(Someone, Role)
  | restart

type Steps = List<Step> where it.size <= 12

// Disabling an invitee ends their link, though they stay listed.
data Link { sender: Someone, code: Text, was_disabled: Bool = false }

// `link` is none once they've accepted.
data Account { role: Role, is_disabled: Bool = false, link: Link? = none }

fn Account.leads(self) -> Bool { @role is :leader and not @is_disabled and @link is none }

data Group { admin: TestClient, accounts: Map<Someone, Account> = Map(), codes: List<Text> = [] }

// Takes a step in both the server and the model, unless the model says that it can't be taken.
fn Group.apply(edit self, step: Step) {
  match step {
    :invite(by, is_nils, role) => {
      guest = if is_nils { Someone.nils } else { Someone.sara }
      if @accounts.get(by)?.leads() != true { return }
      if @accounts.get(guest) is some(known) and (known.link is none or known.is_disabled) {
        return
      }

      code = invite(signed_in(by.name), guest.name, role)
      @codes.push(code)
      @accounts[guest] = Account { role, link: Link { sender: by, code } }
    }
    :accept(who) => @try_code(copy (@accounts.get(who)?.link?.code else return))
    :set_disabled(who, is_disabled) => {
      edit account = @accounts.get(who) else return
      account.is_disabled = is_disabled
      if is_disabled and edit account.link is some(link) { link.was_disabled = true }
      _ = @admin.send(Server.people.set_disabled(id_of(@admin, who.name), is_disabled))
    }
    :set_role(who, role) => {
      edit account = @accounts.get(who) else return
      account.role = role
      _ = @admin.send(Server.people.set_role(id_of(@admin, who.name), role))
    }
    :restart => {
      wait(1s)  // A mail that isn't yet known to have arrived would be sent again.
      kill()
      start([])
    }
  }

  leaders = Someone.all.filter(it => @accounts.get(it)?.leads() == true)
  @accounts.retain((_, account) => account.link is not some(link) or leaders.has(link.sender))
}

fn Group.try_code(edit self, code: Str) {
  guest = Someone.all.first_where(it => {
    @accounts.get(it)?.link is some(link) and link.code == code and not link.was_disabled
  })

  expect gets_in(code) == (guest is not none)
  if guest is some(who) { @accounts[who].link = none }
}

fn check_steps(steps: [Step]) {
  play(() => {
    var group = Group { admin: signed_in("admin") }
    for leader in [Someone.inga, :per] {
      _ = invited(leader.name, :leader)
      group.accounts[leader] = Account { role: :leader }
    }

    group.apply(:invite(by: :per, is_nils: true, role: :leader))
    group.apply(:invite(by: :inga, is_nils: false, role: :herder))
    for step in steps {
      group.apply(step)
      listed = group.admin.send(Server.people.list()).map(it => copy it.name)
      expect Someone.all.filter(it => listed.has(it.name))
        == Someone.all.filter(it => group.accounts.has(it))
    }

    for code in copy group.codes { group.try_code(code) }
  })
}

test "a link works only if its sender has been a leader ever since" (steps: Steps) {
  check_steps(steps)
}

test "an invitee who is disabled or demoted still goes with their sender" {
  check_steps([
    each(Step.set_disabled(:nils, true), :set_role(:nils, :herder)),
    :set_role(:per, :herder),
  ])
}

test "a leader is removed while he invites one person and another accepts" (
  _seed: sim.Seed,
  is_demoted: Bool,
) {
  play(() => {
    (inga, per) = (signed_in("admin"), invited("per", :leader))
    per_id = id_of(inga, "per")
    code = invite(per, "nils", :leader)
    simulate(only: [], () => {
      (has_accepted, _, _) = tasks.all(
        () => gets_in(code),
        () => per.post_call(Server.people.invite("sara", "", "sara@example.com", :leader)),
        () => if is_demoted {
          inga.send(Server.people.set_role(per_id, :herder))
        } else {
          inga.send(Server.people.set_disabled(per_id, true))
        },
      )

      everyone = inga.send(Server.people.list())
      expect not everyone.any(it => it.is_invited)
      expect everyone.any(it => it.name == "nils") == has_accepted
    })
  })
}
