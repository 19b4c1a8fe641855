// A form is one entry, which is saved once, and a form that's opened afresh is another.
import sim
import tasks
import test_tabs { css }
import server/scenarios { TestClient, checkpoint, wait }
import ./breaks
import ./helpers {
  add_fence, claim_stretch, day, gets_in, invited, leave_in_pocket, mailed_code, mark_repaired,
  press_past_warning, press_with_replies_lost, promises, report_break, signed_in, skip_days,
  take_steps,
}
import ./main { play }
import ./state { Damage }
import ./status

with scenarios, test_tabs

const a_gap: List<Text> = ["Report a break", "At km=3"]

fn open_and_repaired(herder: TestClient) -> (Int, Int) {
  (herder.send(Server.status.all())[0].open_breaks.size, herder.send(Server.breaks.repaired()).size)
}

test "a gap that's reported again in a new form, after lost replies, is a new break" {
  play(() => {
    (north, bo) = (add_fence(signed_in("admin")), invited("bo"))
    tab = bo.open_tab("/")
    take_steps(tab, a_gap)
    press_with_replies_lost(tab, "Send report")
    tab.click("Cancel")
    mark_repaired(bo, bo.send(Server.status.one(north)).open_breaks[0].facts, on: 0)
    wait(3h)
    take_steps(tab, a_gap)
    press_past_warning(tab, "Send report")
    expect open_and_repaired(bo) == (1, 1)
  })
}

test "a gap that's sent again in the same form is one break" {
  play(() => {
    (_, bo) = (add_fence(signed_in("admin")), invited("bo"))
    tab = bo.open_tab("/")
    take_steps(tab, a_gap)
    press_with_replies_lost(tab, "Send report")
    tab.click("Send report")
    expect open_and_repaired(bo) == (1, 0) and tab.count(css("dialog")) == 0
  })
}

test "a claim that's made again in a new form is refused if someone else now has it" {
  play(() => {
    (north, ann, bo) = (add_fence(signed_in("admin")), invited("ann"), invited("bo"))
    tab = bo.open_tab("/")
    tab.click("Claim North, km 0–20")
    press_with_replies_lost(tab, "Claim it")
    tab.click("Cancel")
    tab.click("Release North, km 0–20")
    tab.click("Release")
    wait(1h)
    tab.click("Claim North, km 0–20")
    claim_stretch(ann, north, 0, 20)
    wait(3s)
    press_past_warning(tab, "Claim it")
    expect tab.texts(css(".form-error")) == ["ann has already claimed km 0–20."]
    expect tab.count(css(".toast")) == 0 and promises(bo, north) == ["ann km 0–20 0..3"]
  })
}

test "a herder is told that a stretch or a break is theirs" {
  play(() => {
    (north, bo) = (add_fence(signed_in("admin")), invited("bo"))
    _ = report_break(bo, north, 3, on: 0)
    tab = bo.open_tab("/")
    if each(false, true) { tab.set_network(:offline) }
    tab.click(each("Claim North, km 0–20", "Claim North, km 3"))
    wait(1m)
    tab.set_network(each(:ok, :lost_reply(1)))
    tab.click("Claim it")
    wait(4s)
    expect tab.texts(css(".toast")) is [toast] and toast.starts_with("It's yours.")
  })
}

test "they aren't told that of a claim that has ended since it was saved" {
  play(() => {
    (north, bo) = (add_fence(signed_in("admin")), invited("bo"))
    _ = report_break(bo, north, 3, on: 0)
    tab = bo.open_tab("/")
    tab.click(each("Claim North, km 0–20", "Claim North, km 3"))
    tab.type("Promised day", "{day(0)}")
    press_with_replies_lost(tab, "Claim it")
    (time, news) =
      each((1m, "It's yours."), (15h, "That claim was saved, but may since have ended."))
    leave_in_pocket(tab, time)
    tab.click("Claim it")
    expect tab.texts(css(".toast")) is [toast] and toast.starts_with(news)
  })
}

const an_invitation: List<Text> = ["Invite someone", "Their name=cy", "Their email=cy@example.com"]

test "someone who is invited again in a new form gets a new link" {
  play(() => {
    tab = signed_in("admin").open_tab("/people")
    take_steps(tab, an_invitation)
    press_with_replies_lost(tab, "Invite")
    tab.click("Cancel")
    tab.click("Manage cy@example.com")
    tab.click("Withdraw invitation")
    since = checkpoint()
    take_steps(tab, an_invitation)
    press_past_warning(tab, "Invite")
    expect tab.texts(css(".list small")) == ["admin@example.com", "cy@example.com"]
    expect gets_in(mailed_code("cy", since))
  })
}

test "an entry that two tabs send at once is saved once, and is still known after a month" (
  _seed: sim.Seed,
) {
  play(() => {
    (north, ann, bo) = (add_fence(signed_in("admin")), invited("ann"), invited("bo"))
    reporting = Server.breaks.report(north, Damage { at: 3, severity: :gap, day: day(0) }, "1")
    simulate(only: [], () => {
      replies = tasks.map_index(2, _ => bo.post_call(reporting))
      expect replies.count(reply => reply.status() < 300) == 1
    })

    skip_days(29)
    expect bo.send(reporting) fails e and e.message.contains("had already saved this")
    expect open_and_repaired(bo) == (1, 0)

    // Nobody's id is in anyone else's way.
    ann.send(reporting)
    expect open_and_repaired(bo) == (2, 0)
  })
}
