// What has to be true of every form about a fence. List a new form here.
import test_tabs { BrowserTab, css }
import server/scenarios { TestClient, wait }
import ./fences { FenceDetails }
import ./helpers {
  add_fence, claim_break, claim_stretch, day, invited, leave_in_pocket, patrol, rename,
  report_break, signed_in, skip_days,
}
import ./main { play }
import ./state { Landmark }

with scenarios, test_tabs

// `button` opens it from the screen that `open_fence` shows. `day_field` is blank if it has none
// for the day on which something was seen or done.
table Form     | button: Str                      | day_field: Str {
  new_patrol   | "Log a patrol"                   | "Day of the patrol"
  own_claim    | "Log North, km 0–5"              | "Day of the patrol"
  new_break    | "Report a break"                 | "Found on"
  break_repair | "Repair North, km 3"             | "Repaired on"
  correction   | "Correct North, km 3"            | ""
  new_claim    | "Claim North, km 5–20"           | ""
  promised_day | "Move the day for North, km 0–5" | ""
  break_claim  | "Claim North, km 3"              | ""
  repair_day   | "Move the day for North, km 4"   | ""
  herd_date    | "Herd date"                      | ""
  fence_marks  | "Edit fence"                     | ""
}

fn open_fence(leader: TestClient, fence_id: Str, break_note: Str = "") -> BrowserTab {
  claim_stretch(leader, fence_id, 0, 5)
  _ = report_break(leader, fence_id, 3, on: -1, note: break_note)
  claim_break(leader, report_break(leader, fence_id, 4, on: -1))
  leader.open_tab("/fences/{fence_id}")
}

// From a scene's start until just after the group's midnight. In UTC it's then still the day
// before.
const overnight = 14h

// A screen's text has each field as <LABEL: "VALUE">.
fn fields_shown(tab: BrowserTab) -> List<Text> {
  tab.screen().split('<').list()[1..].map(it => Text(it.cut('>').0))
}

test "an open form stays as it is, when the day turns and others go on working" {
  set_time_limit(2m)
  play(() => {
    (leader, ann) = (signed_in("admin"), invited("ann"))
    north = add_fence(leader)
    tab = open_fence(leader, north)
    tab.click(Form.all[each(0..Form.all.size)].button)
    at_first = fields_shown(tab)
    expect not at_first.is_empty()

    leave_in_pocket(tab, overnight, then: :offline)
    patrol(ann, north, 0, 8, on: 1)
    claim_stretch(ann, north, 15, 20)
    tab.set_network(:ok)
    wait(10s)
    expect tab.count(css("dialog")) == 1 and tab.screen().contains("Seen today by ann")
    expect fields_shown(tab) == at_first
  })
}

test "a form suggests the day that it's opened on, even if the page's news is older" {
  set_time_limit(2m)
  play(() => {
    leader = signed_in("admin")
    tab = open_fence(leader, add_fence(leader))
    leave_in_pocket(tab, overnight, then: :offline)
    for form in Form.all.filter(it => not it.day_field.is_empty()) {
      tab.click(form.button)
      expect tab.value(form.day_field) == "{day(1)}"
      tab.click("Cancel")
    }
  })
}

test "a promise is suggested from the day that its form is opened on, too" {
  play(() => {
    leader = signed_in("admin")
    tab = open_fence(leader, add_fence(leader))
    leave_in_pocket(tab, overnight, then: :offline)
    tab.click(each(Form.new_claim, Form.break_claim).button)
    expect tab.value("Promised day") == "{day(4)}"
  })
}

test "every form, question and screen fits a phone, with the longest words allowed" {
  set_time_limit(2m)
  play(() => {
    (leader, name) = (signed_in("admin"), "W".repeat(60))
    rename(leader, "W".repeat(100), family: name)
    landmarks: List<Landmark> = [Landmark { id: 1, name, at: 5 }]
    fence_id = leader.send(Server.fences.add(FenceDetails { name, last_mark: 20, landmarks }))
    patrol(leader, fence_id, 0, 2, on: -1, note: "W".repeat(500))
    claim_stretch(leader, fence_id, 10, 12, until: 0)
    skip_days(1)
    tab = open_fence(leader, fence_id, break_note: "W".repeat(500))
    tab.resize(360, 740)
    for button in Form.all.map(it => Text(it.button)) + ["Release North, km 0–5"] {
      tab.click(button.replace("North", name))
      expect not tab.overflows_horizontally(css("dialog"))
      tab.press("escape")
    }

    for address in ["/", "/fences/{fence_id}", "/breaks", "/log", "/families", "/people"] {
      tab.visit(address)
      expect not tab.overflows_horizontally(css("html"))
    }
  })
}
