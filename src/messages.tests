// Messages that show together can each be read, and leave the bar of links free. Only a page that's
// laid out shows that, so these run in Chromium.
import test_tabs { BrowserTab, css }
import server/scenarios { wait }
import ./helpers {
  add_fence, claim_stretch, invited, patrol, press_before_outage, press_while,
  press_with_replies_lost, report_break, signed_in, take_steps,
}
import ./main { play }

with scenarios, test_tabs

test "a herder can read what they hold again, beside the message about an outage" {
  set_time_limit(2m)
  play(() => {
    (north, bo) = (add_fence(signed_in("admin")), invited("bo"))
    claim_stretch(bo, north, 5, 10)
    patrol(bo, north, 5, 10, on: 0)
    tab = bo.open_tab("/log")
    tab.resize(each(390, 360), 740)
    tab.click("Remove bo's patrol of North, km 5–10")
    press_before_outage(tab, "Remove", () => wait(1m))
    expect tab.is_visible("You hold North, km 5–10 again.")
    expect tab.has_text(css("#notices"), "was saved after all")
    (toast, notice) = (tab.bounding_box(css(".toast")), tab.bounding_box(css("#notices")))
    bar = tab.bounding_box(css("nav"))
    expect not toast.overlaps(notice) and not toast.overlaps(bar) and not notice.overlaps(bar)
  })
}

// ## Any messages, on any screen

// `count` is how many show at its end.
table Situation      | count: Int {
  // Two toasts come along with the news of an outage.
  late_patrol        | 3
  // The notice of a save in doubt is there before the toast, and an unsent report before either.
  toast_after_notice | 3
  // The toast is there first, and the connection then goes.
  notice_after_toast | 2
  // A form's own message shows with the one about the page, in a dialog and on a screen.
  failed_report      | 2
  failed_password    | 2
  // A refusal shows while an earlier notice and a toast still do.
  refusal_in_a_crowd | 3
}

const a_gap: List<Text> = ["Report a break", "At km=7"]
const a_patrol_past_a_break: List<Text> = ["Log a patrol", "From km=0", "To km=5"]

fn leave_a_doubt(tab: BrowserTab) {
  take_steps(tab, a_gap)
  press_with_replies_lost(tab, "Send report")
  tab.press("escape")
}

fn Situation.bring_about(self, tab: BrowserTab) {
  match self {
    :late_patrol => {
      take_steps(tab, a_patrol_past_a_break)
      press_before_outage(tab, "Save patrol", () => wait(1m))
    }
    :toast_after_notice => {
      leave_a_doubt(tab)
      take_steps(tab, ["Log a patrol", "From km=10", "To km=15", "Save patrol"])
    }
    :notice_after_toast => {
      take_steps(tab, a_patrol_past_a_break)
      tab.click("Save patrol")
      tab.set_network(:offline)
      wait(5s)
      expect test_tabs.becomes_true(4s, () => tab.count(css("#notices")) > 0)
    }
    :failed_report => {
      take_steps(tab, a_gap)
      press_while(tab, :offline, "Send report")
    }
    :failed_password => {
      tab.visit("/account")
      tab.type("Current password", "a-password")
      tab.type("New password", "another-password")
      press_while(tab, :offline, "Change password")
    }
    :refusal_in_a_crowd => {
      Situation.toast_after_notice.bring_about(tab)
      wait(1s)
      take_steps(tab, ["Report a break", "At km=25", "Send report"])
      wait(1s)
      tab.click("Send report")
    }
  }

  wait(500ms)
}

test "no message is covered by another or off the screen, and none covers the bar of links" {
  set_time_limit(5m)
  play(() => {
    leader = signed_in("admin")
    _ = report_break(leader, add_fence(leader), 3, on: 0)
    situation = Situation.all[each(0..Situation.all.size)]
    (width, height) = each((360, 640), (768, 900), (769, 900), (1280, 720))
    tab = leader.open_tab("/")
    tab.resize(width, height)
    situation.bring_about(tab)

    // A dialog is meant to cover the screen behind it, with its bar and what's unsent.
    floating = ".toast, #notices > *"
    rest = if tab.count(css("dialog")) > 0 { "" } else { ", .unsent" }
    shown = tab.bounding_boxes(css("{floating}, .form-error, .field-error{rest}"))
    expect shown.size == situation.count
    for i, box in shown {
      expect box.x >= 0.0 and box.x + box.width <= F64(width)
      expect box.y >= 0.0 and box.y + box.height <= F64(height)
      expect not shown[..i].any(other => other.overlaps(box))
    }

    bar = tab.bounding_box(css("nav"))
    expect not tab.bounding_boxes(css(".toast, #notices{rest}")).any(box => box.overlaps(bar))
  })
}
