// Messages that show together can each be read, and leave the bar of links free. Only a page that's
// laid out shows that, so these run in Chromium.
import test_tabs { BrowserTab, css }
import server/scenarios { wait }
import ./helpers {
  add_fence, claim_stretch, invited, patrol, press_with_replies_lost, report_break, signed_in,
}
import ./main { play }

with scenarios, test_tabs

// The connection drops just after the server gets the save, and comes back a minute later.
fn press_before_outage(tab: BrowserTab, button: Str) {
  tab.set_network(:lost_reply(100), only: "/_calls/")
  tab.click(button)
  tab.set_network(:offline)
  wait(1m)
  tab.set_network(:ok)
  expect test_tabs.becomes_true(30s, () => tab.count(css(".toast")) > 0)
  wait(1s)
}

test "a herder can read what they hold again, beside the message about an outage" {
  set_time_limit(2m)
  play(() => {
    (north, bo) = (add_fence(signed_in("admin")), invited("bo"))
    claim_stretch(bo, north, 5, 10)
    patrol(bo, north, 5, 10, on: 0)
    tab = bo.open_tab("/log")
    tab.resize(each(390, 360), 740)
    tab.click("Remove bo's patrol of North, km 5–10")
    press_before_outage(tab, "Remove")
    expect tab.is_visible("You hold North, km 5–10 again.")
    expect tab.has_text(css("#notices"), "was saved after all")
    (toast, notice) = (tab.bounding_box(css(".toast")), tab.bounding_box(css("#notices")))
    bar = tab.bounding_box(css("nav"))
    expect not toast.overlaps(notice) and not toast.overlaps(bar) and not notice.overlaps(bar)
  })
}

// ## Any messages, on any screen

// `count` is how many show at its end.
table Situation      | count: Int {
  // Two toasts come along with the news of an outage.
  late_patrol        | 3
  // The notice of a save in doubt is there before the toast, and an unsent report before either.
  toast_after_notice | 3
  // The toast is there first, and the connection then goes.
  notice_after_toast | 2
  // A form's own message shows with the one about the page, in a dialog and on a screen.
  failed_report      | 2
  failed_password    | 2
  // A refusal shows while an earlier notice and a toast still do.
  refusal_in_a_crowd | 3
}

fn fill_in(tab: BrowserTab, button: Str, fields: [(Str, Str)]) {
  tab.click(button)
  for (label, text) in fields { tab.type(label, text) }
}

fn leave_a_doubt(tab: BrowserTab) {
  fill_in(tab, "Report a break", [("At km", "7")])
  press_with_replies_lost(tab, "Send report")
  tab.press("escape")
}

fn log_past_break(tab: BrowserTab) {
  fill_in(tab, "Log a patrol", [("From km", "0"), ("To km", "5")])
}

fn Situation.bring_about(self, tab: BrowserTab) {
  match self {
    :late_patrol => {
      log_past_break(tab)
      press_before_outage(tab, "Save patrol")
    }
    :toast_after_notice => {
      leave_a_doubt(tab)
      fill_in(tab, "Log a patrol", [("From km", "10"), ("To km", "15")])
      tab.click("Save patrol")
    }
    :notice_after_toast => {
      log_past_break(tab)
      tab.click("Save patrol")
      tab.set_network(:offline)
      wait(5s)
      expect test_tabs.becomes_true(4s, () => tab.count(css("#notices")) > 0)
    }
    :failed_report => {
      fill_in(tab, "Report a break", [("At km", "7")])
      tab.set_network(:offline)
      tab.click("Send report")
      wait(1m)
    }
    :failed_password => {
      tab.visit("/account")
      tab.type("Current password", "a-password")
      tab.type("New password", "another-password")
      tab.set_network(:offline)
      tab.click("Change password")
      wait(1m)
    }
    :refusal_in_a_crowd => {
      Situation.toast_after_notice.bring_about(tab)
      wait(1s)
      fill_in(tab, "Report a break", [("At km", "25")])
      tab.click("Send report")
      wait(1s)
      tab.click("Send report")
    }
  }

  wait(500ms)
}

test "no message is covered by another or off the screen, and none covers the bar of links" {
  set_time_limit(5m)
  play(() => {
    leader = signed_in("admin")
    _ = report_break(leader, add_fence(leader), 3, on: 0)
    situation = Situation.all[each(0..Situation.all.size)]
    (width, height) = each((360, 640), (768, 900), (769, 900), (1280, 720))
    tab = leader.open_tab("/")
    tab.resize(width, height)
    situation.bring_about(tab)

    // A dialog is meant to cover the screen behind it, with its bar and what's unsent.
    floating = ".toast, #notices > *"
    rest = if tab.count(css("dialog")) > 0 { "" } else { ", .unsent" }
    shown = tab.bounding_boxes(css("{floating}, .form-error, .field-error{rest}"))
    expect shown.size == situation.count
    for i, box in shown {
      expect box.x >= 0.0 and box.x + box.width <= F64(width)
      expect box.y >= 0.0 and box.y + box.height <= F64(height)
      expect not shown[..i].any(other => other.overlaps(box))
    }

    bar = tab.bounding_box(css("nav"))
    expect not tab.bounding_boxes(css(".toast, #notices{rest}")).any(box => box.overlaps(bar))
  })
}
