// Messages that show together can each be read, and leave the bar of links free. Only a page that's
// laid out shows that, so these run in Chromium.
import test_tabs { BrowserTab, css }
import server/scenarios { wait }
import ./account { joined, signed_in }
import ./helpers { add_fence, claim_stretch, patrol }
import ./main { play }

with scenarios, test_tabs

// The connection drops just after the server gets the save, and comes back a minute later.
fn press_before_outage(tab: BrowserTab, button: Str) {
  tab.set_network(:lost_reply(100), only: "/_calls/")
  tab.click(button)
  tab.set_network(:offline)
  wait(1m)
  tab.set_network(:ok)
  expect test_tabs.becomes_true(30s, () => tab.count(css(".toast")) > 0)
  wait(1s)
}

test "a herder can read what they hold again, beside the message about an outage" {
  set_time_limit(2m)
  play(() => {
    (north, bo) = (add_fence(signed_in("admin")), joined("bo"))
    claim_stretch(bo, north, 5, 10)
    patrol(bo, north, 5, 10, on: 0)
    tab = bo.open_tab("/log")
    tab.resize(each(390, 360), 740)
    tab.click("Remove bo's patrol of North, km 5–10")
    press_before_outage(tab, "Remove")
    expect tab.is_visible("You hold North, km 5–10 again.")
    expect tab.has_text(css("#notices"), "was saved after all")
    (toast, notice) = (tab.bounding_box(css(".toast")), tab.bounding_box(css("#notices")))
    bar = tab.bounding_box(css("nav"))
    expect not toast.overlaps(notice) and not toast.overlaps(bar) and not notice.overlaps(bar)
  })
}
