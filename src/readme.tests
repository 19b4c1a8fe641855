// Follows the example in README.md, so keep the two the same.
import test_tabs { css }
import server/scenarios
import ./helpers { day, drawn, signed_in, skip_days, take_steps }
import ./main { play }

with scenarios, test_tabs

test "the README's example runs as it's shown, on any day" {
  // The later two have the turn of a year, and then a leap day, among their dates.
  today = each(0, 310, 362)
  play(() => {
    skip_days(today)
    tab = signed_in("admin").open_tab("/")
    expect tab.is_visible("There are no fences yet.")
    take_steps(tab, ["Add a fence", "Name=North", "Last mark (km)=20", "Add fence"], pause: 1s)
    expect drawn(tab, ".piece") == ["0+100 seen-unseen km 0–20: Never seen"]

    take_steps(tab, ["Herd date", "Expected on={day(today + 7)}", "Save"], pause: 1s)
    expect tab.has_text(css(".fence-card hgroup"), "Herd expected in 7 days")

    take_steps(tab, ["Log a patrol", "From km=0", "To km=8", "Save patrol"], pause: 1s)
    expect tab.is_visible("Patrol logged.")
    long_ago = "Day of the patrol={day(today - 20)}"
    take_steps(tab, ["Log a patrol", "From km=5", "To km=14", long_ago, "Save patrol"], pause: 1s)
    expect tab.is_visible("Patrol logged. It's from too early a day to count for the herd.")
    expect drawn(tab, ".piece") == [
      "0+40 seen-ready km 0–8: Seen today by Leader",
      "40+30 seen-old km 8–14: Seen 20 days ago by Leader",
      "70+30 seen-unseen km 14–20: Never seen",
    ]
    expect tab.texts(css(".stats dd")) == ["8 km", "0 km", "12 km", "0"]
    expect tab.texts(css(".to-claim strong, .to-claim small")) == [
      "North, km 14–20",
      "6 km · Never seen",
      "North, km 8–14",
      "6 km · Seen 20 days ago by Leader",
    ]

    take_steps(tab, ["Claim North, km 14–20", "To km=17"], pause: 1s)
    expect tab.value("Promised day") == "{day(today + 3)}"
    tab.click("Claim it")
    expect tab.is_visible("It's yours. Log the patrol when you've been.")
    expect tab.texts(css(".claims strong, .claims small"))
      == ["North, km 14–17", "You claimed it today"]
    expect tab.texts(css(".to-claim strong")) == ["North, km 17–20", "North, km 8–14"]
    expect tab.texts(css(".stats dd")) == ["8 km", "3 km", "9 km", "0"]
  })
}
