fn march(day: Int) -> Date { Date.of(2027, 3, day) else panic("March has that day") }

fn trip(start: Km, end: Km, day: Int) -> Trip {
  Trip { stretch: Stretch { start, end }, day: march(day) }
}

const fence = Stretch { start: 2, end: 20 }

fn described(found: [Run<Date?>]) -> List<Text> {
  found.map(run => "{run.stretch.label()}: {run.value?.day else 0}")
}

expect described(last_seen(fence, [])) == ["km 2–20: 0"]

test "an older trip that's entered afterward only fills in around a newer one" {
  (newer, older) = (trip(5, 10, 9), trip(3, 12.5, 4))
  expect described(last_seen(fence, each([newer, older], [older, newer])))
    == ["km 2–3: 0", "km 3–5: 4", "km 5–10: 9", "km 10–12.5: 4", "km 12.5–20: 0"]
}

test "trips on one day that meet or overlap make one stretch" {
  trips = [trip(2, 8, 5), trip(8, 11, 5), trip(10, 20, 5)]
  expect described(last_seen(fence, trips)) == ["km 2–20: 5"]
}

test "a hundred meters between two trips isn't lost" {
  expect described(last_seen(fence, [trip(2, 8, 5), trip(8.1, 20, 5)]))
    == ["km 2–8: 5", "km 8–8.1: 0", "km 8.1–20: 5"]
}

test "the pieces follow one another from end to end, in any order of entry" (
  extent: Stretch,
  trips: List<Trip>,
) {
  pieces = last_seen(extent, trips)
  expect pieces == last_seen(extent, trips.reversed())
  expect pieces.first()?.stretch.start == extent.start and pieces.last()?.stretch.end == extent.end
  for i in 1..pieces.size {
    expect pieces[i - 1].stretch.end == pieces[i].stretch.start
    expect pieces[i - 1].value != pieces[i].value
  }
}

test "what's left to claim leaves out recent patrols and claims, and keeps each part's own day" {
  trips = [trip(2, 12, 4), trip(6, 8, 5)]
  expect described(to_claim(fence, trips, [Stretch { start: 10, end: 15 }], counts_from: march(5)))
    == ["km 2–6: 4", "km 8–10: 4", "km 15–20: 0"]
}

test "claims that overlap, or are out of order, take each place off the list just once" {
  claimed = [
    Stretch { start: 10, end: 15 },
    Stretch { start: 0, end: 3 },
    Stretch { start: 8, end: 12 },
  ]
  expect described(to_claim(fence, [], claimed, counts_from: march(5)))
    == ["km 3–8: 0", "km 15–20: 0"]
}
