import ./helpers { day }

fn freshness_of(plan: Plan, offsets: [Int]) -> List<Freshness> {
  offsets.map(offset => plan.freshness(day(offset), day(0)))
}

test "an inspection's age is measured on the day that the herd comes" {
  plan = Plan { herd_day: day(10), max_age: 14 }
  expect plan.counts_from(day(0)) == day(-4)
  expect freshness_of(plan, [0, -4, -5, -14, -15, -90, -91])
    == [:ready, :ready, :too_early, :too_early, :old, :old, :very_old]
  expect plan.freshness(none, day(0)) is :unseen
}

test "with no herd to come, it's measured today" {
  plan = Plan { herd_day: each(none, some(day(-30)), some(day(0))), max_age: 7 }
  expect freshness_of(plan, [-7, -8]) == [:ready, :old]
}

test "while the herd is far off, even today's patrol is too early" {
  expect freshness_of(Plan { herd_day: day(15), max_age: 14 }, [0]) == [:too_early]
}

test "a generous limit wins over the line for very old" {
  expect freshness_of(Plan { max_age: 120 }, [-120, -121]) == [:ready, :very_old]
}
