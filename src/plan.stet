// When the herd is expected at a fence, and which inspections are recent enough for it.
import time { Date, days_between }
import ../share/promise { AllowedDays }

pub type MaxAge = Int where 1 <= it <= 365, "Enter a number of days from 1 to 365."

pub data Plan { herd_day: Date? = none, max_age: MaxAge = 14 }

// Whether an inspection is within the leader's limit on a given day.
spec fn Plan.allows(self, seen: Date, on: Date) -> Bool { days_between(seen, on) <= @max_age }

pub spec fn Plan.counts(self, seen: Date, today: Date) -> Bool {
  @allows(seen, on: today) and @allows(seen, on: @herd_day else today)
}

// The earliest day on which a patrol counts. Ages are measured on the day that the herd arrives, or
// today if that has passed or isn't known, so an inspection never stays good for ever.
pub fn Plan.counts_from(self, today: Date) -> Date {
  // No inspection that counts is too old, either today or when the herd comes.
  claim days_between(result, today) <= @max_age
  claim if @herd_day is some(herd_day) { days_between(result, herd_day) <= @max_age }

  // And a day earlier would be.
  claim days_between(result, today) == @max_age
    or (@herd_day is some(herd_day) and days_between(result, herd_day) == @max_age)

  claim every seen: Date { (seen >= result) == @counts(seen, today) }

  needed_on = if @herd_day is some(herd_day) and herd_day > today { herd_day } else { today }
  needed_on.plus_days(-@max_age) else panic("the calendar goes back a year from today")
}

// Whether a day is still to come, and before the herd, or within 30 days if no herd is on its way.
// That's all that a repair's promise needs. A patrol's also has to be for a day that `counts`.
pub spec fn Plan.is_soon_enough(self, day: Date, today: Date) -> Bool {
  today <= day
    and if @herd_day is some(herd_day) and herd_day > today {
      day < herd_day
    } else {
      days_between(today, day) <= 30
    }
}

pub fn Plan.days_for_stretch(self, today: Date) -> AllowedDays {
  claim every day: Date {
    (result.earliest <= day <= result.latest)
      == (@is_soon_enough(day, today) and @counts(day, today))
  }

  // The harm: a plan leaves no day to promise, and so nobody can claim.
  claim result.earliest <= result.latest

  promise.for_stretch(today, @herd_day, @counts_from(today))
}

pub fn Plan.days_for_break(self, today: Date) -> AllowedDays {
  claim every day: Date {
    (result.earliest <= day <= result.latest) == @is_soon_enough(day, today)
  }

  claim result.earliest <= result.latest

  promise.for_break(today, @herd_day)
}

// A promise stays as it is when the plan changes, so it may no longer suit the herd, or be
// further off than is allowed with none to come.
pub type Timing = in_time | too_late | too_early | too_far_ahead

pub spec fn Plan.misses_the_herd(self, promised: Date, today: Date) -> Bool {
  @herd_day is some(herd_day) and today < herd_day <= promised
}

pub spec fn Plan.is_too_far_ahead(self, promised: Date, today: Date) -> Bool {
  (@herd_day else today) <= today and days_between(today, promised) > 30
}

pub spec fn Plan.is_right_timing(self, timing: Timing, promised: Date, today: Date) -> Bool {
  (is_late, is_far) = (@misses_the_herd(promised, today), @is_too_far_ahead(promised, today))
  match timing {
    :in_time => not is_late and not is_far and @counts(promised, today)
    :too_late => is_late
    :too_early => not @counts(promised, today)
    :too_far_ahead => is_far
  }
}

pub fn Plan.timing_of_repair(self, promised: Date, today: Date) -> Timing {
  if promised <= @days_for_break(today).latest { return :in_time }
  if @herd_day is some(day) and day > today { :too_late } else { :too_far_ahead }
}

pub fn Plan.timing_of_patrol(self, promised: Date, today: Date) -> Timing {
  claim @is_right_timing(result, promised, today)

  if promised < @counts_from(today) { :too_early } else { @timing_of_repair(promised, today) }
}

// `too_early` is recent enough today, but won't be by the time that the herd comes.
pub type Freshness = ready | too_early | old | very_old | unseen

pub const very_old_days = 90

// Each color means what the legend says of it, whose figure is written out here.
pub spec fn Plan.is_right_color(self, color: Freshness, last_seen: Date?, today: Date) -> Bool {
  seen = last_seen else return color is :unseen
  match color {
    :ready => @counts(seen, today)
    :too_early => @allows(seen, on: today) and not @counts(seen, today)
    :old => not @allows(seen, on: today) and days_between(seen, today) <= 90
    :very_old => not @allows(seen, on: today) and days_between(seen, today) > 90
    :unseen => false
  }
}

pub fn Plan.freshness(self, last_seen: Date?, today: Date) -> Freshness {
  claim (result is :ready) == (last_seen is some(seen) and seen >= @counts_from(today))
  claim (result is :unseen) == (last_seen is none)
  claim @is_right_color(result, last_seen, today)

  day = last_seen else return :unseen
  if day >= @counts_from(today) { return :ready }
  age = days_between(day, today)
  if age <= @max_age { :too_early } else if age <= very_old_days { :old } else { :very_old }
}

// The harm: a herder goes out, and the stretch then looks worse than it did.
pub proof fn a_later_patrol_never_looks_worse(plan: Plan, earlier: Date, later: Date, today: Date) {
  require earlier <= later and today.year >= 2000
  claim Int(plan.freshness(later, today)) <= Int(plan.freshness(earlier, today))
}
