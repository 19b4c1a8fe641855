// The day that a form suggests for a patrol, a break, a repair or a promise. A form may be opened,
// and then wait for days, with no coverage, so that's worked out once, as it opens.
import locale
import time { Date }
import ../../share/promise
import ../../share/time_zone { home_zone_name }
import ../../src/status { FenceStatus }
import ./layout { Field }

// `last_heard` is the server's day in its last answer, which may be days old. If the device's clock
// is ahead instead, the server refuses the day.
pub fn suggested_day(last_heard: Date, now: Moment) -> Date {
  max(last_heard, locale.local_date(now, zone: home_zone_name) else last_heard)
}

// The same as a date field's text, for a form whose fence may not have been chosen.
pub fn suggested_day_text(fences: [FenceStatus], now: Moment) -> Text {
  if fences is [fence, ..] { "{suggested_day(fence.today, now)}" } else { "" }
}

pub view DayField(label: Str, last_heard: Date) {
  // A field's default follows its `value`, so this mustn't be live.
  var day = suggested_day(last_heard, Clock.now())

  <Field label={label} name="day" type="date" value={@day} required/>
}

fn suggested_promise(fence: FenceStatus, is_for_break: Bool, now: Moment) -> Date {
  today = suggested_day(fence.today, now)
  allowed = if is_for_break {
    promise.for_break(today, fence.plan.herd_day)
  } else {
    promise.for_stretch(today, fence.plan.herd_day, fence.counts_from)
  }

  allowed.suggested()
}

// It isn't `required`, since the server answers a blank day with the range that's allowed.
pub view PromiseField(fence: FenceStatus, is_for_break: Bool = false) {
  var day = suggested_promise(fence, is_for_break, Clock.now())

  <Field label="Promised day" name="day" type="date" value={@day} aria-required="true"/>
}
