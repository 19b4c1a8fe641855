// The day that a form suggests for a patrol, a break, a repair or a promise. A form may be opened,
// and then wait for days, with no coverage, so that's worked out once, as it opens.
import locale
import time { Date }
import ../../share/promise
import ../../share/time_zone { home_zone_name }
import ../../src/status { FenceStatus }
import ./layout { Field }

// `last_heard` is the server's day in its last answer, which may be days old. If the device's clock
// is ahead instead, the server refuses the day.
pub fn suggested_day(last_heard: Date, now: Moment) -> Date {
  max(last_heard, locale.local_date(now, zone: home_zone_name) else last_heard)
}

pub view DayField(label: Str, last_heard: Date) {
  // A field's default follows its `value`, so this mustn't be live.
  var day = suggested_day(last_heard, Clock.now())

  <Field label={label} name="day" type="date" value={@day} required/>
}

fn suggested_promise(fence: FenceStatus, now: Moment) -> Date {
  today = suggested_day(fence.today, now)
  promise.for_stretch(today, fence.plan.herd_day, fence.counts_from).suggested()
}

// It isn't `required`, since the server answers a blank day with the range that's allowed.
pub view PromiseField(fence: FenceStatus) {
  var day = suggested_promise(fence, Clock.now())

  <Field label="Promised day" name="day" type="date" value={@day} aria-required="true"/>
}
