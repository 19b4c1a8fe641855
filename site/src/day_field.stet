// The day that a form suggests for a patrol, a break or a repair. A form may be opened, and then
// wait for days, with no coverage, so that's worked out once, as it opens.
import locale
import time { Date }
import ../../share/time_zone { home_zone_name }
import ./layout { Field }

// `last_heard` is the server's day in its last answer, which may be days old. If the device's clock
// is ahead instead, the server refuses the day.
pub fn suggested_day(last_heard: Date, now: Moment) -> Date {
  max(last_heard, locale.local_date(now, zone: home_zone_name) else last_heard)
}

pub view DayField(label: Str, last_heard: Date) {
  // A field's default follows its `value`, so this mustn't be live.
  var day = suggested_day(last_heard, Clock.now())

  <Field label={label} name="day" type="date" value={@day} required/>
}
