// The days that a herder may promise to have been by. The server refuses any other, and the page
// suggests one.
import time { Date }

// What the form that moves a promise edits. A blank day is sent, to be refused with the range.
pub data Promise { day: Date? }

pub data AllowedDays { earliest: Date, latest: Date }

// `counts_from` is the first day on which a patrol counts.
pub fn for_stretch(today: Date, herd_day: Date?, counts_from: Date) -> AllowedDays {
  AllowedDays { earliest: max(today, counts_from), latest: latest_day(today, herd_day) }
}

// A repair is never too early.
pub fn for_break(today: Date, herd_day: Date?) -> AllowedDays {
  AllowedDays { earliest: today, latest: latest_day(today, herd_day) }
}

fn latest_day(today: Date, herd_day: Date?) -> Date {
  if herd_day is some(day) and day > today { shifted(day, -1) } else { shifted(today, 30) }
}

pub fn AllowedDays.suggested(self) -> Date { min(shifted(@earliest, 3), @latest) }

fn shifted(day: Date, days: Int) -> Date {
  day.plus_days(days) else panic("the calendar goes on for a month either way")
}
