// The group's days. Everyone goes by the server's, whatever their own device says.
import calls
import time { Date }
import tzdata
import ../share/time_zone { home_zone_name }

const home_zone = tzdata.load(home_zone_name) else panic("tzdata has that zone")

pub fn today(now: Moment) -> Date { home_zone.to_local(now).date }

pub spec fn has_come(day: Date, now: Moment) -> Bool { day.year >= 2000 and day <= today(now) }

// Refuses a day on which nothing can have been seen or done, with the reason at the field `day`.
pub fn check_has_come(day: Date, now: Moment) {
  claim succeeds == has_come(day, now)

  if day > today(now) {
    fail calls.invalid("That day hasn't come yet.", field: "day")
  }

  if day.year < 2000 {
    fail calls.invalid("That's too long ago. Check the year.", field: "day")
  }
}
