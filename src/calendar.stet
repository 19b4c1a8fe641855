// The group's days. Everyone goes by the server's, whatever their own device says.
import calls
import time { Date }
import tzdata
import ../share/promise { AllowedDays }
import ../share/time_zone { home_zone_name }

const home_zone = tzdata.load(home_zone_name) else panic("tzdata has that zone")

pub fn today(now: Moment) -> Date { home_zone.to_local(now).date }

pub spec fn has_come(day: Date, now: Moment) -> Bool { day.year >= 2000 and day <= today(now) }

// Refuses a day on which nothing can have been seen or done, with the reason at the field `day`.
pub fn check_has_come(day: Date, now: Moment) {
  claim succeeds == has_come(day, now)

  if day > today(now) {
    fail calls.invalid("That day hasn't come yet.", field: "day")
  }

  if day.year < 2000 {
    fail calls.invalid("That's too long ago. Check the year.", field: "day")
  }
}

// Refuses a day that's blank or out of range, with the range at the field `day`.
pub fn checked_promise(day: Date?, allowed: AllowedDays) -> Date {
  claim succeeds == (day is some(given) and allowed.earliest <= given <= allowed.latest)
  claim if succeeds { result == day }

  if day is some(given) and allowed.earliest <= given <= allowed.latest { return given }
  fail calls.invalid(
    "Choose a day from {in_words(allowed.earliest)} to {in_words(allowed.latest)}.",
    field: "day",
  )
}

fn in_words(day: Date) -> Text { "{day.day} {time.month_names[day.month - 1]} {day.year}" }
