// Combines overlapping trips into when each part of a fence was last seen. It works out an answer
// for every step of a hundred meters, and then joins the neighbors that agree.
import time { Date }
import ../share/stretch { Km, Stretch }

pub data Trip { stretch: Stretch, day: Date }

// A stretch whose steps all have the same value.
pub data Run<T> { stretch: Stretch, value: T }

// Whether `day` is that of the latest trip over a step, or none if there has been no trip over it.
pub spec fn is_latest(day: Date?, trips: [Trip], step: Int) -> Bool {
  match day {
    none => every trip in trips { not trip.stretch.has_step(step) }
    some(latest) => (any trip in trips { trip.stretch.has_step(step) and trip.day == latest })
      and every trip in trips {
        if trip.stretch.has_step(step) { trip.day <= latest }
      }
  }
}

// Divides the whole fence, in order, by the day that each part was last seen.
pub fn last_seen(extent: Stretch, trips: [Trip]) -> List<Run<Date?>> {
  claim extent.has_in_order(result.map(run => run.stretch))
  claim every step in extent.start.units..extent.end.units {
    any run in result { run.stretch.has_step(step) }
  }

  claim every run in result {
    every step in run.stretch.start.units..run.stretch.end.units {
      is_latest(run.value, trips, step)
    }
  }

  runs(extent, latest_days(extent, trips))
}

// Gives the stretches that nobody has claimed and no patrol has covered since `counts_from`, in
// order, each with the day that it was last seen.
pub fn to_claim(
  extent: Stretch,
  trips: [Trip],
  claimed: [Stretch],
  counts_from: Date,
) -> List<Run<Date?>> {
  claim extent.has_in_order(result.map(run => run.stretch))
  claim every step in extent.start.units..extent.end.units {
    (any run in result { run.stretch.has_step(step) })
      == ((every trip in trips { not trip.stretch.has_step(step) or trip.day < counts_from })
        and (every held in claimed { not held.has_step(step) }))
  }

  claim every run in result {
    every step in run.stretch.start.units..run.stretch.end.units {
      is_latest(run.value, trips, step)
    }
  }

  days = latest_days(extent, trips)
  needs = List.filled_by(days.size, step => {
    is_recent = days[step] is some(day) and day >= counts_from
    is_wanted = not is_recent and not claimed.any(held => held.has_step(step))
    Need { last_seen: days[step], is_wanted }
  })

  runs(extent, needs)
    .filter(run => run.value.is_wanted)
    .map(run => Run { stretch: run.stretch, value: run.value.last_seen })
}

data Need { last_seen: Date?, is_wanted: Bool }

// Gives the day that each step was last seen, from km 0 to the fence's end.
fn latest_days(extent: Stretch, trips: [Trip]) -> List<Date?> {
  claim result.size == extent.end.units
  claim every step in 0..result.size { is_latest(result[step], trips, step) }

  var days = List<Date?>.filled(extent.end.units, none)
  for done, trip in trips {
    invariant days.size == extent.end.units
    invariant every step in 0..days.size { is_latest(days[step], trips[..done], step) }

    record(edit days, trip)
  }

  days
}

fn record(edit days: List<Date?>, trip: Trip) {
  claim days.size == (old days).size
  claim every step in 0..days.size {
    days[step]
      == if trip.stretch.has_step(step) {
        later((old days)[step], trip.day)
      } else {
        (old days)[step]
      }
  }

  for step in trip.stretch.start.units..min(trip.stretch.end.units, days.size) {
    days[step] = later(days[step], trip.day)
  }
}

fn later(so_far: Date?, day: Date) -> Date? {
  if so_far is some(known) and known > day { known } else { day }
}

// Joins the steps of `extent` into the longest runs that have one value.
fn runs<T: Equal + Copy + Owned>(extent: Stretch, values: [T]) -> List<Run<T>> {
  require values.size == extent.end.units
  claim extent.has_in_order(result.map(run => run.stretch))
  claim every step in extent.start.units..extent.end.units {
    any run in result { run.stretch.has_step(step) }
  }

  claim every run in result {
    every step in run.stretch.start.units..run.stretch.end.units { values[step] == run.value }
  }

  var found = List<Run<T>>(), start = extent.start.units
  while start < values.size {
    invariant every run in found { run.stretch.end.units <= start }

    end = end_of_run(values, start)
    found.push(Run {
      stretch: Stretch { start: Km.units(start), end: Km.units(end) },
      value: values[start],
    })

    start = end
  }

  found
}

fn end_of_run<T: Equal>(values: [T], start: Int) -> Int {
  require 0 <= start < values.size
  claim start < result <= values.size
  claim every step in start..result { values[step] == values[start] }

  var end = start + 1
  while end < values.size and values[end] == values[start] { end += 1 }
  end
}
