// Where marks fall in a drawing, as percentages of the fence's length.
import ../../share/stretch { Km, Stretch }

pub fn position(extent: Stretch, mark: Km) -> F64 {
  F64(mark.units - extent.start.units) * 100.0 / F64(extent.length().units)
}

pub fn width(extent: Stretch, part: Stretch) -> F64 {
  F64(part.length().units) * 100.0 / F64(extent.length().units)
}

const spacings: List<Km> = [0.1, 0.2, 0.5, 1, 2, 5, 10, 20, 50, 100]
const most_gaps = 8

// The marks that get a post and a number: both ends, and round numbers that don't crowd them.
pub fn posts(extent: Stretch) -> List<Km> {
  spacing = spacings.first_where(it => it * most_gaps >= extent.length()) else 200
  var marks: List<Km> = [extent.start]
  for step in 0..extent.end.units by spacing.units {
    room = min(step - extent.start.units, extent.end.units - step)
    if room * 10 >= spacing.units * 7 { marks.push(Km.units(step)) }
  }

  marks.push(extent.end)
  marks
}

expect posts(Stretch { start: 0, end: 20 }) == [0, 5, 10, 15, 20]
expect posts(Stretch { start: 38.5, end: 61 }) == [38.5, 45, 50, 55, 61]
expect posts(Stretch { start: 0, end: 0.1 }) == [0, 0.1]
