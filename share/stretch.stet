// Places along a fence, which are known by their kilometer marks.

pub type Km = Decimal(1)

// A place on a fence, to the nearest hundred meters.
pub type Mark = Km where 0 <= it <= 999.9, "Enter a kilometer mark from 0 to 999.9."

// The fence between two marks.
pub data Stretch { start: Mark, end: Mark } where start < end

// People travel a fence in either direction, so the marks may come in either order.
pub fn Stretch.between(one: Mark, other: Mark) -> Stretch? {
  if one == other { return none }
  Stretch { start: min(one, other), end: max(one, other) }
}

pub spec fn Stretch.is_between(self, one: Mark, other: Mark) -> Bool {
  (@start == one and @end == other) or (@start == other and @end == one)
}

pub fn Stretch.length(self) -> Km {
  claim result.units == @end.units - @start.units

  @end - @start
}

// Step n is the hundred meters that begin n * 100 m from km 0.
pub fn Stretch.has_step(self, step: Int) -> Bool { @start.units <= step < @end.units }

pub spec fn is_between(step: Int, one: Mark, other: Mark) -> Bool {
  one.units <= step < other.units or other.units <= step < one.units
}

// A mark is on a stretch if the hundred meters on either side of it are.
pub fn Stretch.has_mark(self, mark: Mark) -> Bool {
  claim result == (@has_step(mark.units) or @has_step(mark.units - 1))

  @start <= mark <= @end
}

pub fn Stretch.contains(self, other: Stretch) -> Bool {
  claim result == every step in other.start.units..other.end.units { @has_step(step) }

  @start <= other.start and other.end <= @end
}

// Two stretches that only meet at a mark don't overlap.
pub fn Stretch.overlaps(self, other: Stretch) -> Bool {
  claim result == any step in @start.units..@end.units { other.has_step(step) }

  @start < other.end and other.start < @end
}

// Whether the parts lie on this stretch, in order, with no place in two of them.
pub spec fn Stretch.has_in_order(self, parts: [Stretch]) -> Bool {
  (every part in parts { @contains(part) }) and every j in 0..parts.size {
    every i in 0..j { parts[i].end <= parts[j].start }
  }
}

// Leaves out the decimal of a whole number, as the marks on a fence do.
pub fn km_text(km: Km) -> Text {
  if km.units % 10 == 0 { "{km.units / 10}" } else { "{km}" }
}

pub fn Stretch.label(self) -> Text { "km {km_text(@start)}–{km_text(@end)}" }

expect Stretch.between(12.5, 3.0)?.label() == "km 3–12.5"
expect Stretch.between(4.0, 4.0) is none
