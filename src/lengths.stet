// A lemma for the distances that the page shows. Only proofs use this.
import ../share/stretch { Stretch }

// The lengths of parts in order add up to the ground that they cover, with nothing counted twice.
pub proof fn lengths_add_up(extent: Stretch, parts: [Stretch], is_covered: fn(Int) -> Bool) {
  require extent.has_in_order(parts)
  require every step in extent.start.units..extent.end.units {
    is_covered(step) == any part in parts { part.has_step(step) }
  }

  claim parts.sum(part => part.length().units)
    == range_list(extent.start.units, extent.end.units).count(is_covered)

  lengths_add_up_to(extent.end.units, extent, parts, is_covered)
}

// By induction: the steps before `end` are those before the last part, that part, and a bare rest.
proof fn lengths_add_up_to(
  end: Int,
  extent: Stretch,
  parts: [Stretch],
  is_covered: fn(Int) -> Bool,
) {
  require extent.has_in_order(parts) and extent.start.units <= end
  require every part in parts { part.end.units <= end }
  require every step in extent.start.units..end {
    is_covered(step) == any part in parts { part.has_step(step) }
  }

  claim parts.sum(part => part.length().units)
    == range_list(extent.start.units, end).count(is_covered)

  if parts.last() is some(last) {
    lengths_add_up_to(last.start.units, extent, parts[..parts.size - 1], is_covered)
    range_list_join(extent.start.units, last.start.units, last.end.units)
    range_list_join(extent.start.units, last.end.units, end)
    prove range_list(last.start.units, last.end.units).count(is_covered) == last.length().units
    prove range_list(last.end.units, end).count(is_covered) == 0
  }
}
