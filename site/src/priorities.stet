// The order in which the work on several fences is listed. Each row has its fence's position.
import ../../src/breaks { ListedBreak }
import ../../src/holders { Holder }
import ../../src/notices { Notice }
import ../../src/state { Damage }
import ../../src/status { FenceStatus, Piece }

// A stretch that nobody has ever seen has waited longest of all.
spec fn has_waited_longer(one: Piece, other: Piece) -> Bool {
  other.last_seen is some(later)
    and (one.last_seen is none or one.last_seen is some(day) and day < later)
}

// Puts first what has waited longest. Ties keep the fences' order, which is the herd's.
pub fn longest_unseen_first(fences: [FenceStatus]) -> List<(Int, Piece)> {
  claim is_permutation(
    result,
    range_list(0, fences.size).flat_map(i => fences[i].to_claim.map(piece => (i, piece))),
  )
  claim every later in 0..result.size {
    every earlier in 0..later {
      has_waited_longer(result[earlier].1, result[later].1)
        or (result[earlier].1.last_seen == result[later].1.last_seen
          and result[earlier].0 <= result[later].0)
    }
  }

  var due = List<(Int, Piece)>()
  for i, fence in fences {
    invariant every row in due { row.0 < i }
    invariant every later in 0..due.size {
      every earlier in 0..later { due[earlier].0 <= due[later].0 }
    }

    due.append(fence.to_claim.map(piece => (i, copy piece)))
  }

  due.sorted_by(((_, piece)) => piece.last_seen?.day_number() else Int.min_value())
}

spec fn is_more_urgent(one: Damage, other: Damage) -> Bool {
  if one.severity == other.severity { one.day < other.day } else { one.severity is :gap }
}

// Puts gaps before weak places, and then the oldest first.
pub fn most_urgent_first(fences: [FenceStatus]) -> List<(Int, ListedBreak)> {
  claim is_permutation(
    result,
    range_list(0, fences.size).flat_map(i => fences[i].open_breaks.map(listed => (i, listed))),
  )
  claim every later in 0..result.size {
    every earlier in 0..later {
      not is_more_urgent(result[later].1.facts.damage, result[earlier].1.facts.damage)
    }
  }

  var open = List<(Int, ListedBreak)>()
  for i, fence in fences {
    open.append(fence.open_breaks.map(listed => (i, copy listed)))
  }

  open.sorted_by(((_, it)) => (it.facts.damage.severity is :weak, it.facts.damage.day))
}

spec fn comes_before(one: Holder, other: Holder) -> Bool {
  if one.is_mine == other.is_mine { one.promised < other.promised } else { one.is_mine }
}

// Puts the reader's own notices first, and then the oldest promise.
pub fn own_then_oldest(fences: [FenceStatus]) -> List<(Int, Notice)> {
  claim is_permutation(
    result,
    range_list(0, fences.size).flat_map(i => fences[i].ran_out.map(notice => (i, notice))),
  )
  claim every later in 0..result.size {
    every earlier in 0..later {
      not comes_before(result[later].1.by.value, result[earlier].1.by.value)
    }
  }

  var all = List<(Int, Notice)>()
  for i, fence in fences { all.append(fence.ran_out.map(notice => (i, copy notice))) }

  all.sorted_by(((_, it)) => (not it.by.value.is_mine, it.by.value.promised))
}
