// A fence drawn from end to end, with each piece in the color of its last inspection.
import time { days_between }
import ../../share/stretch { km_text, Stretch }
import ../../src/plan { Freshness }
import ../../src/status { FenceStatus, Piece }
import ./scale
import ./wording

pub view FenceDrawing(fence: FenceStatus) {
  <div class="drawing" role="group" aria-label="Drawing of {fence.name}">
    <div class="wire">
      for piece in fence.pieces key piece.stretch.start {
        <DrawnPiece fence={fence} piece={piece}/>
      }
    </div>
    <div class="posts" aria-hidden="true">
      for mark in scale.posts(fence.extent) key mark {
        <span style.left="{scale.position(fence.extent, mark)}%">{km_text(mark)}</span>
      }
    </div>
  </div>
}

// Lies along a part of the fence, in a parent that's as wide as all of it.
pub view Along(extent: Stretch, part: Stretch, children: view(), ...span) {
  <span
    style.left="{scale.position(extent, part.start)}%"
    style.width="{scale.width(extent, part)}%"
    ...
  >
    children()
  </span>
}

view DrawnPiece(fence: FenceStatus, piece: Piece) {
  live description = "{piece.stretch.label()}: {wording.last_seen(piece, fence.today)}"

  <Along
    extent={fence.extent}
    part={piece.stretch}
    class="piece seen-{piece.freshness.name}"
    role="img"
    aria-label={@description}
    data-tip={@description}
  >
    <b>
      match piece.last_seen {
        some(day) => if day == fence.today { "today" } else { "{days_between(day, fence.today)} d" }
        none => "never"
      }
    </b>
  </Along>
}

table meaning(freshness: Freshness) -> Str {
  :ready     => "Recent enough"
  :too_early => "Too old by the herd's date"
  :old       => "Too old"
  :very_old  => "Over 90 days"
  :unseen    => "Never seen"
}

pub view Legend() {
  <ul class="legend" aria-label="What the colors mean">
    for freshness in Freshness.all key freshness {
      <li><span class="swatch seen-{freshness.name}"></span>{meaning(freshness)}</li>
    }
  </ul>
}
