// A fence drawn from end to end, with each piece in the color of its last inspection.
import ../../share/stretch { km_text, Stretch }
import ../../src/plan { Freshness }
import ../../src/status { FenceStatus, Piece }
import ./break_list { BreakSign }
import ./scale
import ./wording

pub view FenceDrawing(fence: FenceStatus, shows_landmarks: Bool = false) {
  <div class="drawing" role="group" aria-label="Drawing of {fence.name}">
    if shows_landmarks and not fence.details.landmarks.is_empty() { <LandmarkSigns fence={fence}/> }
    <div class="wire">
      for piece in fence.pieces key piece.stretch.start {
        <DrawnPiece fence={fence} piece={piece}/>
      }
    </div>
    <BreakSigns fence={fence}/>
    <div class="posts" aria-hidden="true">
      for mark in scale.posts(fence.extent) key mark {
        <span style.left="{scale.position(fence.extent, mark)}%">{km_text(mark)}</span>
      }
    </div>
    if not fence.claims.is_empty() { <ClaimBrackets fence={fence}/> }
  </div>
}

view BreakSigns(fence: FenceStatus) {
  <div class="signs">
    for listed in fence.open_breaks key listed.facts.id {
      damage = listed.facts.damage
      description = "km {km_text(damage.at)}: {wording.severity(damage.severity)}"
      <BreakSign
        severity={damage.severity}
        style.left="{scale.position(fence.extent, damage.at)}%"
        role="img"
        aria-label={description}
        data-tip={description}
      />
    }
  </div>
}

view ClaimBrackets(fence: FenceStatus) {
  <div class="brackets">
    for held in fence.claims key (held.by.value.herder_id, held.stretch.start) {
      holder = held.by.value
      description = "{held.stretch.label()}: Claimed by {holder.herder}"
      <Along
        extent={fence.extent}
        part={held.stretch}
        class={if holder.is_mine { "bracket mine" } else { "bracket" }}
        role="img"
        aria-label={description}
        data-tip={description}
      >
        if holder.is_mine { "You" } else { "{holder.herder}" }
      </Along>
    }
  </div>
}

// Lies along a part of the fence, in a parent that's as wide as all of it.
pub view Along(extent: Stretch, part: Stretch, children: view(), ...span) {
  <span
    style.left="{scale.position(extent, part.start)}%"
    style.width="{scale.width(extent, part)}%"
    ...
  >
    children()
  </span>
}

view DrawnPiece(fence: FenceStatus, piece: Piece) {
  live description = "{piece.stretch.label()}: {wording.last_seen(piece, fence.today)}"

  <Along
    extent={fence.extent}
    part={piece.stretch}
    class="piece seen-{piece.freshness.name}"
    role="img"
    aria-label={@description}
    data-tip={@description}
  >
    <b>{wording.age(piece, fence.today)}</b>
  </Along>
}

// The signs take turns at two heights, and each may spread halfway to its neighbors at that height.
view LandmarkSigns(fence: FenceStatus) {
  live landmarks = fence.details.landmarks.sorted_by(it => it.at)
  live positions = @landmarks.map(it => scale.position(fence.extent, it.at))

  <div class="landmarks">
    for i, landmark in @landmarks key i {
      here = @positions[i]
      left = if i >= 2 { (@positions[i - 2] + here) / 2.0 } else { 0.0 }
      right = if @positions.get(i + 2) is some(next) { (here + next) / 2.0 } else { 100.0 }
      <span class="pole" class.tall={i % 2 == 1} style.left="{here}%"></span>
      <span
        class="landmark"
        class.tall={i % 2 == 1}
        style.left="{left}%"
        style.right="{100.0 - right}%"
      >
        <i style.flex-grow={here - left}></i>
        <b data-tip="{landmark.name}, km {km_text(landmark.at)}">{landmark.name}</b>
        <i style.flex-grow={right - here}></i>
      </span>
    }
  </div>
}

table meaning(freshness: Freshness) -> Str {
  :ready     => "Recent enough"
  :too_early => "Too old by the herd's date"
  :old       => "Too old"
  :very_old  => "Over 90 days"
  :unseen    => "Never seen"
}

pub view Legend() {
  <ul class="legend" aria-label="What the colors mean">
    for freshness in Freshness.all key freshness {
      <li><span class="swatch seen-{freshness.name}"></span>{meaning(freshness)}</li>
    }
    <li><span class="swatch-bracket"></span>"Claimed"</li>
    <li><BreakSign severity={:gap} aria-hidden="true"/>"Gap"</li>
    <li><BreakSign severity={:weak} aria-hidden="true"/>"Weak place"</li>
  </ul>
}
