// The figures at the top of a screen. The three distances add up to the fences' length.
import ../../src/status { FenceStatus }
import ./wording

pub view Totals(fences: List<FenceStatus>) {
  live length = fences.sum(fence => fence.extent.length())
  live ready = fences.sum(fence => fence.ready)
  live to_claim = fences.sum(fence => fence.to_claim.sum(piece => piece.stretch.length()))
  live open_breaks = fences.sum(fence => fence.open_breaks.size)

  <dl class="stats">
    <div><dt>"Seen in time"</dt><dd>{wording.distance(@ready)}</dd></div>
    <div>
      <dt>"Claimed, still to see"</dt><dd>{wording.distance(@length - @ready - @to_claim)}</dd>
    </div>
    <div><dt>"Left to claim"</dt><dd>{wording.distance(@to_claim)}</dd></div>
    <div><dt>"Open breaks"</dt><dd class.alarming={@open_breaks > 0}>"{@open_breaks}"</dd></div>
  </dl>
}
