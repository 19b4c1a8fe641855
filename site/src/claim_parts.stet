// What the rows of claims, notices and claimed breaks share.
import page
import widgets/dialog
import ../../share/stretch { Stretch }
import ../../src/break_claims
import ../../src/claims
import ../../src/holders { Holder, Place }
import ../../src/plan { Timing }
import ../../src/status { FenceStatus }
import ./errands
import ./wording

pub view Warning(timing: Timing) {
  match timing {
    :in_time => {}
    :too_late => <span class="badge warning">"Too late for the herd"</span>
    :too_early => <span class="badge warning">"Too early for the herd"</span>
    :too_far_ahead => <span class="badge warning">"Promised too far ahead"</span>
  }
}

// It's only drawn for someone who may release the claim.
pub view ReleaseButton(
  fence: FenceStatus,
  place: Place,
  holder: Holder,
  detail: Str = "Anyone can then claim it.",
) {
  live name = wording.place(fence.name, place)

  fn release() {
    // The row may change while the question is open.
    (fence_id, where_seen, herder, day) =
      (copy fence.id, copy place, copy holder.herder_id, holder.promised)
    if await dialog.confirm("Release {@name}?", detail, accept: "Release", decline: "Keep it") {
      match where_seen {
        :along(stretch) => await Server.claims.release(fence_id, herder, stretch, day, page.uuid())
        :at_break(id, _) => await Server.break_claims.release(id, herder, day, page.uuid())
      }
    }
  }

  if not holder.may_release { return }

  <button class="ghost" aria-label="Release {@name}" on.click={await release()}>"Release"</button>
}

pub view MoveButton(fence: FenceStatus, place: Place) {
  <button
    class="ghost"
    aria-label="Move the day for {wording.place(fence.name, place)}"
    on.click={errands.start(:move(fence.id, place))}
  >
    "Move day"
  </button>
}

pub view LogButton(fence: FenceStatus, stretch: Stretch) {
  <button
    aria-label="Log {wording.place(fence.name, :along(stretch))}"
    on.click={errands.start(:log_patrol(page.uuid(), fence.id, stretch))}
  >
    "Log it"
  </button>
}
