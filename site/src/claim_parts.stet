// The parts of a claim's row or a notice's. `place` names its fence and its marks.
import time { Date }
import widgets/dialog
import ../../share/stretch { Stretch }
import ../../src/claims
import ../../src/plan { Timing }
import ./errands

pub view Warning(timing: Timing) {
  match timing {
    :in_time => {}
    :too_late => <span class="badge warning">"Too late for the herd"</span>
    :too_early => <span class="badge warning">"Too early for the herd"</span>
  }
}

pub view ReleaseButton(
  fence_id: Text,
  stretch: Stretch,
  herder_id: Text,
  promised: Date,
  place: Str,
  detail: Str = "Anyone can then claim it.",
) {
  fn release() {
    // The row may change while the question is open.
    (id, part, herder, day) = (copy fence_id, stretch, copy herder_id, promised)
    if await dialog.confirm("Release {place}?", detail, accept: "Release", decline: "Keep it") {
      await Server.claims.release(id, herder, part, day)
    }
  }

  <button class="ghost" aria-label="Release {place}" on.click={await release()}>"Release"</button>
}

pub view LogButton(fence_id: Text, stretch: Stretch, place: Str) {
  <button aria-label="Log {place}" on.click={errands.start(:log_patrol(fence_id, stretch))}>
    "Log it"
  </button>
}
