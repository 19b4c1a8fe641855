// Tells a herder what's waiting on this device, and leads them back to its form.
import locale
import time { Date }
import ../../share/stretch { km_text, Stretch }
import ../../src/status { FenceStatus }
import ./errands
import ./mark_field { typed_mark }
import ./place_fields
import ./unsent { PatrolForm, ReportForm, Unsent }

pub view UnsentList(fences: List<FenceStatus>) {
  live waiting = unsent.all.filter((entry, _) => not errands.is_open(entry))

  if @waiting.is_empty() { return }

  <div class="unsent card" role="status">
    <ul class="list">
      for entry, kept in @waiting key entry {
        (title, details) = described(kept, fences)
        <li>
          <div><strong>{title}</strong><small>{details}</small></div>
          <button
            aria-label="Open {title}, {details}"
            on.click={errands.start(:resume(entry, kept))}
          >
            "Open"
          </button>
        </li>
      }
    </ul>
  </div>
}

// For a screen that has no fences to draw a form with.
pub view UnsentLink() {
  if unsent.all.is_empty() { return }

  <p class="unsent card" role="status">
    "You have an unsent patrol or report. " <a href="/">"Go back to it"</a>
  </p>
}

// Gives a title, and whichever of the fence, the place and the day have been filled in.
fn described(kept: Unsent, fences: [FenceStatus]) -> (Text, Text) {
  (title, fence_id, place, day): (Text, Text, Text?, Text) = match kept {
    :patrol(it) => ("Unsent patrol", it.fence_id, stretch_label(it), it.day)
    :report(it) => ("Unsent report of a break", it.fence_id, mark_label(it), it.day)
  }

  details = [
    place_fields.find(fences, fence_id).map(it => Text(it.name)),
    place,
    Date.parse(day).map(it => locale.date(it)),
  ]
  (title, details.filter_map(it => it).join(", "))
}

fn stretch_label(kept: PatrolForm) -> Text? {
  Stretch.between(try typed_mark(kept.from).value(), try typed_mark(kept.to).value())?.label()
}

fn mark_label(kept: ReportForm) -> Text? { "km {km_text(try typed_mark(kept.at).value())}" }
