// Logging a patrol, on the day or long afterward.
import widgets/dialog { Dialog }
import widgets/toasts
import ../../share/stretch { Stretch }
import ../../src/patrols { PatrolReport, Receipt }
import ../../src/status { FenceStatus }
import ./day_field { DayField }
import ./layout { DialogButtons }
import ./place_fields { FenceSelect, StretchFields }

pub view PatrolDialog(fences: List<FenceStatus>, fence_id: Text?, stretch: Stretch?, on.close) {
  var chosen_id = place_fields.first_choice(fences, fence_id)

  <Dialog aria-label="New patrol" on.close={on.close()}>
    // allow(unchecked-edit): This adds a patrol, and the marks and the day are only suggested.
    <form
      on.submit={
        announce(await Server.patrols.log(@chosen_id, form))
        on.close()
      }
    >
      <h2>"Log a patrol"</h2>
      <FenceSelect fences={fences} chosen_id={edit @chosen_id}/>
      <StretchFields fence={place_fields.find(fences, @chosen_id)} stretch={stretch}/>
      if fences.first() is some(fence) {
        <DayField label="Day of the patrol" last_heard={fence.today}/>
      }
      <div>
        <label>
          "Note"
          <textarea name="note" placeholder="Snow, tracks, anything worth knowing"></textarea>
        </label>
      </div>
      <DialogButtons accept="Save patrol" on.cancel={on.close()}/>
    </form>
  </Dialog>
}

fn announce(receipt: Receipt) {
  if receipt.counts {
    toasts.show("Patrol logged.", kind: :success)
  } else {
    toasts.show("Patrol logged. It's from too early a day to count for the herd.", duration: 10s)
  }

  if receipt.open_breaks > 0 {
    breaks = receipt.open_breaks.with_noun("open break", "open breaks")
    toasts.show("That stretch still has {breaks}. Mark any that you repaired.", duration: 10s)
  }
}
