// Logging a patrol, on the day or long afterward.
import widgets/dialog { Dialog }
import widgets/toasts
import ../../share/stretch { Stretch }
import ../../src/patrols { PatrolReport, Receipt }
import ../../src/status { FenceStatus }
import ./day_field { suggested_day_text }
import ./layout { DialogButtons, Field }
import ./mark_field { typed_mark }
import ./place_fields { FenceSelect, StretchFields }
import ./unsent { KeepChanges, PatrolForm, Unsent }

// It begins as it was `kept`, or else with the fence and the stretch that are given.
pub view PatrolDialog(
  entry: Text,
  fences: List<FenceStatus>,
  fence_id: Text? = none,
  stretch: Stretch? = none,
  kept: PatrolForm? = none,
  on.close,
) {
  var chosen_id = place_fields.first_choice(fences, kept?.fence_id else fence_id)
  var from = kept.map(it => typed_mark(it.from)) else place_fields.suggested(stretch?.start)
  var to = kept.map(it => typed_mark(it.to)) else place_fields.suggested(stretch?.end)
  var day = kept?.day else suggested_day_text(fences, Clock.now())
  var note = kept?.note else ""
  live shown = Unsent.patrol(PatrolForm {
    fence_id: @chosen_id,
    from: @from.text(),
    to: @to.text(),
    day: @day,
    note: @note,
  })

  fn finish() {
    unsent.forget(entry)
    on.close()
  }

  <Dialog aria-label="New patrol" on.close={on.close()}>
    // allow(unchecked-edit): This adds a patrol, and the marks and the day are only suggested.
    <form
      data-never-store=""
      on.submit={
        unsent.keep(entry, @shown)
        announce(await Server.patrols.log(@chosen_id, form)) catch error {
          unsent.accept_repeat(error)
        }
        finish()
      }
    >
      <h2>"Log a patrol"</h2>
      <FenceSelect fences={fences} chosen_id={edit @chosen_id}/>
      <StretchFields fence={place_fields.find(fences, @chosen_id)} from={edit @from} to={edit @to}/>
      <Field label="Day of the patrol" name="day" type="date" value={edit @day} required/>
      <div>
        <label>
          "Note"
          <textarea
            name="note"
            placeholder="Snow, tracks, anything worth knowing"
            value={edit @note}
          ></textarea>
        </label>
      </div>
      <KeepChanges entry={entry} shown={@shown}/>
      <DialogButtons accept="Save patrol" entry={entry} on.cancel={finish()}/>
    </form>
  </Dialog>
}

fn announce(receipt: Receipt) {
  if receipt.counts {
    toasts.show("Patrol logged.", kind: :success)
  } else {
    toasts.show("Patrol logged. It's from too early a day to count for the herd.", duration: 10s)
  }

  if receipt.open_breaks > 0 {
    breaks = receipt.open_breaks.with_noun("open break", "open breaks")
    toasts.show("That stretch still has {breaks}. Mark any that you repaired.", duration: 10s)
  }
}
