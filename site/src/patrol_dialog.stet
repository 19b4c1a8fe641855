// Logging a patrol, on the day or long afterward.
import editing { Draft }
import widgets/dialog { Dialog }
import widgets/toasts
import ../../share/stretch { Stretch }
import ../../src/patrols { PatrolReport, Receipt }
import ../../src/status { FenceStatus }
import ./day_field { suggested_day_text }
import ./layout { DialogFooter, Field }
import ./mark_field { typed_mark }
import ./place_fields { FenceSelect, StretchFields }
import ./unsent { kept_entry, PatrolForm }

// It begins as it was `kept`, or else with the fence and the stretch that are given.
pub view PatrolDialog(
  entry: Text,
  fences: List<FenceStatus>,
  fence_id: Text? = none,
  stretch: Stretch? = none,
  kept: PatrolForm? = none,
  on.close,
) {
  var chosen_id = place_fields.first_choice(fences, kept?.fence_id else fence_id)
  var at_first = kept else PatrolForm {
    fence_id: @chosen_id,
    from: place_fields.suggested(stretch?.start).text(),
    to: place_fields.suggested(stretch?.end).text(),
    day: suggested_day_text(fences, Clock.now()),
  }

  var draft = Draft<PatrolReport>.blank().preset((edit new) => {
    new.from = typed_mark(@at_first.from)
    new.to = typed_mark(@at_first.to)
    editing.enter(edit new.day, @at_first.day)
    editing.enter(edit new.note, @at_first.note)
  })

  live shown = PatrolForm {
    fence_id: @chosen_id,
    from: @draft.from.text(),
    to: @draft.to.text(),
    day: @draft.day.text(),
    note: @draft.note.text(),
  }

  live keeper = kept_entry(entry, :patrol(@shown), on.close: on.close())

  fn send(report: PatrolReport) {
    await @keeper.send(() => announce(await Server.patrols.log(@chosen_id, report, entry)))
  }

  <Dialog aria-label="New patrol" on.close={on.close()}>
    <form
      edits={edit @draft}
      key={entry}
      data-never-store=""
      on.submit={
        @keeper.begin_try()
        await send(form)
      }
    >
      <h2>"Log a patrol"</h2>
      <FenceSelect fences={fences} chosen_id={edit @chosen_id}/>
      <StretchFields
        fence={place_fields.find(fences, @chosen_id)}
        from={edit @draft.from}
        to={edit @draft.to}
      />
      <Field label="Day of the patrol" type="date" value={edit @draft.day} required/>
      <div>
        <label>
          "Note"
          <textarea
            placeholder="Snow, tracks, anything worth knowing"
            value={edit @draft.note}
          ></textarea>
        </label>
      </div>
      <DialogFooter accept="Save patrol" on.cancel={@keeper.forget_and_close()}/>
    </form>
  </Dialog>
}

fn announce(receipt: Receipt) {
  if receipt.counts {
    toasts.show("Patrol logged.", kind: :success)
  } else {
    toasts.show("Patrol logged. It's from too early a day to count for the herd.", duration: 10s)
  }

  if receipt.open_breaks > 0 {
    breaks = receipt.open_breaks.with_noun("open break", "open breaks")
    toasts.show("That stretch still has {breaks}. Mark any that you repaired.", duration: 10s)
  }
}
