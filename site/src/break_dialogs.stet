// Reporting a break, correcting the report, and marking it repaired.
import calls
import editing { Draft }
import widgets/dialog { Dialog }
import widgets/toasts
import ../../src/breaks { BreakFacts }
import ../../src/state { Damage, Severity }
import ../../src/status { FenceStatus }
import ./day_field { DayField, suggested_day_text }
import ./fence_drawing { FenceDrawing }
import ./layout { DialogButtons, DialogFooter, Field }
import ./mark_field { MarkField, typed_mark }
import ./place_fields { FenceSelect, KnownMarks }
import ./unsent { kept_entry, ReportForm }
import ./wording

// It begins as it was `kept`, or else with the fence that's given.
pub view ReportDialog(
  entry: Text,
  fences: List<FenceStatus>,
  fence_id: Text? = none,
  kept: ReportForm? = none,
  on.close,
) {
  var chosen_id = place_fields.first_choice(fences, kept?.fence_id else fence_id)
  var at_first = kept
    else ReportForm { fence_id: @chosen_id, day: suggested_day_text(fences, Clock.now()) }
  var draft = Draft<Damage>.blank().preset((edit new) => {
    new.at = typed_mark(@at_first.at)
    editing.enter(edit new.day, @at_first.day)
    new.severity.set(@at_first.severity)
    editing.enter(edit new.note, @at_first.note)
  })

  live shown = ReportForm {
    fence_id: @chosen_id,
    at: @draft.at.text(),
    day: @draft.day.text(),
    severity: @draft.severity.value() else @at_first.severity,
    note: @draft.note.text(),
  }

  live keeper = kept_entry(entry, :report(@shown), on.close: on.close())

  fn send(damage: Damage) {
    await @keeper.send(() => {
      await Server.breaks.report(@chosen_id, damage, entry)
      toasts.show("Break reported. It stays open until someone repairs it.", kind: :success)
    })
  }

  <Dialog aria-label="New break" on.close={on.close()}>
    <form
      edits={edit @draft}
      key={entry}
      data-never-store=""
      on.submit={
        @keeper.begin_try()
        await send(form)
      }
    >
      <h2>"Report a break"</h2>
      <FenceSelect fences={fences} chosen_id={edit @chosen_id}/>
      <DamageFields fence={place_fields.find(fences, @chosen_id)} damage={edit @draft}/>
      <DialogFooter accept="Send report" on.cancel={@keeper.forget_and_close()}/>
    </form>
  </Dialog>
}

pub view CorrectionDialog(fence: FenceStatus, facts: BreakFacts, on.close) {
  var draft = Draft.of(facts.damage)

  <Dialog aria-label="Correction" on.close={on.close()}>
    <form
      edits={edit @draft}
      key={facts.id}
      on.submit={
        await Server.breaks.correct(facts.id, form)
        on.close()
      }
    >
      <h2>"Correct the report on {fence.name}"</h2>
      <DamageFields fence={copy fence} damage={edit @draft}/>
      <DialogButtons accept="Save" on.cancel={on.close()}/>
    </form>
  </Dialog>
}

view DamageFields(fence: FenceStatus?, edit damage: Draft<Damage>) {
  <div class="pair">
    <MarkField label="At km" list="marks" mark={edit @damage.at}/>
    <Field label="Found on" type="date" value={edit @damage.day} required/>
  </div>
  if fence is some(chosen) {
    <KnownMarks fence={chosen}/>
    // The breaks that are already known are drawn, so that one isn't reported twice.
    <div class="preview"><FenceDrawing fence={chosen}/></div>
  }
  <fieldset>
    <legend>"How bad is it?"</legend>
    for severity in Severity.all key severity {
      <label>
        <input type="radio" name="severity" value={severity} checked={edit @damage.severity}/>
        {wording.severity(severity)}
      </label>
    }
  </fieldset>
  <div>
    <label>
      "What's wrong"
      <textarea
        placeholder="What it looks like, and what to bring"
        value={edit @damage.note}
      ></textarea>
    </label>
  </div>
}

pub view RepairDialog(fence: FenceStatus, facts: BreakFacts, on.close) {
  live decision = calls.deciding_on(facts)

  <Dialog aria-label="Repair" on.close={on.close()}>
    // allow(unchecked-edit): This adds a repair, and the day is only suggested.
    <form
      on.submit={
        await Server.breaks.repair(@decision.seen, form)
        toasts.show("Marked repaired.", kind: :success)
        on.close()
      }
    >
      <hgroup>
        <h2>"Repair at {wording.spot(fence.name, facts.damage.at)}"</h2>
        <p>{wording.damage(facts.damage)}</p>
      </hgroup>
      <DayField label="Repaired on" last_heard={fence.today}/>
      <div><label>"What was done" <textarea name="note"></textarea></label></div>
      <DialogButtons accept="Save repair" on.cancel={on.close()}/>
    </form>
  </Dialog>
}
