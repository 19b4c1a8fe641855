// Claiming a break, all of a listed stretch or just as much as one trip will cover, and moving a
// promised day.
import editing { Draft }
import time { Date }
import widgets/dialog { Dialog }
import widgets/toasts
import ../../share/promise { Promise }
import ../../share/stretch { Mark, Stretch }
import ../../src/break_claims
import ../../src/breaks { BreakFacts }
import ../../src/claims
import ../../src/entries { EntryId }
import ../../src/notices { Place }
import ../../src/status { FenceStatus }
import ./day_field { PromiseField }
import ./layout { DialogButtons, Field }
import ./place_fields { StretchFields }
import ./wording

pub view ClaimDialog(fence: FenceStatus, stretch: Stretch?, on.close) {
  var from_mark = place_fields.suggested(stretch?.start)
  var to_mark = place_fields.suggested(stretch?.end)
  live latest = Server.status.all()  // Code that waits keeps `fence` as it was.

  fn send(from: Mark, to: Mark, day: Date?, entry: EntryId) {
    await Server.claims.add(fence.id, from, to, day, entry)
    is_held = place_fields.find(@latest else [], fence.id) is some(now)
      and Stretch.between(from, to) is some(asked)
      and now.claims.any(held => held.is_mine and held.stretch.contains(asked))
    announce(is_held, "Log the patrol when you've been.")
    on.close()
  }

  <Dialog aria-label="New claim" on.close={on.close()}>
    // allow(unchecked-edit): This adds a claim, and the marks and the day are only suggested.
    <form on.submit={await send(form)}>
      <hgroup>
        <h2>"Claim a stretch of {fence.name}"</h2>
        <p>"{wording.herd_arrival(fence)} · {wording.what_counts(fence)}"</p>
      </hgroup>
      <StretchFields fence={copy fence} from={edit @from_mark} to={edit @to_mark}/>
      <PromiseField fence={fence}/>
      <DialogButtons accept="Claim it" on.cancel={on.close()}/>
    </form>
  </Dialog>
}

pub view BreakClaimDialog(fence: FenceStatus, facts: BreakFacts, on.close) {
  live latest = Server.status.all()
  live is_held = place_fields.find(@latest else [], fence.id) is some(now)
    and now.open_breaks.any(it => it.facts.id == facts.id and it.holder?.is_mine == true)

  <Dialog aria-label="New claim on a break" on.close={on.close()}>
    // allow(unchecked-edit): This adds a claim, and the day is only suggested.
    <form
      on.submit={
        await Server.break_claims.add(facts.id, form)
        announce(@is_held, "Mark it repaired when you've been.")
        on.close()
      }
    >
      <hgroup>
        <h2>"Claim the break at {wording.spot(fence.name, facts.damage.at)}"</h2>
        <p>{wording.damage(facts.damage)}</p>
        <p>{wording.herd_arrival(fence)}</p>
      </hgroup>
      <PromiseField fence={fence} is_for_break={true}/>
      <DialogButtons accept="Claim it" on.cancel={on.close()}/>
    </form>
  </Dialog>
}

// The answer may be to a try from hours ago, whose claim has since run out or been released.
fn announce(is_held: Bool, next_step: Str) {
  if is_held {
    toasts.show("It's yours. {next_step}", kind: :success)
  } else {
    toasts.show("That claim was saved, but may since have ended. Check who has it.", duration: 10s)
  }
}

pub view MoveDialog(fence: FenceStatus, place: Place, herder_id: Text, promised: Date, on.close) {
  var draft = Draft.of(Promise { day: promised })

  <Dialog aria-label="New promise" on.close={on.close()}>
    <form
      edits={edit @draft}
      key={(fence.id, place)}
      on.submit={
        match place {
          :along(stretch) => await Server.claims.move(fence.id, herder_id, stretch, form)
          :at_break(id, _) => await Server.break_claims.move(id, form)
        }
        on.close()
      }
    >
      <hgroup>
        <h2>"Move the day for {wording.place(fence.name, place)}"</h2>
        <p>
          {wording.herd_arrival(fence)}
          if place is :along(_) { " · {wording.what_counts(fence)}" }
        </p>
      </hgroup>
      <Field label="Promised day" type="date" value={edit @draft.day} aria-required="true"/>
      <DialogButtons accept="Save" on.cancel={on.close()}/>
    </form>
  </Dialog>
}
