// Claiming a break, all of a listed stretch or just as much as one trip will cover, and moving a
// promised day.
import editing { Draft }
import time { Date }
import widgets/dialog { Dialog }
import widgets/toasts
import ../../share/promise { Promise }
import ../../share/stretch { Mark, Stretch }
import ../../src/break_claims
import ../../src/breaks { BreakFacts }
import ../../src/claims
import ../../src/entries { EntryId }
import ../../src/holders { Holder, Place }
import ../../src/status { FenceStatus }
import ./day_field { PromiseField }
import ./layout { DialogButtons, Field }
import ./place_fields { StretchFields }
import ./wording

pub view ClaimDialog(fence: FenceStatus, stretch: Stretch?, on.close) {
  var from_mark = place_fields.suggested(stretch?.start)
  var to_mark = place_fields.suggested(stretch?.end)
  live news = claim_news(fence.id)

  fn send(from: Mark, to: Mark, day: Date?, entry: EntryId) {
    await Server.claims.add(fence.id, from, to, day, entry)
    @news.announce(:along(Stretch.between(from, to) else panic("the server took those marks")))
    on.close()
  }

  <Dialog aria-label="New claim" on.close={on.close()}>
    // allow(unchecked-edit): This adds a claim, and the marks and the day are only suggested.
    <form on.submit={await send(form)}>
      <hgroup>
        <h2>"Claim a stretch of {fence.name}"</h2>
        <p>"{wording.herd_arrival(fence)} · {wording.what_counts(fence)}"</p>
      </hgroup>
      <StretchFields fence={copy fence} from={edit @from_mark} to={edit @to_mark}/>
      <PromiseField fence={fence}/>
      <DialogButtons accept="Claim it" on.cancel={on.close()}/>
    </form>
  </Dialog>
}

pub view BreakClaimDialog(fence: FenceStatus, facts: BreakFacts, on.close) {
  live news = claim_news(fence.id)

  <Dialog aria-label="New claim on a break" on.close={on.close()}>
    // allow(unchecked-edit): This adds a claim, and the day is only suggested.
    <form
      on.submit={
        await Server.break_claims.add(facts.id, form)
        @news.announce(:at_break(facts.id, facts.damage.at))
        on.close()
      }
    >
      <hgroup>
        <h2>"Claim the break at {wording.spot(fence.name, facts.damage.at)}"</h2>
        <p>{wording.damage(facts.damage)}</p>
        <p>{wording.herd_arrival(fence)}</p>
      </hgroup>
      <PromiseField fence={fence} is_for_break={true}/>
      <DialogButtons accept="Claim it" on.cancel={on.close()}/>
    </form>
  </Dialog>
}

// Tells a herder that their claim was saved. The answer may be to a try from hours ago, whose claim
// has since run out or been released, so this looks whether they still hold the place.
helper claim_news(fence_id: Text) {
  live latest = Server.status.all()  // Code that waits keeps a dialog's `fence` as it was.

  pub fn announce(place: Place) {
    if place_fields.find(@latest else [], fence_id) is some(fence) and holds(fence, place) {
      toasts.show("It's yours. {next_step(place)}", kind: :success)
    } else {
      toasts.show(
        "That claim was saved, but may since have ended. Check who has it.",
        duration: 10s,
      )
    }
  }
}

fn holds(fence: FenceStatus, place: Place) -> Bool {
  match place {
    :along(stretch) =>
      fence.claims.any(held => held.by.value.is_mine and held.stretch.contains(stretch))
    :at_break(id, _) =>
      fence.open_breaks.any(it => it.facts.id == id and it.holder?.by.value.is_mine == true)
  }
}

table next_step(place: Place) -> Str {
  :along(_)       => "Log the patrol when you've been."
  :at_break(_, _) => "Mark it repaired when you've been."
}

pub view MoveDialog(fence: FenceStatus, place: Place, holder: Holder, on.close) {
  var draft = Draft.of(Promise { day: holder.promised })

  <Dialog aria-label="New promise" on.close={on.close()}>
    <form
      edits={edit @draft}
      key={(fence.id, place)}
      on.submit={
        match place {
          :along(stretch) => await Server.claims.move(fence.id, holder.herder_id, stretch, form)
          :at_break(id, _) => await Server.break_claims.move(id, form)
        }
        on.close()
      }
    >
      <hgroup>
        <h2>"Move the day for {wording.place(fence.name, place)}"</h2>
        <p>
          {wording.herd_arrival(fence)}
          if place is :along(_) { " · {wording.what_counts(fence)}" }
        </p>
      </hgroup>
      <Field label="Promised day" type="date" value={edit @draft.day} aria-required="true"/>
      <DialogButtons accept="Save" on.cancel={on.close()}/>
    </form>
  </Dialog>
}
