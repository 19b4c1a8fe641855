// Claiming all of a listed stretch, or just as much as one trip will cover, and moving a
// promised day.
import editing { Draft }
import widgets/dialog { Dialog }
import widgets/toasts
import ../../share/promise { Promise }
import ../../share/stretch { Stretch }
import ../../src/claims
import ../../src/status { FenceStatus, OpenClaim }
import ./day_field { PromiseField }
import ./layout { DialogButtons, Field }
import ./place_fields { StretchFields }
import ./wording

pub view ClaimDialog(fence: FenceStatus, stretch: Stretch?, on.close) {
  <Dialog aria-label="New claim" on.close={on.close()}>
    // allow(unchecked-edit): This adds a claim, and the marks and the day are only suggested.
    <form
      on.submit={
        await Server.claims.add(fence.id, form)
        toasts.show("It's yours. Log the patrol when you've been.", kind: :success)
        on.close()
      }
    >
      <hgroup>
        <h2>"Claim a stretch of {fence.name}"</h2>
        <p>"{wording.herd_arrival(fence)} · {wording.what_counts(fence)}"</p>
      </hgroup>
      <StretchFields fence={copy fence} stretch={stretch}/>
      <PromiseField fence={fence}/>
      <DialogButtons accept="Claim it" on.cancel={on.close()}/>
    </form>
  </Dialog>
}

pub view MoveDialog(fence: FenceStatus, held: OpenClaim, on.close) {
  var draft = Draft.of(Promise { day: held.promised })

  <Dialog aria-label="New promise" on.close={on.close()}>
    <form
      edits={edit @draft}
      key={(fence.id, held.stretch.label())}
      on.submit={
        await Server.claims.move(fence.id, held.herder_id, held.stretch, form)
        on.close()
      }
    >
      <hgroup>
        <h2>"Move the day for {fence.name}, {held.stretch.label()}"</h2>
        <p>"{wording.herd_arrival(fence)} · {wording.what_counts(fence)}"</p>
      </hgroup>
      <Field label="Promised day" type="date" value={edit @draft.day} aria-required="true"/>
      <DialogButtons accept="Save" on.cancel={on.close()}/>
    </form>
  </Dialog>
}
