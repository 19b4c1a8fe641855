// Claiming all of a listed stretch, or just as much as one trip will cover.
import widgets/dialog { Dialog }
import widgets/toasts
import ../../share/stretch { Stretch }
import ../../src/claims
import ../../src/status { FenceStatus }
import ./day_field { PromiseField }
import ./layout { DialogButtons }
import ./place_fields { StretchFields }
import ./wording

pub view ClaimDialog(fence: FenceStatus, stretch: Stretch?, on.close) {
  <Dialog aria-label="New claim" on.close={on.close()}>
    // allow(unchecked-edit): This adds a claim, and the marks and the day are only suggested.
    <form
      on.submit={
        await Server.claims.add(fence.id, form)
        toasts.show("It's yours. Log the patrol when you've been.", kind: :success)
        on.close()
      }
    >
      <hgroup>
        <h2>"Claim a stretch of {fence.name}"</h2>
        <p>"{wording.herd_arrival(fence)} · {wording.what_counts(fence)}"</p>
      </hgroup>
      <StretchFields fence={copy fence} stretch={stretch}/>
      <PromiseField fence={fence}/>
      <DialogButtons accept="Claim it" on.cancel={on.close()}/>
    </form>
  </Dialog>
}
