// A leader's forms: a fence's marks and landmarks, and when the herd is expected there.
import calls
import editing { Draft }
import icons { Icon }
import router
import widgets/dialog { Dialog }
import ../../src/fences { FenceDetails }
import ../../src/status { FenceStatus }
import ./layout { DialogButtons, Field }
import ./mark_field { MarkField, MarkInput }

pub view NewFenceDialog(on.close) {
  var draft = Draft<FenceDetails>.blank()

  <Dialog aria-label="New fence" on.close={on.close()}>
    <form
      edits={edit @draft}
      key={1}
      on.submit={
        id = await Server.fences.add(form)
        router.push("/fences/{id}")
      }
    >
      <h2>"Add a fence"</h2>
      <FenceFields fence={edit @draft}/>
      <DialogButtons accept="Add fence" on.cancel={on.close()}/>
    </form>
  </Dialog>
}

pub view EditFenceDialog(fence: FenceStatus, on.close) {
  var draft = Draft.of(fence.details)
  live decision = calls.deciding_on(fence.details)

  fn remove() {
    if await dialog.confirm("Remove {fence.name}?", accept: "Remove", is_destructive: true) {
      await Server.fences.remove(fence.id, @decision.seen)
      router.push("/")
    }
  }

  <Dialog aria-label="Fence details" on.close={on.close()}>
    <form
      edits={edit @draft}
      key={fence.id}
      on.submit={
        await Server.fences.update(fence.id, form)
        on.close()
      }
    >
      <h2>"Edit {fence.name}"</h2>
      <FenceFields fence={edit @draft}/>
      if not fence.has_records {
        <button type="button" class="link danger" on.click={await remove()}>
          "Remove this fence"
        </button>
      }
      <DialogButtons accept="Save" on.cancel={on.close()}/>
    </form>
  </Dialog>
}

view FenceFields(edit fence: Draft<FenceDetails>) {
  <Field label="Name" value={edit @fence.name} required autofocus/>
  <div class="pair">
    <MarkField label="First mark (km)" mark={edit @fence.first_mark}/>
    <MarkField label="Last mark (km)" mark={edit @fence.last_mark}/>
  </div>
  <fieldset>
    <legend>"Landmarks"</legend>
    <small class="muted">"Gates, rivers and cabins help people to find the marks."</small>
    for i, _ in @fence.landmarks {
      <div class="landmark-fields">
        <div>
          <input
            aria-label="Landmark {i + 1}"
            placeholder="Name"
            value={edit @fence.landmarks[i].name}
          />
        </div>
        <div>
          <MarkInput
            aria-label="Mark of landmark {i + 1}"
            placeholder="km"
            mark={edit @fence.landmarks[i].at}
          />
        </div>
        <button
          type="button"
          class="ghost icon"
          aria-label="Remove landmark {i + 1}"
          on.click={_ = @fence.landmarks.remove(i)}
        >
          <Icon name={icons.x}/>
        </button>
      </div>
    }
    <div>
      <button
        type="button"
        class="small"
        on.click={@fence.landmarks.add().id.set(Random.below(1 << 50))}
      >
        <Icon name={icons.plus}/>"Add a landmark"
      </button>
    </div>
  </fieldset>
}

pub view PlanDialog(fence: FenceStatus, on.close) {
  var draft = Draft.of(fence.plan)

  <Dialog aria-label="The herd's arrival" on.close={on.close()}>
    <form
      edits={edit @draft}
      key={fence.id}
      on.submit={
        await Server.fences.set_plan(fence.id, form)
        on.close()
      }
    >
      <h2>"The herd at {fence.name}"</h2>
      <Field label="Expected on" type="date" value={edit @draft.herd_day}/>
      <Field
        label="Oldest inspection allowed (days)"
        inputmode="numeric"
        value={edit @draft.max_age}
        required
      />
      <p class="muted">
        "The days are counted back from the herd's arrival. With no date, or once it has passed, they're counted back from today."
      </p>
      <DialogButtons accept="Save" on.cancel={on.close()}/>
    </form>
  </Dialog>
}
