// The dialog that's open, if any. The layout draws it, so that it stays when someone else's change
// takes away the row that opened it.
import icons { Icon }
import page
import router
import widgets/dialog { Dialog }
import ../../share/stretch { Stretch }
import ../../src/breaks { BreakFacts }
import ../../src/holders { Holder, Place }
import ../../src/status { FenceStatus }
import ./break_dialogs { CorrectionDialog, RepairDialog, ReportDialog }
import ./claim_dialog { BreakClaimDialog, ClaimDialog, MoveDialog }
import ./patrol_dialog { PatrolDialog }
import ./place_fields
import ./unsent { Unsent }

// A patrol or a report is kept on the device under the id `entry`. With no fence's id, the person
// picks one.
pub type Errand =
  | log_patrol(entry: Text, fence_id: Text?, stretch: Stretch?)
  | report(entry: Text, fence_id: Text?)
  | resume(entry: Text, kept: Unsent)
  | claim(fence_id: Text, stretch: Stretch?)
  | claim_break(fence_id: Text, break_id: Text)
  | move(fence_id: Text, place: Place)
  | correct(fence_id: Text, break_id: Text)
  | repair(fence_id: Text, break_id: Text)

var current: Errand? = none

pub fn start(errand: Errand) { @current = errand }

fn close() { @current = none }

// Whether the open form is the one that's kept under this id.
pub fn is_open(entry: Str) -> Bool {
  @current is some(:log_patrol(id, _, _) | :report(id, _) | :resume(id, _)) and id == entry
}

pub view ErrandDialog(fences: List<FenceStatus>) {
  task close_on_leaving {
    restart on router.url

    close()
  }

  errand = @current else return

  match errand {
    :log_patrol(entry, fence_id, stretch) => <PatrolDialog
      entry={entry}
      fences={fences}
      fence_id={fence_id}
      stretch={stretch}
      on.close={close()}
    />
    :report(entry, fence_id) => <ReportDialog
      entry={entry}
      fences={fences}
      fence_id={fence_id}
      on.close={close()}
    />
    :resume(entry, :patrol(kept)) => <PatrolDialog
      entry={entry}
      fences={fences}
      kept={kept}
      on.close={close()}
    />
    :resume(entry, :report(kept)) => <ReportDialog
      entry={entry}
      fences={fences}
      kept={kept}
      on.close={close()}
    />
    :correct(fence_id, break_id) => <OpenBreak
      fences={fences}
      fence_id={fence_id}
      break_id={break_id}
    >
      view form(fence, facts) {
        <CorrectionDialog key={facts.id} fence={fence} facts={facts} on.close={close()}/>
      }
    </OpenBreak>
    :repair(fence_id, break_id) => <OpenBreak
      fences={fences}
      fence_id={fence_id}
      break_id={break_id}
    >
      view form(fence, facts) {
        <RepairDialog fence={fence} facts={facts} on.close={close()}/>
      }
    </OpenBreak>
    :claim(fence_id, stretch) => if place_fields.find(fences, fence_id) is some(fence) {
      <ClaimDialog key={fence.id} fence={fence} stretch={stretch} on.close={close()}/>
    }
    :claim_break(fence_id, break_id) => <OpenBreak
      fences={fences}
      fence_id={fence_id}
      break_id={break_id}
    >
      view form(fence, facts) {
        <BreakClaimDialog key={facts.id} fence={fence} facts={facts} on.close={close()}/>
      }
    </OpenBreak>
    :move(fence_id, place) => if place_fields.find(fences, fence_id) is some(fence)
        and holder_of(fence, place) is some(holder)
        and holder.is_mine {
      <MoveDialog
        key={(fence.id, place)}
        fence={fence}
        place={place}
        holder={holder}
        on.close={close()}
      />
    } else {
      <Overtaken
        label="Claim ended"
        reason="That claim has since run out, or been changed, finished or released."
      />
    }
  }
}

// Whoever holds that break, or has a claim on just that stretch.
fn holder_of(fence: FenceStatus, place: Place) -> Holder? {
  match place {
    :along(stretch) => fence.claims.first_where(it => it.stretch == stretch)?.by.value
    :at_break(id, _) => fence.open_breaks.first_where(it => it.facts.id == id)?.holder?.by.value
  }
}

// Draws a form about a break for as long as that's open, and then says why it has gone.
view OpenBreak(
  fences: List<FenceStatus>,
  fence_id: Text,
  break_id: Text,
  form: view(FenceStatus, BreakFacts),
) {
  fence = place_fields.find(fences, fence_id) else return

  if fence.open_breaks.first_where(it => it.facts.id == break_id) is some(listed) {
    form(fence, listed.facts)
  } else {
    <Overtaken label="Already repaired" reason="That break has already been marked repaired."/>
  }
}

// Takes the place of a form whose subject has gone.
view Overtaken(label: Str, reason: Str) {
  <Dialog aria-label={label} on.close={close()}>
    <form on.submit={close()}>
      <p>{reason}</p>
      <footer><button class="primary">"Close"</button></footer>
    </form>
  </Dialog>
}

pub view ReportBreakButton(fence_id: Text? = none, ...button) {
  <button on.click={start(:report(page.uuid(), fence_id))} ...>
    <Icon name={icons.triangle_alert}/>"Report a break"
  </button>
}

pub view LogPatrolButton(fence_id: Text? = none) {
  <button class="primary" on.click={start(:log_patrol(page.uuid(), fence_id, none))}>
    <Icon name={icons.footprints}/>"Log a patrol"
  </button>
}
