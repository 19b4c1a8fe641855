// The dialog that's open, if any. The layout draws it, so that it stays when someone else's change
// takes away the row that opened it.
import icons { Icon }
import router
import widgets/dialog { Dialog }
import ../../share/stretch { Stretch }
import ../../src/breaks { BreakFacts }
import ../../src/status { FenceStatus }
import ./break_dialogs { CorrectionDialog, RepairDialog, ReportDialog }
import ./claim_dialog { ClaimDialog, MoveDialog }
import ./patrol_dialog { PatrolDialog }
import ./place_fields

// With no fence's id, the person picks one.
pub type Errand =
  | log_patrol(fence_id: Text?, stretch: Stretch?)
  | claim(fence_id: Text, stretch: Stretch?)
  | move(fence_id: Text, stretch: Stretch)
  | report(fence_id: Text?)
  | correct(fence_id: Text, break_id: Text)
  | repair(fence_id: Text, break_id: Text)

var current: Errand? = none

pub fn start(errand: Errand) { @current = errand }

fn close() { @current = none }

pub view ErrandDialog(fences: List<FenceStatus>) {
  task close_on_leaving {
    restart on router.url

    close()
  }

  errand = @current else return

  match errand {
    :report(fence_id) => <ReportDialog fences={fences} fence_id={fence_id} on.close={close()}/>
    :correct(fence_id, break_id) => <OpenBreak
      fences={fences}
      fence_id={fence_id}
      break_id={break_id}
    >
      view form(fence, facts) {
        <CorrectionDialog key={facts.id} fence={fence} facts={facts} on.close={close()}/>
      }
    </OpenBreak>
    :repair(fence_id, break_id) => <OpenBreak
      fences={fences}
      fence_id={fence_id}
      break_id={break_id}
    >
      view form(fence, facts) {
        <RepairDialog fence={fence} facts={facts} on.close={close()}/>
      }
    </OpenBreak>
    :claim(fence_id, stretch) => if place_fields.find(fences, fence_id) is some(fence) {
      <ClaimDialog key={fence.id} fence={fence} stretch={stretch} on.close={close()}/>
    }
    :move(fence_id, stretch) => if place_fields.find(fences, fence_id) is some(fence)
        and fence.claims.first_where(it => it.is_mine and it.stretch == stretch) is some(held) {
      <MoveDialog key={(fence.id, stretch.label())} fence={fence} held={held} on.close={close()}/>
    } else {
      <Overtaken label="Claim ended" reason="That claim has since run out, or been changed, finished or released."/>
    }
    :log_patrol(fence_id, stretch) => <PatrolDialog
      fences={fences}
      fence_id={fence_id}
      stretch={stretch}
      on.close={close()}
    />
  }
}

// Draws a form about a break for as long as that's open, and then says why it has gone.
view OpenBreak(
  fences: List<FenceStatus>,
  fence_id: Text,
  break_id: Text,
  form: view(FenceStatus, BreakFacts),
) {
  fence = place_fields.find(fences, fence_id) else return

  if fence.open_breaks.first_where(it => it.facts.id == break_id) is some(listed) {
    form(fence, listed.facts)
  } else {
    <Overtaken label="Already repaired" reason="That break has already been marked repaired."/>
  }
}

// Takes the place of a form whose subject has gone.
view Overtaken(label: Str, reason: Str) {
  <Dialog aria-label={label} on.close={close()}>
    <form on.submit={close()}>
      <p>{reason}</p>
      <footer><button class="primary">"Close"</button></footer>
    </form>
  </Dialog>
}

pub view ReportBreakButton(fence_id: Text? = none, ...button) {
  <button on.click={start(:report(fence_id))} ...>
    <Icon name={icons.triangle_alert}/>"Report a break"
  </button>
}

pub view LogPatrolButton(fence_id: Text? = none) {
  <button class="primary" on.click={start(:log_patrol(fence_id, none))}>
    <Icon name={icons.footprints}/>"Log a patrol"
  </button>
}
