// The dialog that's open, if any. The layout draws it, so that it stays when someone else's change
// takes away the row that opened it.
import icons { Icon }
import router
import ../../share/stretch { Stretch }
import ../../src/status { FenceStatus }
import ./claim_dialog { ClaimDialog }
import ./patrol_dialog { PatrolDialog }
import ./place_fields

// With no fence's id, the person picks one.
pub type Errand =
  | log_patrol(fence_id: Text?, stretch: Stretch?)
  | claim(fence_id: Text, stretch: Stretch?)

var current: Errand? = none

pub fn start(errand: Errand) { @current = errand }

fn close() { @current = none }

pub view ErrandDialog(fences: List<FenceStatus>) {
  task close_on_leaving {
    restart on router.url

    close()
  }

  errand = @current else return

  match errand {
    :claim(fence_id, stretch) => if place_fields.find(fences, fence_id) is some(fence) {
      <ClaimDialog fence={fence} stretch={stretch} on.close={close()}/>
    }
    :log_patrol(fence_id, stretch) => <PatrolDialog
      fences={fences}
      fence_id={fence_id}
      stretch={stretch}
      on.close={close()}
    />
  }
}

pub view LogPatrolButton(fence_id: Text? = none) {
  <button class="primary" on.click={start(:log_patrol(fence_id, none))}>
    <Icon name={icons.footprints}/>"Log a patrol"
  </button>
}
