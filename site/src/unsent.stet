// The patrols and reports of breaks that are kept on this device until they're saved or canceled.
// Each has its form's entry id, so the server knows one that had arrived after all.
import calls { CallError }
import json { Json }
import storage
import widgets/toasts
import ../../share/entry_refusals
import ../../src/state { Severity }

// What the fields showed, whether or not it makes sense yet.
pub data PatrolForm { fence_id: Text, from: Text, to: Text, day: Text, note: Text = "" }

pub data ReportForm {
  fence_id: Text,
  at: Text = "",
  day: Text,
  severity: Severity = :gap,
  note: Text = "",
}

pub type Unsent = patrol(PatrolForm) | report(ReportForm)

pub PatrolForm is Json
pub ReportForm is Json
pub Unsent is Json

// Each account has an `:unsent` of its own, which outlasts a sign-out and a crash.
live kept = storage.slot("unsent", Map<Text, Unsent>(), area: :unsent)

// By entry id, oldest first.
pub live all: Map<Text, Unsent> = @kept.value

pub fn keep(entry: Str, shown: Unsent) {
  @kept.change(it => { it[entry] = shown })
}

fn forget(entry: Str) { @kept.change(it => it.retain((id, _) => id != entry)) }

// Looks after a form whose fields now have `shown`, from its first change or try until it's saved
// or canceled. One that's only opened leaves nothing behind.
pub helper kept_entry(entry: Text, shown: Unsent, on.close) {
  var last = shown

  task keep_changes {
    restart on shown

    if shown == @last { return }
    @last = shown
    keep(entry, shown)
  }

  // Call this before `form` is read, since a field that doesn't fit ends the handler there.
  pub fn begin_try() { keep(entry, shown) }

  // If `save` fails, the form stays open and kept, unless an earlier try has done the job.
  pub fn send(save: fn() fails CallError) {
    await save() catch error {
      if error.code != entry_refusals.already_saved { fail error }
      toasts.show(error.message, kind: :success, duration: 10s)
    }

    forget_and_close()
  }

  pub fn forget_and_close() {
    forget(entry)
    on.close()
  }
}
