// The patrols and reports of breaks that are kept on this device until they're saved or canceled.
// Each has its form's entry id, so the server knows one that had arrived after all.
import calls { CallError }
import json { Json }
import storage
import widgets/toasts
import ../../share/entry_refusals
import ../../src/state { Severity }

// What the fields showed, whether or not it makes sense yet.
pub data PatrolForm { fence_id: Text, from: Text, to: Text, day: Text, note: Text = "" }

pub data ReportForm {
  fence_id: Text,
  at: Text = "",
  day: Text,
  severity: Severity = :gap,
  note: Text = "",
}

pub type Unsent = patrol(PatrolForm) | report(ReportForm)

pub PatrolForm is Json
pub ReportForm is Json
pub Unsent is Json

// Each account has an `:unsent` of its own, which outlasts a sign-out and a crash.
live kept = storage.slot("unsent", Map<Text, Unsent>(), area: :unsent)

// By entry id, oldest first.
pub live all: Map<Text, Unsent> = @kept.value

pub fn keep(entry: Str, shown: Unsent) {
  @kept.change(it => { it[entry] = shown })
}

pub fn forget(entry: Str) { @kept.change(it => it.retain((id, _) => id != entry)) }

// Keeps a form each time that it's changed. One that's only opened leaves nothing behind.
pub view KeepChanges(entry: Text, shown: Unsent) {
  var last = shown

  task keep_changes {
    restart on shown

    if shown == @last { return }
    @last = shown
    keep(entry, shown)
  }
}

// Passes on any failure but the one that says that an earlier try has done the job.
pub fn accept_repeat(error: CallError) {
  if error.code != entry_refusals.already_saved { fail error }
  toasts.show(error.message, kind: :success, duration: 10s)
}
