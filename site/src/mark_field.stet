// The field for a kilometer mark. An ordinary one only reads a decimal comma if the browser's
// language has that.
import editing { Draft }
import ../../share/stretch { Mark }

pub view MarkField(label: Str, edit mark: Draft<Mark>, ...input) {
  <div><label>{label} <MarkInput mark={edit @mark} required .../></label></div>
}

// What's typed stays in the field. A form reads it with a point, from the draft if it edits that,
// and from `form-value` if the field has a name.
pub view MarkInput(edit mark: Draft<Mark>, ...input) {
  <input
    inputmode="decimal"
    value={edit @mark}
    form-value={with_point(@mark.text())}
    on.input={
      typed = Text(@mark.text())
      if typed.has(',') { editing.enter(edit @mark, with_point(typed), shown: typed) }
    }
    ...
  />
}

// A field's draft, as if this had been typed in it.
pub fn typed_mark(typed: Str) -> Draft<Mark> {
  var mark = Draft<Mark>.blank()
  editing.enter(edit mark, with_point(typed), shown: typed)
  mark
}

fn with_point(typed: Str) -> Text { typed.trim().replace(",", ".") }
