// The fields that say where on a fence something is.
import editing { Draft }
import ../../share/stretch { km_text, Mark, Stretch }
import ../../src/status { FenceStatus }
import ./fence_drawing { Along, FenceDrawing }
import ./mark_field { MarkField }
import ./wording

// With several fences none is chosen for them, since a wrong one would be easy to overlook. Nor is
// another chosen in place of one that has been removed.
pub fn first_choice(fences: [FenceStatus], fence_id: Text?) -> Text {
  if fence_id is some(id) { return find(fences, id)?.id else "" }
  if fences is [only] { copy only.id } else { "" }
}

pub fn find(fences: [FenceStatus], id: Str) -> FenceStatus? {
  fences.first_where(it => it.id == id)
}

pub view FenceSelect(fences: List<FenceStatus>, edit chosen_id: Text) {
  <div>
    <label>
      "Fence"
      <select value={edit @chosen_id} required>
        <option value="">"Choose a fence"</option>
        for fence in fences { <option value={fence.id}>{fence.name}</option> }
      </select>
    </label>
  </div>
}

// Shows what's typed under the fence, so that a slip of the finger is seen before it's saved.
pub view StretchFields(fence: FenceStatus?, edit from: Draft<Mark>, edit to: Draft<Mark>) {
  <div class="pair">
    <MarkField label="From km" name="from" list="marks" mark={edit @from}/>
    <MarkField label="To km" name="to" list="marks" mark={edit @to}/>
  </div>
  if fence is some(chosen) {
    <KnownMarks fence={chosen}/>
    <div class="preview">
      <FenceDrawing fence={chosen}/>
      if typed_stretch(chosen, @from.value(), @to.value()) is some(typed) {
        <div class="lane"><Along extent={chosen.extent} part={typed} class="bar">""</Along></div>
        <output>{wording.extent_of(chosen, typed)}</output>
      }
    </div>
  }
}

pub fn suggested(mark: Mark?) -> Draft<Mark> {
  if mark is some(known) { Draft.of(known) } else { Draft<Mark>.blank() }
}

fn typed_stretch(fence: FenceStatus, from: Mark?, to: Mark?) -> Stretch? {
  typed = try Stretch.between(try from, try to)
  if fence.extent.contains(typed) { typed } else { none }
}

// The suggestions for a field that says `list="marks"`.
pub view KnownMarks(fence: FenceStatus) {
  <datalist id="marks">
    for i, landmark in fence.details.landmarks.sorted_by(it => it.at) key i {
      <option value={km_text(landmark.at)}>{landmark.name}</option>
    }
  </datalist>
}
