// The claims that ran out in the last week. It takes no room while there are none.
import ../../src/notices { Notice }
import ../../src/status { FenceStatus }
import ./claim_parts { LogButton, ReleaseButton }
import ./priorities { own_then_oldest }
import ./wording

pub view RanOut(fences: List<FenceStatus>) {
  live notices = own_then_oldest(fences)

  if @notices.is_empty() { return }

  <section class="ran-out">
    <hgroup><h2>"Ran out"</h2><p>"These claims hold nothing now, and are shown for a week"</p></hgroup>
    <ul class="list" tabindex="-1">
      for (i, notice) in @notices key (fences[i].id, notice.stretch.start) {
        <NoticeRow fence={fences[i]} notice={notice}/>
      }
    </ul>
  </section>
}

view NoticeRow(fence: FenceStatus, notice: Notice) {
  live place = "{fence.name}, {notice.stretch.label()}"

  <li>
    <div>
      <strong>{@place}</strong>
      <small>
        if notice.is_mine { "You" } else { "{notice.herder}" }
        " promised it by {wording.short_date(notice.promised, fence.today)}"
      </small>
    </div>
    if notice.may_release {
      <ReleaseButton fence_id={fence.id} stretch={notice.stretch} herder_id={notice.herder_id} promised={notice.promised} place={@place} detail="It has run out, so this just takes away the notice."/>
    }
    if notice.is_mine { <LogButton fence_id={fence.id} stretch={notice.stretch} place={@place}/> }
  </li>
}
