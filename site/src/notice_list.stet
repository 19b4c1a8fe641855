// The claims that ran out in the last week. It takes no room while there are none.
import ../../src/notices { Notice }
import ../../src/status { FenceStatus }
import ./claim_parts { LogButton, ReleaseButton }
import ./priorities { own_then_oldest }
import ./wording

pub view RanOut(fences: List<FenceStatus>) {
  live notices = own_then_oldest(fences)

  if @notices.is_empty() { return }

  <section class="ran-out">
    <hgroup>
      <h2>"Ran out"</h2><p>"These claims hold nothing now, and are shown for a week"</p>
    </hgroup>
    <ul class="list" tabindex="-1">
      for (i, notice) in @notices key (fences[i].id, notice.place) {
        <NoticeRow fence={fences[i]} notice={notice}/>
      }
    </ul>
  </section>
}

view NoticeRow(fence: FenceStatus, notice: Notice) {
  live holder = notice.by.value

  <li>
    <div>
      <strong>{wording.place(fence.name, notice.place)}</strong>
      <small>
        if @holder.is_mine { "You" } else { "{@holder.herder}" }
        if notice.place is :at_break(_, _) { " promised the repair" } else { " promised it" }
        " by {wording.short_date(@holder.promised, fence.today)}"
      </small>
    </div>
    <div class="row">
      <ReleaseButton
        fence={fence}
        place={notice.place}
        holder={@holder}
        detail="It has run out, so this just takes away the notice."
      />
      if @holder.is_mine and notice.place is :along(stretch) {
        <LogButton fence={fence} stretch={stretch}/>
      }
    </div>
  </li>
}
