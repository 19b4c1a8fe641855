// The stretches that still need someone, and those that have someone.
import ../../src/holders { Place }
import ../../src/status { FenceStatus, OpenClaim, Piece }
import ./claim_parts { LogButton, MoveButton, ReleaseButton, Warning }
import ./errands
import ./priorities { longest_unseen_first }
import ./wording

const rows_at_first = 6

pub view ToClaim(fences: List<FenceStatus>) {
  live due = longest_unseen_first(fences)
  var shows_all = false

  <section class="to-claim">
    <hgroup><h2>"Stretches to claim"</h2><p>"Longest unseen first"</p></hgroup>
    if @due.is_empty() {
      <p class="empty">"Every stretch has been seen recently enough, or is claimed."</p>
    }
    <ul class="list" tabindex="-1">
      for rank, (i, piece) in @due
          if @shows_all or rank < rows_at_first
          key (fences[i].id, piece.stretch.start) {
        <DueRow fence={fences[i]} piece={piece}/>
      }
    </ul>
    if @due.size > rows_at_first and not @shows_all {
      <button class="ghost" on.click={@shows_all = true}>"Show all {@due.size} stretches"</button>
    }
  </section>
}

view DueRow(fence: FenceStatus, piece: Piece) {
  live place = "{fence.name}, {piece.stretch.label()}"

  <li>
    <span class="age seen-{piece.freshness.name}" aria-hidden="true">
      {wording.age(piece, fence.today)}
    </span>
    <div>
      <strong>{@place}</strong>
      if fence.plan.herd_day is some(day) and day >= fence.today {
        <span class="badge">"Herd {wording.relative_day(day, fence.today)}"</span>
      }
      <small>
        "{wording.extent_of(fence, piece.stretch)} · {wording.last_seen(piece, fence.today)}"
      </small>
    </div>
    <button aria-label="Claim {@place}" on.click={errands.start(:claim(fence.id, piece.stretch))}>
      "Claim"
    </button>
  </li>
}

// A herder's own claims come first.
pub view Claims(fences: List<FenceStatus>) {
  <section class="claims">
    <hgroup>
      <h2>"Open claims"</h2>
      <p>"A claim ends when its herder logs the patrol, or after its promised day"</p>
    </hgroup>
    if fences.all(fence => fence.claims.is_empty()) {
      <p class="empty">
        if fences.any(fence => fence.open_breaks.any(it => it.holder is not none)) {
          "Only breaks are claimed. They're under Open breaks."
        } else {
          "Nobody has an open claim."
        }
      </p>
    }
    <ul class="list" tabindex="-1">
      for is_mine in [true, false] key is_mine {
        for fence in fences {
          for held in fence.claims
              if held.by.value.is_mine == is_mine
              key (held.by.value.herder_id, held.stretch.start) {
            <ClaimRow fence={fence} held={held}/>
          }
        }
      }
    </ul>
  </section>
}

view ClaimRow(fence: FenceStatus, held: OpenClaim) {
  live place = Place.along(held.stretch)
  live holder = held.by.value

  <li>
    <div>
      <strong>{wording.place(fence.name, @place)}</strong>
      <span class="badge">{wording.promise(@holder.promised, fence.today)}</span>
      <Warning timing={held.timing}/>
      <small>
        if @holder.is_mine { "You" } else { "{@holder.herder}" }
        " claimed it {wording.relative_day(held.since, fence.today)}"
        match held.sighting {
          :incomplete => {}
          :before_claim(
            oldest
          ) => " · Last seen before it was claimed, on {wording.short_date(oldest, fence.today)}"
          :since_claim => <span class="success">" · Already seen recently enough"</span>
        }
      </small>
    </div>
    <div class="row">
      <ReleaseButton fence={fence} place={@place} holder={@holder}/>
      if @holder.is_mine {
        <MoveButton fence={fence} place={@place}/>
        <LogButton fence={fence} stretch={held.stretch}/>
      }
    </div>
  </li>
}
