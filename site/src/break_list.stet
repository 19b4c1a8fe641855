// The breaks that haven't been repaired.
import icons { Icon }
import ../../src/breaks { ListedBreak }
import ../../src/holders { Place }
import ../../src/state { Severity }
import ../../src/status { FenceStatus }
import ./claim_parts { MoveButton, ReleaseButton, Warning }
import ./errands
import ./priorities { most_urgent_first }
import ./wording

pub view OpenBreaks(fences: List<FenceStatus>) {
  live open = most_urgent_first(fences)

  <section class="open-breaks">
    <hgroup><h2>"Open breaks"</h2><p>"Gaps first, and then the oldest"</p></hgroup>
    if @open.is_empty() { <p class="empty">"No breaks are waiting for repair."</p> }
    <ul class="list" tabindex="-1">
      for (i, listed) in @open key listed.facts.id { <BreakRow fence={fences[i]} listed={listed}/> }
    </ul>
  </section>
}

view BreakRow(fence: FenceStatus, listed: ListedBreak) {
  live damage = listed.facts.damage
  live place = wording.spot(fence.name, @damage.at)

  <li>
    <BreakSign severity={@damage.severity}/>
    <div>
      <strong>{@place}</strong>
      <p>{wording.damage(@damage)}</p>
      <small>"Found {wording.relative_day(@damage.day, fence.today)} by {listed.reporter}"</small>
      if listed.holder is some(held) {
        holder = held.by.value
        <p class="holder">
          if holder.is_mine { "You have it " } else { "{holder.herder} has it " }
          <span class="badge">{wording.promise(holder.promised, fence.today)}</span>
          <Warning timing={held.timing}/>
        </p>
      }
    </div>
    <div class="row">
      if listed.may_correct {
        <button
          class="ghost icon"
          aria-label="Correct {@place}"
          data-tip="Correct the report"
          on.click={errands.start(:correct(fence.id, listed.facts.id))}
        >
          <Icon name={icons.pencil}/>
        </button>
      }
      <ClaimButtons fence={fence} listed={listed}/>
      <button
        aria-label="Repair {@place}"
        on.click={errands.start(:repair(fence.id, listed.facts.id))}
      >
        "Mark repaired"
      </button>
    </div>
  </li>
}

view ClaimButtons(fence: FenceStatus, listed: ListedBreak) {
  live place = Place.at_break(listed.facts.id, listed.facts.damage.at)

  if listed.holder?.by.value is some(holder) {
    <ReleaseButton fence={fence} place={@place} holder={holder}/>
    if holder.is_mine { <MoveButton fence={fence} place={@place}/> }
  } else {
    <button
      aria-label="Claim {wording.place(fence.name, @place)}"
      on.click={errands.start(:claim_break(fence.id, listed.facts.id))}
    >
      "Claim"
    </button>
  }
}

pub view BreakSign(severity: Severity, ...span) {
  <span class="sign {severity.name}" ...>
    if severity is :gap { <Icon name={icons.x}/> } else { "!" }
  </span>
}
