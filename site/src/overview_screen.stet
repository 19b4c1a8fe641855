// The first screen: every fence, and what's left to do before the herd comes.
import icons { Icon }
import locale
import ../../src/account
import ../../src/status { FenceStatus }
import ./errands
import ./fence_dialogs { NewFenceDialog }
import ./fence_drawing { FenceDrawing, Legend }
import ./layout { Shell }
import ./totals { Totals }
import ./wording
import ./work_lists { WorkLists }

view OverviewScreen() at "/" in Shell {
  live fences = await Server.status.all()
  live me = await Server.account.me()
  var is_adding = false

  <header>
    <hgroup>
      <h1>"Fences"</h1>
      if @fences.first() is some(fence) { <p>{locale.date(fence.today, :full)}</p> }
    </hgroup>
    if @me.is_leader {
      <button
        class={if @fences.is_empty() { "primary" } else { "ghost" }}
        on.click={@is_adding = true}
      >
        <Icon name={icons.plus}/>"Add a fence"
      </button>
    }
    if not @fences.is_empty() { <errands.ReportBreakButton/><errands.LogPatrolButton/> }
  </header>
  if @is_adding { <NewFenceDialog on.close={@is_adding = false}/> }
  if @fences.is_empty() {
    <div class="empty">
      <Icon name={icons.fence}/>
      <h2>"There are no fences yet."</h2>
      if @me.is_leader {
        <p>
          "Add each fence with its kilometer marks, and then "
          <a href="/people">"invite the herders"</a> "."
        </p>
      } else {
        <p>"They'll be drawn here once a leader has added them."</p>
      }
    </div>
  } else {
    <Totals fences={@fences}/>
    <div class="stack">
      for fence in @fences { <FenceCard fence={fence}/> }
      <Legend/>
    </div>
    <WorkLists fences={@fences}/>
  }
}

view FenceCard(fence: FenceStatus) {
  <article class="card fence-card">
    <header>
      <hgroup>
        <h2><a href="/fences/{fence.id}">{fence.name}<Icon name={icons.chevron_right}/></a></h2>
        <p>{wording.herd_arrival(fence)}</p>
      </hgroup>
      <p class="progress">
        <strong>{wording.distance(fence.ready)}</strong>
        " of {wording.distance(fence.extent.length())} seen in time"
      </p>
    </header>
    <FenceDrawing fence={fence}/>
  </article>
}
