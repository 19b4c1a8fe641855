// One fence, with the trips that its colors come from.
import icons { Icon }
import ../../src/account
import ../../src/patrols { LoggedPatrol }
import ../../src/status { FenceStatus }
import ./errands
import ./fence_dialogs { EditFenceDialog, PlanDialog }
import ./fence_drawing { Along, FenceDrawing, Legend }
import ./layout { Shell }
import ./totals { Totals }
import ./wording
import ./work_lists { WorkLists }

view FenceScreen(id: Text) at "/fences/{id}" in Shell {
  live fence = await Server.status.one(id)
  live trips = await Server.patrols.latest_on(id)
  live me = await Server.account.me()

  <title>{@fence.name}</title>
  <header>
    <hgroup>
      <h1>{@fence.name}</h1>
      <p>"{wording.distance(@fence.extent.length())} of fence, {@fence.extent.label()}"</p>
    </hgroup>
    <button on.click={errands.start(:claim(id, none))}>
      <Icon name={icons.flag}/>"Claim a stretch"
    </button>
    <errands.ReportBreakButton fence_id={id}/>
    <errands.LogPatrolButton fence_id={id}/>
  </header>
  <Totals fences={[@fence]}/>
  <div class="card fence-card large">
    <header>
      <hgroup>
        <h2>{wording.herd_arrival(@fence)}</h2>
        <p>{wording.what_counts(@fence)}</p>
      </hgroup>
      if @me.is_leader { <div class="row"><LeaderButtons fence={@fence}/></div> }
    </header>
    <FenceDrawing shows_landmarks={true} fence={@fence}/>
    <Legend/>
    <h2>"Latest patrols"</h2>
    if @trips.is_empty() { <p class="empty">"Nobody has logged a patrol here yet."</p> }
    <ul class="trips">
      for trip in @trips { <TripLane fence={@fence} trip={trip}/> }
    </ul>
  </div>
  <WorkLists fences={[@fence]}/>
}

view LeaderButtons(fence: FenceStatus) {
  var is_planning = false
  var is_editing = false

  <button class="small" on.click={@is_planning = true}>
    <Icon name={icons.calendar}/>"Herd date"
  </button>
  <button class="small" on.click={@is_editing = true}>
    <Icon name={icons.pencil}/>"Edit fence"
  </button>
  if @is_planning {
    <PlanDialog fence={fence} on.close={@is_planning = false}/>
  }
  if @is_editing {
    <EditFenceDialog fence={fence} on.close={@is_editing = false}/>
  }
}

// The lanes have the drawing's scale, so the top bar under any mark is the trip that colors it.
view TripLane(fence: FenceStatus, trip: LoggedPatrol) {
  <li>
    <p>
      <strong>{trip.herder}</strong>
      " {trip.stretch.label()}, {wording.relative_day(trip.day, fence.today)}"
      if not trip.note.is_blank() { <span class="muted">" · {trip.note}"</span> }
    </p>
    <div class="lane"><Along extent={fence.extent} part={trip.stretch} class="bar">""</Along></div>
  </li>
}
