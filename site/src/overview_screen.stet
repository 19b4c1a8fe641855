// The first screen: every fence, and what's left to do before the herd comes.
import icons { Icon }
import locale
import ../../src/status { FenceStatus }
import ./fence_drawing { FenceDrawing, Legend }
import ./layout { Shell }
import ./wording

view OverviewScreen() at "/" in Shell {
  live fences = await Server.status.all()

  <header>
    <hgroup>
      <h1>"Fences"</h1>
      if @fences.first() is some(fence) { <p>{locale.date(fence.today, :full)}</p> }
    </hgroup>
  </header>
  if @fences.is_empty() {
    <p class="empty">"There are no fences yet."</p>
  } else {
    <div class="stack">
      for fence in @fences { <FenceCard fence={fence}/> }
      <Legend/>
    </div>
  }
}

view FenceCard(fence: FenceStatus) {
  <article class="card fence-card">
    <header>
      <hgroup>
        <h2><a href="/fences/{fence.id}">{fence.name}<Icon name={icons.chevron_right}/></a></h2>
        <p>{wording.herd_arrival(fence)}</p>
      </hgroup>
      <p class="progress">
        <strong>{wording.distance(fence.ready)}</strong>
        " of {wording.distance(fence.extent.length())} ready"
      </p>
    </header>
    <FenceDrawing fence={fence}/>
  </article>
}
