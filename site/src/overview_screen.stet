// The first screen, with every fence.
import ../../src/fences
import ./layout { Shell }

view OverviewScreen() at "/" in Shell {
  live all_fences = await Server.fences.list()

  <header>
    <h1>"Fences"</h1>
  </header>
  <ul class="list">
    for fence in @all_fences { <li>"{fence.name}, {fence.extent.label()}"</li> }
  </ul>
}
