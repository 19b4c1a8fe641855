// The first screen, with every fence.
import ../../src/fences
import ./layout { Layout }

view OverviewScreen() at "/" in Layout {
  live all_fences = await Server.fences.list()

  <header>
    <h1>"Fences"</h1>
    <button on.click={Server.sign_out("/")}>"Sign out"</button>
  </header>
  <ul class="list">
    for fence in @all_fences { <li>"{fence.name}, {fence.extent.label()}"</li> }
  </ul>
}
