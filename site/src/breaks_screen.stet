// Every break: those that are waiting, and then the repairs.
import calls
import icons { Icon }
import page
import widgets/dialog
import ../../src/breaks { ListedBreak }
import ../../src/status { FenceStatus }
import ./break_list { OpenBreaks }
import ./errands
import ./layout { Shell }
import ./place_fields
import ./wording

view BreaksScreen() at "/breaks" in Shell {
  live fences = await Server.status.all()
  live repaired = await Server.breaks.repaired()

  <title>"Breaks"</title>
  <header>
    <hgroup>
      <h1>"Breaks"</h1>
      <p>"A break stays open until someone marks it repaired, however often it's passed."</p>
    </hgroup>
    if not @fences.is_empty() { <errands.ReportBreakButton class="primary"/> }
  </header>
  <div class="columns">
    <OpenBreaks fences={@fences}/>
    <section class="repaired">
      <hgroup><h2>"Repaired"</h2><p>"Latest first"</p></hgroup>
      if @repaired.is_empty() { <p class="empty">"Repairs will be listed here."</p> }
      <ul class="list" tabindex="-1">
        for listed in @repaired key listed.facts.id {
          if place_fields.find(@fences, listed.fence_id) is some(fence) {
            <RepairRow fence={fence} listed={listed}/>
          }
        }
      </ul>
    </section>
  </div>
}

view RepairRow(fence: FenceStatus, listed: ListedBreak) {
  live decision = calls.deciding_on(listed.facts)
  live damage = listed.facts.damage
  live place = wording.spot(fence.name, @damage.at)

  fn reopen() {
    detail = "This takes back the repair. If the place has broken again, report a new break."
    if await dialog.confirm("Reopen the break at {@place}?", detail, accept: "Reopen") {
      await Server.breaks.reopen(@decision.seen, page.uuid())
    }
  }

  repair = listed.facts.repair else return

  <li>
    <span class="sign mended"><Icon name={icons.check}/></span>
    <div>
      <strong>{@place}</strong>
      <small>
        "Found {wording.short_date(@damage.day, fence.today)} by {listed.reporter}{wording.aside(@damage.note)}"
      </small>
      <small>
        "Repaired {wording.short_date(repair.day, fence.today)} by {repair.herder}{wording.aside(repair.note)}"
      </small>
    </div>
    if listed.may_reopen {
      <button class="ghost" aria-label="Reopen {@place}" on.click={await reopen()}>"Reopen"</button>
    }
  </li>
}
