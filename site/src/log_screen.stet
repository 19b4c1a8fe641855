// Every patrol, to search, sort and correct.
import fields
import icons { Icon }
import locale
import time { Date }
import extra/data_table { DataTable }
import widgets/dialog
import widgets/toasts
import ../../share/stretch { Km, km_text, Stretch }
import ../../src/patrols { LoggedPatrol }
import ../../src/status
import ./errands
import ./layout { Shell }

data LogRow { id: Text, day: Date, fence: Text, start: Km, end: Km, herder: Text, note: Text }

LogRow is fields.Fields

fn row_of(patrol: LoggedPatrol) -> LogRow {
  LoggedPatrol { id, day, fence_name, stretch, herder, note, .. } = patrol
  LogRow { id, day, fence: fence_name, start: stretch.start, end: stretch.end, herder, note }
}

view LogScreen() at "/log" in Shell {
  live patrols = await Server.patrols.list()
  live fences = await Server.status.all()
  live columns = [
    data_table.column("day", "Day"),
    data_table.column("fence", "Fence", filter: true),
    data_table.column("start", "From km", numeric: true),
    data_table.column("end", "To km", numeric: true),
    data_table.column("herder", "Herder", filter: true),
    data_table.column("note", "Note", sortable: false),
    data_table.actions_column("Remove"),
  ]
  live table = data_table.table(@patrols.map(row_of), row => row.id, @columns)

  <title>"Patrol log"</title>
  <header>
    <hgroup>
      <h1>"Patrol log"</h1>
      <p>"To correct a patrol, remove it and log it again."</p>
    </hgroup>
    if not @fences.is_empty() { <errands.LogPatrolButton/> }
  </header>
  <DataTable table={@table} label="Patrols" empty="Nobody has logged a patrol yet.">
    view cell(row, field) {
      match field {
        "day" => "{locale.date(row.day)}"
        "start" => "{km_text(row.start)}"
        "end" => "{km_text(row.end)}"
        "actions" => if @patrols.first_where(it => it.id == row.id) is some(patrol)
            and patrol.may_remove {
          <RemoveButton patrol={patrol}/>
        }
        else => "{@table.cell_text(row, field)}"
      }
    }
  </DataTable>
}

view RemoveButton(patrol: LoggedPatrol) {
  live which = "{patrol.herder}'s patrol of {patrol.fence_name}, {patrol.stretch.label()}"

  <button
    class="ghost icon small"
    aria-label="Remove {@which}"
    on.click={
      detail = "The stretch goes back to the date of the patrol before it."
      if await dialog.confirm("Remove {@which}?", detail, accept: "Remove", is_destructive: true) {
        fence_name = copy patrol.fence_name  // The row goes with its patrol.
        announce(fence_name, await Server.patrols.remove(patrol.id))
      }
    }
  >
    <Icon name={icons.trash_2}/>
  </button>
}

fn announce(fence_name: Str, held_again: [Stretch]) {
  if held_again.is_empty() { return }
  stretches = locale.list(held_again.map(stretch => stretch.label()))
  toasts.show("You hold {fence_name}, {stretches} again.", kind: :success, duration: 10s)
}
