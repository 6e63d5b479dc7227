// The finished tasks. Everyone can read them, and a lead keeps them.
import calls
import icons { Icon }
import extra/data_table { DataTable }
import widgets/dialog
import widgets/menus
import ../../share/days { Days, in_days }
import ../../src/account
import ../../src/shelf { Shelved }
import ./layout { Shell }
import ./paste_dialog { PasteDialog }
import ./shelf_forms { EditTaskDialog, NewTaskDialog }

view ShelfScreen() at "/shelf" in Shell {
  live tasks = await Server.shelf.list()
  live is_lead = await Server.account.is_lead()
  var is_adding = false
  var is_pasting = false
  var editing_id: Text? = none
  live edited = @tasks.first_where(it => it.id == @editing_id)

  // A round's task can come back under the same id, which would open its form again.
  task forget_missing_task {
    run while @editing_id is not none and @edited is none

    @editing_id = none
  }

  <title>"The shelf"</title>
  <header>
    <hgroup>
      <h1>"The shelf"</h1>
      <p>"Finished tasks, and the days that each one really took."</p>
    </hgroup>
    if @is_lead {
      <button on.click={@is_pasting = true}>
        <Icon name={icons.clipboard_paste}/>"Paste a list"
      </button>
      <button class="primary" on.click={@is_adding = true}>
        <Icon name={icons.plus}/>"Add a task"
      </button>
    }
  </header>
  if @tasks.is_empty() {
    <div class="empty">
      <Icon name={icons.library}/>
      <h2>"The shelf is empty"</h2>
      <p>
        if @is_lead {
          "Add five to fifteen tasks that the team remembers, from tiny to huge."
        } else {
          "A lead will put the team's finished tasks here."
        }
      </p>
    </div>
  } else {
    <TaskTable tasks={@tasks} is_lead={@is_lead} on.edit={@editing_id = value}/>
  }

  if @is_adding { <NewTaskDialog on.close={@is_adding = false}/> }
  if @is_pasting { <PasteDialog on.close={@is_pasting = false}/> }
  if @edited is some(shelved) {
    <EditTaskDialog shelved={shelved} on.close={@editing_id = none}/>
  }
}

fn task_columns(is_lead: Bool) -> List<data_table.Column> {
  var columns: List<data_table.Column> = [
    data_table.column("task.title", "Task", cell_class: "wrap", also_shows: ["task.note"]),
    data_table.column("task.days", "Took", width: 300, cell_class: "card-top"),
  ]

  if is_lead { columns.push(data_table.actions_column("Change")) }

  columns
}

view TaskTable(tasks: List<Shelved>, is_lead: Bool, on.edit: Text) {
  live longest = tasks.last()?.task.days else 1
  live columns = task_columns(is_lead)
  live table = data_table.table(tasks, shelved => shelved.id, @columns, default_sort: "task.days")

  <DataTable table={@table} label="Finished tasks">
    view cell(shelved, field) {
      match field {
        "task.title" => <div class="titled">
          <strong>{shelved.task.title}</strong>
          <small>{shelved.task.note}</small>
        </div>
        "task.days" => <Length days={shelved.task.days} longest={@longest}/>
        else => <TaskMenu shelved={shelved} on.edit={on.edit(shelved.id)}/>
      }
    }
  </DataTable>
}

view Length(days: Days, longest: Days) {
  <div class="length">
    <div class="wide-only">
      <div class="bar" style.width="{100.0 * F64(days.units) / F64(longest.units)}%"></div>
    </div>
    <span class="took">{in_days(days)}</span>
  </div>
}

view TaskMenu(shelved: Shelved, on.edit) {
  live title = shelved.task.title
  live decision = calls.deciding_on(shelved)

  action remove() {
    skip if running

    question: Text = "Take “{@title}” off the shelf?"
    detail = "Rounds that are already open will still use it."
    if await dialog.confirm(question, detail: detail, accept: "Remove", is_destructive: true) {
      await Server.shelf.remove(@decision.seen)
    }
  }

  <menus.Menu class="ghost icon small" aria-label="Change {@title}">
    view label() { <Icon name={icons.ellipsis}/> }
    <menus.MenuItem on.click={on.edit()}>"Edit"</menus.MenuItem>
    <menus.MenuItem on.click={remove()}>"Take off the shelf"</menus.MenuItem>
  </menus.Menu>
}
