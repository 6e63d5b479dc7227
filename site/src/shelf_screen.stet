// The finished tasks. Everyone can read them, and a lead keeps them.
import extra/data_table { DataTable }
import ../../share/days { in_days }
import ../../src/shelf
import ./layout { Shell }

view ShelfScreen() at "/" in Shell {
  live tasks = await Server.shelf.list()
  live columns = [data_table.column("task.title", "Task"), data_table.column("task.days", "Took")]
  live table = data_table.table(@tasks, shelved => shelved.id, @columns, default_sort: "task.days")

  <header>
    <h1>"The shelf"</h1>
  </header>
  <DataTable table={@table} label="Finished tasks" empty="The shelf is empty.">
    view cell(shelved, field) {
      if field == "task.days" { {in_days(shelved.task.days)} } else { {shelved.task.title} }
    }
  </DataTable>
}
