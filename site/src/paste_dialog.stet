// Stocks the shelf from a pasted list, and shows how each line will be read.
import calls
import ../../share/days { in_days }
import ../../src/shelf
import ./form_dialog { FormButtons, FormDialog }
import ./layout { LongField }
import ./pasted_tasks { Line, read_lines }

pub view PasteDialog(on.close) {
  var text = ""
  live lines = read_lines(@text)

  <FormDialog title="Paste a list" on.close={on.close()}>
    <form
      on.submit={
        await Server.shelf.add_all(checked_tasks(@lines))
        on.close()
      }
    >
      <LongField
        label="One task on each line"
        hint="Write a title, a comma and the days. Or copy a spreadsheet's columns: title, days and an optional note."
        placeholder="Password reset by email, 4"
        rows="5"
        value={edit @text}
        required
        autofocus
      />
      if not @lines.is_empty() { <Preview lines={@lines}/> }
      <FormButtons accept="Add them all" on.cancel={on.close()}/>
    </form>
  </FormDialog>
}

fn checked_tasks(lines: [Line]) -> List<shelf.Task> {
  if lines.first_where(line => line.task is none) is some(line) {
    fail calls.invalid("Line {line.number} needs a title and then its days, as in “Search, 2.5”.")
  }

  lines.filter_map(line => line.task)
}

view Preview(lines: List<Line>) {
  <ul class="list preview" aria-label="Preview">
    for line in lines {
      <li>
        if line.task is some(task) {
          <p class="written">{task.title}</p>
          <span class="took">{in_days(task.days)}</span>
        } else {
          <p class="danger">"Line {line.number} can't be read"</p>
        }
      </li>
    }
  </ul>
}
