// Reads a list of finished tasks, as it's typed or copied from a spreadsheet.
import unicode
import extra/data_table/clipboard_text
import ../../share/days { parse_days }
import ../../src/shelf { Note, Task, Title }

// `task` is none if the line can't be read.
pub data Line { key number: Int, task: Task? }

// Leaves out blank lines.
pub fn read_lines(text: Str) -> List<Line> {
  var lines = List<Line>()
  for i, cells in clipboard_text.read(text) {
    if cells.all(cell => cell.is_blank()) { continue }
    lines.push(Line { number: i + 1, task: read_cells(cells) })
  }

  lines
}

fn read_cells(cells: [Text]) -> Task? {
  match cells {
    [typed] => {
      (title, days) = typed.cut_last(',')
      read_task(title, try days, "")
    }
    [title, days] => read_task(title, days, "")
    [title, days, note] => read_task(title, days, note)
    else => none
  }
}

fn read_task(title: Str, days: Str, note: Str) -> Task? {
  Task {
    title: try Title.of(unicode.trim(title)),
    days: try parse_days(unicode.trim(days)),
    note: try Note.of(unicode.trim(note)),
  }
}
