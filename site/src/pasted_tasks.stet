// Reads a list of finished tasks, as it's typed or copied from a spreadsheet.
import unicode
import extra/data_table/clipboard_text
import ../../share/days { parse_days }
import ../../src/shelf { Note, Task, Title }

// `task` is none if the line can't be read.
pub data Line { key number: Int, task: Task? }

// Leaves out blank lines.
pub fn read_lines(text: Str) -> List<Line> {
  var lines = List<Line>()
  for i, cells in rows_of(text) {
    if cells.all(cell => cell.is_blank()) { continue }
    lines.push(Line { number: i + 1, task: read_cells(cells) })
  }

  lines
}

// `clipboard_text.read` drops any ' that could be its own escape for a formula, as in '--force'.
// It didn't write this text, so they pass through it as a code that Unicode never assigns.
fn rows_of(text: Str) -> List<List<Text>> {
  stand_in = "\u{fdd0}"
  rows = clipboard_text.read(text.replace("'", stand_in))
  rows.map(cells => cells.map(cell => cell.replace(stand_in, "'")))
}

fn read_cells(cells: [Text]) -> Task? {
  match cells {
    [typed] => {
      (title, rest) = typed.cut_last(',')
      days = try rest

      // "Fix typo, 0,5" may mean half a day, so it isn't read as five.
      if ends_in_number(title) and days.bytes.first() is some('0'..='9') { return none }
      read_task(title, days, "")
    }
    [title, days] => read_task(title, days, "")
    [title, days, note] => read_task(title, days, note)
    else => none
  }
}

// The digits of a name such as "OAuth2" or "ENG-123" don't count.
fn ends_in_number(text: Str) -> Bool {
  before_digits = text.bytes.last_where(byte => not byte.is_digit())
  is_name = before_digits is some('a'..='z' | 'A'..='Z' | '-' | '_' | '#' | '.' | '/')
  text.bytes.last() is some('0'..='9') and not is_name
}

fn read_task(title: Str, days: Str, note: Str) -> Task? {
  Task {
    title: try Title.of(unicode.trim(title)),
    days: try parse_days(unicode.trim(days)),
    note: try Note.of(unicode.trim(note)),
  }
}
