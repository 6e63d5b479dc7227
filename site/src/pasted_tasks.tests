import ../../share/days { Days, figure }

test "a typed line's days follow its last comma, and blank lines keep their numbers" {
  task = Task { title: "Search, sort and filter", days: 2.5 }
  expect read_lines("\n Search, sort and filter , 2.5\r\n") == [Line { number: 2, task }]
}

test "a spreadsheet's row may have a note" {
  task = Task { title: "Login", days: 3, note: "Two forms" }
  expect read_lines("Login\t3\tTwo forms") == [Line { number: 1, task }]
}

test "a line with no title, or no usable days, isn't read" {
  text = each("Login", ", 3", "Login, 0", "Login, 1001", "Title\tDays")
  expect read_lines(text) == [Line { number: 1, task: none }]
}

test "a comma inside a number isn't taken for the end of the title" {
  text =
    each("Fix typo, 0,5", "Fix typo 0,5", "Fix typo;0,5", "Rewrite, 1,200", "Login,3,42", "2,5")
  expect read_lines(text) == [Line { number: 1, task: none }]
}

test "a typed title keeps its first quote" {
  task = Task { title: "'--force' flag", days: 2 }
  expect read_lines("'--force' flag, 2") == [Line { number: 1, task }]
}

test "a spreadsheet's cell keeps the quotes inside it" {
  task = Task { title: "Add '-v','-q'", days: 2 }
  expect read_lines("Add '-v','-q'\t2") == [Line { number: 1, task }]
}

// Parts of titles that look like separators, numbers or a spreadsheet's quoting.
const pieces: List<Text> = ["Login", "é", " ", ",", ";", ".", "\"", "'", "-", "=", "0", "12"]

type Piece = Int where 0 <= it < 12
type Spelling = List<Piece> where it.size <= 6

fn task_from(spelling: Spelling, days: Days) -> Task? {
  Task { title: try Title.of(spelling.map(i => pieces[i]).join("").trim()), days }
}

test "a list that's typed as the hint says is read just as it was meant" (
  drawn: List<(Spelling, Days)>,
) {
  tasks = drawn.filter_map(((spelling, days)) => task_from(spelling, days))
  text = tasks.map(task => "{task.title}, {figure(task.days)}").join("\n")
  expect read_lines(text).map(line => line.task) == tasks.map(task => some(task))
}

test "a line that's written another way is read as it was meant, or not at all" (
  spelling: Spelling,
  days: Days,
) {
  task = task_from(spelling, days) else Task { title: "Login", days }
  (separator, point) = (each(",", ", ", "\t"), each(".", ","))
  lines = read_lines("Add {task.title}{separator}{figure(days).replace(".", point)}")
  expect lines.size == 1
  if lines[0].task is some(found) { expect found == Task { title: "Add {task.title}", days } }
}

test "a title that ends in a digit needs no space before its days" {
  title: Title = each("OAuth2", "ENG-123", "Bug #42", "Release v1.2")
  expect read_lines("{title},5") == [Line { number: 1, task: Task { title, days: 5 } }]
}
