test "a typed line's days follow its last comma, and blank lines keep their numbers" {
  task = Task { title: "Search, sort and filter", days: 2.5 }
  expect read_lines("\n Search, sort and filter , 2.5\r\n") == [Line { number: 2, task }]
}

test "a spreadsheet's row may have a note" {
  task = Task { title: "Login", days: 3, note: "Two forms" }
  expect read_lines("Login\t3\tTwo forms") == [Line { number: 1, task }]
}

test "a line with no title, or no usable days, isn't read" {
  text = each("Login", ", 3", "Login, 0", "Login, 1001", "Title\tDays")
  expect read_lines(text) == [Line { number: 1, task: none }]
}

test "a comma inside a number isn't taken for the end of the title" {
  text =
    each("Fix typo, 0,5", "Fix typo 0,5", "Fix typo;0,5", "Rewrite, 1,200", "Login,3,42", "2,5")
  expect read_lines(text) == [Line { number: 1, task: none }]
}

test "a typed title keeps its first quote" {
  task = Task { title: "'--force' flag", days: 2 }
  expect read_lines("'--force' flag, 2") == [Line { number: 1, task }]
}
