fn shelf_of(lengths: [Days]) -> List<Reference> {
  List.filled_by(lengths.size, i => Reference { id: "{i}", title: "Task {i}", days: lengths[i] })
}

// Answers until nothing is left to ask. Returns the days of each task that came up, and the range.
fn play_out(lengths: [Days], judge: fn(Days) -> Verdict) -> (List<Days>, Range) {
  var answers = List<Answer>()
  while next_task(shelf_of(lengths), answers) is some(task) {
    answers.push(Answer { task, verdict: judge(task.days) })
  }

  (answers.map(it => it.task.days), range_of(answers))
}

fn thinking(guess: Days, days: Days) -> Verdict {
  if guess > days { :bigger } else { :smaller }
}

test "each comparison halves the tasks that remain, whatever order they're in" {
  (asked, range) = play_out([8, 1, 21, 3, 13, 2, 5], days => thinking(6, days))
  expect asked == [5, 13, 8] and range == Range { low: 5, high: 8 }
}

test "of two middle tasks, the longer is shown" {
  expect next_task(shelf_of([1_000, 1, 3, 2]), [])?.days == 3
}

test "a range stays open at an end that has no task" {
  expect play_out([1, 2, 3], _ => :bigger).1 == Range { low: 3 }
  expect play_out([1, 2, 3], _ => :smaller).1 == Range { high: 1 }
  expect play_out([1, 2, 3], _ => :skipped).1 == Range {}
  expect play_out([], _ => :bigger).1 == Range {}
}

test "one answer settles all the tasks that took as long, but a skip doesn't" {
  expect play_out([5, 5, 5], _ => :bigger).0 == [5]
  expect play_out([5, 5, 5], _ => :smaller).0 == [5]
  expect play_out([5, 5, 5], _ => :skipped).0 == [5, 5, 5]
}

test "a skipped task is no end of the range" {
  (_, range) = play_out([3, 5, 8], days => if days == 5 { :skipped } else { thinking(6, days) })
  expect range == Range { low: 3, high: 8 }
}

test "someone who has a number in mind ends between its neighbors" (
  lengths: List<Days>,
  guess: Days,
) {
  (_, range) = play_out(lengths, days => thinking(guess, days))
  expect range.low == lengths.filter(days => days < guess).max()
  expect range.high == lengths.filter(days => days >= guess).min()
}
