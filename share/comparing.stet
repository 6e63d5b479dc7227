// How one person's answers make a range, and what they're asked next.
import ./days { Days }
import ./ranges { Range }

// A finished task, as it was when a round was posted.
pub data Reference { id: Text, title: Text, days: Days, note: Text = "" }

// What someone says of the new task. To say that it's bigger is to call the finished task smaller.
pub type Verdict = bigger | smaller | skipped

pub data Answer { task: Reference, verdict: Verdict }

pub fn range_of(answers: [Answer]) -> Range {
  // The low end is the longest task called smaller, and is open only if there's none.
  claim every it in answers {
    if it.verdict is :bigger { result.low is some(low) and it.task.days <= low }
  }

  claim if result.low is some(low) {
    any it in answers { it.verdict is :bigger and it.task.days == low }
  }

  // The high end is the shortest task called bigger, and is open only if there's none.
  claim every it in answers {
    if it.verdict is :smaller { result.high is some(high) and high <= it.task.days }
  }

  claim if result.high is some(high) {
    any it in answers { it.verdict is :smaller and it.task.days == high }
  }

  Range { low: days_with(answers, :bigger).max(), high: days_with(answers, :smaller).min() }
}

fn days_with(answers: [Answer], verdict: Verdict) -> List<Days> {
  answers.filter(it => it.verdict == verdict).map(it => it.task.days)
}

// The tasks that could still narrow the range.
pub fn remaining(shelf: [Reference], answers: [Answer]) -> List<Reference> {
  claim result == shelf.filter(task => not is_settled(task, answers))

  range = range_of(answers)
  shelf.filter(task => range.surrounds(task.days) and answers.all(it => it.task.id != task.id))
}

// Returns none once the range is as narrow as this shelf can make it.
pub fn next_task(shelf: [Reference], answers: [Answer]) -> Reference? {
  claim if result is some(next) { is_in_the_middle(next.days, remaining(shelf, answers)) }

  // Nobody is asked what they've settled, and nobody is stopped while something is unsettled.
  claim if result is some(next) {
    shelf.has(next) and not is_settled(next, answers)
  } else {
    every task in shelf { is_settled(task, answers) }
  }

  middle_of(remaining(shelf, answers))
}

fn middle_of(tasks: [Reference]) -> Reference? {
  claim if result is some(middle) {
    tasks.has(middle) and is_in_the_middle(middle.days, tasks)
  } else {
    tasks.is_empty()
  }

  by_days = tasks.sorted_by(task => task.days)
  half = by_days.size / 2
  found = try by_days.get(half)

  // Every shorter task is in the first half.
  prove by_days[half..].count(it => it.days < found.days) == 0

  // Every longer one is in the second.
  prove by_days[..half + 1].count(it => it.days > found.days) == 0
  found
}

// At most half of the tasks are shorter, and at most half are longer.
spec fn is_in_the_middle(days: Days, tasks: [Reference]) -> Bool {
  tasks.count(it => it.days < days) * 2 <= tasks.size
    and tasks.count(it => it.days > days) * 2 <= tasks.size
}

spec fn is_settled(task: Reference, answers: [Answer]) -> Bool {
  any it in answers {
    it.task.id == task.id
      or (it.verdict is :bigger and task.days <= it.task.days)
      or (it.verdict is :smaller and task.days >= it.task.days)
  }
}

// Whether every task called smaller is shorter than every task called bigger.
pub fn are_consistent(answers: [Answer]) -> Bool {
  answers.all(
    a => answers.all(
      b => a.verdict != :bigger or b.verdict != :smaller or a.task.days < b.task.days
    )
  )
}

pub proof fn no_answer_can_contradict(shelf: [Reference], answers: [Answer], earlier: Answer) {
  require answers.has(earlier)
  claim if next_task(shelf, answers) is some(task) {
    every verdict: Verdict { are_consistent([earlier, Answer { task, verdict }]) }
  }
}

pub proof fn no_range_runs_backwards(answers: [Answer]) {
  require are_consistent(answers)
  claim if range_of(answers) is Range { low: some(low), high: some(high) } { low < high }
}
