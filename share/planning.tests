fn between(low: Days, high: Days) -> Range { Range { low, high } }

fn person_with(range: Range, is_complete: Bool) -> Revealed {
  Revealed { id: "", name: "", range, answers: [], is_complete, note: "" }
}

fn of_finished(ranges: [Range]) -> Range? {
  range_of(ranges.map(range => person_with(range, is_complete: true)))
}

test "with five ranges, the lowest low end and the highest high end are set aside" {
  four = [between(2, 3), between(3, 5), between(5, 8), between(8, 13)]
  expect of_finished(four + [between(13, 21)]) == between(3, 13)
  expect of_finished(four + [Range {}]) == between(2, 13)
}

test "an open end is the most extreme" {
  (under_1, over_21, middling) = (Range { high: 1 }, Range { low: 21 }, between(3, 5))
  expect of_finished([under_1, middling, middling, between(5, 8), over_21]) == between(3, 8)
  expect of_finished([under_1, middling, middling, Range { low: 5 }, over_21]) == Range { low: 3 }
  expect of_finished([under_1, over_21]) == some(Range {})
}

test "there's no planning range unless a range has an end" {
  expect of_finished([]) is none and of_finished(List.filled(5, Range {})) is none
}

test "only full fives count" {
  (short, long) = (between(1, 2), between(13, 21))
  outliers = [short, short, long, long]
  expect of_finished(outliers + List.filled(5, between(3, 5))) == between(1, 21)
  expect of_finished(outliers + List.filled(6, between(3, 5))) == between(3, 5)
}

// Few enough values that ends often coincide. 0 and 7 stand for open ends.
type Mark = Int where 0 <= it <= 7

fn range_at(low: Mark, high: Mark) -> Range {
  Range {
    low: days.parse_days("{low}"),
    high: if high == 7 { none } else { days.parse_days("{high}") },
  }
}

// Leaves out the pairs that would be empty, and puts the rest in order.
fn as_ranges(marks: [(Mark, Mark)]) -> List<(Mark, Mark)> {
  marks.filter(((a, b)) => a != b).map(((a, b)) => (min(a, b), max(a, b)))
}

// Keeps the steps of an unfinished range that lie among the finished ones, if there are any.
fn plain_cut(pair: (Mark, Mark), finished: [(Mark, Mark)]) -> (Mark, Mark) {
  var kept: (Mark, Mark)? = none
  for step in pair.0..pair.1 {
    if finished.any(it => it.0 <= step) and finished.any(it => it.1 > step) {
      kept = (kept?.0 else step, step + 1)
    }
  }

  kept else pair
}

test "the planning range is what cutting and then setting ends aside one at a time leaves" (
  finished_marks: List<(Mark, Mark)>,
  unfinished_marks: List<(Mark, Mark)>,
) {
  (finished, unfinished) = (as_ranges(finished_marks), as_ranges(unfinished_marks))
  whole = finished.filter(pair => pair != (0, 7))
  counted = whole + unfinished.filter(pair => pair != (0, 7)).map(pair => plain_cut(pair, whole))
  var lows = counted.map(pair => pair.0).sorted(), highs = counted.map(pair => pair.1).sorted()
  for five in counted.chunks(5) {
    if five.size == 5 { _ = (lows.remove(0), highs.pop()) }
  }

  people = unfinished.map(((low, high)) => person_with(range_at(low, high), is_complete: false))
    + finished.map(((low, high)) => person_with(range_at(low, high), is_complete: true))
  expect range_of(people) == lows.first().map(low => range_at(low, highs[highs.size - 1]))
}
