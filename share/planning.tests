fn between(low: Days, high: Days) -> Range { Range { low, high } }

test "with five ranges, the lowest low end and the highest high end are set aside" {
  four = [between(2, 3), between(3, 5), between(5, 8), between(8, 13)]
  expect range_of(four + [between(13, 21)]) == between(3, 13)
  expect range_of(four + [Range {}]) == between(2, 13)
}

test "an open end is the most extreme" {
  (under_1, over_21, middling) = (Range { high: 1 }, Range { low: 21 }, between(3, 5))
  expect range_of([under_1, middling, middling, between(5, 8), over_21]) == between(3, 8)
  expect range_of([under_1, middling, middling, Range { low: 5 }, over_21]) == Range { low: 3 }
  expect range_of([under_1, over_21]) == some(Range {})
}

test "there's no planning range unless a range has an end" {
  expect range_of([]) is none and range_of(List.filled(5, Range {})) is none
}

test "only full fives count" {
  (short, long) = (between(1, 2), between(13, 21))
  outliers = [short, short, long, long]
  expect range_of(outliers + List.filled(5, between(3, 5))) == between(1, 21)
  expect range_of(outliers + List.filled(6, between(3, 5))) == between(3, 5)
}

// Few enough values that ends often coincide. 0 and 7 stand for open ends.
type Mark = Int where 0 <= it <= 7

fn range_at(low: Mark, high: Mark) -> Range {
  Range {
    low: days.parse_days("{low}"),
    high: if high == 7 { none } else { days.parse_days("{high}") },
  }
}

test "the planning range is what setting ends aside one at a time leaves" (
  marks: List<(Mark, Mark)>,
) {
  pairs = marks.filter(((a, b)) => a != b).map(((a, b)) => (min(a, b), max(a, b)))
  counted = pairs.filter(pair => pair != (0, 7))
  var lows = counted.map(pair => pair.0).sorted(), highs = counted.map(pair => pair.1).sorted()
  for five in counted.chunks(5) {
    if five.size == 5 { _ = (lows.remove(0), highs.pop()) }
  }

  expected = lows.first().map(low => range_at(low, highs[highs.size - 1]))
  expect range_of(pairs.map(((low, high)) => range_at(low, high))) == expected
}
