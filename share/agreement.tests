fn between(low: Days, high: Days) -> Range { Range { low, high } }

test "ranges agree where the most of them overlap" {
  found = Agreement([between(2, 8), between(5, 13), Range { low: 3 }, Range { high: 2 }])
  expect found == Agreement { outcome: :agreed(between(5, 8)), support: 3, total: 4 }
}

test "an agreement can be open at one end" {
  expect Agreement([Range { low: 3 }, Range { low: 8 }]).outcome == :agreed(Range { low: 8 })
  expect Agreement([Range { high: 3 }, Range { high: 8 }]).outcome == :agreed(Range { high: 3 })
}

test "ranges that only touch don't agree, but they meet" {
  expect Agreement([between(3, 5), between(5, 8)]).outcome == :apart
  expect meeting_point([between(3, 5), between(5, 8)]) == 5
  expect meeting_point([between(3, 5), between(5, 8), between(8, 13)]) is none
  expect meeting_point([between(3, 8), between(5, 8)]) is none
}

test "a tie is a split, even between neighbors" {
  (short, long) = (between(3, 5), between(5, 8))
  expect Agreement([long, short, long, short]).outcome == :split([short, long])
}

test "a range with no end isn't counted" {
  expect Agreement([]).outcome == :no_ranges and Agreement([Range {}]).outcome == :no_ranges
  found = Agreement([Range {}, between(1, 2)])
  expect found == Agreement { outcome: :agreed(between(1, 2)), support: 1, total: 1 }
}

test "the full span runs from the lowest end to the highest, and is open if any range is" {
  expect full_span_of([between(5, 8), Range {}, between(1, 2)]) == between(1, 8)
  expect full_span_of([between(5, 8), Range { low: 13 }]) == Range { low: 5 }
  expect full_span_of([between(5, 8), Range { high: 2 }]) == Range { high: 8 }
}

// Few enough values that ends often coincide. 0 and 7 stand for open ends.
type Mark = Int where 0 <= it <= 7

fn end_at(mark: Mark) -> Days? {
  if mark == 7 { none } else { days.parse_days("{mark}") }
}

test "the agreement is what trying each half day finds" (marks: List<(Mark, Mark)>) {
  pairs = marks.filter(((low, high)) => low < high and (low, high) != (0, 7))
  found = Agreement(pairs.map(((low, high)) => Range { low: end_at(low), high: end_at(high) }))
  votes = List.filled_by(7, day => pairs.count(((low, high)) => low <= day < high))
  expect found.support == votes.max() and found.total == pairs.size

  expect (found.outcome is :no_ranges) == pairs.is_empty()
  expect (found.outcome is :apart) == (pairs.size > 1 and votes.all(count => count <= 1))
  if found.outcome is :no_ranges | :apart { return }
  for day, count in votes {
    halfway = days.parse_days("{day}.5") else panic("that's a number of days")
    expect found.best().any(range => range.surrounds(halfway)) == (count == found.support)
  }
}
