// The range to plan on, which a closed round has even if its people don't agree.
import ./days { Days }
import ./ranges { Landing, Range }

// One person's range, and whether they made every comparison.
pub data Given { range: Range, is_finished: Bool }

// It's none if no range has an end.
pub fn range_of(given: [Given]) -> Range? {
  spec if_whole = span_of(given.map(it => it.range))
  claim (result is none) == given.all(it => it.range == Range {})

  // It's never wider than the whole ranges would make it, and is the same if all are finished.
  claim if result is some(found) { if_whole is some(widest) and widest.covers(found) }
  claim if given.all(it => it.is_finished) { result == if_whole }

  // Those who left early can't take it beyond those who finished, as long as they overlap them.
  claim if result is some(found)
      and given.all(it => it.is_finished or overlaps_finished(it, given)) {
    given.any(it => has_finished(it) and start_of(it.range) <= start_of(found))
      and given.any(it => has_finished(it) and stop_of(it.range) >= stop_of(found))
  }

  claim if result is some(found) and given.all(it => it.range.runs_forward()) {
    found.runs_forward()
  }

  span_of(given.map(it => it.range))
}

// Spans the ranges that have an end, less the most extreme low end and high end for every full
// five.
fn span_of(ranges: [Range]) -> Range? {
  spec counted = ranges.filter(range => range != Range {})
  claim (result is none) == counted.is_empty()

  // No more ends lie beyond it than are set aside, and the next most extreme is its own.
  claim if result is some(found) {
    counted.count(range => start_of(range) < start_of(found)) <= counted.size / 5
      and counted.count(range => start_of(range) <= start_of(found)) > counted.size / 5
  }

  claim if result is some(found) {
    counted.count(range => stop_of(range) > stop_of(found)) <= counted.size / 5
      and counted.count(range => stop_of(range) >= stop_of(found)) > counted.size / 5
  }

  // Setting ends aside never leaves it running backwards.
  claim if result is some(found) and ranges.all(range => range.runs_forward()) {
    found.runs_forward()
  }

  voiced = ranges.filter(range => range.has_an_end())
  if voiced.is_empty() { return none }
  set_aside = voiced.size / 5
  lowest = first_after(voiced, set_aside, low_rank)
  highest = first_after(voiced, set_aside, high_rank)

  // Fewer than half lose each end, so some range is left with both of its own.
  proof counts_overlap(
    voiced,
    range => low_rank(range) >= low_rank(lowest),
    range => high_rank(range) >= high_rank(highest),
  )

  spec span = Range { low: lowest.low, high: highest.high }
  proof count_same(
    voiced,
    it => low_rank(it) < low_rank(lowest),
    it => start_of(it) < start_of(span),
  )
  proof count_same(
    voiced,
    it => low_rank(it) <= low_rank(lowest),
    it => start_of(it) <= start_of(span),
  )
  proof count_same(
    voiced,
    it => high_rank(it) < high_rank(highest),
    it => stop_of(it) > stop_of(span),
  )
  proof count_same(
    voiced,
    it => high_rank(it) <= high_rank(highest),
    it => stop_of(it) >= stop_of(span),
  )
  prove identical(voiced, counted)
  Range { low: lowest.low, high: highest.high }
}

// The more extreme an end is, the lower it ranks.
fn low_rank(range: Range) -> Int { range.low?.units else 0 }
fn high_rank(range: Range) -> Int { -(range.high?.units else Int.max_value()) }

// The range with the least `rank`, once `set_aside` of the least have gone.
fn first_after(ranges: [Range], set_aside: Size, rank: pure fn(Range) -> Int) -> Range {
  require set_aside < ranges.size
  claim ranges.count(range => rank(range) < rank(result)) <= set_aside
  claim ranges.count(range => rank(range) <= rank(result)) > set_aside
  claim ranges.count(range => rank(range) >= rank(result)) >= ranges.size - set_aside

  in_order = ranges.sorted_by(range => rank(range))
  found = in_order[set_aside]
  prove in_order[set_aside..].count(range => rank(range) < rank(found)) == 0
  prove in_order[..set_aside + 1].count(range => rank(range) <= rank(found)) == set_aside + 1
  found
}

// It's none unless the task is finished, and its planning range has an end to judge it by.
pub fn landing(planning_range: Range?, took: Days?) -> Landing? {
  range = try planning_range
  if range.has_an_end() { range.landing(try took) } else { none }
}

// ## The terms that the claims use

// Someone who only skipped has no range, even if they skipped to the end.
spec fn has_finished(one: Given) -> Bool { one.is_finished and one.range != Range {} }

// Whether it overlaps the stretch from the finished ranges' lowest low end to their highest high
// end.
spec fn overlaps_finished(one: Given, given: [Given]) -> Bool {
  given.any(it => has_finished(it) and start_of(it.range) < stop_of(one.range))
    and given.any(it => has_finished(it) and stop_of(it.range) > start_of(one.range))
}

// A range's ends in hundredths of a day. An open one lies beyond any number of days.
spec fn start_of(range: Range) -> Int { range.low?.units else 0 }
spec fn stop_of(range: Range) -> Int { range.high?.units else 1_000_000 }
