// The range to plan on, which a closed round has even if its people don't agree.
import ./agreement
import ./days { Days }
import ./ranges { Landing, Range }
import ./revealed { Revealed }

// Nobody knows where an unfinished range would have ended, so it's taken to be among the finished
// ones if it could be. It's none if no range has an end.
pub fn range_of(people: [Revealed]) -> Range? {
  spec if_whole = span_of(people.map(it => it.range))
  claim (result is none) == people.all(it => it.range == Range {})
  claim result == span_of(people.map(it => cut_to(it, finished_stretch(people))))

  // It's never wider than the whole ranges would make it, and is the same if all are finished.
  claim if result is some(found) { if_whole is some(widest) and widest.covers(found) }
  claim if people.all(it => it.is_complete) { result == if_whole }

  // Those who left early can't take it beyond those who finished, as long as they overlap them.
  claim if result is some(found)
      and people.all(it => it.is_complete or overlaps_finished(it, people)) {
    people.any(it => has_finished(it) and start_of(it.range) <= start_of(found))
      and people.any(it => has_finished(it) and stop_of(it.range) >= stop_of(found))
  }

  claim if result is some(found) and people.all(it => it.range.runs_forward()) {
    found.runs_forward()
  }

  stretch = finished_stretch(people)
  cut = people.map(it => cut_to(it, stretch))
  proof narrower_ranges_span_less(people.map(it => it.range), cut)
  prove if people.all(it => it.is_complete) { identical(cut, people.map(it => it.range)) }
  prove if people.all(it => it.is_complete or overlaps_finished(it, people)) {
    every range in cut { range == Range {} or stretch.covers(range) }
  }

  span_of(cut)
}

// With no finished range it's open at both ends, and so cuts nothing.
fn finished_stretch(people: [Revealed]) -> Range {
  claim every it in people {
    if has_finished(it) { result.covers(it.range) }
  }

  claim if people.any(it => has_finished(it)) {
    people.any(it => has_finished(it) and it.range.low == result.low)
      and people.any(it => has_finished(it) and it.range.high == result.high)
  } else {
    result == Range {}
  }

  claim if people.all(it => it.range.runs_forward()) { result.runs_forward() }

  finished = people.filter(it => it.is_complete).map(it => it.range)
  prove every range in finished { people.any(it => it.is_complete and it.range == range) }
  agreement.spread_of(finished)
}

// An unfinished range keeps only its part in `stretch`, if it has one. Any other stays whole.
fn cut_to(person: Revealed, stretch: Range) -> Range {
  spec overlaps =
    start_of(person.range) < stop_of(stretch) and start_of(stretch) < stop_of(person.range)
  claim if not person.is_complete and person.range != Range {} and overlaps {
    start_of(result) == max(start_of(person.range), start_of(stretch))
      and stop_of(result) == min(stop_of(person.range), stop_of(stretch))
  } else {
    result == person.range
  }

  claim if person.range.runs_forward() and stretch.runs_forward() { result.runs_forward() }

  if person.is_complete or not person.range.has_an_end() { return person.range }
  if is_below(person.range, stretch) or is_below(stretch, person.range) { return person.range }
  Range {
    low: if low_rank(person.range) < low_rank(stretch) { stretch.low } else { person.range.low },
    high: if high_rank(person.range) < high_rank(stretch) {
      stretch.high
    } else {
      person.range.high
    },
  }
}

fn is_below(lower: Range, upper: Range) -> Bool {
  lower.high is some(high) and upper.low is some(low) and high <= low
}

// Spans the ranges that have an end, less the most extreme low end and high end for every full
// five.
fn span_of(ranges: [Range]) -> Range? {
  spec counted = ranges.filter(range => range != Range {})
  claim (result is none) == counted.is_empty()

  // No more ends lie beyond it than are set aside, and the next most extreme is its own.
  claim if result is some(found) {
    counted.count(range => start_of(range) < start_of(found)) <= counted.size / 5
      and counted.count(range => start_of(range) <= start_of(found)) > counted.size / 5
  }

  claim if result is some(found) {
    counted.count(range => stop_of(range) > stop_of(found)) <= counted.size / 5
      and counted.count(range => stop_of(range) >= stop_of(found)) > counted.size / 5
  }

  claim if result is some(found) {
    ranges.any(range => range != Range {} and range.low == found.low)
      and ranges.any(range => range != Range {} and range.high == found.high)
  }

  // Setting ends aside never leaves it running backwards.
  claim if result is some(found) and ranges.all(range => range.runs_forward()) {
    found.runs_forward()
  }

  voiced = ranges.filter(range => range.has_an_end())
  if voiced.is_empty() { return none }
  set_aside = voiced.size / 5
  lowest = first_after(voiced, set_aside, low_rank)
  highest = first_after(voiced, set_aside, high_rank)

  // Fewer than half lose each end, so some range is left with both of its own.
  proof counts_overlap(
    voiced,
    range => low_rank(range) >= low_rank(lowest),
    range => high_rank(range) >= high_rank(highest),
  )

  spec span = Range { low: lowest.low, high: highest.high }
  proof count_same(
    voiced,
    it => low_rank(it) < low_rank(lowest),
    it => start_of(it) < start_of(span),
  )
  proof count_same(
    voiced,
    it => low_rank(it) <= low_rank(lowest),
    it => start_of(it) <= start_of(span),
  )
  proof count_same(
    voiced,
    it => high_rank(it) < high_rank(highest),
    it => stop_of(it) > stop_of(span),
  )
  proof count_same(
    voiced,
    it => high_rank(it) <= high_rank(highest),
    it => stop_of(it) >= stop_of(span),
  )
  prove identical(voiced, counted)
  Range { low: lowest.low, high: highest.high }
}

// The more extreme an end is, the lower it ranks.
fn low_rank(range: Range) -> Int { range.low?.units else 0 }
fn high_rank(range: Range) -> Int { -(range.high?.units else Int.max_value()) }

// The range with the least `rank`, once `set_aside` of the least have gone.
fn first_after(ranges: [Range], set_aside: Size, rank: pure fn(Range) -> Int) -> Range {
  require set_aside < ranges.size
  claim ranges.count(range => rank(range) < rank(result)) <= set_aside
  claim ranges.count(range => rank(range) <= rank(result)) > set_aside
  claim ranges.count(range => rank(range) >= rank(result)) >= ranges.size - set_aside

  in_order = ranges.sorted_by(range => rank(range))
  found = in_order[set_aside]
  prove in_order[set_aside..].count(range => rank(range) < rank(found)) == 0
  prove in_order[..set_aside + 1].count(range => rank(range) <= rank(found)) == set_aside + 1
  found
}

// It's none unless the task is finished, and its planning range has an end to judge it by.
pub fn landing(planning_range: Range?, took: Days?) -> Landing? {
  range = try planning_range
  if range.has_an_end() { range.landing(try took) } else { none }
}

proof fn narrower_ranges_span_less(whole: [Range], cut: [Range]) {
  require are_narrowed(whole, cut)
  claim if span_of(cut) is some(found) { span_of(whole) is some(widest) and widest.covers(found) }

  if span_of(cut) is some(found) and span_of(whole) is some(widest) {
    fewer_reach(whole, cut, found, widest)
  }
}

// If `found` reaches beyond `widest`, each cut range that reaches as far was beyond it when whole.
proof fn fewer_reach(whole: [Range], cut: [Range], found: Range, widest: Range) {
  require are_narrowed(whole, cut)

  spec before = whole.filter(range => range != Range {})
  spec after = cut.filter(range => range != Range {})
  claim before.size == after.size
  claim if start_of(found) < start_of(widest) {
    after.count(it => start_of(it) <= start_of(found))
      <= before.count(it => start_of(it) < start_of(widest))
  }

  claim if stop_of(found) > stop_of(widest) {
    after.count(it => stop_of(it) >= stop_of(found))
      <= before.count(it => stop_of(it) > stop_of(widest))
  }

  if whole.size > 0 {
    fewer_reach(whole[..whole.size - 1], cut[..cut.size - 1], found, widest)
  }
}

// ## The terms that the claims use

// Whether each range lies within what it was, and has an end just if it had one.
spec fn are_narrowed(whole: [Range], cut: [Range]) -> Bool {
  whole.size == cut.size and every i in 0..whole.size {
    whole[i].covers(cut[i]) and (whole[i] == Range {}) == (cut[i] == Range {})
  }
}

// Someone who only skipped has no range, even if they skipped to the end.
spec fn has_finished(one: Revealed) -> Bool { one.is_complete and one.range != Range {} }

// Whether it overlaps the stretch from the finished ranges' lowest low end to their highest high
// end.
spec fn overlaps_finished(one: Revealed, people: [Revealed]) -> Bool {
  people.any(it => has_finished(it) and start_of(it.range) < stop_of(one.range))
    and people.any(it => has_finished(it) and stop_of(it.range) > start_of(one.range))
}

// A range's ends in hundredths of a day. An open one lies beyond any number of days.
spec fn start_of(range: Range) -> Int { range.low?.units else 0 }
spec fn stop_of(range: Range) -> Int { range.high?.units else 1_000_000 }
