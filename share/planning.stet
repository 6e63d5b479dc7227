// The range to plan on, which a closed round has even if its people don't agree. It has two steps:
// 1. Each unfinished range is cut down to the stretch that the finished ones span.
// 2. The most extreme ends are set aside, and it spans the rest.
import ./agreement
import ./days { Days }
import ./ranges { Landing, Range }
import ./revealed { Revealed }

// It's none if no range has an end.
pub fn range_of(people: [Revealed]) -> Range? {
  spec if_whole = trimmed_span_of(people.map(it => it.range))
  claim (result is none) == people.all(it => it.range == Range {})
  claim result == trimmed_span_of(people.map(it => cut_to(it, finished_stretch(people))))

  // It's never wider than the whole ranges would make it, and is the same if all are finished.
  claim if result is some(found) { if_whole is some(widest) and widest.covers(found) }
  claim if people.all(it => it.is_complete) { result == if_whole }

  // Those who left early can't take it beyond those who finished, as long as they overlap them.
  claim if result is some(found)
      and people.all(it => it.is_complete or overlaps_finished(it, people)) {
    people.any(it => has_finished(it) and start_of(it.range) <= start_of(found))
      and people.any(it => has_finished(it) and stop_of(it.range) >= stop_of(found))
  }

  claim if result is some(found) and people.all(it => it.range.runs_forward()) {
    found.runs_forward()
  }

  proof cutting_narrows(people)
  stretch = finished_stretch(people)
  trimmed_span_of(people.map(it => cut_to(it, stretch)))
}

// It's none unless the task is finished, and its planning range has an end to judge it by.
pub fn landing(planning_range: Range?, took: Days?) -> Landing? {
  range = try planning_range
  if range.has_an_end() { range.landing(try took) } else { none }
}

// ## Cutting down the unfinished ranges

// With no finished range it's open at both ends, and so cuts nothing.
fn finished_stretch(people: [Revealed]) -> Range {
  claim every it in people {
    if has_finished(it) { result.covers(it.range) }
  }

  claim if people.any(it => has_finished(it)) {
    people.any(it => has_finished(it) and it.range.low == result.low)
      and people.any(it => has_finished(it) and it.range.high == result.high)
  } else {
    result == Range {}
  }

  claim if people.all(it => it.range.runs_forward()) { result.runs_forward() }

  finished = people.filter(it => it.is_complete).map(it => it.range)
  prove every range in finished { people.any(it => it.is_complete and it.range == range) }
  agreement.full_span_of(finished)
}

// Nobody knows where an unfinished range would have ended, so it keeps only its part in `stretch`,
// if it has one. Any other stays whole.
fn cut_to(person: Revealed, stretch: Range) -> Range {
  spec overlaps =
    start_of(person.range) < stop_of(stretch) and start_of(stretch) < stop_of(person.range)
  claim if not person.is_complete and person.range != Range {} and overlaps {
    start_of(result) == max(start_of(person.range), start_of(stretch))
      and stop_of(result) == min(stop_of(person.range), stop_of(stretch))
  } else {
    result == person.range
  }

  claim if person.range.runs_forward() and stretch.runs_forward() { result.runs_forward() }

  range = person.range
  if person.is_complete or not range.has_an_end() { return range }
  if is_below(range, stretch) or is_below(stretch, range) { return range }
  Range {
    low: if low_end(range) < low_end(stretch) { stretch.low } else { range.low },
    high: if high_end(range) > high_end(stretch) { stretch.high } else { range.high },
  }
}

fn is_below(lower: Range, upper: Range) -> Bool {
  lower.high is some(high) and upper.low is some(low) and high <= low
}

// A range's ends as numbers to compare, in which an open end is the most extreme.
fn low_end(range: Range) -> Int { range.low?.units else 0 }
fn high_end(range: Range) -> Int { range.high?.units else Int.max_value() }

// ## Setting the extremes aside

// Spans the counted ranges, less the lowest low end and the highest high end for every full five.
fn trimmed_span_of(ranges: [Range]) -> Range? {
  spec plain = plain_counted(ranges)
  claim (result is none) == plain.is_empty()

  // No more ends lie beyond it than are set aside, and the next most extreme is its own.
  claim if result is some(found) {
    plain.count(range => start_of(range) < start_of(found)) <= plain.size / 5
      and plain.count(range => start_of(range) <= start_of(found)) > plain.size / 5
  }

  claim if result is some(found) {
    plain.count(range => stop_of(range) > stop_of(found)) <= plain.size / 5
      and plain.count(range => stop_of(range) >= stop_of(found)) > plain.size / 5
  }

  claim if result is some(found) {
    ranges.any(range => range != Range {} and range.low == found.low)
      and ranges.any(range => range != Range {} and range.high == found.high)
  }

  // Setting ends aside never leaves it running backwards.
  claim if result is some(found) and ranges.all(range => range.runs_forward()) {
    found.runs_forward()
  }

  counted = agreement.counted_of(ranges)
  if counted.is_empty() { return none }
  set_aside = counted.size / 5
  lowest = nth_by(counted, set_aside, low_end)
  highest = nth_by(counted, counted.size - 1 - set_aside, high_end)
  proof ends_are_in_place(ranges, lowest, highest)
  Range { low: lowest.low, high: highest.high }
}

// The range at `position`, when they're in rising order of `end`.
fn nth_by(ranges: [Range], position: Size, end: pure fn(Range) -> Int) -> Range {
  require position < ranges.size
  claim ranges.count(range => end(range) < end(result)) <= position
  claim ranges.count(range => end(range) <= end(result)) > position
  claim ranges.count(range => end(range) >= end(result)) >= ranges.size - position
  claim ranges.count(range => end(range) > end(result)) < ranges.size - position

  ranges.sorted_by(range => end(range))[position]
}

// ## The terms that the claims use

// The ranges that have an end, found without the code's help.
spec fn plain_counted(ranges: [Range]) -> List<Range> { ranges.filter(range => range != Range {}) }

// Whether each range lies within what it was, and has an end just if it had one.
spec fn are_narrowed(whole: [Range], cut: [Range]) -> Bool {
  whole.size == cut.size and every i in 0..whole.size {
    whole[i].covers(cut[i]) and (whole[i] == Range {}) == (cut[i] == Range {})
  }
}

// Someone who only skipped has no range, even if they skipped to the end.
spec fn has_finished(one: Revealed) -> Bool { one.is_complete and one.range != Range {} }

// Whether it overlaps the stretch from the finished ranges' lowest low end to their highest high
// end.
spec fn overlaps_finished(one: Revealed, people: [Revealed]) -> Bool {
  people.any(it => has_finished(it) and start_of(it.range) < stop_of(one.range))
    and people.any(it => has_finished(it) and stop_of(it.range) > start_of(one.range))
}

// A range's ends in hundredths of a day. An open one lies beyond any number of days.
spec fn start_of(range: Range) -> Int { range.low?.units else 0 }
spec fn stop_of(range: Range) -> Int { range.high?.units else 1_000_000 }

// ## Lemmas

// What `range_of` needs to know of the ranges once they're cut down.
proof fn cutting_narrows(people: [Revealed]) {
  spec stretch = finished_stretch(people)
  spec whole = people.map(it => it.range)
  spec cut = people.map(it => cut_to(it, stretch))
  claim if trimmed_span_of(cut) is some(found) {
    trimmed_span_of(whole) is some(widest) and widest.covers(found)
  }

  claim if people.all(it => it.is_complete) { identical(cut, whole) }
  claim if people.all(it => it.is_complete or overlaps_finished(it, people)) {
    every range in cut { range == Range {} or stretch.covers(range) }
  }

  narrower_ranges_span_less(whole, cut)
}

proof fn narrower_ranges_span_less(whole: [Range], cut: [Range]) {
  require are_narrowed(whole, cut)
  claim if trimmed_span_of(cut) is some(found) {
    trimmed_span_of(whole) is some(widest) and widest.covers(found)
  }

  if trimmed_span_of(cut) is some(found) and trimmed_span_of(whole) is some(widest) {
    fewer_reach(whole, cut, found, widest)
  }
}

// If `found` reaches beyond `widest`, each cut range that reaches as far was beyond it when whole.
proof fn fewer_reach(whole: [Range], cut: [Range], found: Range, widest: Range) {
  require are_narrowed(whole, cut)

  spec before = plain_counted(whole)
  spec after = plain_counted(cut)
  claim before.size == after.size
  claim if start_of(found) < start_of(widest) {
    after.count(it => start_of(it) <= start_of(found))
      <= before.count(it => start_of(it) < start_of(widest))
  }

  claim if stop_of(found) > stop_of(widest) {
    after.count(it => stop_of(it) >= stop_of(found))
      <= before.count(it => stop_of(it) > stop_of(widest))
  }

  if whole.size > 0 {
    fewer_reach(whole[..whole.size - 1], cut[..cut.size - 1], found, widest)
  }
}

// Relates what `nth_by` says of the two ranges that it picked to what `trimmed_span_of` claims.
proof fn ends_are_in_place(ranges: [Range], lowest: Range, highest: Range) {
  spec counted = agreement.counted_of(ranges)
  claim identical(counted, plain_counted(ranges))

  claim counted.count(it => low_end(it) < low_end(lowest))
    == counted.count(it => start_of(it) < start_of(lowest))
  claim counted.count(it => low_end(it) <= low_end(lowest))
    == counted.count(it => start_of(it) <= start_of(lowest))
  claim counted.count(it => high_end(it) > high_end(highest))
    == counted.count(it => stop_of(it) > stop_of(highest))
  claim counted.count(it => high_end(it) >= high_end(highest))
    == counted.count(it => stop_of(it) >= stop_of(highest))

  // If fewer than half lose each end, some range is left with both of its own.
  claim if counted.count(it => low_end(it) >= low_end(lowest))
        + counted.count(it => high_end(it) <= high_end(highest))
      > counted.size {
    counted.any(it => low_end(it) >= low_end(lowest) and high_end(it) <= high_end(highest))
  }

  counts_overlap(
    counted,
    it => low_end(it) >= low_end(lowest),
    it => high_end(it) <= high_end(highest),
  )
}
