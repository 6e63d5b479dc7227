// Where several people's ranges agree.
import ./days { Days }
import ./ranges { Landing, Range }

// A stretch of days that has no range's end inside it, and how many of the ranges cover it.
pub data Band { range: Range, support: Size }

pub type Outcome =
  | no_ranges
  | agreed(Range)       // More ranges cover this stretch than any other.
  | split(List<Range>)  // These stretches are tied.
  | apart               // No two ranges overlap.

// `support` is the most ranges that overlap anywhere, out of `total`.
pub data Agreement { outcome: Outcome, support: Size, total: Size }

// The ranges that count are those that have an end. One with neither says nothing.
pub fn counted_of(ranges: [Range]) -> List<Range> { ranges.filter(range => range.has_an_end()) }

// Every end of every range, once each and in order.
pub fn ends_of(ranges: [Range]) -> List<Days> {
  claim is_rising(result)
  claim every range in ranges { has_ends_in(range, result) }
  claim every end in result { is_an_end(end, ranges) }

  ends = ranges.filter_map(range => range.low) + ranges.filter_map(range => range.high)
  in_order = ends.sorted()
  prove every range in ranges { has_ends_in(range, in_order) }
  var distinct = List<Days>()
  for at, end in in_order {
    invariant is_rising(distinct) and distinct.last() == in_order[..at].last()
    invariant every earlier in in_order[..at] { distinct.has(earlier) }

    if distinct.last() != end { distinct.push(end) }
  }

  distinct
}

// Cuts all possible days at each end, so the first band and the last are open.
pub fn bands_of(ranges: [Range]) -> List<Band> {
  // The bands are in order, with no gap or overlap.
  claim every length: Int {
    any band in result { allows(band.range, length) }
  }

  claim every j in 0..result.size {
    every i in 0..j { is_before(result[i].range, result[j].range) }
  }

  claim every band in result { band.range.runs_forward() }

  // There's a cut at every range's end, and nowhere else.
  claim every band in result { is_uncut(band.range, ranges) }
  claim every band in result {
    if band.range.high is some(end) { is_an_end(end, ranges) }
  }

  claim every band in result { band.support == covering(ranges, band.range) }

  (ends, counted) = (ends_of(ranges), counted_of(ranges))
  bands = List.filled_by(ends.size + 1, i => {
    part = Range { low: ends.get(i - 1), high: ends.get(i) }
    Band { range: part, support: counted.count(range => range.covers(part)) }
  })

  prove every length: Int { allows(bands[band_at(ends, length)].range, length) }
  bands
}

pub fn Agreement.new(ranges: [Range]) -> Agreement {
  claim result.total == ranges.count(range => range != Range {})

  // `support` is the most votes that any length of time gets.
  claim every length: Int { votes(ranges, length) <= result.support }
  claim any length: Int { votes(ranges, length) == result.support }

  // The agreed range has all the lengths that get the most votes, and no others. So do the sides of
  // a split, between them.
  claim if result.outcome is :agreed(_) | :split(_) {
    every length: Int {
      result.best().any(part => allows(part, length)) == (votes(ranges, length) == result.support)
    }
  }

  // "3 of 4 agree" means that just three of the ranges cover all of the agreed one.
  claim if result.outcome is :agreed(part) {
    result.support == counted_of(ranges).count(range => range.covers(part))
  }

  // A split has several sides, in order, and the same number of ranges cover all of each.
  claim if result.outcome is :split(sides) {
    sides.size >= 2 and are_in_order(sides) and result.support >= 2 and every side in sides {
      side.runs_forward() and result.support == covering(ranges, side)
    }
  }

  // It's "No ranges" just when nobody gave one. (comparing.stet proves that ranges run forward.)
  claim if ranges.all(range => range.runs_forward()) {
    (result.outcome is :no_ranges) == (result.total == 0)
  }

  // It's "No agreement" just when there are several ranges, and no two of them overlap.
  claim if ranges.all(range => range.runs_forward()) {
    (result.outcome is :apart) == (result.total >= 2 and result.support < 2)
  }

  (best, support) = most_covered(ranges)

  // A range votes for its own lengths.
  prove every range in counted_of(ranges) {
    if range.runs_forward() { votes(ranges, shortest_in(range)) >= 1 }
  }

  // So if just one band has any votes, every range covers it.
  prove if support == 1 and best.size == 1 {
    every range in counted_of(ranges) {
      if range.runs_forward() {
        allows(best[0], shortest_in(range)) and range.covers(best[0])
      }
    }
  }

  prove if support == 1 and best.size == 1 and ranges.all(range => range.runs_forward()) {
    counted_of(ranges).size == 1
  } by {
    prove every range in counted_of(ranges) { range.runs_forward() }
  }

  // And if two bands have one vote each, those come from different ranges.
  prove if support == 1 and best.size > 1 { counted_of(ranges).size > 1 } by {
    prove covering(ranges, best[0]) == 1 and covering(ranges, best[1]) == 1
  }

  outcome: Outcome = match (support, best.size) {
    (0, _) => :no_ranges
    (_, 1) => :agreed(best[0])
    (1, _) => :apart
    else => :split(best)
  }

  Agreement { outcome, support, total: counted_of(ranges).size }
}

// The bands that the most ranges cover, and how many that is.
fn most_covered(ranges: [Range]) -> (List<Range>, Size) {
  spec parts = result.0
  spec most = result.1
  claim every length: Int { votes(ranges, length) <= most }
  claim parts.size > 0 and votes(ranges, shortest_in(parts[0])) == most
  claim every length: Int {
    parts.any(part => allows(part, length)) == (votes(ranges, length) == most)
  }

  claim are_in_order(parts)
  claim every part in parts {
    part.runs_forward() and is_uncut(part, ranges) and covering(ranges, part) == most
  }

  // Two bands are parted by the end of some range, which can't cover both.
  claim if parts.size > 1 {
    any range in counted_of(ranges) { not range.covers(parts[0]) or not range.covers(parts[1]) }
  }

  bands = bands_of(ranges)

  // No range ends inside a band, so all of its lengths get the same votes.
  prove every band in bands {
    every length: Int {
      if allows(band.range, length) { votes(ranges, length) == band.support }
    }
  } by {
    votes_are_level(ranges, band.range)
  }

  support = bands.map(band => band.support).max() else 0
  prove every band in bands { band.support <= support }
  prove any band in bands { allows(band.range, 0) }
  best = bands.filter(band => band.support == support).map(band => band.range)
  prove are_in_order(best)
  prove allows(best[0], shortest_in(best[0]))
  prove if best.size > 1 { is_before(best[0], best[1]) }
  (best, support)
}

// The stretches that people agree on, if there are any.
pub fn Agreement.best(self) -> List<Range> {
  match @outcome {
    :agreed(range) => [range]
    :split(ranges) => ranges
    :no_ranges | :apart => []
  }
}

// It's none unless the task is finished, and there was one range to judge it by.
pub fn Agreement.landing(self, took: Days?) -> Landing? {
  :agreed(range) = @outcome else return none
  range.landing(try took)
}

// The narrowest range that covers everyone's. It's open at both ends if no range has an end.
pub fn full_span_of(ranges: [Range]) -> Range {
  claim every range in counted_of(ranges) { result.covers(range) }
  claim if counted_of(ranges).is_empty() {
    result == Range {}
  } else {
    counted_of(ranges).any(range => range.low == result.low)
      and counted_of(ranges).any(range => range.high == result.high)
  }

  counted = counted_of(ranges)
  (lows, highs) = (counted.filter_map(range => range.low), counted.filter_map(range => range.high))
  Range {
    low: if counted.any(range => range.low is none) { none } else { lows.min() },
    high: if counted.any(range => range.high is none) { none } else { highs.max() },
  }
}

// The one number that every range reaches, if they only touch there.
pub fn meeting_point(ranges: [Range]) -> Days? {
  claim if result is some(point) {
    every range in ranges { range.landing(point) is :within }
  }

  highest_low = try ranges.filter_map(range => range.low).max()
  lowest_high = try ranges.filter_map(range => range.high).min()
  if highest_low == lowest_high { highest_low } else { none }
}

// ## The terms that the claims use

// Whether a task that takes a hair over `length` hundredths of a day is in the range. That's never
// on an end, so ranges that only touch allow no length in common.
spec fn allows(range: Range, length: Int) -> Bool {
  if range.low is some(low) and length < low.units { return false }
  if range.high is some(high) and length >= high.units { return false }
  true
}

// How many people's ranges allow this length.
spec fn votes(ranges: [Range], length: Int) -> Int {
  ranges.count(range => range != Range {} and allows(range, length))
}

// How many people's ranges cover all of `part`.
spec fn covering(ranges: [Range], part: Range) -> Int {
  counted_of(ranges).count(range => range.covers(part))
}

spec fn shortest_in(range: Range) -> Int { range.low?.units else 0 }

spec fn is_before(first: Range, second: Range) -> Bool {
  first.high is some(high) and second.low is some(low) and high <= low
}

spec fn are_in_order(parts: [Range]) -> Bool {
  every j in 0..parts.size {
    every i in 0..j { is_before(parts[i], parts[j]) }
  }
}

spec fn is_rising(ends: [Days]) -> Bool {
  every j in 0..ends.size {
    every i in 0..j { ends[i] < ends[j] }
  }
}

spec fn has_ends_in(range: Range, ends: [Days]) -> Bool {
  (if range.low is some(low) { ends.has(low) }) and (if range.high is some(high) { ends.has(high) })
}

spec fn is_an_end(days: Days, ranges: [Range]) -> Bool {
  any range in ranges { range.low == days or range.high == days }
}

// Whether each of the ranges has either all of `part` or none of it.
spec fn is_uncut(part: Range, ranges: [Range]) -> Bool {
  every range in ranges {
    range.covers(part) or is_before(range, part) or is_before(part, range)
  }
}

// The position of the band that a length is in.
spec fn band_at(ends: [Days], length: Int) -> Int {
  ends.find_where(end => length < end.units) else ends.size
}

proof fn votes_are_level(ranges: [Range], part: Range) {
  require is_uncut(part, ranges)
  claim every length: Int {
    if allows(part, length) { votes(ranges, length) == covering(ranges, part) }
  }
}
