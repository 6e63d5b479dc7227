// Where several people's ranges agree.
import ./days { Days }
import ./ranges { Landing, Range }

// A stretch of days that has no range's end inside it, and how many of the ranges cover it.
pub data Band { range: Range, support: Size }

pub type Outcome =
  | no_ranges
  | agreed(Range)       // More ranges cover this stretch than any other.
  | split(List<Range>)  // These stretches are tied.
  | apart               // No two ranges overlap.

// `support` is the most ranges that overlap anywhere, out of `total`.
pub data Agreement { outcome: Outcome, support: Size, total: Size }

// Someone whose range has no end hasn't said anything, so they don't agree with anyone.
fn counted(ranges: [Range]) -> List<Range> { ranges.filter(range => range.has_an_end()) }

// Every end of every range, once each and in order.
pub fn ends_of(ranges: [Range]) -> List<Days> {
  ends = ranges.filter_map(range => range.low) + ranges.filter_map(range => range.high)
  var distinct = List<Days>()
  for end in ends.sorted() {
    if distinct.last() != end { distinct.push(end) }
  }

  distinct
}

// Cuts all possible days at each end, so the first band and the last are open.
pub fn bands_of(ranges: [Range]) -> List<Band> {
  (ends, voiced) = (ends_of(ranges), counted(ranges))
  List.filled_by(ends.size + 1, i => {
    part = Range { low: ends.get(i - 1), high: ends.get(i) }
    Band { range: part, support: voiced.count(range => range.covers(part)) }
  })
}

pub fn Agreement.new(ranges: [Range]) -> Agreement {
  // "3 of 4 agree" means that just three of the ranges cover all of the agreed one.
  claim if result.outcome is :agreed(part) {
    result.support == counted(ranges).count(range => range.covers(part))
  }

  bands = bands_of(ranges)
  support = bands.map(band => band.support).max() else 0
  best = bands.filter(band => band.support == support).map(band => band.range)
  outcome: Outcome = match (support, best.size) {
    (0, _) => :no_ranges
    (_, 1) => :agreed(best[0])
    (1, _) => :apart
    else => :split(best)
  }

  Agreement { outcome, support, total: counted(ranges).size }
}

// The stretches that people agree on, if there are any.
pub fn Agreement.best(self) -> List<Range> {
  match @outcome {
    :agreed(range) => [range]
    :split(ranges) => ranges
    :no_ranges | :apart => []
  }
}

// It's none unless the task is finished, and there was one range to judge it by.
pub fn Agreement.landing(self, took: Days?) -> Landing? {
  :agreed(range) = @outcome else return none
  range.landing(try took)
}

// The narrowest range that covers everyone's.
pub fn spread_of(ranges: [Range]) -> Range {
  (ends, voiced) = (ends_of(ranges), counted(ranges))
  Range {
    low: if voiced.any(range => range.low is none) { none } else { ends.first() },
    high: if voiced.any(range => range.high is none) { none } else { ends.last() },
  }
}

// The one number that every range reaches, if they only touch there.
pub fn meeting_point(ranges: [Range]) -> Days? {
  highest_low = try ranges.filter_map(range => range.low).max()
  lowest_high = try ranges.filter_map(range => range.high).min()
  if highest_low == lowest_high { highest_low } else { none }
}
