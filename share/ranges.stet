// A range of days, and how it's worded.
import ./days { Days, figure, in_days }

// An end that's none is open.
pub data Range { low: Days? = none, high: Days? = none }

// A range that's open at both ends says nothing.
pub fn Range.has_an_end(self) -> Bool { @low is not none or @high is not none }

pub spec fn Range.runs_forward(self) -> Bool {
  (some(low), some(high)) = (@low, @high) else return true
  low < high
}

// Whether `days` is inside the range, and not at one of its ends.
pub fn Range.surrounds(self, days: Days) -> Bool {
  if @low is some(low) and days <= low { return false }
  if @high is some(high) and days >= high { return false }
  true
}

// Whether all of `part` is in this range.
pub fn Range.covers(self, part: Range) -> Bool {
  claim if result {
    every days: Days {
      if part.surrounds(days) { @surrounds(days) }
    }
  }

  if @low is some(low) and not (part.low is some(start) and low <= start) { return false }
  if @high is some(high) and not (part.high is some(end) and end <= high) { return false }
  true
}

pub type Landing = shorter | within | longer

// How the days that a task took compare with a range. Landing on an end counts as within it.
pub fn Range.landing(self, took: Days) -> Landing {
  if @low is some(low) and took < low { return :shorter }
  if @high is some(high) and took > high { return :longer }
  :within
}

expect Range { low: 3, high: 5 }.landing(2.5) == :shorter and Range { low: 3 }.landing(3) == :within
expect Range { low: 3, high: 5 }.landing(5.5) == :longer and Range { high: 5 }.landing(5) == :within

pub fn Range.words(self) -> Text {
  match (@low, @high) {
    (some(low), some(high)) => "{figure(low)}–{in_days(high)}"
    (some(low), none) => "Over {in_days(low)}"
    (none, some(high)) => "Under {in_days(high)}"
    (none, none) => "No range"
  }
}

expect Range { low: 2.5, high: 8 }.words() == "2.5–8 days"
expect Range { low: 21 }.words() == "Over 21 days"
expect Range { high: 1 }.words() == "Under 1 day"
