// What a plan's tasks add up to, and whether that fits in the days available.
import ./days { Days, Hundredths, figure_with_commas, in_days_with_commas }
import ./ranges { Range }

// What's known of how long a task takes.
pub type Effort = took(Days) | estimated(planning_range: Range) | not_estimated

// Unlike a range, this may start at 0, have equal ends or pass 1,000 days. A `high` of none is
// open.
pub data Total { low: Hundredths, high: Hundredths? }

const no_days = Total { low: 0, high: 0 }

// Whether a total fits in the days available.
pub table Fit | label: Str {
  fits        | "Fits"
  might_fit   | "Might fit"
  doesnt_fit  | "Doesn't fit"
}

pub fn Effort.counts_for(self) -> Total {
  claim result.low.units == bottom_of(self) and result.high?.units == top_of(self)

  match self {
    :took(days) => Total { low: days, high: days }
    :estimated(range) => Total { low: range.low else 0, high: range.high }
    :not_estimated => Total { low: 0, high: none }
  }
}

fn Total.plus(self, other: Total) -> Total {
  low = @low + other.low
  (some(own), some(added)) = (@high, other.high) else return Total { low, high: none }
  Total { low, high: own + added }
}

// The total down to each task.
pub fn running(efforts: [Effort]) -> List<Total> {
  claim result.size == efforts.size
  claim every i, total in result { is_sum_of(total, efforts[..i + 1]) }

  var totals = List<Total>(), so_far = no_days
  for at, effort in efforts {
    invariant totals.size == at and is_sum_of(so_far, efforts[..at])

    // Each row so far has the total down to it, which is what's claimed of them all.
    invariant every i, total in totals { is_sum_of(total, efforts[..i + 1]) }

    so_far = so_far.plus(effort.counts_for())
    totals.push(so_far)
  }

  totals
}

pub fn total_of(efforts: [Effort]) -> Total {
  claim is_sum_of(result, efforts)

  running(efforts).last() else no_days
}

pub fn Total.fit(self, available: Days) -> Fit {
  claim (result is :fits) == (@high is some(high) and high.units <= available.units)
  claim if result is not :fits { (result is :doesnt_fit) == (@low.units > available.units) }

  if @high is some(high) and high <= available { return :fits }
  if @low > available { :doesnt_fit } else { :might_fit }
}

pub fn Total.words(self) -> Text {
  match @high {
    none if @low == 0 => "Unknown"
    none => "At least {in_days_with_commas(@low)}"
    some(high) if high == @low => in_days_with_commas(high)
    some(high) if @low == 0 => "Up to {in_days_with_commas(high)}"
    some(high) => "{figure_with_commas(@low)}–{in_days_with_commas(high)}"
  }
}

// However long each task takes, within what it counts for, those down to a row that "Fits" take no
// more than the days available, and those down to one that "Doesn't fit" take more.
pub proof fn no_fit_misleads(
  efforts: [Effort],
  row: Size,
  available: Days,
  takes: fn(Effort) -> Int,
) {
  require row < efforts.size
  require every effort in efforts {
    bottom_of(effort) <= takes(effort) and (if top_of(effort) is some(top) { takes(effort) <= top })
  }

  spec fit = running(efforts)[row].fit(available)
  claim if fit is :fits { efforts[..row + 1].sum(takes) <= available.units }
  claim if fit is :doesnt_fit { efforts[..row + 1].sum(takes) > available.units }
}

// ## The terms that the claims use, in hundredths of a day

pub spec fn bottom_of(effort: Effort) -> Int {
  match effort {
    :took(days) | :estimated(Range { low: some(days), .. }) => days.units
    else => 0
  }
}

// It's none if the task could take any time at all.
pub spec fn top_of(effort: Effort) -> Int? {
  match effort {
    :took(days) | :estimated(Range { high: some(days), .. }) => days.units
    else => none
  }
}

pub spec fn is_sum_of(total: Total, efforts: [Effort]) -> Bool {
  total.low.units == efforts.sum(bottom_of)
    and (total.high is none) == efforts.any(effort => top_of(effort) is none)
    and (if total.high is some(high) { high.units == efforts.sum(effort => top_of(effort) else 0) })
}
