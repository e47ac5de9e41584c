// The range that the sample allows around one of the appraisal's figures.
import ./cruise { Cruise, TooLarge, Total }
import ./spread { Goal, PlotsNeeded, Spread }

pub type ErrorPercent = Decimal(1)

pub data Interval {
  estimate: Total,
  error: Total,
  percent: ErrorPercent?,  // of the estimate, or none if that's 0 or less
  low: Total,
  high: Total,
  plots_needed: PlotsNeeded?,  // none if there's no percent, or just one plot
}

// Returns the interval around `estimate`. Only a single plot that's the whole stand may come with
// no spread.
pub fn around(sample: Cruise, goal: Goal, plot_spread: Spread?, estimate: Total) -> Interval {
  claim if succeeds { result.estimate == estimate and is_range(result) }
  claim if succeeds { is_plausible(sample, result) }

  error: Total = if sample.is_full_tally() {
    0
  } else {
    (plot_spread else panic("any other single plot was refused")).error(sample, goal.confidence)
  }

  Interval {
    estimate,
    error,
    percent: percent_of(error, estimate),
    // Rounding its lines can leave a species a cent below nothing.
    low: if estimate > error { estimate - error } else { min(estimate, 0) },
    high: estimate.checked_add(error) else fail TooLarge {},
    plots_needed: plots_needed(sample, goal, plot_spread, estimate),
  }
}

// Moves the interval from `before` the roads down by their cost, which no plot could change.
pub fn less_roads(
  sample: Cruise,
  goal: Goal,
  plot_spread: Spread?,
  before: Interval,
  roads: Total,
) -> Interval {
  claim if succeeds { is_moved(before, roads.units, result) }
  claim if succeeds and is_plausible(sample, before) { is_plausible(sample, result) }

  estimate = before.estimate - roads
  Interval {
    estimate,
    error: before.error,
    percent: percent_of(before.error, estimate),
    low: before.low - roads,
    high: before.high - roads,
    plots_needed: plots_needed(sample, goal, plot_spread, estimate),
  }
}

fn percent_of(error: Total, estimate: Total) -> ErrorPercent? fails TooLarge {
  if estimate <= 0 { return none }

  ErrorPercent(100).mul_div(error.units, estimate.units, :half_up) else fail TooLarge {}
}

fn plots_needed(sample: Cruise, goal: Goal, plot_spread: Spread?, estimate: Total) -> PlotsNeeded? {
  if estimate <= 0 { return none }

  (try plot_spread).plots_needed(sample, goal, estimate)
}

// Says that the range is the estimate give or take the error, where the low stops at 0, but is
// never above the estimate.
pub spec fn is_range(interval: Interval) -> Bool {
  (estimate, error) = (interval.estimate.units, interval.error.units)
  interval.high.units == estimate + error
    and interval.low.units == min(max(estimate - error, 0), estimate)
}

// Says that the roads come off the estimate and off each end once, and leave the error alone.
pub spec fn is_moved(before: Interval, roads: Int, after: Interval) -> Bool {
  after.error == before.error
    and after.estimate.units == before.estimate.units - roads
    and after.low.units == before.low.units - roads
    and after.high.units == before.high.units - roads
}

// Says that the range holds its estimate, that a stand that was wholly measured has no error, and
// that the plots needed could be measured.
pub spec fn is_plausible(sample: Cruise, interval: Interval) -> Bool {
  interval.low <= interval.estimate <= interval.high
    and (not cruise.covers_the_stand(sample)
      or (interval.error == 0 and interval.low == interval.high))
    and (interval.plots_needed is not some(needed) or spread.can_be_measured(sample, needed))
}
