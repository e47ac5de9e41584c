import ./samples { cruise_of }
import ./units { Amount }

// One of two plots has this amount. If it's 3.75, the error is 15.79.
fn sample() -> Cruise {
  Cruise { ..cruise_of([[], []]), acres: 8, design: :fixed_acres(3) }
}

fn spread_in(plots: Cruise, amount: Amount = 3.75) -> Spread? {
  Spread.of(plots, [plots.design.weigh(amount, 20)])
}

fn at(estimate: Total) -> Interval { around(sample(), Goal {}, spread_in(sample()), estimate) }

test "the range is the estimate, give or take the error" {
  expect at(200) == Interval {
    estimate: 200,
    error: 15.79,
    percent: 7.9,
    low: 184.21,
    high: 215.79,
    plots_needed: :plots(2),
  }
}

test "half a tenth of a percent goes up" {
  expect at(20).percent == 79 and at(20.01).percent == 78.9
}

test "low stops at 0, but is never above the estimate" {
  expect at(15.8).low == 0.01 and at(15.79).low == 0 and at(5).low == 0 and at(-0.01).low == -0.01
}

test "an estimate of 0 or less has no percent, and no plots needed" {
  found = at(each(Total(0), Total(-0.01)))
  expect found.percent is none and found.plots_needed is none and found.error == 15.79
}

test "roads move the range, and the rest follows the new estimate" {
  expect less_roads(sample(), Goal {}, spread_in(sample()), at(200), 190) == Interval {
    estimate: 10,
    error: 15.79,
    percent: 157.9,
    low: -5.79,
    high: 25.79,
    plots_needed: :too_many,
  }
}

test "a single plot that covers the stand has no error, and no plots needed" {
  whole = Cruise { ..cruise_of([[]]), design: :fixed_acres(10) }
  expect around(whole, Goal {}, spread_in(whole), 5)
    == Interval { estimate: 5, error: 0, percent: 0, low: 5, high: 5, plots_needed: none }
}

test "a high or a percent that can't be held is refused" {
  most = Total.units(Int.max_value())
  expect at(most - 15.79).high == most
  expect at(most - 15.78) fails TooLarge {}

  vast = Cruise { ..sample(), acres: 1_000_000 }
  expect around(vast, Goal {}, spread_in(vast, 1_000_000_000), 1).high > 1
  expect around(vast, Goal {}, spread_in(vast, 1_000_000_000), 0.01) fails TooLarge {}
}
