import ./cruise { Acres, Design }
import ./samples { cruise_of }
import ./units { Amount }

fn plots_of(count: Int, acres: Acres, design: Design = :fixed_acres(0.2)) -> Cruise {
  Cruise { ..cruise_of(List.filled(count, [])), acres, design }
}

// Each amount is all that one plot has, on a tree of 20 inches.
fn spread_of(sample: Cruise, amounts: [Amount]) -> Spread {
  Spread.of(sample, amounts.map(amount => sample.design.weigh(amount, 20)))
    else panic("there are two plots or more")
}

const four_plots: List<Amount> = [768, 1024, 1024, 1280]

test "the error follows the confidence, and the plots needed follow the target" {
  sample = plots_of(4, 40)
  found = spread_of(sample, four_plots)
  expect found.error(sample, 90) == 48_688.83 and found.error(sample, 95) == 65_842.69
  expect found.plots_needed(sample, Goal {}, 204_800) == :plots(13)
  expect found.plots_needed(sample, Goal { confidence: 95, target: 20 }, 200_000) == :plots(7)
}

test "an empty plot counts, whether or not it's listed" {
  sample = plots_of(5, 40)
  expect spread_of(sample, each(four_plots, four_plots + [0])).error(sample, 90) == 92_720.41
}

test "a prism's plots cover none of the stand" {
  sample = plots_of(4, 40, :prism(20))
  expect spread_of(sample, four_plots).error(sample, 90) == 90_175.57
}

test "plots that agree have no error, however large they are, and two are enough" {
  sample = plots_of(3, 1_000_000, each(Design.fixed_acres(0.0001), Design.prism(1000)))
  found = spread_of(sample, List.filled(3, Amount(999_999_999.999999)))
  expect found.error(sample, 99) == 0
  expect found.plots_needed(sample, Goal { confidence: 99, target: 1 }, 0.01) == :plots(2)
}

// These two plots leave a quarter of the stand, so the error is 6.314 times a quarter of the gap
// between their estimates. An amount of 3.75 makes that gap 10, and the error 15.785.
fn three_quarters() -> Cruise { plots_of(2, 8, :fixed_acres(3)) }

test "half a hundredth goes up, and anything less goes down" {
  sample = three_quarters()
  expect spread_of(sample, [3.75]).error(sample, 90) == 15.79
  expect spread_of(sample, [3.749999]).error(sample, 90) == 15.78
}

test "an error that's exactly the target meets it, and it isn't rounded first" {
  sample = three_quarters()
  expect spread_of(sample, [3.75]).plots_needed(sample, Goal {}, 157.85) == :plots(2)
  expect spread_of(sample, [3.750001]).plots_needed(sample, Goal {}, 157.85) == :too_many
}

test "10,000 plots may be needed, and no more" {
  // The deviation is 45,836.62, so 10,000 plots have an error of 754.0125.
  sample = plots_of(3, 10_000, :prism(10))
  found = spread_of(sample, [1, 2])
  expect found.plots_needed(sample, Goal {}, 7540.13) == :plots(10_000)
  expect found.plots_needed(sample, Goal {}, 7540.12) == :too_many
}

test "an error that can't be held is refused" {
  sample = plots_of(2, 1_000_000, :fixed_acres(0.0001))
  expect spread_of(sample, [10_000_000]).error(sample, 90) fails TooLarge {}
}
