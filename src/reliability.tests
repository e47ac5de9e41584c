import ./cruise { Design }
import ./drawn { Job }
import ./logs { Log }
import ./market { Product }
import ./model
import ./samples {
  cruise_of, giant, giant_product, giant_tables, long_logs, pulp, sale, sale_of, sawlog, short,
  tables, tree,
}

fn assess(terms: Sale, sample: Cruise) -> Reliability {
  appraise_with_error(tables(), terms, sample, Goal {})
}

test "each row has the error of its own plots" {
  // Each tree stands for 100, and a gap between the two plots counts 6.314 / 2 * sqrt(0.98) times.
  sample = cruise_of([[short("pine"), short("elm")], [short("oak")]])
  found = assess(long_logs(), sample)
  expect found.appraisal == appraisal.appraise(tables(), long_logs(), sample)
  expect found.products.map(
    row => (row.product[..], row.unit, row.volume.estimate, row.volume.error)
  ) == [("saw", :board_feet, 12_100, 0)]
  expect found.species.map(row => "{row.name} {row.before_roads.estimate} {row.before_roads.error}")
    == ["elm 0.00 0.00", "oak 4235.00 26471.04", "pine 968.00 6050.52"]
  expect found.before_roads.estimate == 5203 and found.before_roads.error == 20_420.52
  expect found.standing_value.estimate == 4203 and found.standing_value.low == -1000
}

test "every plot is listed, with all its trees, whether they have logs or not" {
  sample = cruise_of([[short("pine"), short("elm"), short("oak")], [], [short("elm")]])
  expect assess(long_logs(), sample).plots == [
    PlotValue { name: "P1", trees: 3, per_acre: 1040.6 },
    PlotValue { name: "P2", trees: 0, per_acre: 0 },
    PlotValue { name: "P3", trees: 1, per_acre: 0 },
  ]
}

test "half a cent of a plot's value goes up" {
  sample = Cruise { ..cruise_of([[short("oak")], []]), acres: 8, design: :fixed_acres(4) }
  expect assess(long_logs(), sample).plots[0].per_acre == 21.18
}

test "products are in the sale's order, and one with no log is left out" {
  // The first species, oak, has only sawlogs.
  terms =
    sale_of([("pulp", pulp()), ("unsold", Product { ..pulp(), felling: 999 }), ("saw", sawlog())])
  found = assess(terms, cruise_of([[tree("oak")], [tree("pine")]]))
  expect found.products.map(row => "{row.product} {row.unit}") == ["pulp cords", "saw board_feet"]
}

test "a single plot is refused, unless it covers the whole stand" {
  single = cruise_of([[short("oak")]])
  design = each(Design.prism(10), Design.fixed_acres(0.1), Design.fixed_acres(9.9999))
  expect assess(sale(), Cruise { ..single, design }) fails TooFewPlots {}
  expect assess(sale(), Cruise { ..single, design: :fixed_acres(10) }).standing_value.error == 0
}

test "what the appraisal refuses is refused in the same way, even on a single plot" {
  expect assess(sale(), cruise_of([[tree("ash")]])) fails appraisal.BadTree { .. }
  oversized = Cruise { ..cruise_of([[]]), design: :fixed_acres(11) }
  expect assess(sale(), oversized) fails cruise.OversizedPlots { .. }
}

// Returns true if the cruise has a figure that's too large, though its appraisal has none.
fn is_too_large(price: market.Price, sample: Cruise) -> Bool {
  product = Product { ..giant_product(price), felling: 0, miles: 0 }
  terms = Sale { ..sale_of([("huge", product)]), stump_height: 0, margin: 0 }
  _ = appraisal.appraise(giant_tables(), terms, sample)
  _ = appraise_with_error(giant_tables(), terms, sample, Goal {}) catch TooLarge(_) { return true }
  false
}

test "a product's volume is refused if its species' add up to more than can be held" {
  both = [giant("oak"), giant("pine")]
  sample = Cruise { ..cruise_of([both, both]), design: :fixed_acres(0.0001) }
  expect not is_too_large(0.01, Cruise { ..sample, acres: 115_292.15 })
  expect is_too_large(0.01, Cruise { ..sample, acres: 115_292.16 })
}

test "a plot's value per acre is refused if it can't be held" {
  pair = List.filled(2, giant("oak"))
  sample = Cruise { ..cruise_of([pair, pair]), acres: 0.01, design: :fixed_acres(0.0001) }
  expect not is_too_large(100_000, sample)

  var crowded = sample
  crowded.plots["P1"].push(giant("oak"))
  expect is_too_large(100_000, crowded)
}

// The rest tries drawn jobs, and compares them with the plain model in model.tests.

type Repeats = Int where 0 <= it <= 12

// Returns a job with two plots or more, some of them alike. A tight stand has little room for more.
fn job_of(seed: u64, repeats: Repeats, is_tight: Bool) -> Job {
  var job = drawn.job(seed)
  plots = job.sample.plots.values()
  job.sample.plots["other"] = drawn.job(seed +% 1).sample.plots.values()[0]
  for i in 0..repeats { job.sample.plots["repeat {i}"] = plots[i % plots.size] }
  if job.sample.design is :fixed_acres(size) {
    least = cruise.Acres.units((job.sample.plots.size * size.units).ceil_div(100))
    job.sample.acres = if is_tight { least } else { least + job.sample.acres }
  }

  job
}

fn Job.assess(self, goal: Goal) -> Reliability {
  appraise_with_error(@tables, @sale, @sample, goal)
}

// Returns each plot's own estimate for the stand.
fn estimates_of(sample: Cruise, cut: [CutTree], amount_of: fn(Str, Log) -> Amount) -> List<F64> {
  sample.plots.keys().map(plot => cut.filter(each => each.plot == plot).sum(each => {
    amount = F64(each.logs.sum(log => amount_of(each.species, log)))
    amount * model.stands_for(sample, F64(each.dbh)) * F64(sample.plots.size)
  }))
}

fn expect_modeled(sample: Cruise, goal: Goal, found: Interval, estimates: [F64]) {
  // The error is rounded by up to half a hundredth, and a prism's pi has ten digits.
  error = model.error_with(sample, goal.confidence, estimates, estimates.size)
  expect (F64(found.error) - error).abs() <= 0.005 + error * 1e-9
  if found.estimate <= 0 {
    expect found.percent is none and found.plots_needed is none
    return
  }

  share = 100.0 * F64(found.error) / F64(found.estimate)
  expect found.percent is some(percent) and (F64(percent) - share).abs() <= 0.05 + share * 1e-12

  allowed = F64(found.estimate) * F64(goal.target) / 100.0
  most = model.most_plots(sample)
  fewest = match found.plots_needed else panic("there's an estimate, and a spread") {
    :plots(count) => {
      expect 2 <= count <= most
      expect model.error_with(sample, goal.confidence, estimates, count) <= allowed * (1.0 + 1e-9)
      count
    }
    :too_many => most + 1
  }

  expect fewest == 2
    or model.error_with(sample, goal.confidence, estimates, fewest - 1) > allowed * (1.0 - 1e-9)
}

fn expect_range(found: Interval, estimate: Total) {
  expect found.estimate == estimate and found.high == estimate + found.error
  expect found.low == min(max(estimate - found.error, 0), estimate)
}

test "in any job, each row and each plot is what a plain model says" (
  seed: u64,
  repeats: Repeats,
  is_tight: Bool,
  goal: Goal,
) {
  job = job_of(seed, repeats, is_tight)
  sample = job.sample
  cut = appraisal.cut_sample(job.tables, job.sale, sample)
  usual = appraisal.appraise(job.tables, job.sale, sample)
  found = job.assess(goal)
  expect found.appraisal == usual

  sold = cut.flat_map(each => each.logs.map(log => log.product))
  expect found.products.map(row => row.product)
    == job.sale.products.keys().filter(name => sold.has(name))
  for row in found.products {
    lines = usual.species.flat_map(each => each.volumes.filter(line => line.product == row.product))
    expect row.unit.name == job.sale.products[row.product].volume_table
    expect_range(row.volume, lines.sum(line => line.volume))
    expect_modeled(sample, goal, row.volume, estimates_of(sample, cut, (_, log) => {
      if log.product == row.product { log.volume } else { 0 }
    }))
  }

  expect found.species.map(row => row.name) == usual.species.map(each => each.name)
  for at, row in found.species {
    money = usual.species[at].money
    expect_range(row.before_roads, Total.units(money.value_before_roads().units))
    expect_modeled(sample, goal, row.before_roads, estimates_of(sample, cut, (species, log) => {
      if species == row.name { log.value() } else { 0 }
    }))
  }

  values = estimates_of(sample, cut, (_, log) => log.value())
  expect_range(found.before_roads, found.species.sum(row => row.before_roads.estimate))
  expect_modeled(sample, goal, found.before_roads, values)
  expect found.standing_value.estimate.units == usual.total.value().units
  expect_modeled(sample, goal, found.standing_value, values)

  expect found.plots.map(plot => plot.name) == sample.plots.keys()
  for at, plot in found.plots {
    per_acre = values[at] / F64(sample.acres)
    expect plot.trees == sample.plots[plot.name].size
    expect (F64(plot.per_acre) - per_acre).abs() <= 0.005 + per_acre * 1e-9
  }
}

test "roads move the standing value's range by their cost, and change no other row" (
  seed: u64,
  goal: Goal,
) {
  job = job_of(seed, 0, false)
  found = job.assess(goal)
  free = Job { ..job, sale: Sale { ..job.sale, roads: Map() } }.assess(goal)
  expect found.products == free.products and found.species == free.species
  expect found.before_roads == free.standing_value and found.plots == free.plots

  roads = Total.units(job.sale.roads.values().sum(cost => cost.units))
  expect found.standing_value.low == free.standing_value.low - roads
  expect found.standing_value.high == free.standing_value.high - roads
}
