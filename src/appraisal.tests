import json
import ./drawn { Job }
import ./market { Product }
import ./measurements { Defect }
import ./model
import ./samples {
  cruise_of, giant, giant_product, giant_tables, long_logs, pulp, sale, sale_of, sawlog, short,
  tables, tree,
}
import ./taper
import ./units { Feet, Inches, Percent }

test "each tree is cut for its own species' buyers" {
  sample = cruise_of([[short("pine"), short("elm")], [], [short("oak")]])
  cut = cut_sample(tables(), long_logs(), sample)
  expect cut.map(each => "{each.plot} {each.number} {each.logs.map(log => log.account.gross)}")
    == ["P1 1 [48.400000]", "P1 2 []", "P3 1 [121.000000]"]
}

test "each tree is cut by its own species' taper and its own measurements" {
  var mixed = tables()
  mixed.tapers["pine"] = [
    taper.Point { height: 0, diameter: 90 },
    taper.Point { height: 100, diameter: 90 },
  ]
  plot = [short("oak"), short("pine"), Tree { ..short("oak"), dbh: 24, height: 70 }]
  cut = cut_sample(mixed, long_logs(), cruise_of([plot]))
  expect cut.map(each => each.logs[0].small_end) == [15.6, 18, 18]
}

test "a minimum diameter counts to the tenth of an inch" {
  // The only log that fits has a small end of 15.6.
  (min_diameter, count) = each((Inches(15.6), 1), (Inches(15.7), 0))
  terms = sale_of([("saw", Product { ..sawlog(), lengths: [16], min_diameter })])
  expect cut_sample(tables(), terms, cruise_of([[short("oak")]]))[0].logs.size == count
}

test "the sale's stump height is left on every tree" {
  cut = cut_sample(tables(), Sale { ..long_logs(), stump_height: 1.1 }, cruise_of([[short("oak")]]))
  expect cut[0].logs.is_empty()
}

test "a tree that the tables don't cover is named" {
  expect cut_sample(tables(), sale(), cruise_of([[], [tree("oak"), tree("ash")]])) fails BadTree {
    plot: "P2",
    number: 2,
    reason: :no_taper("ash"),
  }

  expect cut_sample(
    tables(),
    sale(),
    cruise_of([[Tree { ..tree("oak"), dbh: 40 }]]),
  ) fails BadTree { plot: "P1", number: 1, reason: :off_table(_) }
}

test "a faulty sale is refused, even if no tree needs that product" {
  faulty = sale_of([("pulp", Product { ..pulp(), lengths: [4] })])
  expect cut_sample(tables(), faulty, cruise_of([[]])) fails market.Mismatch.no_length("pulp", 4)
}

test "a stand is valued by species" {
  // With two plots, each tree stands for 50.
  sample = cruise_of([[short("pine"), short("oak")], [short("oak"), short("elm")]])
  found = appraise(tables(), long_logs(), sample)
  expect found.species.map(each => "{each.name} {each.trees}")
    == ["elm 50.00", "oak 100.00", "pine 50.00"]
  expect found.species[0].money == Statement {} and found.species[0].volumes.is_empty()
  expect found.species[1].volumes
    == [ProductVolume { product: "saw", volume: 12_100, unit: :board_feet }]

  // Oak has $8,470 before roads, and pine $968.
  expect found.species[1].money
    == Statement { gross: 12_100, felling: 1815, hauling: 605, margin: 1210, roads: 897.44 }
  expect found.species[2].money
    == Statement { gross: 2420, felling: 907.5, hauling: 302.5, margin: 242, roads: 102.56 }
  expect found.total.value() == 8438
}

test "defects come off the volume and the value" {
  rotten = Tree { ..short("oak"), defects: [Defect { loss: 25 }] }
  found = appraise(tables(), long_logs(), cruise_of([[rotten]]))
  expect found.species[0].volumes[0].volume == 9075
  expect found.total == Statement {
    gross: 12_100,
    defects: 3025,
    felling: 1815,
    hauling: 605,
    margin: 907.5,
    roads: 1000,
  }
}

test "a plot with no trees counts in the average, and so does one that lacks a species" {
  expect appraise(tables(), long_logs(), cruise_of([[short("oak")]])).total.gross == 12_100

  sparse = cruise_of([[], [short("oak")], [short("elm")], []])
  expect appraise(tables(), long_logs(), sparse).total.gross == 3025
}

test "a tally of every tree in the stand comes to just those trees" {
  // Each has one bolt of 0.17 cords, which is $17 at the mill.
  pines = List.filled(10_000, Tree { ..tree("pine"), usable_height: 9 })
  sample = Cruise { ..cruise_of([pines]), acres: 300, design: :fixed_acres(300) }
  found = appraise(tables(), sale(), sample).species[0]
  expect found.trees == 10_000 and found.volumes[0].volume == 1700
  expect found.money.gross == 170_000 and found.money.felling == 68_000
}

test "plots that cover more than the stand are refused, whether they're built or read" {
  built = Cruise { ..cruise_of([[short("oak")], []]), design: :fixed_acres(5.0001) }
  sample = each(built, json.decode_strict<Cruise>(json.encode(built)))
  expect cut_sample(tables(), sale(), sample) fails cruise.OversizedPlots {
    count: 2,
    size: 5.0001,
    stand: 10,
  }

  expect appraise(tables(), sale(), sample) fails cruise.OversizedPlots {
    count: 2,
    size: 5.0001,
    stand: 10,
  }
}

test "a stand with nothing to sell is worth less than nothing, by the cost of the roads" {
  bare = appraise(tables(), sale(), cruise_of([[], []]))
  expect bare.species.is_empty() and bare.total.value() == -1000
  expect appraise(tables(), sale(), cruise_of([[tree("elm")]])).total.value() == -1000
}

test "the largest numbers are refused, and don't overflow" {
  dear = Product { ..sawlog(), prices: Map.of_pairs([("oak", 100_000)]) }
  crowded = cruise_of([List.filled(500, tree("oak"))])
  sample = Cruise { ..crowded, acres: 1_000_000, design: :fixed_acres(0.0001) }
  expect appraise(tables(), sale_of([("saw", dear)]), sample) fails cruise.TooLarge {}
}

test "the most valuable tree that the limits allow is appraised" {
  largest = giant_tables()
  near = giant_product(100_000)
  far = Product { ..near, felling: 100_000, miles: 10_000, hauling_per_mile: 100 }
  terms = Sale { ..sale_of([("far", far), ("near", near)]), stump_height: 0 }
  oak = giant("oak")
  sample = Cruise { ..cruise_of([[oak]]), design: :fixed_acres(10) }
  expect appraise(largest, terms, sample).total.gross == 4_000_000_000_000

  // Three plots with one each have the same average, however much they add up to.
  thrice = Cruise { ..cruise_of([[oak], [oak], [oak]]), acres: 3, design: :fixed_acres(1) }
  expect appraise(largest, terms, thrice).total.gross == 3 * 4_000_000_000_000

  // The most that can be held is $92,233,720,368,547,758.07.
  expect appraise(largest, terms, Cruise { ..thrice, acres: 23_058.43 }).total.gross
    == 92_233_720_000_000_000
  expect appraise(largest, terms, Cruise { ..thrice, acres: 23_058.44 }) fails cruise.TooLarge {}
}

// The rest compares the library with the plain model in model.tests.

// drawn.tests varies a whole job, but from a seed, so it seldom hits the end of a range and a
// failure can't be shrunk. The test runner generates a TreeSketch itself, and does both. Every
// sketch gives a valid tree that's on the sample tables, which a generated Tree wouldn't be.
type Species = oak | pine | elm
type Tenths = Int where 0 <= it <= 600
type TenthsOfAnInch = Int where 60 <= it <= 290
type Loss = sound | some_rot | much_rot | cull

data Fault { from: Tenths, length: Tenths, loss: Loss, is_knotty: Bool }
type Faults = List<Fault> where it.size <= 3

data TreeSketch {
  species: Species,
  dbh: TenthsOfAnInch,
  extra_height: Tenths,
  unusable: Tenths,
  faults: Faults,
}

type SketchedPlot = List<TreeSketch> where it.size <= 3
type SketchedPlots = List<SketchedPlot> where 1 <= it.size <= 4

table percent_of(loss: Loss) -> Int {
  :sound    => 0
  :some_rot => 15
  :much_rot => 70
  :cull     => 100
}

fn TreeSketch.height(self) -> Int { 610 + @extra_height }
fn Fault.end(self, height: Int) -> Int { min(@from + @length + 1, height) }

fn TreeSketch.measured(self) -> Tree {
  Tree {
    species: @species.name,
    dbh: Dbh.units(@dbh),
    height: Feet.units(@height()),
    usable_height: Feet.units(@height() - @unusable),
    defects: @faults.map(fault => Defect {
      from: Feet.units(fault.from),
      to: Feet.units(fault.end(@height())),
      loss: Percent(percent_of(fault.loss)),
      grade: if fault.is_knotty { 3 } else { 1 },
    }),
  }
}

test "each species is worth what a plain model says" (plots: SketchedPlots, by_prism: Bool) {
  var sample = cruise_of(plots.map(plot => plot.map(each => each.measured())))
  if by_prism { sample.design = :prism(20) }
  found = appraise(tables(), sale(), sample)

  for species in Species.all {
    money = found.species.first_where(each => each.name == species.name)?.money else Statement {}
    expected = model.species_value(tables(), sale(), sample, species.name)

    // Five lines are each rounded by up to half a cent, and the logs by far less.
    expect (F64(money.value_before_roads()) - expected).abs() < 0.03
  }

  // Roads change nothing but the bottom line.
  no_roads = appraise(tables(), Sale { ..sale(), roads: Map() }, sample)
  expect found.total.value() == no_roads.total.value() - 1000
}

// From here on, the jobs are those of drawn.tests.

// The library keeps a log's numbers to a millionth, and each is rounded at most three times.
fn is_near(found: Amount, expected: F64) -> Bool { (F64(found) - expected).abs() < 0.000003 }

fn expect_modeled_logs(job: Job, standing: Tree, logs: [Log]) {
  var used_to = 0
  for log in logs {
    product = job.sale.products[log.product]
    expected = model.log_at(job.tables, job.sale, standing, product, log.length, log.bottom.units)
      else panic("the model's mill wouldn't take this log")
    expect used_to <= log.bottom.units and log.top.units == expected.top
    expect log.small_end.units == expected.small_end and is_near(log.volume, expected.volume)
    expect is_near(log.account.gross, expected.gross)
    expect is_near(log.account.defects, expected.defects)
    expect is_near(log.account.felling, expected.felling)
    expect is_near(log.account.hauling, expected.hauling)
    expect is_near(log.account.margin, expected.margin)
    used_to = log.top.units
  }

  // At most 20 logs fit, and each has five lines.
  best = model.tree_value(job.tables, job.sale, standing)
  expect (F64(logs.sum(log => log.value())) - best).abs() < 0.0003
}

test "in any job, each tree's logs are those of a plain model" (seed: u64) {
  job = drawn.job(seed)
  cut = cut_sample(job.tables, job.sale, job.sample)
  var next = 0
  for plot, trees in job.sample.plots {
    for index, standing in trees {
      expect cut[next].plot == plot and cut[next].number == index + 1
      expect cut[next].species == standing.species and cut[next].dbh == standing.dbh
      expect_modeled_logs(job, standing, cut[next].logs)
      next += 1
    }
  }

  expect cut.size == next
}

// A total is rounded by up to half a hundredth, and a prism's pi has ten digits.
fn expect_total(job: Job, trees: [CutTree], found: Total, amount_of: fn(CutTree) -> Amount) {
  expected = trees.sum(each => F64(amount_of(each)) * model.stands_for(job.sample, F64(each.dbh)))
  expect (F64(found) - expected).abs() <= 0.005 + expected * 1e-9
}

fn expect_line(job: Job, trees: [CutTree], found: Usd, amount_of: fn(Log) -> Amount) {
  expect_total(job, trees, Total.units(found.units), each => each.logs.sum(amount_of))
}

fn expect_modeled_species(job: Job, trees: [CutTree], found: SpeciesValue) {
  expect_total(job, trees, found.trees, _ => 1)
  expect_line(job, trees, found.money.gross, log => log.account.gross)
  expect_line(job, trees, found.money.defects, log => log.account.defects)
  expect_line(job, trees, found.money.felling, log => log.account.felling)
  expect_line(job, trees, found.money.hauling, log => log.account.hauling)
  expect_line(job, trees, found.money.margin, log => log.account.margin)

  sold = trees.flat_map(each => each.logs.map(log => log.product))
  expect found.volumes.map(line => line.product)
    == job.sale.products.keys().filter(name => sold.has(name))
  for line in found.volumes {
    expect line.unit.name == job.sale.products[line.product].volume_table
    expect_total(job, trees, line.volume, each => {
      each.logs.filter(log => log.product == line.product).sum(log => log.volume)
    })
  }
}

// This starts from the library's logs, which the test above checks. Two cuttings can earn the same
// with different lines, so the model's own choice wouldn't do.
test "in any job, the trees, volumes and money are those of a plain model" (seed: u64) {
  job = drawn.job(seed)
  cut = cut_sample(job.tables, job.sale, job.sample)
  found = appraise(job.tables, job.sale, job.sample)
  expect found.species.map(each => each.name)
    == Set.of(cut.map(each => each.species)).keys().sorted()

  roads = job.sale.roads.values().sum(cost => Usd(cost))
  before_roads = found.species.sum(each => each.money.value_before_roads())
  expect found.total.roads == roads and found.total.value() == before_roads - roads

  // Rounding its lines can leave a species a cent below nothing.
  whole = found.species.sum(each => max(each.money.value_before_roads(), 0))
  for species in found.species {
    expect_modeled_species(job, cut.filter(each => each.species == species.name), species)

    value = species.money.value_before_roads()
    share = if value > 0 { F64(roads) * F64(value) / F64(whole) } else { 0.0 }
    expect (F64(species.money.roads) - share).abs() < 0.01
  }
}

test "a stand and plots of any size scale up, or are refused, as a plain model says" (
  seed: u64,
  acres: cruise.Acres,
  design: Design,
) {
  var job = drawn.job(seed)
  job.sample = Cruise { ..job.sample, acres, design }
  if model.is_oversized(job.sample) {
    expect appraise(job.tables, job.sale, job.sample) fails cruise.OversizedPlots { .. }
    return
  }

  cut = cut_sample(job.tables, job.sale, job.sample)
  for species in appraise(job.tables, job.sale, job.sample).species {
    expect_modeled_species(job, cut.filter(each => each.species == species.name), species)
  }
}

test "a stand never has fewer trees than were measured on its fixed plots" (
  seed: u64,
  acres: cruise.Acres,
  size: cruise.PlotAcres,
) {
  var job = drawn.job(seed)
  job.sample = Cruise { ..job.sample, acres, design: :fixed_acres(size) }
  found = appraise(job.tables, job.sale, job.sample) catch cruise.OversizedPlots(_) { return }
  measured = job.sample.plots.values().sum(trees => trees.size)
  expect found.species.sum(each => each.trees) >= Total(measured)
}

test "the drawn jobs sell logs in every unit by both scalings, and have empty plots and trees with no logs" {
  var measures = Set<Text>(), with_logs = 0, without_logs = 0, empty_plots = 0
  for seed in 0..20 {
    job = drawn.job(u64(seed))
    empty_plots += job.sample.plots.count((_, trees) => trees.is_empty())
    for each in cut_sample(job.tables, job.sale, job.sample) {
      if each.logs.is_empty() { without_logs += 1 } else { with_logs += 1 }
      for log in each.logs {
        product = job.sale.products[log.product]
        measures.add("{product.volume_table} {product.scaling}")
      }
    }
  }

  expect measures.size == 8 and empty_plots > 0 and with_logs > without_logs > 0
}
