// The entry point that says how far the sample lets an appraisal be trusted.
import big { Integer }
import ./appraisal { Appraisal, CutTree, ProductVolume }
import ./cruise { Cruise, TooLarge, Total }
import ./intervals { Interval }
import ./market { Sale, Tables }
import ./spread { Goal, Spread }
import ./statements
import ./units { Amount, Usd }
import ./volumes { Unit }

pub data Reliability {
  appraisal: Appraisal,
  products: List<ProductInterval>,  // each one that has a log, in the sale's order
  species: List<SpeciesInterval>,   // as in the appraisal
  before_roads: Interval,
  standing_value: Interval,
  plots: List<PlotValue>,  // all of them, in the cruise's order
}

// The sound volume is of all the species.
pub data ProductInterval { product: Text, unit: Unit, volume: Interval }

pub data SpeciesInterval { name: Text, before_roads: Interval }

// The value is before roads.
pub data PlotValue { name: Text, trees: Int, per_acre: Usd }

// A single plot that leaves some of the stand out says nothing of how the rest differs.
pub data TooFewPlots {}

TooFewPlots is Shown {
  fn text(self) -> Text { "two plots are needed to work out the sampling error" }
}

// Returns the appraisal, with the sampling error of its figures.
pub fn appraise_with_error(tables: Tables, sale: Sale, sample: Cruise, goal: Goal) -> Reliability {
  // The appraisal is the usual one, so whatever `appraise` refuses is refused here too.
  claim if succeeds {
    appraisal.appraise(tables, sale, sample) returns usual and result.appraisal == usual
  }

  // Every estimate is the appraisal's, to the cent, with its error on either side.
  claim if succeeds {
    are_product_rows(sale.products.keys(), result.appraisal, result.products)
  }

  claim if succeeds { are_species_rows(result.appraisal, result.species) }
  claim if succeeds {
    is_around(result.before_roads, statements.before_roads(result.appraisal.total))
  }

  // Each road cost moves the range once, and doesn't widen it.
  spec road_costs = sale.roads.values().sum(cost => cost.units)
  claim if succeeds {
    intervals.is_moved(result.before_roads, road_costs, result.standing_value)
  }

  claim if succeeds {
    result.standing_value.estimate.units == result.appraisal.total.value().units
  }

  // No row's range misses its estimate, and plots that cover the whole stand have no error.
  claim if succeeds {
    (every row in result.products { intervals.is_plausible(sample, row.volume) })
      and (every row in result.species { intervals.is_plausible(sample, row.before_roads) })
      and intervals.is_plausible(sample, result.before_roads)
      and intervals.is_plausible(sample, result.standing_value)
  }

  // A single plot is refused unless it's the whole stand, and no other cruise has too few.
  spec is_too_few = sample.plots.size == 1 and not cruise.covers_the_stand(sample)
  claim if is_too_few { fails }
  claim if not is_too_few { never (fails TooFewPlots) }

  cut = appraisal.cut_sample(tables, sale, sample)
  found = appraisal.appraise_cut(tables, sale, sample, cut)
  if sample.plots.size == 1 and not sample.is_full_tally() { fail TooFewPlots {} }

  by_plot = values_by_plot(sample, cut)
  value_spread = Spread.of(sample, by_plot.values())
  estimate = Total.units(found.total.value_before_roads().units)
  before_roads = intervals.around(sample, goal, value_spread, estimate)
  roads = Total.units(found.total.roads.units)
  Reliability {
    products: product_intervals(sale, sample, goal, cut, found),
    species: species_intervals(sample, goal, cut, found),
    before_roads,
    standing_value: intervals.less_roads(sample, goal, value_spread, before_roads, roads),
    plots: sample.plots.map((name, trees) => PlotValue {
      name,
      trees: trees.size,
      per_acre: if by_plot.get(name) is some(sum) { sample.design.per_acre(sum) } else { 0 },
    }),
    appraisal: found,
  }
}

fn product_intervals(
  sale: Sale,
  sample: Cruise,
  goal: Goal,
  cut: [CutTree],
  found: Appraisal,
) -> List<ProductInterval> {
  claim if succeeds { are_product_rows(sale.products.keys(), found, result) }
  claim if succeeds {
    every row in result { intervals.is_plausible(sample, row.volume) }
  }

  lines = found.species.flat_map(each => each.volumes)
  by_product = volumes_by_product(sample, cut)
  products = sale.products.keys()
  var rows = List<ProductInterval>()
  for at, product in products {
    invariant are_product_rows(products[..at], found, rows)

    own = lines.filter(line => line.product == product)
    if own.is_empty() { continue }

    volume_spread = Spread.of(sample, by_product[product].values())
    volume = intervals.around(sample, goal, volume_spread, total_volume(own))
    rows.push(ProductInterval { product, unit: own[0].unit, volume })
  }

  rows
}

fn species_intervals(
  sample: Cruise,
  goal: Goal,
  cut: [CutTree],
  found: Appraisal,
) -> List<SpeciesInterval> {
  claim if succeeds { are_species_rows(found, result) }
  claim if succeeds {
    every row in result { intervals.is_plausible(sample, row.before_roads) }
  }

  by_species = cut.group_by(tree => tree.species)
  found.species.map(each => {
    value_spread = Spread.of(sample, values_by_plot(sample, by_species[each.name]).values())
    estimate = Total.units(each.money.value_before_roads().units)
    SpeciesInterval {
      name: each.name,
      before_roads: intervals.around(sample, goal, value_spread, estimate),
    }
  })
}

// What the trees of each plot weigh, by the plot's name. A plot with none of them is left out, so
// that a rare species or product doesn't cost a pass over every plot.
type PlotSums = Map<Text, Integer>

fn add_tree(edit sums: PlotSums, sample: Cruise, tree: CutTree, amount: Amount) {
  edit sum = sums.get_or_insert(tree.plot, Integer.from_int(0))
  sum = sum.add(sample.design.weigh(amount, tree.dbh))
}

fn values_by_plot(sample: Cruise, trees: [CutTree]) -> PlotSums {
  var sums: PlotSums = Map()
  for tree in trees {
    add_tree(edit sums, sample, tree, tree.logs.sum(log => log.value()))
  }

  sums
}

fn volumes_by_product(sample: Cruise, trees: [CutTree]) -> Map<Text, PlotSums> {
  var by_product = Map<Text, PlotSums>()
  for tree in trees {
    for product, own in tree.logs.group_by(log => log.product) {
      edit sums = by_product.get_or_insert(product, Map())
      add_tree(edit sums, sample, tree, own.sum(log => log.volume))
    }
  }

  by_product
}

fn total_volume(lines: [ProductVolume]) -> Total fails TooLarge {
  claim if succeeds { result.units == lines.sum(line => line.volume.units) }

  var total: Total = 0
  for line in lines { total = total.checked_add(line.volume) else fail TooLarge {} }
  total
}

// Says that there's a row for each of these products that the appraisal has a volume of, in order,
// and that its estimate is those volumes added up.
spec fn are_product_rows(products: [Text], found: Appraisal, rows: [ProductInterval]) -> Bool {
  rows.map(row => row.product) == products.filter(name => lines_of(found, name).size > 0)
    and every row in rows {
      is_around(row.volume, lines_of(found, row.product).sum(line => line.volume.units))
    }
}

spec fn lines_of(found: Appraisal, product: Str) -> [ProductVolume] {
  found.species.flat_map(each => each.volumes).filter(line => line.product == product)
}

spec fn are_species_rows(found: Appraisal, rows: [SpeciesInterval]) -> Bool {
  rows.size == found.species.size and every i in 0..rows.size {
    rows[i].name == found.species[i].name
      and is_around(rows[i].before_roads, statements.before_roads(found.species[i].money))
  }
}

spec fn is_around(interval: Interval, hundredths: Int) -> Bool {
  interval.estimate.units == hundredths and intervals.is_range(interval)
}
