// A plain model of an appraisal, which works in floats and from the stump up. It reads the same
// records as the library, but calls none of its functions.
import math
import ./cruise { Cruise }
import ./market { Product, Sale, Tables }
import ./measurements { Tree }
import ./units { Feet }

pub data Log {
  top: Int,        // in tenths of a foot
  small_end: Int,  // in tenths of an inch
  volume: F64,
  gross: F64,
  defects: F64,
  felling: F64,
  hauling: F64,
  margin: F64,
}

fn Log.value(self) -> F64 { @gross - @defects - @felling - @hauling - @margin }

// Heights and diameters are in whole tenths, since a float could land on the wrong side of a limit.
fn diameter(tables: Tables, tree: Tree, at: Int) -> Int {
  points = tables.tapers[tree.species]
  height = tree.height.units
  next = points.find_where(point => point.height.units * height > at * 10_000) else points.size - 1
  low = points[next - 1]
  span = (points[next].height.units - low.height.units) * height
  fall =
    (low.diameter.units - points[next].diameter.units) * (at * 10_000 - low.height.units * height)
  tree.dbh.units * (low.diameter.units * span - fall) / (span * 10_000)
}

// Returns hundredths of a percent, times tenths of a foot. The log is divided wherever a defect
// starts or ends, so that each piece has the same defects all along it.
fn wood_lost(tree: Tree, bottom: Int, top: Int) -> Int {
  var lost = 0, low = bottom
  while low < top {
    var high = top, losses = 0
    for defect in tree.defects {
      end = (defect.to else tree.height).units
      if low < defect.from.units {
        high = min(high, defect.from.units)
      } else if low < end {
        high = min(high, end)
        if defect.loss is some(loss) { losses += loss.units }
      }
    }

    lost += (high - low) * min(losses, 10_000)
    low = high
  }

  lost
}

// Returns the log that starts `bottom` tenths of a foot up, or none if the mill wouldn't take it.
pub fn log_at(
  tables: Tables,
  sale: Sale,
  tree: Tree,
  product: Product,
  length: Feet,
  bottom: Int,
) -> Log? {
  price = try product.prices.get(tree.species)
  top = bottom + length.units + product.trim.units
  if not product.lengths.any(each => each == length) { return none }
  if bottom < sale.stump_height.units or top > (tree.usable_height else tree.height).units {
    return none
  }

  small_end = diameter(tables, tree, top)
  if small_end < product.min_diameter.units { return none }
  if product.max_diameter is some(most) and diameter(tables, tree, bottom) > most.units {
    return none
  }

  for defect in tree.defects {
    shared = min(top, (defect.to else tree.height).units) - max(bottom, defect.from.units)
    if shared <= 0 { continue }
    if defect.loss is some(loss) and loss == 100 { return none }
    if defect.grade is some(grade) and grade > (product.worst_grade else 99) { return none }
  }

  sound = 1.0 - (F64(wood_lost(tree, bottom, top)) / F64(top - bottom)).round() / 10_000.0
  table = tables.volumes[product.volume_table]
  column = table.lengths.find_where(each => each == length) else panic("the table has each length")
  goes_up = product.scaling is :nearest and small_end % 10 >= 5
  inches = small_end / 10 + if goes_up { 1 } else { 0 }
  volume = F64(table.rows[inches - table.rows[0].diameter].volumes[column])
  priced = match table.unit {
    :board_feet => volume / 1000.0
    :cubic_feet => volume / 100.0
    :cords | :tons => volume
  }

  gross = priced * F64(price)
  Log {
    top,
    small_end,
    volume: volume * sound,
    gross,
    defects: gross * (1.0 - sound),
    felling: priced * F64(product.felling),
    hauling: priced * F64(product.miles) * F64(product.hauling_per_mile),
    margin: gross * sound * F64(sale.margin) / 100.0,
  }
}

// Returns the most that a tree can earn its owner.
pub fn tree_value(tables: Tables, sale: Sale, tree: Tree) -> F64 {
  var best_below: List<F64> = [0.0]
  for top in 1..=tree.height.units {
    var best = best_below[top - 1]
    for _, product in sale.products {
      for length in product.lengths {
        bottom = top - length.units - product.trim.units
        log = log_at(tables, sale, tree, product, length, bottom) else continue
        best = max(best, best_below[bottom] + log.value())
      }
    }

    best_below.push(best)
  }

  best_below[best_below.size - 1]
}

// Says whether the plots cover more than the stand. Areas are to 0.0001 of an acre, and half of
// that allows for the floats.
pub fn is_oversized(sample: Cruise) -> Bool {
  sample.design is :fixed_acres(size)
    and F64(size) * F64(sample.plots.size) > F64(sample.acres) + 0.00005
}

// Returns how many of the stand's trees a measured one stands for.
pub fn stands_for(sample: Cruise, dbh: F64) -> F64 {
  per_acre = match sample.design {
    :fixed_acres(size) => 1.0 / F64(size)
    :prism(factor) => F64(factor) / (math.pi * (dbh / 24.0).powi(2))
  }

  per_acre * F64(sample.acres) / F64(sample.plots.size)
}

// Returns what a species is worth before roads.
pub fn species_value(tables: Tables, sale: Sale, sample: Cruise, species: Str) -> F64 {
  var value = 0.0
  for _, trees in sample.plots {
    for tree in trees.filter(each => each.species == species) {
      value += tree_value(tables, sale, tree) * stands_for(sample, F64(tree.dbh))
    }
  }

  value
}

// Returns the chance that Student's t lies from -t to t, by its exact series.
fn chance_within(t: F64, degrees: Int) -> F64 {
  angle = (t / F64(degrees).sqrt()).atan()
  is_odd = degrees % 2 == 1
  var sum = 0.0, term = if is_odd { angle.cos() } else { 1.0 }
  for power in degrees % 2..degrees - 1 by 2 {
    sum += term
    term *= angle.cos().powi(2) * F64(power + 1) / F64(power + 2)
  }

  if is_odd { (angle + angle.sin() * sum) * 2.0 / math.pi } else { angle.sin() * sum }
}

// Says whether the true two-sided t rounds to this one, at three places.
pub fn is_t(confidence: Int, degrees: Int, t: F64) -> Bool {
  chance_within(t - 0.0005, degrees) <= F64(confidence) / 100.0 < chance_within(t + 0.0005, degrees)
}

fn t_for(confidence: Int, degrees: Int) -> F64 {
  thousandths = 100_000.partition_point(at => {
    chance_within((F64(at) + 0.5) / 1000.0, degrees) <= F64(confidence) / 100.0
  })

  F64(thousandths) / 1000.0
}

// Takes each plot's own estimate, and returns the unrounded error that `count` such plots would
// have.
pub fn error_with(sample: Cruise, confidence: Int, estimates: [F64], count: Int) -> F64 {
  mean = estimates.sum() / F64(estimates.size)
  deviation = (estimates.sum(each => (each - mean).powi(2)) / F64(estimates.size - 1)).sqrt()
  uncovered = match sample.design {
    :fixed_acres(size) => 1.0 - F64(size * count) / F64(sample.acres)
    :prism(_) => 1.0
  }

  deviation / F64(count).sqrt() * t_for(confidence, count - 1) * uncovered.sqrt()
}

// Returns the most plots that may be called for.
pub fn most_plots(sample: Cruise) -> Int {
  :fixed_acres(size) = sample.design else return 10_000
  var count = 10_000
  while F64(size * count) > F64(sample.acres) { count -= 1 }
  count
}
