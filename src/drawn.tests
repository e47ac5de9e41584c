// Draws a whole job from a seed: tables, a sale and a cruise. Every number uses all of its places,
// and the ranges are close enough to a real sale's that most trees have logs.
import random { Rng }
import ./cruise { Acres, BasalAreaFactor, Cruise, Design, PlotAcres }
import ./market { Miles, Price, PricePerMile, Product, RoadCost, Sale, Tables }
import ./measurements { Defect, Tree }
import ./taper { PercentOfDbh, Point, Taper }
import ./units { Dbh, Feet, Inches, LogLength, Percent, WrittenPercent }
import ./volumes { Row, Unit, Volume, VolumeTable }

pub data Job { tables: Tables, sale: Sale, sample: Cruise }

// These aren't in order of name, as an appraisal's are.
const species: List<Text> = ["pine", "elm", "oak"]

pub fn job(seed: u64) -> Job {
  var rng = random.new(seed), tables = Tables { tapers: Map(), volumes: Map() }
  for name in species { tables.tapers[name] = draw_taper(edit rng) }
  for unit in Unit.all { tables.volumes[unit.name] = draw_volumes(edit rng, unit) }
  Job { sale: draw_sale(edit rng, tables), sample: draw_cruise(edit rng), tables }
}

fn draw_taper(edit rng: Rng) -> Taper {
  var diameter = rng.between(9000, 13_000), height = 0
  var points: List<Point> = [Point { height: 0, diameter: PercentOfDbh.units(diameter) }]
  while height < 10_000 {
    step = rng.between(500, 6000)
    height = min(height + step, 10_000)
    if rng.chance(0.8) { diameter = max(diameter - rng.below(2 * step), 0) }
    points.push(Point { height: Percent.units(height), diameter: PercentOfDbh.units(diameter) })
  }

  points
}

// The volumes are uneven, so that a thinner or a shorter log is sometimes the better one.
fn draw_volumes(edit rng: Rng, unit: Unit) -> VolumeTable {
  var lengths = List<LogLength>(), rows = List<Row>()
  for shortest in [40, 80, 120] { lengths.push(LogLength.units(shortest + rng.below(40))) }

  scale = match unit {
    :board_feet => 1000
    :cubic_feet => 100
    :cords | :tons => 1
  }

  for diameter in rng.below(4)..40 {
    var volumes = List<Volume>()
    for length in lengths {
      volumes.push(Volume.units(diameter * length.units * scale * rng.between(80, 120) / 1700))
    }

    rows.push(Row { diameter, volumes })
  }

  VolumeTable { unit, lengths, rows }
}

fn draw_sale(edit rng: Rng, tables: Tables) -> Sale {
  var products = Map<Text, Product>(), roads = Map<Text, RoadCost>()
  for name in rng.sample(["veneer", "saw", "pole", "pulp"], rng.between(1, 4)) {
    products[name] = draw_product(edit rng, tables)
  }

  for number in 0..rng.below(4) { roads["road {number}"] = RoadCost.units(rng.below(500_000)) }
  Sale {
    stump_height: Feet.units(rng.below(25)),
    products,
    roads,
    margin: draw_percent(edit rng, 3000),
  }
}

fn draw_percent(edit rng: Rng, limit: Int) -> WrittenPercent {
  hundredths = rng.below(limit)
  if hundredths < 100 { 0 } else { Percent.units(hundredths) }
}

fn draw_product(edit rng: Rng, tables: Tables) -> Product {
  volume_table = Unit.all[rng.below(4)].name
  min_diameter = rng.between(30, 140)
  var prices = Map<Text, Price>()
  for name in rng.sample(species, rng.between(2, 3)) {
    prices[name] = Price.units(rng.between(10_000, 90_000))
  }

  Product {
    volume_table,
    scaling: if rng.chance(0.5) { :nearest } else { :down },
    lengths: rng.sample(tables.volumes[volume_table].lengths, rng.between(1, 3)),
    trim: Feet.units(rng.below(8)),
    min_diameter: Inches.units(min_diameter),
    max_diameter: if rng.chance(0.5) { Inches.units(min_diameter + rng.below(150)) } else { none },
    worst_grade: if rng.chance(0.5) { rng.between(1, 3) } else { none },
    prices,
    felling: Price.units(rng.below(15_000)),
    miles: Miles.units(rng.below(900)),
    hauling_per_mile: PricePerMile.units(rng.below(2000)),
  }
}

fn draw_cruise(edit rng: Rng) -> Cruise {
  var plots = Map<Text, List<Tree>>()
  for name in rng.sample(["A", "B", "C", "D"], rng.between(1, 4)) {
    plots[name] = []
    for _ in 0..rng.below(4) { plots[name].push(draw_tree(edit rng)) }
  }

  design: Design = if rng.chance(0.5) {
    :fixed_acres(PlotAcres.units(rng.between(200, 5000)))
  } else {
    :prism(BasalAreaFactor.units(rng.between(500, 4000)))
  }

  // The stand has room for its plots.
  least = if design is :fixed_acres(size) { (plots.size * size.units).ceil_div(100) } else { 1 }
  Cruise { acres: Acres.units(rng.between(least, 20_000)), design, plots }
}

fn draw_tree(edit rng: Rng) -> Tree {
  height = rng.between(150, 800)
  var defects = List<Defect>()
  for _ in 0..rng.below(4) {
    from = rng.below(height)
    var defect = Defect {
      from: Feet.units(from),
      to: if rng.chance(0.8) { Feet.units(min(from + rng.between(1, 150), height)) } else { none },
      loss: if rng.chance(0.2) { 100 } else { draw_percent(edit rng, 10_000) },
      grade: rng.between(1, 4),
    }

    // A defect may leave out its loss or its grade, but not both.
    if rng.chance(0.4) {
      if rng.chance(0.5) { defect.loss = none } else { defect.grade = none }
    }

    defects.push(defect)
  }

  Tree {
    species: species[rng.below(3)],
    dbh: Dbh.units(rng.between(80, 300)),
    height: Feet.units(height),
    usable_height: if rng.chance(0.5) { Feet.units(rng.below(height + 1)) } else { none },
    defects,
  }
}
