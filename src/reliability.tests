import ./cruise { Design }
import ./market { Product }
import ./samples { cruise_of, pulp, sale, sale_of, sawlog, tables, tree }
import ./stems { Tree }
import ./taper { Point, Taper }
import ./volumes { Row, VolumeTable }

// This has room for one 16 ft sawlog, of 121 board feet. It earns $84.70 as oak, and $19.36 as
// pine.
fn short(species: Str) -> Tree { Tree { ..tree(species), usable_height: 17.5 } }

fn long_logs() -> Sale { sale_of([("saw", Product { ..sawlog(), lengths: [16] })]) }

fn assess(terms: Sale, sample: Cruise) -> Reliability {
  appraise_with_error(tables(), terms, sample, Goal {})
}

test "each row has the error of its own plots" {
  // Each tree stands for 100, and a gap between the two plots counts 6.314 / 2 * sqrt(0.98) times.
  sample = cruise_of([[short("pine"), short("elm")], [short("oak")]])
  found = assess(long_logs(), sample)
  expect found.appraisal == appraisal.appraise(tables(), long_logs(), sample)
  expect found.products.map(
    row => (row.product[..], row.unit, row.volume.estimate, row.volume.error)
  ) == [("saw", :board_feet, 12_100, 0)]
  expect found.species.map(row => "{row.name} {row.before_roads.estimate} {row.before_roads.error}")
    == ["elm 0.00 0.00", "oak 4235.00 26471.04", "pine 968.00 6050.52"]
  expect found.before_roads.estimate == 5203 and found.before_roads.error == 20_420.52
  expect found.standing_value.estimate == 4203 and found.standing_value.low == -1000
}

test "every plot is listed, with all its trees, whether they have logs or not" {
  sample = cruise_of([[short("pine"), short("elm"), short("oak")], [], [short("elm")]])
  expect assess(long_logs(), sample).plots == [
    PlotValue { name: "P1", trees: 3, per_acre: 1040.6 },
    PlotValue { name: "P2", trees: 0, per_acre: 0 },
    PlotValue { name: "P3", trees: 1, per_acre: 0 },
  ]
}

test "half a cent of a plot's value goes up" {
  sample = Cruise { ..cruise_of([[short("oak")], []]), acres: 8, design: :fixed_acres(4) }
  expect assess(long_logs(), sample).plots[0].per_acre == 21.18
}

test "products are in the sale's order, and one with no log is left out" {
  // The first species, oak, has only sawlogs.
  terms =
    sale_of([("pulp", pulp()), ("unsold", Product { ..pulp(), felling: 999 }), ("saw", sawlog())])
  found = assess(terms, cruise_of([[tree("oak")], [tree("pine")]]))
  expect found.products.map(row => "{row.product} {row.unit}") == ["pulp cords", "saw board_feet"]
}

test "a single plot is refused, unless it covers the whole stand" {
  single = cruise_of([[short("oak")]])
  design = each(Design.prism(10), Design.fixed_acres(0.1), Design.fixed_acres(9.9999))
  expect assess(sale(), Cruise { ..single, design }) fails TooFewPlots {}
  expect assess(sale(), Cruise { ..single, design: :fixed_acres(10) }).standing_value.error == 0
}

test "what the appraisal refuses is refused in the same way, even on a single plot" {
  expect assess(sale(), cruise_of([[tree("ash")]])) fails appraisal.BadTree { .. }
  oversized = Cruise { ..cruise_of([[]]), design: :fixed_acres(11) }
  expect assess(sale(), oversized) fails cruise.OversizedPlots { .. }
}

// Each of its 400 logs has 100,000 tons, which is the most that the limits allow.
fn giant(species: Str) -> Tree { Tree { species, dbh: 500, height: 400 } }

// Returns true if the cruise has a figure that's too large, though its appraisal has none.
fn is_too_large(price: market.Price, sample: Cruise) -> Bool {
  cylinder: Taper = [Point { height: 0, diameter: 400 }, Point { height: 100, diameter: 400 }]
  huge = VolumeTable {
    unit: :tons,
    lengths: [1],
    rows: [Row { diameter: 2000, volumes: [100_000] }],
  }

  largest = Tables {
    tapers: Map.of_pairs([("oak", cylinder), ("pine", cylinder)]),
    volumes: Map.of_pairs([("huge", huge)]),
  }

  prices: Map<Text, market.Price> = Map.of_pairs([("oak", price), ("pine", price)])
  product = Product { ..pulp(), volume_table: "huge", lengths: [1], prices, felling: 0, miles: 0 }
  terms = Sale { ..sale_of([("huge", product)]), stump_height: 0, margin: 0 }
  _ = appraisal.appraise(largest, terms, sample)
  _ = appraise_with_error(largest, terms, sample, Goal {}) catch TooLarge(_) { return true }
  false
}

test "a product's volume is refused if its species' add up to more than can be held" {
  both = [giant("oak"), giant("pine")]
  sample = Cruise { ..cruise_of([both, both]), design: :fixed_acres(0.0001) }
  expect not is_too_large(0.01, Cruise { ..sample, acres: 115_292.15 })
  expect is_too_large(0.01, Cruise { ..sample, acres: 115_292.16 })
}

test "a plot's value per acre is refused if it can't be held" {
  pair = List.filled(2, giant("oak"))
  sample = Cruise { ..cruise_of([pair, pair]), acres: 0.01, design: :fixed_acres(0.0001) }
  expect not is_too_large(100_000, sample)

  var crowded = sample
  crowded.plots["P1"].push(giant("oak"))
  expect is_too_large(100_000, crowded)
}
