import ./market { Product }
import ./samples { cruise_of, pulp, sale, sale_of, sawlog, tables, tree }

// This has room for one 16 ft sawlog, of 121 board feet.
fn short(species: Str) -> Tree { Tree { ..tree(species), usable_height: 17.5 } }

fn long_logs() -> Sale { sale_of([("saw", Product { ..sawlog(), lengths: [16] })]) }

test "each tree is cut for its own species' buyers" {
  sample = cruise_of([[short("pine"), short("elm")], [], [short("oak")]])
  cut = cut_sample(tables(), long_logs(), sample)
  expect cut.map(each => "{each.plot} {each.number} {each.logs.map(log => log.account.gross)}")
    == ["P1 1 [48.400000]", "P1 2 []", "P3 1 [121.000000]"]
}

test "the sale's stump height is left on every tree" {
  cut = cut_sample(tables(), Sale { ..long_logs(), stump_height: 1.1 }, cruise_of([[short("oak")]]))
  expect cut[0].logs.is_empty()
}

test "a tree that the tables don't cover is named" {
  expect cut_sample(tables(), sale(), cruise_of([[], [tree("oak"), tree("ash")]])) fails BadTree {
    plot: "P2",
    number: 2,
    reason: :no_taper("ash"),
  }

  expect cut_sample(
    tables(),
    sale(),
    cruise_of([[Tree { ..tree("oak"), dbh: 40 }]]),
  ) fails BadTree { plot: "P1", number: 1, reason: :off_table(_) }
}

test "a faulty sale is refused, even if no tree needs that product" {
  faulty = sale_of([("pulp", Product { ..pulp(), lengths: [4] })])
  expect cut_sample(tables(), faulty, cruise_of([[]])) fails market.Mismatch.no_length("pulp", 4)
}

test "a stand is valued by species" {
  // With two plots, each tree stands for 50.
  sample = cruise_of([[short("pine"), short("oak")], [short("oak"), short("elm")]])
  found = appraise(tables(), long_logs(), sample)
  expect found.species.map(each => "{each.name} {each.trees}")
    == ["elm 50.00", "oak 100.00", "pine 50.00"]
  expect found.species[0].money == Statement {} and found.species[0].volumes.is_empty()
  expect found.species[1].volumes
    == [ProductVolume { product: "saw", volume: 12_100, unit: :board_feet }]

  // Oak has $8,470 before roads, and pine $968.
  expect found.species[1].money
    == Statement { gross: 12_100, felling: 1815, hauling: 605, margin: 1210, roads: 897.44 }
  expect found.species[2].money
    == Statement { gross: 2420, felling: 907.5, hauling: 302.5, margin: 242, roads: 102.56 }
  expect found.total.value() == 8438
}

test "defects come off the volume and the value" {
  rotten = Tree { ..short("oak"), defects: [stems.Defect { loss: 25 }] }
  found = appraise(tables(), long_logs(), cruise_of([[rotten]]))
  expect found.species[0].volumes[0].volume == 9075
  expect found.total == Statement {
    gross: 12_100,
    defects: 3025,
    felling: 1815,
    hauling: 605,
    margin: 907.5,
    roads: 1000,
  }
}

test "a plot with no trees counts in the average, and so does one that lacks a species" {
  expect appraise(tables(), long_logs(), cruise_of([[short("oak")]])).total.gross == 12_100

  sparse = cruise_of([[], [short("oak")], [short("elm")], []])
  expect appraise(tables(), long_logs(), sparse).total.gross == 3025
}

test "a stand with nothing to sell is worth less than nothing, by the cost of the roads" {
  bare = appraise(tables(), sale(), cruise_of([[], []]))
  expect bare.species.is_empty() and bare.total.value() == -1000
  expect appraise(tables(), sale(), cruise_of([[tree("elm")]])).total.value() == -1000
}

test "the largest numbers are refused, and don't overflow" {
  dear = Product { ..sawlog(), prices: Map.of_pairs([("oak", 100_000)]) }
  crowded = cruise_of([List.filled(500, tree("oak"))])
  sample = Cruise { ..crowded, acres: 1_000_000, design: :fixed_acres(0.0001) }
  expect appraise(tables(), sale_of([("saw", dear)]), sample) fails cruise.TooLarge {}
}
