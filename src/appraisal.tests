import ./market { Product }
import ./samples { cruise_of, pulp, sale, sale_of, sawlog, tables, tree }

// This has room for one 16 ft sawlog, of 121 board feet.
fn short(species: Str) -> Tree { Tree { ..tree(species), usable_height: 17.5 } }

fn long_logs() -> Sale { sale_of([("saw", Product { ..sawlog(), lengths: [16] })]) }

test "each tree is cut for its own species' buyers" {
  sample = cruise_of([[short("pine"), short("elm")], [], [short("oak")]])
  cut = cut_sample(tables(), long_logs(), sample)
  expect cut.map(each => "{each.plot} {each.number} {each.logs.map(log => log.account.gross)}")
    == ["P1 1 [48.400000]", "P1 2 []", "P3 1 [121.000000]"]
}

test "the sale's stump height is left on every tree" {
  cut = cut_sample(tables(), Sale { ..long_logs(), stump_height: 1.1 }, cruise_of([[short("oak")]]))
  expect cut[0].logs.is_empty()
}

test "a tree that the tables don't cover is named" {
  expect cut_sample(tables(), sale(), cruise_of([[], [tree("oak"), tree("ash")]])) fails BadTree {
    plot: "P2",
    number: 2,
    reason: :no_taper("ash"),
  }

  expect cut_sample(
    tables(),
    sale(),
    cruise_of([[Tree { ..tree("oak"), dbh: 40 }]]),
  ) fails BadTree { plot: "P1", number: 1, reason: :off_table(_) }
}

test "a faulty sale is refused, even if no tree needs that product" {
  faulty = sale_of([("pulp", Product { ..pulp(), lengths: [4] })])
  expect cut_sample(tables(), faulty, cruise_of([[]])) fails market.Mismatch.no_length("pulp", 4)
}
