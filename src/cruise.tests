import ./samples { cruise_of, tree }

// Returns what a lone plot's only tree stands for, on this many acres.
fn stands_for(design: Design, acres: Acres, amount: Amount, dbh: Dbh) -> Total {
  Cruise { ..cruise_of([[]]), acres, design }.scale_up(design.weigh(amount, dbh))
}

test "a tree on a fifth of an acre stands for five, whatever its size" (dbh: Dbh) {
  expect stands_for(:fixed_acres(0.2), 10_000, 1, dbh) == 50_000
}

// These are the factors in any cruiser's handbook.
test "a prism's tree stands for fewer, the larger it is" {
  expect stands_for(:prism(10), 10_000, 1, 10) == 183_346.49
  expect stands_for(:prism(10), 10_000, 1, 20) == 45_836.62
  expect stands_for(:prism(20), 10_000, 100, 14) == 18_708_825.96
}

test "a plot with no trees lowers the average" {
  design = Design.fixed_acres(0.1)
  sum = design.weigh(10, 20)
  var cruise = Cruise { acres: 40, design, plots: Map.of_pairs([("1", [tree("oak")])]) }
  expect cruise.scale_up(sum) == 4000

  cruise.plots["2"] = []
  cruise.plots["3"] = []
  expect cruise.scale_up(sum) == 1333.33
}

test "an amount that can't be held is refused" {
  expect stands_for(:prism(1000), 1, 1_000_000_000_000, 1) fails TooLarge {}
}
