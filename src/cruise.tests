import ./samples { tree }

test "a tree on a fifth of an acre stands for five, whatever its size" (dbh: Dbh) {
  expect Design.fixed_acres(0.2).per_acre(1, dbh) == 5
}

// These are the factors in any cruiser's handbook.
test "a prism's tree stands for fewer, the larger it is" {
  expect Design.prism(10).per_acre(1, 10) == 18.334649
  expect Design.prism(10).per_acre(1, 20) == 4.583662
  expect Design.prism(20).per_acre(100, 14) == 1870.882596
}

test "a plot with no trees lowers the average" {
  var cruise = Cruise { acres: 40, design: :prism(10), plots: Map.of_pairs([("1", [tree("oak")])]) }
  expect cruise.scale_up(100) == 4000

  cruise.plots["2"] = []
  cruise.plots["3"] = []
  expect cruise.scale_up(100) == 1333.33
}

test "an amount that can't be held is refused" {
  expect Design.prism(1000).per_acre(1_000_000_000_000, 1) fails TooLarge {}
}
