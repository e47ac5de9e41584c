fn point(height: Percent, diameter: PercentOfDbh) -> Point { Point { height, diameter } }

fn oak() -> Taper { [point(0, 120), point(10, 90), point(50, 70), point(100, 0)] }

test "a diameter at one of the table's points is that share of the DBH" {
  expect diameter_at(oak(), 20, 80, 0) == 24
  expect diameter_at(oak(), 20, 80, 8) == 18
  expect diameter_at(oak(), 20, 80, 40) == 14
  expect diameter_at(oak(), 20, 80, 80) == 0
}

test "a diameter between two points is on the line between them, rounded down" {
  expect diameter_at(oak(), 20, 80, 24) == 16
  expect diameter_at(oak(), 20, 80, 24.1) == 15.9  // 15.9875
}

test "the largest tree doesn't overflow" {
  expect diameter_at([point(0, 400), point(100, 400)], 500, 400, 400) == 2000
}

test "a table has to cover the stem, in order, and never widen" {
  expect Taper.of([]) is none
  expect Taper.of([point(5, 100), point(100, 0)]) is none
  expect Taper.of([point(0, 100), point(90, 0)]) is none
  expect Taper.of([point(0, 100), point(50, 60), point(50, 50), point(100, 0)]) is none
  expect Taper.of([point(0, 100), point(50, 100.01), point(100, 0)]) is none
}

test "a stem never widens toward its tip" (dbh: Dbh, height: TreeHeight) {
  for tenths in 0..height.units {
    expect diameter_at(oak(), dbh, height, Feet.units(tenths))
      >= diameter_at(oak(), dbh, height, Feet.units(tenths + 1))
  }
}
