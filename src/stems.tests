// This tree loses an inch in every four feet.
fn stem_with(defects: List<Defect>, usable_height: Feet? = none) -> Stem {
  cone: Taper = [taper.Point { height: 0, diameter: 100 }, taper.Point { height: 100, diameter: 0 }]
  Stem.new(Tree { species: "oak", dbh: 20, height: 80, usable_height, defects }, cone, 1)
}

test "a stem ends at its usable height, and narrows as the whole tree does" {
  expect stem_with([]).top == 80

  forked = stem_with([], 40)
  expect forked.top == 40 and forked.diameter(40) == 10
}

test "a log may end or start at a culled stretch, but can't include any of it" {
  stem = stem_with([Defect { from: 9, to: 12, loss: 100 }])
  expect stem.is_fit(1, 9, none) and stem.is_fit(12, 20, none)
  expect not stem.is_fit(1, 9.1, none)
  expect not stem.is_fit(11.9, 20, none)
  expect not stem.is_fit(1, 20, none)
}

test "a log has the grade of its worst part" {
  stem = stem_with([Defect { grade: 2 }, Defect { from: 17, grade: 3 }])
  expect not stem.is_fit(1, 17, 1)
  expect stem.is_fit(1, 17, 2)
  expect not stem.is_fit(1, 17.1, 2)
  expect stem.is_fit(1, 30, 3) and stem.is_fit(1, 30, none)
}

test "a loss counts by the share of the log that it covers" {
  stem = stem_with([Defect { to: 5, loss: 50 }])
  expect stem.loss(1, 17) == 12.5
  expect stem.loss(1, 7) == 33.33
  expect stem.loss(1, 4) == 50
  expect stem.loss(5, 21) == 0
}

test "losses add up, to at most the whole log" {
  stem = stem_with([Defect { loss: 10 }, Defect { to: 9, loss: 95 }])
  expect stem.loss(1, 17) == 57.5
  expect stem.loss(1, 9) == 100
}
