import ./samples { stem_of, tree }
import ./units { WrittenPercent }

fn stem_with(defects: List<Defect>) -> Stem { stem_of(tree("oak", defects)) }

test "a stem ends at its usable height, and narrows as the whole tree does" {
  expect stem_with([]).top == 80

  forked = stem_of(Tree { ..tree("oak"), usable_height: 40 })
  expect forked.top == 40 and forked.diameter(40) == 10
}

test "a log may end or start at a culled stretch, but can't include any of it" {
  stem = stem_with([Defect { from: 9, to: 12, loss: 100 }])
  expect stem.is_fit(1, 9, none) and stem.is_fit(12, 20, none)
  expect not stem.is_fit(1, 9.1, none)
  expect not stem.is_fit(11.9, 20, none)
  expect not stem.is_fit(1, 20, none)
}

test "a log has the grade of its worst part" {
  stem = stem_with([Defect { grade: 2 }, Defect { from: 17, grade: 3 }])
  expect not stem.is_fit(1, 17, 1)
  expect stem.is_fit(1, 17, 2)
  expect not stem.is_fit(1, 17.1, 2)
  expect stem.is_fit(1, 30, 3) and stem.is_fit(1, 30, none)
}

test "a loss counts by the share of the log that it covers" {
  stem = stem_with([Defect { to: 5, loss: 50 }])
  expect stem.loss(1, 17) == 12.5
  expect stem.loss(1, 7) == 33.33
  expect stem.loss(1, 4) == 50
  expect stem.loss(5, 21) == 0
}

test "losses add up, to at most 100% at each height, and needn't be cut out then" {
  stem = stem_with([Defect { loss: 10 }, Defect { to: 9, loss: 95 }])
  expect stem.loss(1, 17) == 55
  expect stem.loss(1, 9) == 100
  expect stem.is_fit(1, 17, none)
}

type Tenths = Int where 0 <= it <= 100
data Rot { from: Tenths, extra_length: Tenths, loss: WrittenPercent }

// In hundredths of a percent, times tenths of a foot.
fn wood_lost(stem: Stem, bottom: Int, top: Int) -> Int {
  stem.loss(Feet.units(bottom), Feet.units(top)).units * (top - bottom)
}

// Neither part can lose more than all of itself, so no stretch of the log does.
test "a log loses just what its two parts would, wherever it's divided" (
  rots: List<Rot>,
  bottom: Tenths,
  below: Tenths,
  above: Tenths,
) {
  stem = stem_with(rots.map(rot => Defect {
    from: Feet.units(rot.from),
    to: Feet.units(rot.from + rot.extra_length + 1),
    loss: rot.loss,
  }))

  middle = bottom + below + 1
  top = middle + above + 1
  parts = wood_lost(stem, bottom, middle) + wood_lost(stem, middle, top)

  // Each of the three losses is rounded by up to half a hundredth of a percent.
  expect (wood_lost(stem, bottom, top) - parts).abs() <= top - bottom
}
