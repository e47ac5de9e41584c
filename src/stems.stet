// The stem that can be cut from a measured tree: how thick and how sound each stretch of it is.
import ./measurements { Defect, Tree }
import ./taper { Taper }
import ./units { Feet, Grade, Inches, Percent }

// The usable stem runs from `stump` to `top`, and is empty if `top` isn't the higher.
pub type Stem {
  pub readonly stump: Feet,
  pub readonly top: Feet,
  pub readonly defects: List<Defect>,
  diameters: List<Inches>,  // at each tenth of a foot from the ground to `top`
  // at each of those heights, the losses of all the tenths below it, added up
  lost_below: List<Int>,
}
  claim @diameters.size == @top.units + 1
  claim every low in 0..@diameters.size {
    every high in low..@diameters.size { @diameters[high] <= @diameters[low] }
  }
  claim are_running_losses(@defects, @top, @lost_below)
  // No stretch loses more wood than it has.
  claim every low in 0..@lost_below.size {
    every high in low..@lost_below.size {
      0 <= @lost_below[high] - @lost_below[low] <= 10_000 * (high - low)
    }
  }

pub fn Stem.new(tree: Tree, table: Taper, stump: Feet) -> Stem {
  claim result.stump == stump and result.defects == tree.defects
  claim result.top == (tree.usable_height else tree.height)
  claim every at: Feet {
    if at <= result.top {
      result.diameter(at) == taper.diameter_at(table, tree.dbh, tree.height, at)
    }
  }

  top = tree.usable_height else tree.height
  diameters = List.filled_by(
    top.units + 1,
    tenths => taper.diameter_at(table, tree.dbh, tree.height, Feet.units(tenths)),
  )
  prove every low in 0..diameters.size {
    every high in low..diameters.size { diameters[high] <= diameters[low] }
  } by {
    taper.never_widens(table, tree.dbh, tree.height, Feet.units(low), Feet.units(high))
  }

  Stem {
    stump,
    top,
    defects: tree.defects,
    diameters,
    lost_below: running_losses(tree.defects, top),
  }
}

// Adds up the losses from the ground, so that each of the many logs that are tried needs only a
// subtraction.
fn running_losses(defects: [Defect], top: Feet) -> List<Int> {
  claim are_running_losses(defects, top, result)

  var lost_below: List<Int> = [0]
  for at in 0..top.units {
    invariant are_running_losses(defects, Feet.units(at), lost_below)

    losses = defects.sum(
      defect => overlap(defect, Feet.units(at), Feet.units(at + 1)) * defect.unsound().units
    )
    lost_below.push(lost_below[at] + min(losses, Percent(100).units))
  }

  lost_below
}

// Returns the diameter inside the bark.
pub fn Stem.diameter(self, at: Feet) -> Inches {
  require at <= @top

  @diameters[at.units]
}

// Says whether a log from `bottom` to `top` would be free of culled wood, and of `worst_grade` or
// better. With no `worst_grade`, any grade will do.
pub fn Stem.is_fit(self, bottom: Feet, top: Feet, worst_grade: Grade?) -> Bool {
  claim result == is_clear(@defects, bottom, top, worst_grade)

  @defects.all(defect => {
    overlap(defect, bottom, top) == 0
      or (defect.unsound() < 100
        and (worst_grade is not some(worst) or defect.best_grade() <= worst))
  })
}

// Returns how much of a log is unsound. At each height the defects' losses add up, to at most 100%,
// and this is the average of that along the log.
pub fn Stem.loss(self, bottom: Feet, top: Feet) -> Percent {
  require bottom < top <= @top

  claim result.units == unsound_share(@defects, bottom, top)

  // However many defects there are, they take no more than the wood that they cover, to the nearest
  // hundredth of a percent.
  spec tenths = top.units - bottom.units
  claim 2 * result.units * tenths <= 20_000 * tenths_with_any(@defects, bottom, top) + tenths

  length = top.units - bottom.units
  lost = @lost_below[top.units] - @lost_below[bottom.units]
  Percent.units((lost + length / 2) / length)
}

// Returns how much of the stretch from `bottom` to `top` has this defect, in tenths of a foot.
fn overlap(defect: Defect, bottom: Feet, top: Feet) -> Int {
  claim result == tenths_covered(defect, bottom, top) by { count_covered(defect, bottom, top) }

  max(min(top, defect.to else top).units - max(bottom, defect.from).units, 0)
}

// Says that each defect that reaches into the log is one that its product allows.
pub spec fn is_clear(defects: [Defect], bottom: Feet, top: Feet, worst_grade: Grade?) -> Bool {
  every defect in defects {
    if tenths_covered(defect, bottom, top) > 0 {
      (defect.loss else 0) != 100
        and (worst_grade is not some(worst) or (defect.grade else 1) <= worst)
    }
  }
}

// The average loss along the log, to the nearest hundredth of a percent.
pub spec fn unsound_share(defects: [Defect], bottom: Feet, top: Feet) -> Int {
  length = max(top.units - bottom.units, 1)
  (2 * lost_between(defects, bottom.units, top.units) + length) / (2 * length)
}

spec fn lost_between(defects: [Defect], bottom: Int, top: Int) -> Int {
  range_list(bottom, top).sum(at => loss_at(defects, at))
}

// The loss of one tenth of a foot, in hundredths of a percent. It's at most all of that tenth.
spec fn loss_at(defects: [Defect], at: Int) -> Int {
  min(
    defects.sum(defect => if covers(defect, at) { (defect.loss else 0).units } else { 0 }),
    10_000,
  )
}

spec fn are_running_losses(defects: [Defect], top: Feet, lost_below: [Int]) -> Bool {
  lost_below.size == top.units + 1
    and every at in 0..lost_below.size { lost_below[at] == lost_between(defects, 0, at) }
}

// Counts the tenths of a foot in the log that have this defect, one at a time.
spec fn tenths_covered(defect: Defect, bottom: Feet, top: Feet) -> Int {
  range_list(bottom.units, top.units).count(at => covers(defect, at))
}

spec fn tenths_with_any(defects: [Defect], bottom: Feet, top: Feet) -> Int {
  range_list(bottom.units, top.units).count(at => defects.any(defect => covers(defect, at)))
}

// Says that the defect is in the tenth of a foot that starts `at` tenths up.
spec fn covers(defect: Defect, at: Int) -> Bool {
  defect.from.units <= at and (defect.to is not some(end) or at < end.units)
}

proof fn count_covered(defect: Defect, bottom: Feet, top: Feet) {
  decreases top.units
  claim tenths_covered(defect, bottom, top)
    == max(min(top, defect.to else top).units - max(bottom, defect.from).units, 0)

  if bottom < top { count_covered(defect, bottom, Feet.units(top.units - 1)) }
}
