// Taper tables, which say how a stem narrows from the ground to its tip.
part proofs/taper

import ./units { Dbh, Feet, Inches, Percent, TreeHeight }

const hundred_percent = 10_000  // in a Percent's units

// This passes 100 where the butt swells.
pub type PercentOfDbh = Decimal(2) where 0 <= it <= 400

// At `height`, a percentage of the tree's total height, the stem has this diameter inside the bark.
pub data Point { height: Percent, diameter: PercentOfDbh }

pub type Taper = List<Point>
  where it.size >= 2 and it[0].height == 0 and it[it.size - 1].height == 100,
    "must run from height 0 to height 100",
    every i in 1..it.size { it[i - 1].height < it[i].height }, "must be in order of rising height",
    every i in 1..it.size { it[i - 1].diameter >= it[i].diameter }, "can't get wider toward the top"

// Returns the diameter inside the bark at the height `at`, on a straight line between the table's
// points. It's rounded down, so that a log can't reach a minimum diameter by rounding.
pub fn diameter_at(taper: Taper, dbh: Dbh, height: TreeHeight, at: Feet) -> Inches {
  require at <= height

  claim never panics
  claim terminates
  claim any i in 1..taper.size { is_on_line(taper[i - 1], taper[i], dbh, height, at, result) }

  // Heights are compared as percent times feet, which needs no division.
  position = at.units * hundred_percent
  var next = 1
  while taper[next].height.units * height.units < position { next += 1 }

  below = taper[next - 1]
  above = taper[next]
  from_below = position - below.height.units * height.units
  to_above = above.height.units * height.units - position
  weighted =
    dbh.units * below.diameter.units * to_above + dbh.units * above.diameter.units * from_below
  proof blend_fits(
    dbh.units * below.diameter.units,
    dbh.units * above.diameter.units,
    from_below,
    to_above,
  )
  Inches.units(weighted / (from_below + to_above) / hundred_percent)
}

// Says that `at` is between the two points, and `diameter` is on the line between them.
spec fn is_on_line(
  below: Point,
  above: Point,
  dbh: Dbh,
  height: TreeHeight,
  at: Feet,
  diameter: Inches,
) -> Bool {
  from_below = at.units * 10_000 - below.height.units * height.units
  to_above = above.height.units * height.units - at.units * 10_000
  wide = dbh.units * below.diameter.units
  narrow = dbh.units * above.diameter.units
  from_below >= 0
    and to_above >= 0
    and from_below + to_above > 0
    and diameter.units == blend(wide, narrow, from_below, to_above) / 10_000
}

// A point on a line that falls from `wide` to `narrow`, given its distance from each end.
spec fn blend(wide: Int, narrow: Int, from_wide: Int, to_narrow: Int) -> Int {
  opaque
  if from_wide + to_narrow <= 0 { return wide }
  (wide * to_narrow + narrow * from_wide) / (from_wide + to_narrow)
}

// A stem never widens toward its tip, so the top of a log is its small end.
pub proof fn never_widens(taper: Taper, dbh: Dbh, height: TreeHeight, low: Feet, high: Feet) {
  require low <= high <= height

  claim if diameter_at(taper, dbh, height, low) returns wide {
    if diameter_at(taper, dbh, height, high) returns narrow { narrow <= wide }
  } by {
    lines_fall(taper, dbh, height, low, high)
  }
}
