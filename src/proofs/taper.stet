// The lemmas behind `never_widens`.
part of taper

proof fn lines_fall(taper: Taper, dbh: Dbh, height: TreeHeight, low: Feet, high: Feet) {
  require low <= high

  claim every wide: Inches, narrow: Inches {
    every i in 1..taper.size {
      every j in 1..taper.size {
        if is_on_line(taper[i - 1], taper[i], dbh, height, low, wide)
            and is_on_line(taper[j - 1], taper[j], dbh, height, high, narrow) {
          narrow <= wide
        }
      }
    }
  } by {
    compare_lines(taper, dbh, height, i, low, wide, j, high, narrow)
  }
}

proof fn compare_lines(
  taper: Taper,
  dbh: Dbh,
  height: TreeHeight,
  i: Int,
  low: Feet,
  wide: Inches,
  j: Int,
  high: Feet,
  narrow: Inches,
) {
  require 1 <= i < taper.size, 1 <= j < taper.size, low <= high
  require is_on_line(taper[i - 1], taper[i], dbh, height, low, wide)
  require is_on_line(taper[j - 1], taper[j], dbh, height, high, narrow)

  claim narrow <= wide

  between_ends(taper[i - 1], taper[i], dbh, height, low, wide)
  between_ends(taper[j - 1], taper[j], dbh, height, high, narrow)
  if i == j {
    blend_falls(
      dbh.units * taper[i - 1].diameter.units,
      dbh.units * taper[i].diameter.units,
      low.units * 10_000 - taper[i - 1].height.units * height.units,
      taper[i].height.units * height.units - low.units * 10_000,
      (high.units - low.units) * 10_000,
    )
  } else if i < j {
    in_order(taper, i, j - 1)
  } else {
    in_order(taper, j, i - 1)
  }
}

proof fn in_order(taper: Taper, i: Int, j: Int) {
  require 0 <= i <= j < taper.size
  decreases j
  claim taper[i].diameter >= taper[j].diameter
  claim i == j or taper[i].height < taper[j].height

  if i < j { in_order(taper, i, j - 1) }
}

proof fn between_ends(
  below: Point,
  above: Point,
  dbh: Dbh,
  height: TreeHeight,
  at: Feet,
  diameter: Inches,
) {
  require below.diameter >= above.diameter, is_on_line(below, above, dbh, height, at, diameter)

  spec wide = dbh.units * below.diameter.units
  spec narrow = dbh.units * above.diameter.units
  spec from_below = at.units * 10_000 - below.height.units * height.units
  spec to_above = above.height.units * height.units - at.units * 10_000
  claim narrow / 10_000 <= diameter.units <= wide / 10_000
  claim if from_below == 0 { diameter.units == wide / 10_000 }
  claim if to_above == 0 { diameter.units == narrow / 10_000 }
  blend_ends(wide, narrow, from_below, to_above)
}

proof fn blend_ends(wide: Int, narrow: Int, from_wide: Int, to_narrow: Int) {
  require wide >= narrow >= 0, from_wide >= 0, to_narrow >= 0, from_wide + to_narrow > 0
  claim narrow <= blend(wide, narrow, from_wide, to_narrow) <= wide
  claim if from_wide == 0 { blend(wide, narrow, from_wide, to_narrow) == wide }
  claim if to_narrow == 0 { blend(wide, narrow, from_wide, to_narrow) == narrow }
}

proof fn blend_falls(wide: Int, narrow: Int, from_wide: Int, to_narrow: Int, step: Int) {
  require wide >= narrow >= 0, from_wide >= 0, to_narrow >= step >= 0, from_wide + to_narrow > 0
  claim blend(wide, narrow, from_wide + step, to_narrow - step)
    <= blend(wide, narrow, from_wide, to_narrow)
}

// A diameter between two of a table's points fits in Inches.
proof fn blend_fits(wide: Int, narrow: Int, from_wide: Int, to_narrow: Int) {
  require 200_000_000 >= wide >= narrow >= 0,
    from_wide >= 0,
    to_narrow >= 0,
    from_wide + to_narrow > 0
  claim 0 <= (wide * to_narrow + narrow * from_wide) / (from_wide + to_narrow) <= 200_000_000
}
