// The sample plots, and how they scale up to the whole stand.
import json { Json }
import ./stems { Tree }
import ./units { Amount, Dbh }

pub type Acres = Decimal(2) where 0 < it <= 1_000_000
pub type PlotAcres = Decimal(4) where 0 < it <= 1_000_000

// Square feet of basal area per acre, for each tree that's tallied.
pub type BasalAreaFactor = Decimal(2) where 0 < it <= 1000

// Either every tree on a plot of this size is measured, or a prism picks the trees.
pub type Design = fixed_acres(PlotAcres) | prism(BasalAreaFactor)

pub data Cruise {
  acres: Acres,  // of the whole stand
  design: Design,
  plots: Map<Text, List<Tree>>,  // by name, including those with no trees
} where plots.size > 0, "a cruise must have a plot"

pub Cruise is Json

// An estimate for the whole stand, of dollars, volume or trees.
pub type Total = Decimal(2)

pub data TooLarge {}

TooLarge is Shown {
  fn text(self) -> Text { "the totals are too large to work out" }
}

// A tree's basal area in square feet is its DBH squared, divided by 576 / pi. This is that number,
// in ten-millionths.
const inches_squared_per_square_foot = 1_833_464_944

// Returns what one tree's `amount` stands for on each acre, judging by its own plot alone.
pub fn Design.per_acre(self, amount: Amount, dbh: Dbh) -> Amount fails TooLarge {
  expanded = match self {
    :fixed_acres(size) => amount.mul_div(PlotAcres(1).units, size.units, :half_up)
    // The factor's two places cancel the two of the squared DBH.
    :prism(factor) => amount.mul_div(
      factor.units * inches_squared_per_square_foot,
      dbh.units * dbh.units * 10_000_000,
      :half_up,
    )
  }

  expanded else fail TooLarge {}
}

// Takes the sum of every plot's amount per acre, and returns the average plot's over all the acres.
pub fn Cruise.scale_up(self, sum_per_acre: Amount) -> Total fails TooLarge {
  // The sum is divided among all the plots, with trees or without, and rounded to the nearest
  // hundredth.
  spec divisor = @plots.size * 1_000_000
  spec exact = sum_per_acre.units * @acres.units
  claim if succeeds { -divisor <= 2 * (result.units * divisor - exact) <= divisor }
  claim if 0 <= exact <= Int.max_value() * divisor { succeeds }

  // Millionths times hundredths have six places more than a Total.
  hundredths = sum_per_acre.units.mul_div(@acres.units, @plots.size * 1_000_000, :half_up)
  Total.units(hundredths else fail TooLarge {})
}
