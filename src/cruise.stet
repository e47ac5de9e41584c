// The sample plots, and how they scale up to the whole stand.
import json { Json }
import ./stems { Tree }
import ./units { Amount, Dbh }

pub type Acres = Decimal(2) where 0 < it <= 1_000_000
pub type PlotAcres = Decimal(4) where 0 < it <= 1_000_000

// Square feet of basal area per acre, for each tree that's tallied.
pub type BasalAreaFactor = Decimal(2) where 0 < it <= 1000

// Either every tree on a plot of this size is measured, or a prism picks the trees.
pub type Design = fixed_acres(PlotAcres) | prism(BasalAreaFactor)

pub data Cruise {
  acres: Acres,  // of the whole stand
  design: Design,
  plots: Map<Text, List<Tree>>,  // by name, including those with no trees
} where plots.size > 0, "a cruise must have a plot"

pub Cruise is Json

// An estimate for the whole stand, of dollars, volume or trees.
pub type Total = Decimal(2)

pub data TooLarge {}

TooLarge is Shown {
  fn text(self) -> Text { "the totals are too large to work out" }
}

// A tree's basal area in square feet is its DBH squared, divided by 576 / pi. This is that number,
// in ten-millionths.
const inches_squared_per_square_foot = 1_833_464_944

// Returns what one tree's `amount` stands for on each acre, judging by its own plot alone.
pub fn Design.per_acre(self, amount: Amount, dbh: Dbh) -> Amount fails TooLarge {
  claim if succeeds { result.units == on_an_acre(self, amount.units, dbh) }

  match self {
    :fixed_acres(size) => scale(amount, PlotAcres(1).units, size.units)
    // The factor's two places cancel the two of the squared DBH.
    :prism(factor) => scale(
      amount,
      factor.units * inches_squared_per_square_foot,
      dbh.units * dbh.units * 10_000_000,
    )
  }
}

fn scale(amount: Amount, numerator: Int, denominator: Int) -> Amount fails TooLarge {
  require denominator > 0
  claim if succeeds {
    result.units == nearest(amount.units * numerator, denominator)
  }

  amount.mul_div(numerator, denominator, :half_up) else fail TooLarge {}
}

// Takes the sum of every plot's amount per acre, and returns the average plot's over all the acres.
pub fn Cruise.scale_up(self, sum_per_acre: Amount) -> Total fails TooLarge {
  // The sum is divided among all the plots, with trees or without, and rounded to the nearest
  // hundredth.
  spec divisor = @plots.size * 1_000_000
  spec exact = sum_per_acre.units * @acres.units
  claim if succeeds { -divisor <= 2 * (result.units * divisor - exact) <= divisor }
  claim if succeeds { result.units == over_the_stand(self, sum_per_acre.units) }
  claim if 0 <= exact <= Int.max_value() * divisor { succeeds }

  // Millionths times hundredths have six places more than a Total.
  hundredths = sum_per_acre.units.mul_div(@acres.units, @plots.size * 1_000_000, :half_up)
  Total.units(hundredths else fail TooLarge {})
}

// What a tree's amount stands for on an acre, in millionths. A fixed plot's tree is divided by the
// plot's size. A prism's is multiplied by the factor, over its basal area of pi * DBH² / 576.
pub spec fn on_an_acre(design: Design, millionths: Int, dbh: Dbh) -> Int {
  opaque
  match design {
    :fixed_acres(size) => nearest(millionths * 10_000, size.units)
    :prism(factor) =>
      nearest(millionths * (factor.units * 1_833_464_944), dbh.units * dbh.units * 10_000_000)
  }
}

// The average of all the plots, with trees or without, times the stand's acres, in hundredths.
pub spec fn over_the_stand(sample: Cruise, sum_per_acre: Int) -> Int {
  opaque
  nearest(sum_per_acre * sample.acres.units, sample.plots.size * 1_000_000)
}

// Divides, with a half going away from zero.
spec fn nearest(dividend: Int, divisor: Int) -> Int {
  if divisor <= 0 { return 0 }
  if dividend < 0 { return -((divisor - 2 * dividend) / (2 * divisor)) }
  (2 * dividend + divisor) / (2 * divisor)
}
