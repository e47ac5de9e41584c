// The sample plots, and how they scale up to the whole stand.
import big { Integer }
import json { Json }
import ./measurements { Tree }
import ./units { Amount, Dbh, Usd }

pub type Acres = Decimal(2) where 0 < it <= 1_000_000
pub type PlotAcres = Decimal(4) where 0 < it <= 1_000_000

// Square feet of basal area per acre, for each tree that's tallied.
pub type BasalAreaFactor = Decimal(2) where 0 < it <= 1000

// Either every tree on a plot of this size is measured, or a prism picks the trees.
pub type Design = fixed_acres(PlotAcres) | prism(BasalAreaFactor)

pub data Cruise {
  acres: Acres,  // of the whole stand
  design: Design,
  plots: Map<Text, List<Tree>>,  // by name, including those with no trees
} where plots.size > 0, "a cruise must have a plot"

pub Cruise is Json

// There are `count` fixed plots of this `size`, which together cover more than the `stand`.
pub data OversizedPlots { count: Int, size: PlotAcres, stand: Acres }

OversizedPlots is Shown {
  fn text(self) -> Text {
    covered = (@size * @count).text().without_trailing_zeros()
    size = @size.text().without_trailing_zeros()
    stand = @stand.text().without_trailing_zeros()
    "the plots cover {covered} acres ({@count} of {size} each), but the stand has only {stand}"
  }
}

// Fails if the plots can't fit in the stand, since a wrong size would scale the whole value. This
// isn't a `where`, whose message couldn't give the two areas.
internal fn Cruise.check(self) fails OversizedPlots {
  claim succeeds == plots_fit(self)

  :fixed_acres(size) = @design else return
  if @plots.size > @room_for(size) {
    fail OversizedPlots { count: @plots.size, size, stand: @acres }
  }
}

// Returns how many fixed plots of this size fit in the stand.
internal fn Cruise.room_for(self, size: PlotAcres) -> Int { @area() / size.units }

// Returns the stand's area in the units of a plot's size, which has two more places.
internal fn Cruise.area(self) -> Int { @acres.units * 100 }

// Returns true if fixed plots cover exactly the whole stand.
internal fn Cruise.is_full_tally(self) -> Bool {
  claim result == covers_the_stand(self)

  @design is :fixed_acres(size) and @area() % size.units == 0 and @plots.size == @room_for(size)
}

// An estimate for the whole stand, of dollars, volume or trees.
pub type Total = Decimal(2)

pub data TooLarge {}

TooLarge is Shown {
  fn text(self) -> Text { "the totals are too large to work out" }
}

// A tree's basal area in square feet is its DBH squared, divided by 576 / pi. This is that number,
// in ten-millionths.
const inches_squared_per_square_foot = 1_833_464_944

// Returns what one tree's `amount` adds to the sum that `scale_up` takes. On a fixed plot, that's
// the amount itself. For a prism it's the amount per acre, with seven more places.
internal fn Design.weigh(self, amount: Amount, dbh: Dbh) -> Integer {
  claim result.value() == weighted(self, amount.units, dbh)

  millionths = Integer.from_int(amount.units)
  match self {
    :fixed_acres(_) => millionths
    // The factor's two places cancel the two of the squared DBH.
    :prism(factor) => divide(
      millionths.mul_int(factor.units * inches_squared_per_square_foot),
      Integer.from_int(dbh.units * dbh.units),
    )
  }
}

// Takes the sum of what the trees of all the plots weigh, and returns the whole stand's total. The
// sum is divided only here, since the acres would multiply anything that was rounded off before.
internal fn Cruise.scale_up(self, sum: Integer) -> Total fails TooLarge {
  // The sum is divided among all the plots, with trees or without, and rounded to the nearest
  // hundredth.
  spec divisor = @plots.size * per_plot(@design)
  spec exact = sum.value() * @acres.units
  claim if succeeds { -divisor <= 2 * (result.units * divisor - exact) <= divisor }
  claim if succeeds { result.units == over_the_stand(self, sum.value()) }
  claim if 0 <= exact <= Int.max_value() * divisor { succeeds }
  claim succeeds == (Int.min_value() <= over_the_stand(self, sum.value()) <= Int.max_value())

  // The acres' two places are the Total's.
  plot = @design.divisor()
  hundredths = divide(sum.mul_int(@acres.units), Integer.from_int(plot).mul_int(@plots.size))
  Total.units(hundredths.to_int() else fail TooLarge {})
}

// Takes the sum of what the dollars of one plot's trees weigh, and returns its value per acre.
internal fn Design.per_acre(self, sum: Integer) -> Usd fails TooLarge {
  cents = divide(sum.mul_int(100), Integer.from_int(@divisor()))
  Usd.units(cents.to_int() else fail TooLarge {})
}

// Returns what takes the sum of a plot's weights to whole units per acre.
internal fn Design.divisor(self) -> Int {
  match self {
    :fixed_acres(size) => size.units * 100
    :prism(_) => 10_000_000_000_000
  }
}

fn divide(dividend: Integer, divisor: Integer) -> Integer {
  require divisor.sign() > 0
  claim result.value() == nearest(dividend.value(), divisor.value())

  dividend.div_rounded(divisor, :half_up) else panic("the divisor isn't zero")
}

// Says that the plots, with trees or without, cover no more than the stand. A prism's have no area.
pub spec fn plots_fit(sample: Cruise) -> Bool {
  sample.design is not :fixed_acres(size)
    or sample.plots.size * size.units <= sample.acres.units * 100
}

pub spec fn covers_the_stand(sample: Cruise) -> Bool {
  sample.design is :fixed_acres(size) and sample.plots.size * size.units == sample.acres.units * 100
}

// A fixed plot's trees all count alike. A prism's tree is multiplied by the factor, over its basal
// area of pi * DBH² / 576, which gives its amount per acre to 13 places.
pub spec fn weighted(design: Design, millionths: Int, dbh: Dbh) -> Int {
  opaque
  match design {
    :fixed_acres(_) => millionths
    :prism(factor) => nearest(millionths * (factor.units * 1_833_464_944), dbh.units * dbh.units)
  }
}

// The average per acre of all the plots, with trees or without, times the stand's acres, in
// hundredths.
pub spec fn over_the_stand(sample: Cruise, sum: Int) -> Int {
  opaque
  nearest(sum * sample.acres.units, sample.plots.size * per_plot(sample.design))
}

// What a plot's sum is divided by, to give whole dollars, volume or trees per acre.
spec fn per_plot(design: Design) -> Int {
  match design {
    :fixed_acres(size) => size.units * 100
    :prism(_) => 10_000_000_000_000
  }
}

// Divides, with a half going away from zero.
spec fn nearest(dividend: Int, divisor: Int) -> Int {
  if divisor <= 0 { return 0 }
  if dividend < 0 { return -((divisor - 2 * dividend) / (2 * divisor)) }
  (2 * dividend + divisor) / (2 * divisor)
}
