// How much the plots disagree, and the sampling error that follows. Apart from t, it's all in whole
// numbers, so that the error is rounded only once and plots that agree have none.
import big { Integer }
import ./cruise { Cruise, TooLarge, Total }
import ./student { Confidence }

// The error that would be accepted, in percent of the estimate.
pub type Target = Decimal(1) where 1 <= it <= 100

pub data Goal { confidence: Confidence = 90, target: Target = 10 }

// The count is of all the plots, including those already measured.
pub type PlotsNeeded = plots(Int) | too_many

const most_plots = 10_000

// The variance of the plots' own estimates of one figure, in hundredths squared.
pub type Spread { variance: Fraction }

data Fraction { numerator: Integer, denominator: Integer }

fn Fraction.times(self, numerator: Int, denominator: Int) -> Fraction {
  Fraction {
    numerator: @numerator.mul_int(numerator),
    denominator: @denominator.mul_int(denominator),
  }
}

// Takes the sum of what each plot's trees weigh. A plot that has none of the figure may be left
// out, and still counts. Returns none for a single plot, which has no other to disagree with.
pub fn Spread.of(sample: Cruise, sums: [Integer]) -> Spread? {
  require sums.size <= sample.plots.size

  if sample.plots.size == 1 { return none }

  var total = Integer.from_int(0), squares = Integer.from_int(0)
  for sum in sums {
    total = total.add(sum)
    squares = squares.add(sum.mul(sum))
  }

  count = sample.plots.size
  of_sums = Fraction {
    numerator: squares.mul_int(count).sub(total.mul(total)),
    denominator: Integer.from_int(count).mul_int(count - 1),
  }

  (acres, divisor) = (sample.acres.units, sample.design.divisor())
  Spread { variance: of_sums.times(acres, divisor).times(acres, divisor) }
}

// Returns the error of the plots that were measured, with a half going up.
pub fn Spread.error(self, sample: Cruise, confidence: Confidence) -> Total fails TooLarge {
  claim if succeeds { result >= 0 }

  doubled = @squared_error(sample, confidence, sample.plots.size).times(4, 1)
  whole = doubled.numerator.div_rounded(doubled.denominator, :down)
    else panic("there are two plots or more")

  // The root is the error in halves of a hundredth, rounded down.
  hundredths = whole.magnitude.sqrt().to_integer().add_int(1).shr(1)
  Total.units(hundredths.to_int() else fail TooLarge {})
}

// Returns the fewest plots whose unrounded error would meet the target.
pub fn Spread.plots_needed(self, sample: Cruise, goal: Goal, estimate: Total) -> PlotsNeeded {
  require estimate > 0
  claim can_be_measured(sample, result)

  most = match sample.design {
    :fixed_acres(size) => min(sample.room_for(size), most_plots)
    :prism(_) => most_plots
  }

  // A target is in thousandths of the estimate.
  allowed = Integer.from_int(estimate.units).mul_int(goal.target.units)
  squared_allowed = allowed.mul(allowed)

  // More plots never have more error, so the counts that are too few all come first.
  fewest = (most + 1).partition_point(count => {
    if count < 2 { return true }

    squared = @squared_error(sample, goal.confidence, count).times(1000 * 1000, 1)
    squared.numerator.compare(squared.denominator.mul(squared_allowed)) > 0
  })

  if fewest <= most { :plots(fewest) } else { :too_many }
}

// Returns the square of the error that this many plots would have, if they were as spread out.
fn Spread.squared_error(self, sample: Cruise, confidence: Confidence, count: Int) -> Fraction {
  t = student.t(confidence, count - 1)
  squared = @variance.times(1, count).times(t.units * t.units, 1000 * 1000)
  match sample.design {
    :fixed_acres(size) => squared.times(sample.area() - count * size.units, sample.area())
    :prism(_) => squared
  }
}

// Says that the forester isn't sent out for too few plots to have an error, for more than 10,000 or
// for more than the stand has room for.
pub spec fn can_be_measured(sample: Cruise, needed: PlotsNeeded) -> Bool {
  :plots(count) = needed else return true
  2 <= count <= 10_000
    and (sample.design is not :fixed_acres(size) or count * size.units <= sample.acres.units * 100)
}
