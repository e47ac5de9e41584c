// Student's t, which says how many standard errors wide a confidence interval is.

// How often, in percent, a range should hold the true figure.
pub type Confidence = Int where it is 80 | 90 | 95 | 99, "must be 80, 90, 95 or 99"

pub type Multiplier = Decimal(3)

// Returns the two-sided t for these degrees of freedom, rounded to three places. It never rises as
// they do.
pub fn t(confidence: Confidence, degrees: Int) -> Multiplier {
  require degrees >= 1

  listed(confidence).get(degrees - 1) else expanded(normal_limit(confidence), F64(degrees))
}

// With so few degrees of freedom, the expansion can be wrong in the third place.
table listed(confidence: Confidence) -> [Multiplier; 6] {
  80 => [3.078, 1.886, 1.638, 1.533, 1.476, 1.44]
  90 => [6.314, 2.92, 2.353, 2.132, 2.015, 1.943]
  95 => [12.706, 4.303, 3.182, 2.776, 2.571, 2.447]
  99 => [63.657, 9.925, 5.841, 4.604, 4.032, 3.707]
}

// What t tends to, as the degrees of freedom grow.
table normal_limit(confidence: Confidence) -> F64 {
  80 => 1.2815515655446004
  90 => 1.6448536269514726
  95 => 1.9599639845400543
  99 => 2.575829303548901
}

// This is formula 26.7.5 in Abramowitz and Stegun's Handbook of Mathematical Functions.
fn expanded(z: F64, degrees: F64) -> Multiplier {
  s = z * z
  first = (s + 1.0) / 4.0
  second = ((5.0 * s + 16.0) * s + 3.0) / 96.0
  third = (((3.0 * s + 19.0) * s + 17.0) * s - 15.0) / 384.0
  fourth = ((((79.0 * s + 776.0) * s + 1482.0) * s - 1920.0) * s - 945.0) / 92_160.0
  excess = (first + (second + (third + fourth / degrees) / degrees) / degrees) / degrees
  Multiplier.from_float(z * (1.0 + excess), :half_up) else panic("t is a small number")
}
