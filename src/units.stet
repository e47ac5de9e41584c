// The measures that the library takes. All are exact decimals. Their upper limits are well beyond
// any real tree or price, and keep the arithmetic from overflowing.

// A height above the ground, or a length along the stem.
pub type Feet = Decimal(1) where 0 <= it <= 400

// A diameter inside the bark. A butt can be several times as wide as the tree is at breast height.
pub type Inches = Decimal(1) where 0 <= it <= 2000

// The diameter at breast height, outside the bark.
pub type Dbh = Decimal(1) where 1 <= it <= 500

// A tree has to reach breast height to have a diameter there.
pub type TreeHeight = Feet where it >= 4.5

pub type Percent = Decimal(2) where 0 <= it <= 100

// A percentage that a person gives. One below 1 is taken for a spreadsheet's fraction.
pub type WrittenPercent = Percent
  where it == 0 or it >= 1, "must be 0, or 1 to 100, since 12% is written as 12"

// The quality of wood, where 1 is the best.
pub type Grade = Int where it >= 1

// A log's length without its trim.
pub type LogLength = Feet where it >= 1

pub type Usd = Decimal(2)

// Dollars, volume or trees, to a millionth. A sample is multiplied many times over to make a stand,
// so nothing is rounded to the cent before then.
pub type Amount = Decimal(6)
