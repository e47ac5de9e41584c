// How a Defect is read from JSON, and written.
//
// Its `to` may be null, but its `loss` and `grade` may not, since a loss that a spreadsheet left
// empty would pass for sound wood. The reader allows null in all of a record's optionals or in
// none, so the fields are repeated here, with a type for `to` that has a null of its own.
part of measurements

// This is none for a null, which means the same as leaving it out.
type FeetOrNull = Feet?

data WrittenDefect {
  from: Feet = 0,
  to: FeetOrNull? = none,
  loss: WrittenPercent? = none,
  grade: Grade? = none,
}
  // These are Defect's rules. Breaking one there is a panic, and here it's a refusal in these
  // words.
  where runs_upward(from, to else none), "a defect's from has to be below its to",
    gives_either(loss, grade), "needs a loss or a grade"

pub WrittenDefect is Json { null_is_none = false }

pub Defect is StandIn {
  fn stand_in(self) -> WrittenDefect {
    WrittenDefect { from: @from, to: @to.map(top => some(top)), loss: @loss, grade: @grade }
  }

  fn from_stand_in(take written: WrittenDefect) -> Defect? {
    Defect {
      from: written.from,
      to: written.to else none,
      loss: written.loss,
      grade: written.grade,
    }
  }
}
