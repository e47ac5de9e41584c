// What the forester measures of a tree.
part measurements_json

import json { Json }
import ./units { Dbh, Feet, Grade, Percent, TreeHeight, WrittenPercent }

pub data Tree {
  species: Text,
  dbh: Dbh,
  height: TreeHeight,
  usable_height: Feet? = none,  // where a fork or a break ends the stem, if below the tip
  defects: List<Defect> = [],
}
  where (usable_height else 0) <= height, "usable_height is above the tree's height",
    defects.all(defect => defect.from < height and (defect.to else 0) <= height),
    "a defect is above the tree's height"

// A faulty or a graded stretch of the stem. With no heights, it's the whole stem.
pub data Defect {
  from: Feet = 0,
  to: Feet? = none,
  loss: WrittenPercent? = none,  // how much of it is unsound. At 100, it has to be cut out
  grade: Grade? = none,          // the best grade of a log that includes any of it
} where runs_upward(from, to), gives_either(loss, grade)

fn runs_upward(from: Feet, to: Feet?) -> Bool { to is not some(top) or from < top }

fn gives_either(loss: WrittenPercent?, grade: Grade?) -> Bool {
  loss is not none or grade is not none
}

// With no loss the wood is sound, and with no grade it's of the best.
internal fn Defect.unsound(self) -> Percent { @loss else 0 }
internal fn Defect.best_grade(self) -> Grade { @grade else 1 }
