// Values a woodlot from sample trees. This is all that other projects see of the library, and each
// type is described in the module that it comes from.
pub module

import ./src/appraisal
import ./src/cruise
import ./src/intervals
import ./src/logs
import ./src/market
import ./src/measurements
import ./src/reliability
import ./src/spread
import ./src/statements
import ./src/student
import ./src/taper
import ./src/units
import ./src/volumes

// Returns what the standing timber is worth.
pub fn appraise(tables: Tables, sale: Sale, sample: Cruise) -> Appraisal
    fails OversizedPlots | Mismatch | BadTree | TooLarge {
  claim same as appraisal.appraise

  appraisal.appraise(tables, sale, sample)
}

// Returns the same appraisal, with how far the sample lets its figures be trusted.
pub fn appraise_with_error(
  tables: Tables,
  sale: Sale,
  sample: Cruise,
  goal: Goal = Goal {},
) -> Reliability fails OversizedPlots | Mismatch | BadTree | TooLarge | TooFewPlots {
  claim same as reliability.appraise_with_error

  reliability.appraise_with_error(tables, sale, sample, goal)
}

// Returns every measured tree with its most valuable logs, in the cruise's order.
pub fn cut_sample(tables: Tables, sale: Sale, sample: Cruise) -> List<CutTree>
    fails OversizedPlots | Mismatch | BadTree {
  claim same as appraisal.cut_sample

  appraisal.cut_sample(tables, sale, sample)
}

// The tables
pub type Tables = market.Tables
pub type Taper = taper.Taper
pub type Point = taper.Point
pub type PercentOfDbh = taper.PercentOfDbh
pub type VolumeTable = volumes.VolumeTable
pub type Row = volumes.Row
pub type Unit = volumes.Unit
pub type Volume = volumes.Volume
pub type WholeInches = volumes.WholeInches

// The sale
pub type Sale = market.Sale
pub type Product = market.Product
pub type Scaling = volumes.Scaling
pub type Price = market.Price
pub type Miles = market.Miles
pub type PricePerMile = market.PricePerMile
pub type RoadCost = market.RoadCost

// The cruise
pub type Cruise = cruise.Cruise
pub type Design = cruise.Design
pub type Acres = cruise.Acres
pub type PlotAcres = cruise.PlotAcres
pub type BasalAreaFactor = cruise.BasalAreaFactor
pub type Tree = measurements.Tree
pub type Defect = measurements.Defect

// The answers
pub type Appraisal = appraisal.Appraisal
pub type SpeciesValue = appraisal.SpeciesValue
pub type ProductVolume = appraisal.ProductVolume
pub type Statement = statements.Statement
pub type Total = cruise.Total
pub type CutTree = appraisal.CutTree
pub type Log = logs.Log
pub type Account = logs.Account

// The sampling error
pub type Goal = spread.Goal
pub type Confidence = student.Confidence
pub type Target = spread.Target
pub type Reliability = reliability.Reliability
pub type ProductInterval = reliability.ProductInterval
pub type SpeciesInterval = reliability.SpeciesInterval
pub type PlotValue = reliability.PlotValue
pub type Interval = intervals.Interval
pub type ErrorPercent = intervals.ErrorPercent
pub type PlotsNeeded = spread.PlotsNeeded

// The refusals
pub type OversizedPlots = cruise.OversizedPlots
pub type Mismatch = market.Mismatch
pub type BadTree = appraisal.BadTree
pub type TreeProblem = appraisal.TreeProblem
pub type OffTable = logs.OffTable
pub type TooLarge = cruise.TooLarge
pub type TooFewPlots = reliability.TooFewPlots

// The measures
pub type Feet = units.Feet
pub type Inches = units.Inches
pub type Dbh = units.Dbh
pub type TreeHeight = units.TreeHeight
pub type LogLength = units.LogLength
pub type Percent = units.Percent
pub type WrittenPercent = units.WrittenPercent
pub type Grade = units.Grade
pub type Usd = units.Usd
pub type Amount = units.Amount
