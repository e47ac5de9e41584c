# Notes

## Open questions about the spec
None.

## Rules that must always hold
1. No wood is sold twice, or from outside the usable stem.
2. Every log meets its product's minimum diameter at the small end.
3. A log's volume is read at the inch that its own product's scaling gives.
4. No stretch of a log loses more wood than it has.
5. No other permitted way to cut a stem would earn the owner more, after defects, felling, hauling and
   the margin.
6. A plot with no trees still counts in the average.
7. Fixed plots that cover more than their stand are never valued, and those that cover all of it have
   no error.
8. Fixed road costs are deducted exactly once, however many plots, trees and species there are. So
   they move the range of `--error` once, and never widen it.
9. The report adds up to the cent, and shows the acres, plots and design that its figures came from.
10. With `--error`, every Estimate agrees with the appraisal to the cent, and lies from its Low to its
    High.
11. A species reads "no price" just when no product has a price for it.
12. No job is valued with a margin or a defect's loss between 0 and 1, or with a defect that gives
    neither loss nor grade.
13. A refusal of a tree gives its plot and its number.

## Other rules
These are the ones that neither SPEC.md nor README.md gives.

### Reading the files
- Names must match exactly.
- A tree is 4.5 to 400 ft tall with a DBH of 1 to 500 in, and a log is at least 1 ft long. Other
  numbers have ranges as generous, which a refusal states.
- A defect's `to` may be null, but its `from`, `loss` and `grade` may not.
- A cruise with no plots is refused.
- Plots cover exactly what their written size says, so six of 0.1667 don't fit in an acre.
- A JSON syntax error inside a tree's braces is put down to that tree. One anywhere else only has its
  position in the file.

### Logs
- Diameters lie on straight lines between a taper table's points.
- Trim is part of a log for its fit, its small end and its grade.
- The maximum diameter, `--logs` and a refusal all go by the diameter to a tenth, whatever the scaling.
- A log has the grade of its worst part.
- Wood may be left below or between logs, at no cost.
- Of equally valuable choices, the lower log wins, and then the product and length listed first.

### Money and totals
- Felling and hauling are charged on a log's whole volume, sound or not.
- A log's price and costs are rounded down to a millionth. Wherever a total, a plot's value or a figure
  of `--error` is rounded, a half goes up. The report rounds the trees again, to a whole number.
- The roads' odd cents go to the species whose shares lost most by rounding, and then in order of name.
- Roads that no species bears get a row of their own in the report.
- A stand or a species that can't pay for its roads has a negative value.
- A species' products are listed in the sale's order, leaving out any that it has no log of.
- If any one figure is above about 92 quadrillion, or a Percent is above ten times that, the whole run
  is refused.

### Sampling error
- Each of the n plots makes its own estimate of a row: its unrounded amount per acre, times the stand's
  acres, or 0 if it has none. With a prism, that starts from each tree's amount per acre to 13 places.
- Error is the standard deviation of those estimates, dividing by n - 1, over the square root of n,
  times the two-sided Student's t for n - 1 degrees of freedom, to three places however large n is.
  For fixed plots only, it's also multiplied by the square root of the share of the stand that they
  don't cover. It's rounded once, to a hundredth.
- Percent, Low and High come from the rounded Error, and Plots needed from the unrounded one.
- Plots needed uses its own number's t and share of the stand, and may be fewer than were measured. It
  reads "-" for a single plot that covers the whole stand.
- A refusal of the appraisal itself comes before that of a single plot.
