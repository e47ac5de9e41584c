# Notes

## Open questions about the spec
None.

## Rules that must always hold
1. No wood is sold twice: logs never overlap.
2. No log reaches outside the usable stem.
3. Every log meets its product's minimum diameter at the small end.
4. No other permitted way to cut a stem would earn the owner more.
5. A plot with no trees still counts in the average.
6. Fixed road costs are deducted exactly once, however many plots, trees and species there are.
7. The report adds up to the cent.
8. Fixed plots that cover more than their stand are never valued.
9. No stretch of a log loses more wood than it has.
10. A refusal of a tree gives its plot and its number.
11. With `--error`, every Estimate agrees with the appraisal to the cent, and lies from its Low to its
    High.
12. Roads move the range once, and never widen it.
13. Plots that cover the whole stand have no error.
14. A log's volume is read at the inch that its own product's scaling gives.
15. A product's `scaling` is `"down"` by default.
16. No job is valued with a margin or a defect's loss between 0 and 1, or with a defect that gives
    neither loss nor grade.
17. The report shows the acres, plots and design that its figures came from.
18. A species reads "no price" just when no product has a price for it.

## Other rules
- The units are US ones: inches, feet, acres, miles and dollars.
- "Most valuable" means to the owner: after defects, felling, hauling and the margin.
- The buyer's margin is a percentage of what the mills pay after defects.
- Roads are shared in proportion to each species' value before roads. If no species has any value,
  none bears them. They still come off the total, and the report gives them a row of their own.
- Diameters lie on straight lines between a taper table's points, rounded down to a tenth of an
  inch, so 24.09 meets a maximum of 24. A table that widens toward the top is refused.
- Trim is part of a log for its fit, its small end and its defects, but not for its volume.
- A log's volume is read at the whole inch at or below its small end, or with `"scaling": "nearest"`,
  at the nearest one, with a half going up. If a product permits a log whose whole inch is off its
  volume table, the appraisal is refused: extend the table, or set a maximum diameter.
- Scaling only picks the volume table's row. The minimum and maximum diameters, `--logs` and a refusal
  all go by the diameter to a tenth, so 12.4 meets a minimum of 12.3 though it's scaled as 12.
- Wood may be left below or between logs, at no cost. A log that would earn nothing isn't cut.
- Of equally valuable choices, the lower log wins, and then the product and length listed first.
- A log has the grade of its worst part.
- At each height, the losses of the defects there add up, to at most 100%. A log's loss is the
  average of that along its length, rounded once to 0.01%, and the logs are chosen by it.
- Defects that only add up to 100% don't have to be cut out. A single one of 100% does.
- A defect's `to` may be null, but its `loss` and `grade` may not.
- Felling and hauling are charged on a log's whole volume, sound or not.
- A species that's measured or priced must have a taper table, and names must match exactly.
- A log's volume and money are kept to a millionth. Its price and costs are rounded down to that.
- A species' trees, volumes and lines of money are each rounded to a hundredth after scaling up,
  with halves going up. Before that, only a prism's amounts per acre are rounded, to 13 places. The
  report rounds the trees again, to a whole number.
- The roads' odd cents go to the species whose shares lost most by rounding, and then in order of name.
- A stand or a species that can't pay for its roads has a negative value.
- Species are listed in order of name, and their products in the sale's order. A product that a
  species has no log of is left out.
- A cruise with no plots is refused.
- Plots cover exactly what their written size says, so six of 0.1667 don't fit in an acre. A full tally
  can be given as one plot.
- A JSON syntax error inside a tree's braces is put down to that tree. One anywhere else only has its
  position in the file.
- A tree is 4.5 to 400 ft tall with a DBH of 1 to 500 in, and a log is at least 1 ft long. Other
  numbers have ranges as generous, which a refusal states. A total above about 92 quadrillion is
  refused.
- For the sampling error, each of the n plots makes its own estimate of a row: its unrounded amount per
  acre, times the stand's acres, or 0 if it has none. With a prism, that starts from each tree's
  amount per acre to 13 places.
- Error is the standard deviation of those estimates, dividing by n - 1, over the square root of n,
  times the two-sided Student's t for n - 1 degrees of freedom, to three places however large n is.
  For fixed plots only, it's also multiplied by the square root of the share of the stand that they
  don't cover. It's rounded once, to a hundredth.
- Percent, Low and High come from the rounded Error, and Plots needed from the unrounded one. In all
  their rounding, and in a plot's value per acre, halves go up.
- Plots needed keeps the standard deviation, and uses its own number's t and share of the stand. It's
  at least 2, and may be fewer than were measured.
- Low is the Estimate itself for a species that rounding has left a cent below nothing.
- A single fixed plot that covers the whole stand has no error, and its Plots needed reads "-". Any
  other single plot is refused with `--error`, though a refusal of the appraisal itself comes first.
- If any one figure of `--error` is too large to hold, even a Percent or a plot's value per acre, the
  whole run is refused.
