# Notes

## Open questions about the spec
- **Does "most valuable" mean at the mill, or to the owner?** It's taken to mean to the owner: after
  defects, felling, hauling and the margin. So a log that would lose money stays in the woods.
- **What is the buyer's margin a share of?** It's taken as a percentage of what the mills pay after
  defects. Some appraisers take it from the costs, or from what's left after them.
- **Which species bears the roads?** They're shared in proportion to each species' value before
  roads. If no species has any value, none bears them, but they still come off the total.
- **Which units?** The spec names none. They're inches, feet, acres, miles and dollars.

## Rules that must always hold
1. No wood is sold twice: logs never overlap.
2. No log reaches outside the usable stem.
3. Every log meets its product's minimum diameter at the small end.
4. No other permitted way to cut a stem would earn the owner more.
5. A plot with no trees still counts in the average.
6. Fixed road costs are deducted exactly once, however many plots, trees and species there are.
7. The report adds up to the cent.
