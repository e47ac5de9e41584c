# Reviews

## 2027-01-07, at 3c60a74

**No bug found.**

### What was tried
- 600 random jobs against a separate model, written for this review: both scalings, every unit, tied
  products, overlapping defects, empty plots, and both designs. 524 agreed in every log, Estimate, Error,
  Plots needed and plot's value, and their printed money added up across and down. The other 76 were
  refused as off the table, at the right tree.
- 300 more with no `scaling`, and with `"down"`, against the build from before the ticket. All three
  reports matched byte for byte.
- The half inch against a minimum, a maximum and the table's last row, and 14 wrong values of `scaling`.
- 339 wrong or missing fields in the example's trees. Each refusal gave the right plot and tree.
- Repeated names, odd names, a byte order mark, other encodings, a cruise cut short at every byte, pipes,
  a link, a full disk, wrong flags, and the script that calls the library from another project.
- Totals near and past the limit, which were answered or refused with no panic. 100,000 trees took 8 to
  9 s for each report. 3,000 products, or 5,000 defects on a tree, took under a second.

### For the owner to decide
These follow README.md or NOTES.md, but could cost a user money. The inputs are the ticket's shared job
(16-foot oak logs with no taper, at $1,000), with its Doyle table extended down to 10 inches.

1. **Should a "nearest" mill with a minimum of 12 take an 11.5-inch log?** Today a tree of 11.5 or 11.9
   gives no log and $0.00, and one of 12.0 gives $64.00. The ticket says that such a log "is bought as"
   a 12-inch one, but SPEC.md says that each log meets its minimum. With all three of the example's
   products at `"nearest"`, the stand is worth $60,596.74, or $61,527.22 with each minimum half an inch
   lower. This is the open question in NOTES.md.
2. **Should wood be cut out where its defects add up to 100%?** A 20-inch tree with one loss of 100% from
   7 to 9 feet gives no log and $0.00. With two losses of 50% there, a log runs through the same wholly
   unsound stretch, for $224.00.
3. **Should a species with no price get a warning?** A sound 20-inch ash with a taper table and no price
   reads "none" and $0.00, with exit 0. So a forgotten price looks like trees too poor to sell.
4. **Should the report show the acres and the plot size?** A plot of 0.1 acres typed for 1 turns $256.00
   into $2,560.00. The program can't notice that, and the report shows neither figure for a reader to check.
