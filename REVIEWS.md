# Reviews

## 2027-01-07, at 3c60a74

**No bug found.**

### What was tried
- 600 random jobs against a separate model, written for this review: both scalings, every unit, tied
  products, overlapping defects, empty plots, and both designs. 524 agreed in every log, Estimate, Error,
  Plots needed and plot's value, and their printed money added up across and down. The other 76 were
  refused as off the table, at the right tree.
- 300 more with no `scaling`, and with `"down"`, against the build from before the ticket. All three
  reports matched byte for byte.
- The half inch against a minimum, a maximum and the table's last row, and 14 wrong values of `scaling`.
- 339 wrong or missing fields in the example's trees. Each refusal gave the right plot and tree.
- Repeated names, odd names, a byte order mark, other encodings, a cruise cut short at every byte, pipes,
  a link, a full disk, wrong flags, and the script that calls the library from another project.
- Totals near and past the limit, which were answered or refused with no panic. 100,000 trees took 8 to
  9 s for each report. 3,000 products, or 5,000 defects on a tree, took under a second.

### For the owner to decide
These follow README.md or NOTES.md, but could cost a user money. The inputs are the ticket's shared job
(16-foot oak logs with no taper, at $1,000), with its Doyle table extended down to 10 inches.

1. **Should a "nearest" mill with a minimum of 12 take an 11.5-inch log?** Today a tree of 11.5 or 11.9
   gives no log and $0.00, and one of 12.0 gives $64.00. The ticket says that such a log "is bought as"
   a 12-inch one, but SPEC.md says that each log meets its minimum. With all three of the example's
   products at `"nearest"`, the stand is worth $60,596.74, or $61,527.22 with each minimum half an inch
   lower. This is the open question in NOTES.md.
2. **Should wood be cut out where its defects add up to 100%?** A 20-inch tree with one loss of 100% from
   7 to 9 feet gives no log and $0.00. With two losses of 50% there, a log runs through the same wholly
   unsound stretch, for $224.00.
3. **Should a species with no price get a warning?** A sound 20-inch ash with a taper table and no price
   reads "none" and $0.00, with exit 0. So a forgotten price looks like trees too poor to sell.
4. **Should the report show the acres and the plot size?** A plot of 0.1 acres typed for 1 turns $256.00
   into $2,560.00. The program can't notice that, and the report shows neither figure for a reader to check.

## 2027-01-07, a second review, at c0a5598

**No bug found.** This one looked where the first didn't.

### What was tried
- 300 random cruises on the example's tables, each changed in 15 ways whose effect is known. Reordering
  plots, trees, defects or products, repeating every plot or product, splitting a defect, adding points
  on a taper's lines, and doubling the acres with as many empty plots again all kept the value. A new
  road came off once. More felling, miles, margin, stump, minimum or loss never raised the value. More
  trim did, twice: see question 8.
- 3,336 changed or missing values in the tables and the sale. Each wrong one was refused in one line, with
  the name of its product, species, table or road. Names with dots, stars, quotes or 300 letters held too.
- 5,187 slips of one character in the cruise. No broken JSON was accepted, and none was put down to a
  different tree. A stray `}` that closes a tree early gives only the line and column.
- Numbers with exponents, quotes or extra places, nulls, two designs at once, a name repeated by an
  escape, two cruises in one file, and 100,000 nested lists. Nothing was silently rounded or dropped.
- A caller in another project that builds and edits its own values, catches each kind of refusal but
  `TooLarge`, and writes the three inputs to JSON and reads them back.
- Pulp that exactly breaks even, a margin of 100, no products, and only empty plots.
- 220,000 plots took 2.4 s with `--error`, and 5,000 species 1 s. 2,000 trees of up to 180 feet, with 12
  products of 29 lengths, took 10 s. 10,000 trees on tapers of 10,001 points, the most allowed, took 17 s.

### More for the owner to decide
These follow README.md or NOTES.md too. Each starts from the example, which is worth $55,412.58.

5. **Should a percentage under 1 get a warning?** A spreadsheet holds 12% as 0.12. With `"margin": 0.12`,
   the stand is worth $68,514.31, with exit 0. With the losses written as 0.4, 1 and 0.1, it's $58,297.36.
6. **Should a defect with neither a `loss` nor a `grade` be refused?** It's accepted, and does nothing.
   Leave `"loss": 100` off the defect in plot 3, tree 1, and the rot is sold as sound: $56,745.02.
7. **Should README.md warn the library's callers off `json.decode`?** It says that an unknown name is
   refused, but that takes `json.decode_strict`, which its sample and the command use. With
   `json.decode`, a cruise that says `defect` for `defects` loses them all, and is worth $64,286.41.
8. **Should sound trim lessen a log's loss?** It does, so a mill that takes more unpaid wood can seem to
   pay more. Take a sugar maple with a DBH of 19.5, a height of 37 and a usable height of 20, with a loss
   of 60% and grade 2 from 3 to 9 feet, and of 100% from 12 to 21. Its one sawlog is worth $15.16 with a
   trim of 0.3, and $15.47 with 0.5.
9. **Should a full tally allow for a plot size that four places can't hold?** On 1 acre, six plots of
   0.1667 are refused, as covering 1.0002 acres. Three of 0.3333, with the example's first three plots'
   trees, aren't a full tally, and have an Error of $10.69 on $724.88 before roads.

The owner has since settled these nine questions. README.md and NOTES.md have the rules.
