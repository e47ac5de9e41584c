# Standing timber appraisal

This program tells a forester what a woodlot's timber is worth before it's sold. You give it the trees
that you measured on sample plots, tables of stem taper and log volume, and the mills' prices. It
divides each stem into the logs that earn the owner most, and scales the sample up to the whole stand.
It then takes off defects, felling, hauling, roads and the buyer's margin, and reports what's left by
species. It's a Stet library, with a small command that drives it.

## Appraising a stand

Build the command in this folder, and run it on the example's three files. The example's tapers and
prices are made up.

    stet build src/timber/main.stet -o tmp/timber
    tmp/timber example/tables.json example/sale.json example/cruise.json

It prints this report.

    Stand of 32.5 acres, from 4 plots with a prism of 20

    Species      Trees  Product  Sound volume
    red oak        291  veneer       6,709.78  board feet
                        sawlog      37,063.75  board feet
                        pulp            16.50  cords
    sugar maple    538  veneer      11,130.58  board feet
                        sawlog      19,386.93  board feet
                        pulp            38.85  cords
    white pine     132  sawlog      56,987.92  board feet

    Dollars      At the mill   Defects    Felling    Hauling     Margin     Roads  Standing value
    red oak        39,430.45      0.00   9,109.20   3,516.91   4,731.65  1,043.63       21,029.06
    sugar maple    47,599.05    716.01   7,823.18   3,756.10   5,625.96  1,403.20       28,274.60
    white pine     25,013.29  1,078.36  11,315.54   3,335.11   2,872.19    303.17        6,108.92
    Total         112,042.79  1,794.37  28,247.92  10,608.12  13,229.80  2,750.00       55,412.58

The stand is worth $55,412.58. "At the mill" is what the mills would pay if all the wood were sound,
and the next five columns come off that.

The first line says what the sample was scaled up by, counting the empty plots. Check that line, since
a mistyped plot size or acreage changes every figure.

To see how each measured tree was cut, add `--logs`.

    tmp/timber --logs example/tables.json example/sale.json example/cruise.json

That prints a row for each log in place of the report, and begins like this.

    Plot  Tree  Species      Product  From    To  Length  Small end  Sound volume   Value
    1        1  red oak      veneer    1.0   9.5     8.0       19.3           113  109.05
    1        1  red oak      sawlog    9.5  17.8     8.0       17.5            85   35.19
    1        1  red oak      sawlog   17.8  26.1     8.0       16.2            72   29.81

## The three files

All three are JSON, and the easiest way to write your own is to copy those in [example/](example).
Diameters are in inches, and heights and lengths in feet, all to a tenth. Every field is required
unless it's called optional here. The command refuses a name that's unknown or repeated.

Write 12% as 12. A `margin` or a defect's `loss` that's above 0 and below 1 is refused, since it's
likely a spreadsheet's fraction. A 1 that's meant as 100% can't be noticed, so check for that. The
loss averaged along a log may still be below 1%.

### The tables

- `tapers` has a list of points for each species, which says how its stems narrow. A point's `height`
  is a percentage of the tree's height, and the points run from 0 to 100. Its `diameter` is inside the
  bark, as a percentage of the diameter at breast height (DBH).
- `volumes` has the log volume tables, by name. Each has a `unit`, the log `lengths` that it covers,
  and `rows`. The unit is `board_feet`, `cubic_feet`, `cords` or `tons`. There's a row for each whole
  inch of small end, with that `diameter` and the `volumes` for those lengths.

### The sale

- `stump_height` is how much of each tree is left standing.
- `margin` is the buyer's share, as a percentage of what the mills pay after defects.
- `roads` has the fixed costs in dollars, by name.
- `products` has the kinds of log that can be sold, by name. For a second mill, add a second product.

A product has these fields. Its prices and costs are in dollars for a thousand board feet, a hundred
cubic feet, a cord or a ton, according to its volume table.

| Field | Required? | What it gives |
|-|-|-|
| `volume_table` | Required | The name of one of the volume tables |
| `lengths` | Required | The log lengths that the mill takes |
| `min_diameter` | Required | The least diameter at the small end |
| `prices` | Required | The price at the mill, by species |
| `felling` | Required | The cost from the stump to the truck |
| `miles` | Required | The distance to the mill |
| `hauling_per_mile` | Required | The cost of each of those miles |
| `trim` | Optional | Extra length that's cut but not paid for, by default 0 |
| `max_diameter` | Optional | The greatest diameter at the large end, by default any |
| `worst_grade` | Optional | The worst grade that the mill takes, by default any |
| `scaling` | Optional | `"down"` or `"nearest"`, by default `"down"` |

`scaling` is how the mill takes a log's small end to a whole inch, to read its volume. With `"down"`,
12.0 to 12.9 is a 12-inch log, and with `"nearest"`, 11.5 to 12.4 is. Each product has its own, in any
unit, and the logs are chosen by what each mill would then pay. A log whose whole inch is off the
volume table is refused, so extend the table or set a `max_diameter`.

`min_diameter` isn't affected by `scaling`, so an 11.5-inch log never meets a minimum of 12. If the
mill takes whatever it scales as 12 inches, write 11.5.

A species that no product has a price for is valued at nothing, and its Product reads "no price", in
the report and in `--logs`. One that has a price, even of 0, but no logs reads "none". A price that's
forgotten at only some mills can't be noticed.

### The cruise

- `acres` is the area of the whole stand.
- `design` is either `{"fixed_acres": 0.2}` with the size of a plot, or `{"prism": 20}` with the basal
  area factor, but not both.
- `plots` has a list of trees for each plot, by name. List an empty plot as `[]`.

A tree has a `species`, a `dbh` and a total `height`. It may also have a `usable_height` above the
ground, where a fork or a break ends the stem, and a list of `defects`.

A defect runs `from` one height `to` another. Both are optional, and by default it covers the whole
stem. It has a `loss` in percent, where 100 means that it must be cut out, or a `grade`, where 1 is the
best, or both. It needs at least one of the two, and `"loss": 0` or `"grade": 1` will do. Wood is sound
and of grade 1 unless a defect says otherwise.

Fixed plots, counting the empty ones, may together cover the whole stand, as a full tally does, but no
more. A full tally can be given as one plot. A cruise whose plots cover more is refused, with both
areas, but a wrong plot size that still fits can't be noticed. A prism cruise has no such limit.

## When something is wrong

A refusal is one line. For a mistake in a tree, it gives the file, the plot, the tree, any field and
the reason. Trees and their defects count from 1. Any other bad value is given by its path, where a
position in brackets counts from 0.

    timber: cruise.json: plot north 2, tree 2: defect 1, loss, line 9: must be 0 to 100
    timber: sale.json: "products.sawlog.min_diameter, line 14": must be 0 to 2000

The command exits with 1 for a mistake in a file, with 2 for a wrong argument or a file that can't be
read, and with 3 if the report can't be written. A closed pipe, as after `| head`, ends it quietly with
141.

## How far the sample can be trusted

Other plots would have given another answer. To see how different it might be, add `--error`.

    tmp/timber --error example/tables.json example/sale.json example/cruise.json

This prints the usual report, and then two more tables. The example's $55,412.58 turns out to be give
or take $63,744.47, and it would take 261 plots to bring that down to 10%.

    Sampling error at 90% confidence, from 4 plots, with a target of 10%
    Volume or dollars      Estimate       Error  Percent        Low        High  Plots needed
    veneer (board feet)   17,840.36   25,681.34    144.0       0.00   43,521.70           408
    sawlog (board feet)  113,438.60  115,513.78    101.8       0.00  228,952.38           205
    pulp (cords)              55.35       67.02    121.1       0.00      122.37           289
    red oak               22,072.69   23,223.88    105.2       0.00   45,296.57           219
    sugar maple           29,677.80   53,227.94    179.4       0.00   82,905.74           631
    white pine             6,412.09    9,492.27    148.0       0.00   15,904.36           431
    Before roads          58,162.58   63,744.47    109.6       0.00  121,907.05           237
    Standing value        55,412.58   63,744.47    115.0  -2,750.00  119,157.05           261

    Plot  Trees  Dollars per acre before roads
    1         3                       2,701.43
    2         0                           0.00
    3         3                       3,628.25
    4         2                         828.79

**The error covers only where the plots happened to fall.** It doesn't cover wrong measurements,
tables or prices, and it's rough with few plots.

- `--confidence` is 80, 90, 95 or 99, by default 90. `--target` is the error that you'd accept, from
  1 to 100 percent, to a tenth, by default 10. Both need `--error`, which can't go with `--logs`.
- A product's row is its sound volume over all species, and a species' row is its dollars before roads.
- Error is Student's t times the standard error of the plots' own estimates. With fixed plots, it
  shrinks as they cover more of the stand. [NOTES.md](NOTES.md) has the arithmetic.
- Low and High are Estimate minus and plus Error, and Low stops at 0. "Standing value" is "Before
  roads" less the roads, so it can go below that.
- Plots needed is the fewest plots in all that would meet the target, if they varied as much as these.
  It reads "too many" if that's over 10,000, or more fixed plots than fit in the stand. It and
  Percent read "-" where Estimate is 0 or less.
- A single plot has no spread, so it's refused with exit 1, unless it's a fixed plot that covers the
  whole stand.

## Calling the library

Add it to a project with `stet add DIR woodlot/timber`, where DIR is this folder. It does no input or
output, and [timber.stet](timber.stet) lists all that it offers. Build a `Tables`, a `Sale` and a
`Cruise`, or read them from JSON, and call `appraise`. This program runs with the example's three files
copied beside it.

    import json
    import woodlot/timber { Cruise, Sale, Tables }

    const tables: Str = embed "tables.json"
    const sale: Str = embed "sale.json"
    const cruise: Str = embed "cruise.json"

    fn main() {
      found = timber.appraise(
        json.decode_strict<Tables>(tables),
        json.decode_strict<Sale>(sale),
        json.decode_strict<Cruise>(cruise),
      )
      for species in found.species { Console.print("{species.name}: {species.money.value()}") }
    }

It prints each species' standing value.

    red oak: 21029.06
    sugar maple: 28274.60
    white pine: 6108.92

**Read the files with `json.decode_strict`, since only that refuses an unknown name.** Plain
`json.decode` skips the name without a word. If the example's cruise says `defect` for every `defects`,
`json.decode` takes all its trees for sound, and the stand comes to $64,286.41 in place of $55,412.58.

- `cut_sample` takes the same three values, and returns the logs themselves. Both it and `appraise`
  fail with `OversizedPlots` if the plots cover more than the stand, however the cruise was made.
- `appraise_with_error` takes them too, and optionally a `Goal { confidence: 95, target: 20 }`. It
  returns the appraisal with all the figures of `--error`. It fails as `appraise` does, with
  `TooFewPlots` for a single plot that isn't the whole stand, and with `TooLarge` for any figure that
  can't be held.
- A `Product`'s `scaling` is `:down` unless you set it to `:nearest`.
- A `Defect`'s `loss` and `grade` are optionals, and one of them has to be set.
- A `Sale`'s `priced_species()` tells a species with no price from one with no logs.

## What's proved

`stet prove` shows that the rules in this section hold for every input. The proofs start at the
`Tables`, `Sale` and `Cruise` that a caller passes, and stop at what `cut_sample`, `appraise` and
`appraise_with_error` return. Their terms are in src/rules.stet, src/appraisal_terms.stet,
src/reliability.stet and src/intervals.stet.

In these rules, a log's diameter comes from the tree's own measurements and its species' taper table,
rounded down to a tenth of an inch. So 24.09 inches meets a maximum of 24.

These are proved of `cut_sample`, whose logs `appraise` and `--logs` both use:
- Each measured tree comes back once, in the cruise's order.
- Its logs never overlap, and lie between the sale's stump height and the tree's usable height.
- Each log meets its product's minimum diameter all along it, before any scaling. It meets the
  product's lengths, trim, maximum diameter and grade too, and goes to a mill that buys the species.
- No log has any part of a defect whose loss is 100%. A log may still run through wood where smaller
  losses add up to 100%.
- A log's volume is read at the inch that its own product's scaling gives: the whole inch at or below
  its small end, or the nearest, with a half going up. That inch is at most half an inch above the
  small end, and less than an inch below it.
- A log's sound volume, its price at the mill, and what comes off for defects, felling, hauling and
  the margin all follow from its volume table, its defects and the sale, to a millionth.
- At each height, the defects' losses add up, to at most 100%. A log's loss is the average of that
  along it, trim included. So defects take no more wood than they cover, apart from rounding the
  log's loss to 0.01%.
- No other set of permitted logs, starting at any tenths of a foot, would earn the owner more, and
  every log earns something.
- It refuses a job in these cases, and no others:
  - Fixed plots cover more than the stand.
  - A species that's measured or priced has no taper table.
  - A product's volume table is missing, or lacks one of the product's lengths.
  - A product permits a log that's off its volume table, even one that wouldn't have been chosen.

These are proved of `appraise`, whenever it gives an answer:
- Fixed plots, counting the empty ones, cover no more than the stand.
- Each species that was measured is listed once, in order of name.
- A species' trees, its volume of each product and each of its lines of money before roads are the
  average per acre of all the plots, with trees or without, times the stand's acres, to the nearest
  hundredth. With a prism, each tree's amount per acre is first rounded to 13 places.
- The total bears each road cost exactly once. The species' shares add up to that same sum, and each
  is within a cent of its part by value. If no species has any value, they bear none, and only the
  total has the roads.
- Each of the total's lines before roads is the sum of the species' lines, to the cent.

These are proved of `appraise_with_error`, whenever it gives an answer:
- Its appraisal is the one that `appraise` gives, so it refuses whatever that does.
- There's a row for each of the appraisal's products and species, in order. Every Estimate agrees with
  the appraisal to the cent, and lies from its Low to its High.
- In every row but "Standing value", Low and High are Estimate minus and plus Error, except that Low
  stops at 0 and is never above Estimate. The size of the Error itself is only tested.
- "Standing value" has the Error of "Before roads", and its Estimate, Low and High less each road cost
  once. So roads never widen the range.
- Fixed plots that cover the whole stand have no error, in any row.
- Where Plots needed is a number, it's from 2 to 10,000, and that many fixed plots fit in the stand.

It's also proved that `appraise_with_error` refuses a single plot unless it covers the whole stand, and
refuses no other cruise for having too few plots.

`priced_species` is proved to give just the species that some product has a price for.

The proofs don't cover a call that panics, as on an overflow, or that runs out of memory.

## What's only tested

`stet test --scripts` tries these on chosen and generated inputs, but nothing proves them:
- Which of two equally valuable cuttings is chosen, and which species gets an odd cent of the roads.
- That `appraise` gives an answer whenever `cut_sample` does and the totals can be held. That's proved
  of scaling up one total and of adding up the species, but not of the whole call.
- Each Error and Percent, that Plots needed is the fewest, and the table of plots.
- Student's t, which is checked against its exact series for every number of plots up to 10,000.
  Beyond that it no longer changes at three places.
- That `appraise_with_error` refuses nothing else, apart from a figure that can't be held.
- That the largest inputs don't overflow.
- That a product with no `scaling` scales down.
- The prism's constant, 576 / pi, which the claim repeats.
- Reading the files, and what a refusal says, including a tree's plot and number.
- The command's arguments and exit codes.
- Printing the reports, including that the first line has the cruise's acres, plots and design,
  which rows read "no price", and that the printed money adds up across and down.
- That another project can add the library and call it, and that this page's examples print what it
  shows.

Logs, tree counts, volumes, every line of money and the figures of `--error` are also compared with an
independent model, on generated tapers, volume tables, sales and cruises. They haven't been compared
with a real appraisal. A script appraises 10,000 trees, which takes about a second, with `--error` or
without.

## What's checked at run time

These are checked as each value is read or built, and the proofs rely on them. Reading a value that
breaks one fails, and building it panics.
- The input's ranges, and that its tables are in order and a taper never widens.
- That a tree's usable height and defects are within its height.
- That no margin or defect's loss is between 0 and 1.
- That each defect gives a loss or a grade.
