# Standing timber appraisal

A library that values a woodlot from sample trees, with a small command that drives it. It divides
each stem into its most valuable permitted logs, and scales the sample up to the stand. After
defects, felling, hauling, roads and the buyer's margin, it reports the timber's worth by species.

## Running it

    stet build src/timber/main.stet -o tmp/timber
    tmp/timber example/tables.json example/sale.json example/cruise.json
    tmp/timber --logs example/tables.json example/sale.json example/cruise.json

The first run prints [example/report.txt](example/report.txt), and the second lists each measured
tree's logs. The example's tapers and prices are made up. The command exits with 1 for a mistake in
a file, with 2 for a wrong argument or a file that can't be read, and with 3 if the report can't be
written. A closed pipe, as after `| head`, ends it quietly with 141.

A refusal is one line. For a mistake in a tree, it gives the file, the plot, the tree, any field and
the reason. Trees and their defects count from 1. Any other bad value is given by its path, where a
position in brackets counts from 0.

    timber: cruise.json: plot north 2, tree 2: defect 1, loss, line 9: must be 0 to 100
    timber: sale.json: "products.sawlog.min_diameter, line 14": must be 0 to 2000

## The three files

Diameters are in inches, and heights and lengths in feet, all to a tenth. A field marked ? is
optional. An unknown or repeated name is refused.

**Tables**
- `tapers`, by species: points from `height` 0 to 100, as a percentage of the tree's height. Each
  has the `diameter` inside the bark, as a percentage of the diameter at breast height (DBH).
- `volumes`, by name: a `unit`, log `lengths`, and `rows` for each whole inch of small end. The unit
  is `board_feet`, `cubic_feet`, `cords` or `tons`.

**Sale**
- `stump_height`, the buyer's `margin` in percent, and `roads`, the fixed costs in dollars by name.
- `products`, by name: `volume_table`, `lengths`, `trim`?, `min_diameter` at the small end,
  `max_diameter`? at the large end, `worst_grade`?, `prices` by species, `felling`, `miles` to the
  mill and `hauling_per_mile`. Prices and costs are in dollars for a thousand board feet, a hundred
  cubic feet, a cord or a ton. For a second mill, add a second product.

**Cruise**
- The stand's `acres`, and its `design`: `{"fixed_acres": 0.2}`, or `{"prism": 20}` with the basal
  area factor.
- Fixed plots, counting the empty ones, may together cover the whole stand, as a full tally does, but
  no more. A cruise whose plots cover more is refused, with both areas. A wrong plot size that still
  fits can't be noticed, so check it. A prism cruise has no such limit.
- `plots`, by name, each a list of trees. List an empty plot as `[]`.
- A tree has `species`, `dbh`, total `height`, `usable_height`? above the ground, and `defects`?.
- A defect runs `from`? one height `to`? another, and by default covers the whole stem. It has a
  `loss`? in percent, where 100 means that it must be cut out, and a `grade`?, where 1 is the best.
  Wood with no defect is grade 1.

## As a library

Add it to a project with `stet add DIR woodlot/timber`, where DIR is this folder. It does no input or
output, and [timber.stet](timber.stet) lists all that it offers. Build a `Tables`, a `Sale` and a
`Cruise`, or read them from JSON, and call `appraise`. `cut_sample` returns the logs themselves.
Both fail with `OversizedPlots` if the plots cover more than the stand, however the cruise was made.

    import json
    import woodlot/timber { Cruise, Sale, Tables }

    fn print_values(tables: Str, sale: Str, plots: Str) {
      found = timber.appraise(
        json.decode_strict<Tables>(tables),
        json.decode_strict<Sale>(sale),
        json.decode_strict<Cruise>(plots),
      )
      for species in found.species { Console.print("{species.name}: {species.money.value()}") }
    }

## What's proved

The proofs start at the `Tables`, `Sale` and `Cruise` that a caller passes, and stop at what
`cut_sample` and `appraise` return. Their terms are in src/rules.stet and src/appraisal_terms.stet.

Of `cut_sample`, whose logs `appraise` and `--logs` both use:
- Each measured tree comes back once, in the cruise's order.
- Its logs never overlap, and lie between the sale's stump height and the tree's usable height.
- Each log meets its product's minimum diameter all along it, by the tree's own measurements and
  its species' taper table. It meets the product's lengths, trim, maximum diameter and grade too, has
  no culled wood, and goes to a mill that buys the species.
- A log's sound volume and its five lines of money follow from its volume table, its defects and the
  sale's prices, costs and margin, to a millionth.
- A log's loss is the average along it, trim included, of its defects' losses at each height, which
  add up to at most 100% there. So defects take no more wood than they cover, apart from rounding
  the log's loss to 0.01%.
- No other set of permitted logs, starting at any tenths of a foot, would earn the owner more, and
  every log earns something.
- It refuses a job just when fixed plots cover more than the stand, or the tables lack a taper, a
  length or a volume that the sale names or a tree needs.

Of `appraise`, whenever it gives an answer:
- Fixed plots, counting the empty ones, cover no more than the stand.
- Each species that was measured is listed once, in order of name.
- A species' trees, its volume of each product and each of its lines before roads are the average
  per acre of all the plots, with trees or without, times the stand's acres. With fixed plots, that's
  to the nearest hundredth. With a prism, each tree's amount per acre is first rounded to 13 places.
- The total bears each road cost exactly once. The species' shares add up to that same sum, and each
  is within a cent of its part by value. If no species has any value, they bear none, and only the
  total has the roads.
- Each of the total's lines before roads is the sum of the species' lines, to the cent.

The proofs don't cover a call that panics, as on an overflow, or that runs out of memory.

## What's only tested

- Which of two equally valuable cuttings is chosen, and which species gets an odd cent of the roads.
- That `appraise` gives an answer whenever `cut_sample` does and the totals can be held. That's proved
  of scaling up one total and of adding up the species, but not of the whole call.
- That the largest inputs don't overflow.
- The prism's constant, 576 / pi, which the claim repeats.
- Reading the files, and what a refusal says, including a tree's plot and number.
- Printing the reports, including that the printed money adds up across and down.
- That another project can add the library and call it.

Logs, tree counts, volumes and every line of money are also compared with an independent model, on
generated tapers, volume tables, sales and cruises. They haven't been compared with a real
appraisal. A script appraises 10,000 trees, which takes about a second.

## What's checked at run time

The input's ranges, that its tables are in order and a taper never widens, and that a tree's usable
height and defects are within its height. These are checked as each value is read or built, and the
proofs rely on them.
