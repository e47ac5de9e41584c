# Standing timber appraisal

A library that values a woodlot from sample trees, with a small command that drives it. It divides
each stem into its most valuable permitted logs, and scales the sample up to the stand. After
defects, felling, hauling, roads and the buyer's margin, it reports the timber's worth by species.

## Running it

    stet build
    tmp/main example/tables.json example/sale.json example/cruise.json
    tmp/main --logs example/tables.json example/sale.json example/cruise.json

The first run prints [example/report.txt](example/report.txt), and the second lists each measured
tree's logs. The example's tapers and prices are made up. The command exits with 1 for a mistake in
a file, with 2 for a wrong argument or a file that can't be read, and with 3 if output was lost.

## The three files

Diameters are in inches, and heights and lengths in feet, all to a tenth. A field marked ? is
optional. An unknown or repeated name is refused.

**Tables**
- `tapers`, by species: points from `height` 0 to 100, as a percentage of the tree's height. Each
  has the `diameter` inside the bark, as a percentage of the diameter at breast height (DBH).
- `volumes`, by name: a `unit`, log `lengths`, and `rows` for each whole inch of small end. The unit
  is `board_feet`, `cubic_feet`, `cords` or `tons`.

**Sale**
- `stump_height`, the buyer's `margin` in percent, and `roads`, the fixed costs in dollars by name.
- `products`, by name: `volume_table`, `lengths`, `trim`?, `min_diameter` at the small end,
  `max_diameter`? at the large end, `worst_grade`?, `prices` by species, `felling`, `miles` to the
  mill and `hauling_per_mile`. Prices and costs are in dollars for a thousand board feet, a hundred
  cubic feet, a cord or a ton. For a second mill, add a second product.

**Cruise**
- The stand's `acres`, and its `design`: `{"fixed_acres": 0.2}`, or `{"prism": 20}` with the basal
  area factor.
- `plots`, by name, each a list of trees. List an empty plot as `[]`.
- A tree has `species`, `dbh`, total `height`, `usable_height`? above the ground, and `defects`?.
- A defect runs `from`? one height `to`? another, and by default covers the whole stem. It has a
  `loss`? in percent, where 100 means that it must be cut out, and a `grade`?, where 1 is the best.
  Wood with no defect is grade 1.

## As a library

The modules in src/, apart from main, do no input or output. Build a `Tables`, a `Sale` and a
`Cruise`, or read them from JSON, and call `appraise`. `cut_sample` returns the logs themselves.

    import json
    import ./appraisal
    import ./cruise { Cruise }
    import ./market { Sale, Tables }

    fn print_values(tables: Str, sale: Str, plots: Str) {
      found = appraisal.appraise(
        json.decode_strict<Tables>(tables),
        json.decode_strict<Sale>(sale),
        json.decode_strict<Cruise>(plots),
      )
      for species in found.species { Console.print("{species.name}: {species.money.value()}") }
    }

## What's proved

Whenever a stem is divided into logs:
- The logs never overlap, and lie between the stump and the usable height.
- Each meets its product's minimum diameter at its small end, by the taper table.
- No other set of permitted logs, starting at any tenths of a foot, would earn the owner more. What
  one log earns, and whether its defects rule it out, are only tested.

Whenever a stand is appraised:
- The total bears each road cost exactly once. The species' shares add up to that same sum, unless
  no species has any value, and then they bear none.
- Each other line of the total is the sum of the species' lines, to the cent.
- Scaling up divides by the number of all the plots, with trees or without. Adding up the trees
  that go into that average is only tested.

## What's only tested

Finding a species' taper table and products, volumes, defects, prices and costs, what a tree stands
for on an acre, how large each species' share of the roads is, reading the files and printing the
reports. Each species' value is compared with an independent model on generated cruises, and a
script appraises 10,000 trees, which takes about a second. The input's ranges and the order of its
tables are checked at run time.
