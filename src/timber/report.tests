// What the report and --logs print. The tables of --error are in sampling_error.tests.
import random
import timber { Amount, ProductVolume, SpeciesValue }
import server/scenarios
import ../drawn { Job }
import ../model
import ../samples { cruise_of, sale }
import ./woodlots {
  Files, Woodlot, ash, cells_of, example, files_of, oak, oaks, output_of, product, tree,
}

// Returns the words of each line that the command prints, with no commas.
fn words_for(job: Job, flags: Str = "") -> List<List<Text>> {
  printed = output_of(files_of(job).run(flags))
  printed.replace(",", "").lines().map(line => line.words().map(word => Text(word)))
}

test "the report has a line for each product, and one of money for each species" {
  money = Statement {
    gross: 12_100,
    defects: 100,
    felling: 1815,
    hauling: 605,
    margin: 1200,
    roads: 9000,
  }

  volumes: List<ProductVolume> = [
    ProductVolume { product: "saw", volume: 12_100, unit: :board_feet },
    ProductVolume { product: "pulp", volume: 7.5, unit: :cords },
  ]
  species: List<SpeciesValue> = [
    SpeciesValue { name: "elm", trees: 33.5, volumes: [], money: Statement {} },
    SpeciesValue { name: "oak", trees: 1200, volumes, money },
    SpeciesValue { name: "pine", trees: 2, volumes: [], money: Statement {} },
  ]
  expect of_appraisal(Appraisal { species, total: money }, sale(), cruise_of([[], []])).lines() == [
    "Stand of 10 acres, from 2 plots of 0.1 acres",
    "",
    "Species  Trees  Product   Sound volume",
    "elm         34  no price",
    "oak      1,200  saw          12,100.00  board feet",
    "                pulp              7.50  cords",
    "pine         2  none",
    "",
    "Dollars  At the mill  Defects   Felling  Hauling    Margin     Roads  Standing value",
    "elm             0.00     0.00      0.00     0.00      0.00      0.00            0.00",
    "oak        12,100.00   100.00  1,815.00   605.00  1,200.00  9,000.00         -620.00",
    "pine            0.00     0.00      0.00     0.00      0.00      0.00            0.00",
    "Total      12,100.00   100.00  1,815.00   605.00  1,200.00  9,000.00         -620.00",
  ]
}

// The first line

test "the report begins with the stand's acres, its plots and their size" with scenarios {
  (acres, size, count, first_line, worth) = each(
    ("1", "1", 1, "Stand of 1 acre, from 1 plot of 1 acre", "256.00"),
    ("1", "0.1", 1, "Stand of 1 acre, from 1 plot of 0.1 acres", "2,560.00"),
    ("1250.50", "0.25", 2, "Stand of 1,250.5 acres, from 2 plots of 0.25 acres", "640,256.00"),
    (
      "1000000",
      "1000",
      1000,
      "Stand of 1,000,000 acres, from 1,000 plots of 1,000 acres",
      "256.00",
    ),
    ("0.01", "0.0001", 1, "Stand of 0.01 acres, from 1 plot of 0.0001 acres", "25,600.00"),
  )
  plots = oaks([1] + List.filled(count - 1, 0))
  woodlot = Woodlot { acres, design: "\"fixed_acres\": {size}", plots }
  expect woodlot.run().stdout.starts_with("{first_line}\n\nSpecies")
  expect woodlot.worth() == worth
}

test "the example's report begins with its prism, and --logs has no such line" with scenarios {
  expect example()
    .run(each("", "--error")).stdout
    .starts_with("Stand of 32.5 acres, from 4 plots with a prism of 20\n\nSpecies")
  expect example().run("--logs").stdout.starts_with("Plot  Tree")
}

// The figures are read back from the line, so a rounded or a swapped one can't pass.
test "any report shows the acres, plots and design that it came from" (
  seed: u64,
  acres: timber.Acres,
  design: timber.Design,
  with_error: Bool,
) with scenarios {
  var job = drawn.job(seed)
  job.sample = Cruise { ..job.sample, acres, design }
  if model.is_oversized(job.sample) { job.sample = drawn.job(seed).sample }

  flag = if with_error and job.sample.plots.size > 1 { "--error" } else { "" }
  [first_line, blank, ..] = words_for(job, flag) else panic("it has tables")
  expect first_line[..2] == ["Stand", "of"] and blank.is_empty()
  expect first_line[2].to_float() == F64(job.sample.acres)
  expect first_line[5].to_int() == job.sample.plots.size

  match job.sample.design {
    :fixed_acres(size) => {
      expect first_line[7..] is ["of", shown, "acre" | "acres"] and shown.to_float() == F64(size)
    }
    :prism(factor) => {
      expect first_line[7..] is ["with", "a", "prism", "of", shown]
        and shown.to_float() == F64(factor)
    }
  }
}

// The money

const sapling: Text = tree(species: "red oak", dbh: "3", height: "30")

// Runs the command on this woodlot's cruise, with the example's tables and sale.
fn at_example_mills(woodlot: Woodlot, flags: Str = "") -> Text {
  output_of(Files { ..example(), cruise: woodlot.files().cruise }.run(flags))
}

test "the money adds down when no species can bear the roads" with scenarios {
  woodlot = Woodlot { design: `"prism": 10`, plots: [[sapling]] }
  expect at_example_mills(woodlot).lines().last_items(4) == [
    "Dollars         At the mill  Defects  Felling  Hauling  Margin     Roads  Standing value",
    "red oak                0.00     0.00     0.00     0.00    0.00      0.00            0.00",
    "Unshared roads         0.00     0.00     0.00     0.00    0.00  2,750.00       -2,750.00",
    "Total                  0.00     0.00     0.00     0.00    0.00  2,750.00       -2,750.00",
  ]
}

// Returns the last rows of the table of money.
fn money_rows(woodlot: Woodlot, count: Size) -> List<Text> {
  output_of(woodlot.run()).lines().last_items(count).map(line => cells_of(line))
}

test "of two species that are worth the same, the first by name bears the odd cent" with scenarios {
  woodlot = Woodlot {
    roads: [`"landing": 100.01`],
    products: [product(prices: `{"oak": 1000, "ash": 1000}`)],
    plots: [[oak, ash]],
  }

  expect money_rows(woodlot, 3) == [
    "ash; 256.00; 0.00; 0.00; 0.00; 0.00; 50.01; 205.99",
    "oak; 256.00; 0.00; 0.00; 0.00; 0.00; 50.00; 206.00",
    "Total; 512.00; 0.00; 0.00; 0.00; 0.00; 100.01; 411.99",
  ]
}

test "a sale with no products still pays for its roads" with scenarios {
  woodlot = Woodlot { roads: [`"landing": 100`], products: [] }
  expect products_in(woodlot) == (["no price"], ["no price"])
  expect money_rows(woodlot, 2) == [
    "Unshared roads; 0.00; 0.00; 0.00; 0.00; 0.00; 100.00; -100.00",
    "Total; 0.00; 0.00; 0.00; 0.00; 0.00; 100.00; -100.00",
  ]
}

test "the printed money is the library's, and adds up across and down" (
  seed: u64,
  is_worthless: Bool,
) with scenarios {
  var job = drawn.job(seed)
  if is_worthless { job.sale.margin = 100 }
  found = timber.appraise(job.tables, job.sale, job.sample)
  printed = words_for(job)
  header = printed.find_where(row => row.first() == "Dollars") else panic("it's always printed")
  rows = printed[header + 1..]
  cells = rows.map(row => row.last_items(7).map(cell => Usd.read(cell) else panic("it's money")))
  last = rows.size - 1

  for at, species in found.species {
    expect rows[at][0] == species.name and cells[at][..6] == lines_of(species.money)
  }

  expect rows[last][0] == "Total" and cells[last][..6] == lines_of(found.total)

  for row in cells { expect row[6] == row[0] - row[1..6].sum() }
  for column in 0..7 {
    expect cells[..last].sum(row => row[column]) == cells[last][column]
  }

  // Only roads that no species bears get a row of their own.
  is_shared = found.species.sum(each => each.money.roads) == found.total.roads
  expect last == found.species.size + if is_shared { 0 } else { 1 }
}

fn lines_of(money: Statement) -> List<Usd> {
  [money.gross, money.defects, money.felling, money.hauling, money.margin, money.roads]
}

// --logs

test "--logs lists each tree's logs, and a tree that has none" with scenarios {
  large = tree(species: "red oak", height: "80", usable_height: "9.5")
  woodlot = Woodlot { design: `"fixed_acres": 0.2`, plots: [[large, sapling]], plot_names: ["A"] }

  // The log is $1,500 a thousand, less 12%, $190 and 110 miles at $1.50.
  expect at_example_mills(woodlot, "--logs").lines() == [
    "Plot  Tree  Species  Product  From   To  Length  Small end  Sound volume  Value",
    "A        1  red oak  veneer    1.0  9.5     8.0       17.1            85  82.03",
    "A        2  red oak  none",
  ]
}

test "--logs prints every log of every tree" (seed: u64) with scenarios {
  job = drawn.job(seed)
  rows = words_for(job, "--logs")
  var next = 1
  for each in timber.cut_sample(job.tables, job.sale, job.sample) {
    start: List<Text> = [each.plot, "{each.number}", each.species]
    if each.logs.is_empty() {
      is_priced = job.sale.products.any((_, terms) => terms.prices.has(each.species))
      label: List<Text> = if is_priced { ["none"] } else { ["no", "price"] }
      expect rows[next] == start + label
      next += 1
    }

    for log in each.logs {
      sizes: List<Text> = ["{log.bottom}", "{log.top}", "{log.length}", "{log.small_end}"]
      expect rows[next][..8] == start + [log.product] + sizes
      expect Amount.read(rows[next][8]) == log.volume
      expect Amount.read(rows[next][9]) is some(value) and (value - log.value()).abs() <= 0.005
      next += 1
    }
  }

  expect rows.size == next
}

// A species with no price

// The second oak is too thin for a log.
const mixed_plot: List<Text> = [oak, tree(dbh: "8"), ash]

// Returns the Product of each row of the report's first table, and then of each row of --logs.
fn products_in(woodlot: Woodlot) -> (List<Text>, List<Text>) {
  table = woodlot.run().stdout.split_text("\n\n").list()[1]
  (column_of(table, 2), column_of(woodlot.run("--logs").stdout, 3))
}

fn column_of(table: Str, column: Size) -> List<Text> {
  table.lines()[1..].map(line => Text(cells_of(line).split_text("; ").list()[column]))
}

test "a species with no price says so, and is valued at nothing" with scenarios {
  woodlot = Woodlot { plots: [mixed_plot] }
  expect products_in(woodlot) == (["no price", "sawlog"], ["sawlog", "none", "no price"])
  expect money_rows(woodlot, 3) == [
    "ash; 0.00; 0.00; 0.00; 0.00; 0.00; 0.00; 0.00",
    "oak; 256.00; 0.00; 0.00; 0.00; 0.00; 0.00; 256.00",
    "Total; 256.00; 0.00; 0.00; 0.00; 0.00; 0.00; 256.00",
  ]
  expect woodlot.worth() == "256.00"
}

test "a price of 0 is a price" with scenarios {
  woodlot = Woodlot { products: [product(prices: `{"ash": 0, "oak": 1000}`)], plots: [mixed_plot] }
  expect products_in(woodlot) == (["none", "sawlog"], ["sawlog", "none", "none"])
}

// Leaves out about half of the prices, and makes some of the others 0.
fn job_with_few_prices(seed: u64) -> Job {
  var job = drawn.job(seed), rng = random.new(seed)
  for name in job.sale.products.keys() {
    edit prices = job.sale.products[name].prices
    for species in prices.keys() {
      if rng.chance(0.3) { prices[species] = 0 }
      if rng.chance(0.5) { _ = prices.swap_remove(species) }
    }
  }

  job
}

test "in every report, a species reads \"no price\" just when no product has a price for it" (
  seed: u64,
) with scenarios {
  job = job_with_few_prices(seed)
  (flag, column) = each(("", 0), ("--error", 0), ("--logs", 2))
  if flag == "--error" and job.sample.plots.size == 1 { return }

  rows = words_for(job, flag)
  unpriced = rows.filter(row => row.last_items(2) == ["no", "price"]).map(row => row[column])
  expected = job.sample.plots.values()
    .flat_map(trees => trees.map(standing => standing.species))
    .filter(species => job.sale.products.all((_, terms) => not terms.prices.has(species)))

  // --logs has a row for each tree, and the report one for each species.
  expect unpriced == if flag == "--logs" { expected } else { Set.of(expected).keys().sorted() }
}
