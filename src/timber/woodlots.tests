// How the command's tests set up a job, run it and read what it prints.
//
// A job is its three `Files`. They come from `example()`, from a drawn job by `files_of`, or from a
// `Woodlot`, which is small enough to work by hand.
import json
import server/scenarios { CommandResult, run_command }
import ../drawn { Job }
import ./main

pub data Files { tables: Text, sale: Text, cruise: Text }

// Runs the real main on a simulated machine, where each file has the name of its field.
pub fn Files.run(self, flags: Str = "", names: Str = "tables sale cruise") -> CommandResult {
  var ran = CommandResult {}
  scenarios.run(
    main.main,
    autostart: false,
    files: [("tables", @tables), ("sale", @sale), ("cruise", @cruise)],
    () => { ran = run_command("{flags} {names}") },
  )
  ran
}

const example_tables: Str = embed "../../example/tables.json"
const example_sale: Str = embed "../../example/sale.json"
const example_cruise: Str = embed "../../example/cruise.json"
pub const example_report: Str = embed "../../example/report.txt"

pub fn example() -> Files {
  Files { tables: example_tables, sale: example_sale, cruise: example_cruise }
}

pub type File = tables | sale | cruise

// Changes `before` wherever it is in that file.
pub fn Files.replacing(self, file: File, before: Str, after: Str) -> Files {
  var changed = self
  edit text = match file {
    :tables => changed.tables
    :sale => changed.sale
    :cruise => changed.cruise
  }

  expect text.contains(before)
  text = text.replace(before, after)
  changed
}

pub fn files_of(job: Job) -> Files {
  Files {
    tables: json.encode(job.tables),
    sale: json.encode(job.sale),
    cruise: json.encode(job.sample),
  }
}

// By default this is an acre with one oak, whose one log of 256 board feet is worth $256.00. The
// tables know of ash too, but nobody buys it. Values are given as JSON, so that they can be wrong.
pub data Woodlot {
  tip_diameter: Int = 100,                  // of both tapers, which start from 100
  volumes: List<(Int, Int)> = [(20, 256)],  // the inches and board feet of 16 ft logs

  margin: Text = "0",
  roads: List<Text> = [],
  products: List<Text> = [product()],

  acres: Text = "1",
  design: Text = `"fixed_acres": 1`,
  plots: List<List<Text>> = [[oak]],
  plot_names: List<Text> = [],  // by default 1, 2 and so on
}

// These are more rows for the volume table.
pub const doyle: List<(Int, Int)> = [(18, 196), (19, 225), (20, 256), (21, 289)]

pub const oak: Text = tree()
pub const ash: Text = tree(species: "ash")

pub fn tree(
  species: Str = "oak",
  dbh: Str = "20",
  height: Str = "16",
  usable_height: Str? = none,
  defects: Str? = none,
) -> Text {
  object([
    ("species", json.quote(species)),
    ("dbh", dbh),
    ("height", height),
    ("usable_height", usable_height),
    ("defects", defects),
  ])
}

// Returns a member of the sale's products.
pub fn product(
  name: Str = "sawlog",
  volume_table: Str = "scale",
  scaling: Str? = none,
  trim: Str? = none,
  prices: Str = `{"oak": 1000}`,
  felling: Str = "0",
  miles: Str = "0",
  hauling_per_mile: Str = "0",
) -> Text {
  terms = object([
    ("volume_table", json.quote(volume_table)),
    ("scaling", scaling),
    ("lengths", "[16]"),
    ("trim", trim),
    ("min_diameter", "10"),
    ("prices", prices),
    ("felling", felling),
    ("miles", miles),
    ("hauling_per_mile", hauling_per_mile),
  ])
  member(name, terms)
}

// Returns a plot for each count, with that many oaks on it.
pub fn oaks(counts: [Size]) -> List<List<Text>> { counts.map(count => List.filled(count, oak)) }

pub fn with_defects(defects: Str) -> Woodlot { Woodlot { plots: [[tree(defects: defects)]] } }

// Each file is on one line, unless a value isn't.
pub fn Woodlot.files(self) -> Files {
  Files { tables: @tables(), sale: @sale(), cruise: @cruise() }
}

fn Woodlot.tables(self) -> Text {
  tip = object([("height", "100"), ("diameter", "{@tip_diameter}")])
  taper = list([`{"height": 0, "diameter": 100}`, tip])
  rows =
    @volumes.map(((inches, feet)) => object([("diameter", "{inches}"), ("volumes", "[{feet}]")]))
  scale = object([("unit", `"board_feet"`), ("lengths", "[16]"), ("rows", list(rows))])
  object([
    ("tapers", object([("oak", taper), ("ash", taper)])),
    ("volumes", object([("scale", scale)])),
  ])
}

fn Woodlot.sale(self) -> Text {
  object([
    ("stump_height", "0"),
    ("margin", @margin),
    ("roads", in_braces(@roads)),
    ("products", in_braces(@products)),
  ])
}

fn Woodlot.cruise(self) -> Text {
  plots = List.filled_by(@plots.size, i => {
    member(if @plot_names.is_empty() { "{i + 1}" } else { @plot_names[i] }, list(@plots[i]))
  })

  object([("acres", @acres), ("design", in_braces([@design])), ("plots", in_braces(plots))])
}

// Leaves out a member whose value is none.
fn object(members: [(Str, Str?)]) -> Text {
  in_braces(members.filter_map(((name, value)) => value.map(given => member(name, given))))
}

fn member(name: Str, value: Str) -> Text { "{json.quote(name)}: {value}" }
fn in_braces(members: [Text]) -> Text { "\{{members.join(", ")}}" }
fn list(items: [Text]) -> Text { "[{items.join(", ")}]" }

pub fn Woodlot.run(self, flags: Str = "") -> CommandResult { @files().run(flags) }

// Expects the run to have succeeded, and returns what it printed.
pub fn output_of(ran: CommandResult) -> Text {
  expect ran.exit_code == 0 and ran.stderr == ""
  ran.stdout
}

// Returns the cells of a table's row, with "; " between them.
pub fn cells_of(line: Str) -> Text {
  line.split_text("  ").filter(cell => not cell.is_blank()).map(cell => cell.trim()).join("; ")
}

// Returns the words of the report's last line.
pub fn Woodlot.total(self) -> List<Text> {
  report = output_of(@run())
  last = report.lines().last() else panic("a report has a total")
  last.words().map(word => Text(word))
}

pub fn Woodlot.worth(self) -> Text { @total()[7] }

// Returns each log's product, from, to, length, small end, sound volume and value.
pub fn Woodlot.logs(self) -> List<Text> {
  output_of(@run("--logs")).lines()[1..].map(line => line.words().list()[3..].join(" "))
}
