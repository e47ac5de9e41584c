// These tests run the real main on a simulated machine, with the files in example/.
import server/scenarios { CommandResult, read_file, run_command, write_file }
import ./woodlots { oaks }

const example_tables: Str = embed "../../example/tables.json"
const example_sale: Str = embed "../../example/sale.json"
const example_cruise: Str = embed "../../example/cruise.json"
const example_report: Str = embed "../../example/report.txt"

fn with_example(scene: fn()) {
  scenarios.run(
    main,
    autostart: false,
    files: [("tables", example_tables), ("sale", example_sale), ("cruise", example_cruise)],
    scene,
  )
}

test "the example is appraised" with scenarios {
  with_example(() => {
    expect run_command("tables sale cruise") == CommandResult { stdout: example_report }
  })
}

test "a missing file or argument exits with 2" with scenarios {
  with_example(() => {
    expect run_command("tables sale x")
      == CommandResult { exit_code: 2, stderr: "timber: \"x\": no such file or folder\n" }
    expect run_command("tables sale").exit_code == 2
  })
}

// The rest share a job that's easy to work by hand. The oak has one log of 256 board feet, which is
// worth $256.00 when it's sound.

const oak_tables = """
  \{"tapers": \{"oak": [\{"height": 0, "diameter": 100}, \{"height": 100, "diameter": 100}]},
   "volumes": \{"scale":
     \{"unit": "board_feet", "lengths": [16], "rows": [\{"diameter": 20, "volumes": [256]}]}}}
  """
const oak_sale = """
  \{"stump_height": 0, "margin": 0, "roads": \{}, "products": \{"sawlog":
    \{"volume_table": "scale", "lengths": [16], "min_diameter": 10, "prices": \{"oak": 1000},
     "felling": 0, "miles": 0, "hauling_per_mile": 0}}}
  """
const oak = `{"species": "oak", "dbh": 20, "height": 16}`

fn run_on(sample: Str, flags: Str = "") -> CommandResult {
  var ran = CommandResult {}
  with_example(() => {
    write_file("tables", oak_tables)
    write_file("sale", oak_sale)
    write_file("cruise", sample)
    ran = run_command("{flags} tables sale cruise")
  })

  ran
}

// Returns a cruise on one line, with this tree on the first of its plots.
fn cruise_with(tree: Str, acres: Str, design: Str, plot_count: Int) -> Text {
  plots = List.filled_by(plot_count, i => "\"{i + 1}\": [{if i == 0 { tree } else { "" }}]")
  "\{\"acres\": {acres}, \"design\": \{{design}}, \"plots\": \{{plots.join(", ")}}}"
}

// Returns the words of the report's last line.
fn total_of(ran: CommandResult) -> List<Text> {
  expect ran.exit_code == 0 and ran.stderr == ""
  last = ran.stdout.lines().last() else panic("a report has a total")
  last.words().map(word => Text(word))
}

fn refusal_of(message: Str) -> CommandResult {
  CommandResult { exit_code: 1, stderr: "timber: {message}\n" }
}

test "plots that cover more than the stand are refused, with both areas" with scenarios {
  expect run_on(cruise_with(oak, "40", `"fixed_acres": 5`, 10), each("", "--logs"))
    == refusal_of("cruise: the plots cover 50 acres (10 of 5 each), but the stand has only 40")
}

test "plots may cover the stand exactly, and an empty one more is too many" with scenarios {
  expect total_of(run_on(cruise_with(oak, "4", `"fixed_acres": 0.2`, 20))).last() == "256.00"
  expect run_on(cruise_with(oak, "4", `"fixed_acres": 0.2`, 21))
    == refusal_of("cruise: the plots cover 4.2 acres (21 of 0.2 each), but the stand has only 4")
}

test "--error refuses plots that cover more than the stand too" with scenarios {
  woodlot = woodlots.Woodlot {
    acres: "0.7",
    design: `"fixed_acres": 0.2`,
    plots: oaks([3, 4, 4, 5]),
  }

  expect woodlot.run("--error")
    == refusal_of("cruise: the plots cover 0.8 acres (4 of 0.2 each), but the stand has only 0.7")
}

test "a single plot that isn't the whole stand is refused, but only with --error" with scenarios {
  woodlot = woodlots.Woodlot { acres: "40", design: `"fixed_acres": 0.2`, plots: oaks([3]) }
  expect woodlot.run("--error")
    == refusal_of("cruise: two plots are needed to work out the sampling error")
  expect woodlot.worth() == "153,600.00"
}

test "a prism cruise may have any number of plots" with scenarios {
  expect total_of(run_on(cruise_with(oak, "1", `"prism": 20`, 21))).last() == "111.75"
}

fn oak_with(defects: Str) -> Text { oak.replace("}", ", \"defects\": [{defects}]}") }

fn expect_one_line(ran: CommandResult, start: Str) {
  expect ran.exit_code == 1 and ran.stdout == ""
  expect ran.stderr.starts_with("timber: {system.unquoted_line(start)}")
  expect ran.stderr.count("\n") == 1
}

fn oak_and_ash_tables() -> Text {
  ash_taper = `"ash": [{"height": 0, "diameter": 100}, {"height": 100, "diameter": 100}]`
  oak_tables.replace(`"oak"`, "{ash_taper}, \"oak\"")
}

table Misuse       | flags: Str                | why: Str {
  odd_confidence   | "--error --confidence 85" | "must be 80, 90, 95 or 99"
  no_target        | "--error --target 0"      | "must be 1 to 100"
  small_target     | "--error --target 0.9"    | "must be 1 to 100"
  large_target     | "--error --target 100.1"  | "must be 1 to 100"
  fine_target      | "--error --target 10.25"  | "--target"
  with_logs        | "--error --logs"          | "--error can't be used with --logs"
  target_alone     | "--target 10"             | "--target needs --error"
  confidence_alone | "--confidence 90"         | "--confidence needs --error"
}

test "a wrong use of --error or its options exits with 2" with scenarios {
  misuse = each(Misuse.all)
  ran = woodlots.Woodlot {}.run(misuse.flags)
  expect ran.exit_code == 2 and ran.stdout == "" and ran.stderr.contains(misuse.why)
}

// The rest are of a product's scaling. The table has 18 to 21 inches, and the mill takes the
// nearest.

const doyle_rows = """
  \{"diameter": 18, "volumes": [196]}, \{"diameter": 19, "volumes": [225]},
  \{"diameter": 20, "volumes": [256]}, \{"diameter": 21, "volumes": [289]}
  """

data Woodlot {
  cruise: Text,
  tables: Text = oak_tables.replace(`{"diameter": 20, "volumes": [256]}`, doyle_rows),
  sale: Text = oak_sale.replace(`"lengths"`, `"scaling": "nearest", "lengths"`),
}

fn oak_of(dbh: Str) -> Text { oak.replace("20", dbh) }

fn acre_of(trees: [Text]) -> Woodlot {
  Woodlot { cruise: cruise_with(trees.join(", "), "1", `"fixed_acres": 1`, 1) }
}

// Takes the value as JSON. With none, the field is left out.
fn Woodlot.with_scaling(self, value: Str?) -> Woodlot {
  field: Text = if value is some(given) { "\"scaling\": {given}," } else { "" }
  Woodlot { ..self, sale: @sale.replace(`"scaling": "nearest",`, field) }
}

fn Woodlot.scaled_down(self) -> Woodlot { @with_scaling(`"down"`) }

fn Woodlot.run(self, flags: Str = "") -> CommandResult {
  var ran = CommandResult {}
  with_example(() => {
    write_file("tables", @tables)
    write_file("sale", @sale)
    write_file("cruise", @cruise)
    ran = run_command("{flags} tables sale cruise")
  })

  ran
}

fn Woodlot.worth(self) -> Text { total_of(@run())[7] }

fn five_oaks() -> Woodlot {
  acre_of(["19.4", "19.5", "20", "20.4", "20.5"].map(dbh => oak_of(dbh)))
}

fn off_table(small_end: Str) -> CommandResult {
  why = "sawlog permits a log with a small end of {small_end} in, which is off its volume table"
  refusal_of("cruise: plot 1, tree 1: {why}")
}

test "a log is off the table if its scaled inch is, at either edge" with scenarios {
  large = acre_of([oak_of("21.5")])
  expect large.run() == off_table("21.5")
  expect large.scaled_down().worth() == "289.00"

  small = acre_of([oak_of("17.5")])
  expect small.worth() == "196.00"
  expect small.scaled_down().run() == off_table("17.5")
}

test "any other scaling is refused, by its product's name" with scenarios {
  value = each(
    `"up"`,
    "1",
    "0",
    `"Nearest"`,
    `""`,
    "null",
    "true",
    `["nearest"]`,
    `{"nearest": []}`,
    `{"nearest": null}`,
    `{"nearest": {}}`,
    `{"up": 1}`,
    `{}`,
  )
  ran = five_oaks().with_scaling(value).run(each("", "--logs", "--error"))
  expect_one_line(ran, `sale: "products.sawlog.scaling`)
}

// The rest are of slips in typing. The tables know of ash too, but the one mill buys only oak.

fn plot_of(trees: [Text]) -> Woodlot {
  Woodlot { ..acre_of(trees), tables: oak_and_ash_tables(), sale: oak_sale }
}

fn Woodlot.with_margin(self, margin: Str) -> Woodlot {
  Woodlot { ..self, sale: @sale.replace(`"margin": 0`, "\"margin\": {margin}") }
}

const not_a_fraction = "must be 0, or 1 to 100, since 12% is written as 12"

test "a margin that's written as a fraction is refused" with scenarios {
  woodlot = plot_of([oak]).with_margin(each("0.01", "0.12", "0.99"))
  expect woodlot.run(each("", "--logs", "--error"))
    == refusal_of("sale: \"margin\": {not_a_fraction}")
}

test "a margin may be 0, or from 1 up" with scenarios {
  (margin, worth) = each(("0", "256.00"), ("1", "253.44"), ("12", "225.28"))
  expect plot_of([oak]).with_margin(margin).worth() == worth
}

test "a loss that's written as a fraction is refused" with scenarios {
  expect plot_of([oak_with(`{"grade": 2}, {"loss": 0.4}`)]).run()
    == refusal_of("cruise: plot 1, tree 1: defect 2, loss: {not_a_fraction}")
}

// A spreadsheet holds 12.25% as 0.1225, which has more places than a percentage may.
type Share = Decimal(4) where 0 <= it <= 1

test "any percentage is refused as a fraction, and taken as a number of percent from 1 up" (
  share: Share,
  is_margin: Bool,
  is_quoted: Bool,
) with scenarios {
  for number in [share.text(), (share * 100).text()] {
    plain = number.without_trailing_zeros()
    written = if is_quoted { json.quote(plain) } else { plain }
    (woodlot, place) = if is_margin {
      (plot_of([oak]).with_margin(written), `sale: "margin"`)
    } else {
      (plot_of([oak_with("\{\"loss\": {written}}")]), "cruise: plot 1, tree 1: defect 1, loss")
    }

    percent = number.to_float() else panic("it's a number")
    if 0.0 < percent < 1.0 {
      expect woodlot.run() == refusal_of("{place}: {not_a_fraction}")
    } else {
      expect woodlot.worth().to_float() is some(worth)
        and (worth - 2.56 * (100.0 - percent)).abs() < 0.0051
    }
  }
}

const says_nothing = "needs a loss or a grade"

test "a defect that gives neither a loss nor a grade is refused" with scenarios {
  expect plot_of([oak_with(each(`{"from": 7, "to": 9}`, `{}`))]).run(each("", "--logs", "--error"))
    == refusal_of("cruise: plot 1, tree 1: defect 1: {says_nothing}")
}

// A spreadsheet writes an empty cell as null. Only a defect's `to` may be that.
test "a defect is valued just when it gives a loss or a grade, whichever fields it has"
    with scenarios {
  from = each("", `"from": 7`)
  to = each("", `"to": 9`, `"to": null`)
  loss = each("", `"loss": 0`, `"loss": 40`, `"loss": null`)
  grade = each("", `"grade": 1`, `"grade": 2`, `"grade": null`)
  fields = [from, to, loss, grade].filter(field => not field.is_empty()).join(", ")
  ran = plot_of([oak, oak_with("\{\"grade\": 2}, \{{fields}}")]).run()

  place = "cruise: plot 1, tree 2: defect 2"
  if loss.contains("null") {
    expect ran == refusal_of("{place}, loss: is null")
  } else if grade.contains("null") {
    expect ran == refusal_of("{place}, grade: is null")
  } else if loss.is_empty() and grade.is_empty() {
    expect ran == refusal_of("{place}: {says_nothing}")
  } else {
    expect (total_of(ran)[7] == "512.00") == (loss != `"loss": 40`)
  }
}

const only_one_design =
  `cruise: "design": takes only one of fixed_acres and prism, and nothing else`

test "a cruise with two designs is told that it may have only one" with scenarios {
  design = each(`"fixed_acres": 1, "prism": 20`, `"prism": 20, "fixed_acres": 1`)
  expect run_on(cruise_with(oak, "1", design, 1), each("", "--logs", "--error"))
    == refusal_of(only_one_design)
}

table DesignMember | text: Str {
  fixed_acres      | `"fixed_acres": 1`
  prism            | `"prism": 20`
  stray            | `"note": "by the creek, {east}"`
}

type DesignMembers = List<DesignMember> where 1 <= it.size <= 3

test "a design's good number is never blamed for what's beside it" (
  members: DesignMembers,
  is_on_many_lines: Bool,
) with scenarios {
  design = members.map(member => member.text).join(if is_on_many_lines { ",\n" } else { "," })
  ran = run_on(cruise_with(oak, "1", design, 1))
  if members[0] is :stray {
    expect ran == refusal_of(`cruise: "design.note": its name must be fixed_acres or prism`)
  } else if members.size > 1 {
    expect ran == refusal_of(only_one_design)
  } else {
    expect ran.exit_code == 0
  }
}
