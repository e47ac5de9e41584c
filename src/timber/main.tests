// These tests run the real main on a simulated machine, with the files in example/.
import random
import server/scenarios { CommandResult, read_file, run_command, write_file }
import ./woodlots { oaks }

const example_tables: Str = embed "../../example/tables.json"
const example_sale: Str = embed "../../example/sale.json"
const example_cruise: Str = embed "../../example/cruise.json"
const example_report: Str = embed "../../example/report.txt"

fn with_example(scene: fn()) {
  scenarios.run(
    main,
    autostart: false,
    files: [("tables", example_tables), ("sale", example_sale), ("cruise", example_cruise)],
    scene,
  )
}

// Changes some text in one of the example's files, and expects the command to refuse it.
fn expect_refusal(file: Str, before: Str, after: Str, reason: Str) {
  with_example(() => {
    text = read_file(file) else panic("it's one of the example's files")
    write_file(file, text.replace(before, after))
    ran = run_command("tables sale cruise")
    expect ran.exit_code == 1 and ran.stdout == ""
    expect ran.stderr.contains(reason)
  })
}

test "the example is appraised" with scenarios {
  with_example(() => {
    expect run_command("tables sale cruise") == CommandResult { stdout: example_report }
  })
}

test "a missing file or argument exits with 2" with scenarios {
  with_example(() => {
    expect run_command("tables sale x")
      == CommandResult { exit_code: 2, stderr: "timber: \"x\": no such file or folder\n" }
    expect run_command("tables sale").exit_code == 2
  })
}

table Mistake      | file: Str | before: Str            | after: Str   | reason: Str {
  negative_dbh     | "cruise"  | "22.4"                 | "-1"         | "must be 1 to 500"
  no_acres         | "cruise"  | "32.5"                 | "0"          | "must be more than 0"
  misspelled_field | "cruise"  | `"defects"`            | `"defect"`   | "Did you mean defects?"
  repeated_plot    | "cruise"  | `"2": `                | `"1": `      | "appears twice"
  usable_past_tip  | "cruise"  | ": 52"                 | ": 92"       | "usable_height is above"
  defect_past_tip  | "cruise"  | `"from": 38`           | `"from": 84` | "a defect is above"
  empty_defect     | "cruise"  | `"to": 6`              | `"to": 0`    | "has to be below"
  unknown_species  | "cruise"  | "white pine"           | "ash"        | "plot 1, tree 3: there's no taper"
  oversize_tree    | "cruise"  | "22.4"                 | "50"         | "off its volume table"
  repeated_road    | "sale"    | "culvert"              | "landing"    | "appears twice"
  negative_road    | "sale"    | "950"                  | "-950"       | "must be 0 to"
  misspelled_price | "sale"    | "red oak"              | "red oka"    | "but no taper table"
  unknown_table    | "sale"    | "bolts"                | "bolt"       | `no volume table called "bolt"`
  unknown_length   | "sale"    | "[8]"                  | "[9]"        | "has no 9.0 ft logs"
  no_lengths       | "sale"    | "[8]"                  | "[]"         | "must have a length"
  finer_than_tenth | "sale"    | ": 24"                 | ": 24.05"    | "max_diameter"
  min_above_max    | "sale"    | ": 24"                 | ": 3"        | "is above max_diameter"
  widening_taper   | "tables"  | ": 79"                 | ": 99"       | "can't get wider"
  skipped_row      | "tables"  | ": 11,"                | ": 12,"      | "a row for each inch"
  short_row        | "tables"  | "[8, 10, 12, 14, 16]," | "[8, 10],"   | "a volume for each length"
}

test "a mistake in a file is refused with its reason" with scenarios {
  mistake = each(Mistake.all)
  expect_refusal(mistake.file, mistake.before, mistake.after, mistake.reason)
}

test "a cruise with no plots is refused" with scenarios {
  empty = `{"acres": 1, "design": {"fixed_acres": 0.2}, "plots": {}}`
  expect_refusal("cruise", example_cruise, empty, "must have a plot")
}

// The rest share a job that's easy to work by hand. The oak has one log of 256 board feet, which is
// worth $256.00 when it's sound.

const oak_tables = """
  \{"tapers": \{"oak": [\{"height": 0, "diameter": 100}, \{"height": 100, "diameter": 100}]},
   "volumes": \{"scale":
     \{"unit": "board_feet", "lengths": [16], "rows": [\{"diameter": 20, "volumes": [256]}]}}}
  """
const oak_sale = """
  \{"stump_height": 0, "margin": 0, "roads": \{}, "products": \{"sawlog":
    \{"volume_table": "scale", "lengths": [16], "min_diameter": 10, "prices": \{"oak": 1000},
     "felling": 0, "miles": 0, "hauling_per_mile": 0}}}
  """
const oak = `{"species": "oak", "dbh": 20, "height": 16}`

fn run_on(sample: Str, flags: Str = "") -> CommandResult {
  var ran = CommandResult {}
  with_example(() => {
    write_file("tables", oak_tables)
    write_file("sale", oak_sale)
    write_file("cruise", sample)
    ran = run_command("{flags} tables sale cruise")
  })

  ran
}

// Returns a cruise on one line, with this tree on the first of its plots.
fn cruise_with(tree: Str, acres: Str, design: Str, plot_count: Int) -> Text {
  plots = List.filled_by(plot_count, i => "\"{i + 1}\": [{if i == 0 { tree } else { "" }}]")
  "\{\"acres\": {acres}, \"design\": \{{design}}, \"plots\": \{{plots.join(", ")}}}"
}

// Returns the words of the report's last line.
fn total_of(ran: CommandResult) -> List<Text> {
  expect ran.exit_code == 0 and ran.stderr == ""
  last = ran.stdout.lines().last() else panic("a report has a total")
  last.words().map(word => Text(word))
}

fn refusal_of(message: Str) -> CommandResult {
  CommandResult { exit_code: 1, stderr: "timber: {message}\n" }
}

test "plots that cover more than the stand are refused, with both areas" with scenarios {
  expect run_on(cruise_with(oak, "40", `"fixed_acres": 5`, 10), each("", "--logs"))
    == refusal_of("cruise: the plots cover 50 acres (10 of 5 each), but the stand has only 40")
}

test "plots may cover the stand exactly, and an empty one more is too many" with scenarios {
  expect total_of(run_on(cruise_with(oak, "4", `"fixed_acres": 0.2`, 20))).last() == "256.00"
  expect run_on(cruise_with(oak, "4", `"fixed_acres": 0.2`, 21))
    == refusal_of("cruise: the plots cover 4.2 acres (21 of 0.2 each), but the stand has only 4")
}

test "--error refuses plots that cover more than the stand too" with scenarios {
  woodlot = woodlots.Woodlot {
    acres: "0.7",
    design: `"fixed_acres": 0.2`,
    plots: oaks([3, 4, 4, 5]),
  }

  expect woodlot.run("--error")
    == refusal_of("cruise: the plots cover 0.8 acres (4 of 0.2 each), but the stand has only 0.7")
}

test "a single plot that isn't the whole stand is refused, but only with --error" with scenarios {
  woodlot = woodlots.Woodlot { acres: "40", design: `"fixed_acres": 0.2`, plots: oaks([3]) }
  expect woodlot.run("--error")
    == refusal_of("cruise: two plots are needed to work out the sampling error")
  expect woodlot.worth() == "153,600.00"
}

test "a prism cruise may have any number of plots" with scenarios {
  expect total_of(run_on(cruise_with(oak, "1", `"prism": 20`, 21))).last() == "111.75"
}

fn oak_with(defects: Str) -> Text { oak.replace("}", ", \"defects\": [{defects}]}") }

table TreeMistake | before: Str      | after: Str                      | why: Str {
  fine_dbh        | "20"             | "0.18"                          | "dbh: must have at most 1 digits after the point"
  misspelled_dbh  | "dbh"            | "dhb"                           | "dhb: line 1: dhb isn't allowed here. Did you mean dbh?"
  no_height       | `, "height": 16` | ""                              | "height: is needed"
  usable_past_tip | "}"              | `, "usable_height": 17}`        | "usable_height is above the tree's height"
  loss_past_all   | "}"              | `, "defects": [{"loss": 140}]}` | "defect 1, loss: must be 0 to 100"
  unknown_species | "oak"            | "ash"                           | `there's no taper table for "ash"`
}

// Returns a cruise on one line, where this is the second tree of the second plot.
fn north_with(tree: Str) -> Text {
  `{"acres": 1, "design": {"prism": 20}, "plots": {"north 1": [], "north 2": [` + "{oak}, {tree}]}}"
}

test "a refusal of a tree names the file, the plot and the tree's number" with scenarios {
  mistake = each(TreeMistake.all)
  expect run_on(north_with(oak.replace(mistake.before, mistake.after)), each("", "--logs"))
    == refusal_of("cruise: plot north 2, tree 2: {mistake.why}")
}

test "a plot that's listed twice is named" with scenarios {
  expect run_on(north_with(oak).replace("north 2", "north 1"))
    == refusal_of(`cruise: "plots.north 1": appears twice`)
}

test "a refusal of a product's field names the product, and gives the line" with scenarios {
  expect_refusal(
    "sale",
    `"min_diameter": 10`,
    `"min_diameter": -10`,
    "timber: sale: \"products.sawlog.min_diameter, line 14\": must be 0 to 2000\n",
  )
}

// Each of these could pass for part of a JSON path or of JSON itself, or is escaped or cut short.
const awkward: List<Text> = [
  "",
  "a.b",
  "[0].dbh",
  `"}], {`,
  "\\",
  "érable",
  "\n",
  "long ".repeat(60),
]

table TreeDamage   | before: Str   | after: Str                              | field: Str {
  out_of_range     | "20"          | "501"                                   | "dbh"
  wrong_type       | `"oak"`       | "[7]"                                   | "species"
  missing          | `"dbh": 20, ` | ""                                      | "dbh"
  unknown          | "dbh"         | "x[3].y"                                | "x[3].y"
  repeated         | "}"           | `, "dbh": 20}`                          | "dbh"
  not_an_object    | oak           | "7"                                     | ""
  not_json         | "20"          | ".5"                                    | "dbh"
  no_comma         | "20,"         | "20"                                    | ""
  half_a_character | "oak"         | `\ud800`                                | "species"
  null_defects     | "}"           | `, "defects": null}`                    | "defects"
  bad_grade        | "}"           | `, "defects": [{"loss": 1}, {"grade": 0}]}` | "defect 2, grade"
  empty_defect     | "}"           | `, "defects": [{"to": 0, "loss": 5}]}`  | "defect 1"
  silent_defect    | "}"           | `, "defects": [{"to": 4}]}`             | "defect 1"
  fraction_lost    | "}"           | `, "defects": [{"loss": 0.125}]}`       | "defect 1, loss"
  defect_past_tip  | "}"           | `, "defects": [{"to": 17, "loss": 5}]}` | ""
  no_taper         | "oak"         | "ash"                                   | ""
  off_table        | "20"          | "30"                                    | ""
}

type TreeCount = Int where 0 <= it <= 11

fn expect_one_line(ran: CommandResult, start: Str) {
  expect ran.exit_code == 1 and ran.stdout == ""
  expect ran.stderr.starts_with("timber: {system.unquoted_line(start)}")
  expect ran.stderr.count("\n") == 1
}

test "any mistake in any tree is put down to its plot and its number" (
  name: Text,
  seed: u64,
  damage: TreeDamage,
  trees_before: TreeCount,
  is_on_many_lines: Bool,
  has_byte_order_mark: Bool,
) with scenarios {
  var rng = random.new(seed)
  plot = name + awkward[rng.below(awkward.size)]
  good = oak_with(`{"to": 4, "loss": 5}, {"grade": 2}`)
  trees = List.filled(trees_before, good) + [oak.replace(damage.before, damage.after), good]
  comma = if is_on_many_lines { ",\r\n\t" } else { "," }
  plots: List<Text> = [
    "{json.quote("{plot}[0]")}: [{good}]",
    "{json.quote(plot)}: [{trees.join(comma)}]",
    "{json.quote("{plot}.")}: []",
  ]
  mark = if has_byte_order_mark { "\u{feff}" } else { "" }
  ran = run_on(mark + `{"design": {"prism": 20}, "plots": {` + plots.join(comma) + `}, "acres": 1}`)
  expect_one_line(ran, "cruise: plot {plot}, tree {trees_before + 1}: {damage.field}")
}

// The `name` is replaced by a drawn one, in the file and in the `path`.
table NamedMistake | file: Str | name: Str    | before: Str    | after: Str   | path: Str {
  in_plot          | "cruise"  | "2"          | "[]"           | "7"          | "plots.2"
  in_product       | "sale"    | "pulp"       | "[8]"          | "[8, 0]"     | "products.pulp.lengths[1]"
  missing_field    | "sale"    | "pulp"       | `"miles": 45,` | ""           | "products.pulp.miles"
  unknown_field    | "sale"    | "sawlog"     | `"trim": 0.3`  | `"tim": 0.3` | "products.sawlog.tim"
  in_price         | "sale"    | "white pine" | "420"          | "-420"       | "products.sawlog.prices.white pine"
  in_road          | "sale"    | "culvert"    | "950"          | "-950"       | "roads.culvert"
  repeated_road    | "sale"    | "landing"    | "culvert"      | "landing"    | "roads.landing"
  in_taper         | "tables"  | "red oak"    | ": 79"         | ": 99"       | "tapers.red oak"
  in_volumes       | "tables"  | "bolts"      | "cords"        | "cord"       | "volumes.bolts.unit"
}

test "any other refusal of a value gives its real name, whatever that is" (
  name: Text,
  seed: u64,
  mistake: NamedMistake,
) with scenarios {
  var rng = random.new(seed)

  // The dash keeps it apart from the example's other names.
  real = "{name}-{awkward[rng.below(awkward.size)]}"
  with_example(() => {
    text = read_file(mistake.file) else panic("it's one of the example's files")
    damaged = text.replace(mistake.before, mistake.after)
    write_file(mistake.file, damaged.replace(json.quote(mistake.name), json.quote(real)))
    ran = run_command("tables sale cruise")
    expect_one_line(ran, "{mistake.file}: \"{mistake.path.replace(mistake.name, real)}")
  })
}

fn oak_and_ash_tables() -> Text {
  ash_taper = `"ash": [{"height": 0, "diameter": 100}, {"height": 100, "diameter": 100}]`
  oak_tables.replace(`"oak"`, "{ash_taper}, \"oak\"")
}

table Misuse       | flags: Str                | why: Str {
  odd_confidence   | "--error --confidence 85" | "must be 80, 90, 95 or 99"
  no_target        | "--error --target 0"      | "must be 1 to 100"
  small_target     | "--error --target 0.9"    | "must be 1 to 100"
  large_target     | "--error --target 100.1"  | "must be 1 to 100"
  fine_target      | "--error --target 10.25"  | "--target"
  with_logs        | "--error --logs"          | "--error can't be used with --logs"
  target_alone     | "--target 10"             | "--target needs --error"
  confidence_alone | "--confidence 90"         | "--confidence needs --error"
}

test "a wrong use of --error or its options exits with 2" with scenarios {
  misuse = each(Misuse.all)
  ran = woodlots.Woodlot {}.run(misuse.flags)
  expect ran.exit_code == 2 and ran.stdout == "" and ran.stderr.contains(misuse.why)
}

// The rest are of a product's scaling. The table has 18 to 21 inches, and the mill takes the
// nearest.

const doyle_rows = """
  \{"diameter": 18, "volumes": [196]}, \{"diameter": 19, "volumes": [225]},
  \{"diameter": 20, "volumes": [256]}, \{"diameter": 21, "volumes": [289]}
  """

data Woodlot {
  cruise: Text,
  tables: Text = oak_tables.replace(`{"diameter": 20, "volumes": [256]}`, doyle_rows),
  sale: Text = oak_sale.replace(`"lengths"`, `"scaling": "nearest", "lengths"`),
}

fn oak_of(dbh: Str) -> Text { oak.replace("20", dbh) }

fn acre_of(trees: [Text]) -> Woodlot {
  Woodlot { cruise: cruise_with(trees.join(", "), "1", `"fixed_acres": 1`, 1) }
}

// Takes the value as JSON. With none, the field is left out.
fn Woodlot.with_scaling(self, value: Str?) -> Woodlot {
  field: Text = if value is some(given) { "\"scaling\": {given}," } else { "" }
  Woodlot { ..self, sale: @sale.replace(`"scaling": "nearest",`, field) }
}

fn Woodlot.scaled_down(self) -> Woodlot { @with_scaling(`"down"`) }

fn Woodlot.run(self, flags: Str = "") -> CommandResult {
  var ran = CommandResult {}
  with_example(() => {
    write_file("tables", @tables)
    write_file("sale", @sale)
    write_file("cruise", @cruise)
    ran = run_command("{flags} tables sale cruise")
  })

  ran
}

fn Woodlot.worth(self) -> Text { total_of(@run())[7] }

fn five_oaks() -> Woodlot {
  acre_of(["19.4", "19.5", "20", "20.4", "20.5"].map(dbh => oak_of(dbh)))
}

fn off_table(small_end: Str) -> CommandResult {
  why = "sawlog permits a log with a small end of {small_end} in, which is off its volume table"
  refusal_of("cruise: plot 1, tree 1: {why}")
}

test "a log is off the table if its scaled inch is, at either edge" with scenarios {
  large = acre_of([oak_of("21.5")])
  expect large.run() == off_table("21.5")
  expect large.scaled_down().worth() == "289.00"

  small = acre_of([oak_of("17.5")])
  expect small.worth() == "196.00"
  expect small.scaled_down().run() == off_table("17.5")
}

test "any other scaling is refused, by its product's name" with scenarios {
  value = each(
    `"up"`,
    "1",
    "0",
    `"Nearest"`,
    `""`,
    "null",
    "true",
    `["nearest"]`,
    `{"nearest": []}`,
    `{"nearest": null}`,
    `{"nearest": {}}`,
    `{"up": 1}`,
    `{}`,
  )
  ran = five_oaks().with_scaling(value).run(each("", "--logs", "--error"))
  expect_one_line(ran, `sale: "products.sawlog.scaling`)
}

// The rest are of slips in typing. The tables know of ash too, but the one mill buys only oak.

fn plot_of(trees: [Text]) -> Woodlot {
  Woodlot { ..acre_of(trees), tables: oak_and_ash_tables(), sale: oak_sale }
}

fn Woodlot.with_margin(self, margin: Str) -> Woodlot {
  Woodlot { ..self, sale: @sale.replace(`"margin": 0`, "\"margin\": {margin}") }
}

const not_a_fraction = "must be 0, or 1 to 100, since 12% is written as 12"

test "a margin that's written as a fraction is refused" with scenarios {
  woodlot = plot_of([oak]).with_margin(each("0.01", "0.12", "0.99"))
  expect woodlot.run(each("", "--logs", "--error"))
    == refusal_of("sale: \"margin\": {not_a_fraction}")
}

test "a margin may be 0, or from 1 up" with scenarios {
  (margin, worth) = each(("0", "256.00"), ("1", "253.44"), ("12", "225.28"))
  expect plot_of([oak]).with_margin(margin).worth() == worth
}

test "a loss that's written as a fraction is refused" with scenarios {
  expect plot_of([oak_with(`{"grade": 2}, {"loss": 0.4}`)]).run()
    == refusal_of("cruise: plot 1, tree 1: defect 2, loss: {not_a_fraction}")
}

// A spreadsheet holds 12.25% as 0.1225, which has more places than a percentage may.
type Share = Decimal(4) where 0 <= it <= 1

test "any percentage is refused as a fraction, and taken as a number of percent from 1 up" (
  share: Share,
  is_margin: Bool,
  is_quoted: Bool,
) with scenarios {
  for number in [share.text(), (share * 100).text()] {
    plain = number.without_trailing_zeros()
    written = if is_quoted { json.quote(plain) } else { plain }
    (woodlot, place) = if is_margin {
      (plot_of([oak]).with_margin(written), `sale: "margin"`)
    } else {
      (plot_of([oak_with("\{\"loss\": {written}}")]), "cruise: plot 1, tree 1: defect 1, loss")
    }

    percent = number.to_float() else panic("it's a number")
    if 0.0 < percent < 1.0 {
      expect woodlot.run() == refusal_of("{place}: {not_a_fraction}")
    } else {
      expect woodlot.worth().to_float() is some(worth)
        and (worth - 2.56 * (100.0 - percent)).abs() < 0.0051
    }
  }
}

const says_nothing = "needs a loss or a grade"

test "a defect that gives neither a loss nor a grade is refused" with scenarios {
  expect plot_of([oak_with(each(`{"from": 7, "to": 9}`, `{}`))]).run(each("", "--logs", "--error"))
    == refusal_of("cruise: plot 1, tree 1: defect 1: {says_nothing}")
}

// A spreadsheet writes an empty cell as null. Only a defect's `to` may be that.
test "a defect is valued just when it gives a loss or a grade, whichever fields it has"
    with scenarios {
  from = each("", `"from": 7`)
  to = each("", `"to": 9`, `"to": null`)
  loss = each("", `"loss": 0`, `"loss": 40`, `"loss": null`)
  grade = each("", `"grade": 1`, `"grade": 2`, `"grade": null`)
  fields = [from, to, loss, grade].filter(field => not field.is_empty()).join(", ")
  ran = plot_of([oak, oak_with("\{\"grade\": 2}, \{{fields}}")]).run()

  place = "cruise: plot 1, tree 2: defect 2"
  if loss.contains("null") {
    expect ran == refusal_of("{place}, loss: is null")
  } else if grade.contains("null") {
    expect ran == refusal_of("{place}, grade: is null")
  } else if loss.is_empty() and grade.is_empty() {
    expect ran == refusal_of("{place}: {says_nothing}")
  } else {
    expect (total_of(ran)[7] == "512.00") == (loss != `"loss": 40`)
  }
}

const only_one_design =
  `cruise: "design": takes only one of fixed_acres and prism, and nothing else`

test "a cruise with two designs is told that it may have only one" with scenarios {
  design = each(`"fixed_acres": 1, "prism": 20`, `"prism": 20, "fixed_acres": 1`)
  expect run_on(cruise_with(oak, "1", design, 1), each("", "--logs", "--error"))
    == refusal_of(only_one_design)
}

table DesignMember | text: Str {
  fixed_acres      | `"fixed_acres": 1`
  prism            | `"prism": 20`
  stray            | `"note": "by the creek, {east}"`
}

type DesignMembers = List<DesignMember> where 1 <= it.size <= 3

test "a design's good number is never blamed for what's beside it" (
  members: DesignMembers,
  is_on_many_lines: Bool,
) with scenarios {
  design = members.map(member => member.text).join(if is_on_many_lines { ",\n" } else { "," })
  ran = run_on(cruise_with(oak, "1", design, 1))
  if members[0] is :stray {
    expect ran == refusal_of(`cruise: "design.note": its name must be fixed_acres or prism`)
  } else if members.size > 1 {
    expect ran == refusal_of(only_one_design)
  } else {
    expect ran.exit_code == 0
  }
}
