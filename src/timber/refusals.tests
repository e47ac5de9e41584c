// What the command refuses in its files, and the words that it uses.
import random
import system
import timber { Cruise }
import server/scenarios { CommandResult }
import ./woodlots { File, Files, Woodlot, doyle, example, oak, oaks, product, tree, with_defects }

fn refusal_of(message: Str) -> CommandResult {
  CommandResult { exit_code: 1, stderr: "timber: {message}\n" }
}

fn expect_one_line(ran: CommandResult, start: Str) {
  expect ran.exit_code == 1 and ran.stdout == ""
  expect ran.stderr.starts_with("timber: {system.unquoted_line(start)}")
  expect ran.stderr.count("\n") == 1
}

// Reads a cruise without running the command.
fn message_for(source: [u8]) -> Text {
  _ = json.decode_strict<Cruise>(source) catch error { return describe(error, source) }
  "accepted"
}

fn cruise_with(trees: List<Text>) -> Text {
  Woodlot { design: `"prism": 20`, plots: [trees], plot_names: ["A"] }.files().cruise
}

// Each kind of mistake

table Mistake      | file: File | before: Str           | after: Str         | reason: Str {
  negative_dbh     | :cruise    | `"dbh": 22.4`         | `"dbh": -1`        | "must be 1 to 500"
  no_acres         | :cruise    | `"acres": 32.5`       | `"acres": 0`       | "must be more than 0"
  misspelled_field | :cruise    | `"defects"`           | `"defect"`         | "Did you mean defects?"
  repeated_plot    | :cruise    | `"2": []`             | `"1": []`          | "appears twice"
  usable_past_tip  | :cruise    | `height": 52`         | `height": 92`      | "usable_height is above"
  defect_past_tip  | :cruise    | `"from": 38`          | `"from": 84`       | "a defect is above"
  empty_defect     | :cruise    | `"to": 6`             | `"to": 0`          | "has to be below"
  unknown_species  | :cruise    | "white pine"          | "ash"              | "plot 1, tree 3: there's no taper"
  oversize_tree    | :cruise    | `"dbh": 22.4`         | `"dbh": 50`        | "off its volume table"
  repeated_road    | :sale      | "culvert"             | "landing"          | "appears twice"
  negative_road    | :sale      | `"culvert": 950`      | `"culvert": -950`  | "must be 0 to"
  misspelled_price | :sale      | "red oak"             | "red oka"          | "but no taper table"
  unknown_table    | :sale      | "bolts"               | "bolt"             | `no volume table called "bolt"`
  unknown_length   | :sale      | `"lengths": [8]`      | `"lengths": [9]`   | "has no 9.0 ft logs"
  no_lengths       | :sale      | `"lengths": [8]`      | `"lengths": []`    | "must have a length"
  finer_than_tenth | :sale      | `diameter": 24`       | `diameter": 24.05` | "max_diameter"
  min_above_max    | :sale      | `diameter": 24`       | `diameter": 3`     | "is above max_diameter"
  widening_taper   | :tables    | `"diameter": 79`      | `"diameter": 99`   | "can't get wider"
  skipped_row      | :tables    | `"diameter": 11,`     | `"diameter": 12,`  | "a row for each inch"
  short_row        | :tables    | "[8, 10, 12, 14, 16]" | "[8, 10]"          | "a volume for each length"
}

test "a mistake in a file is refused with its reason" with scenarios {
  mistake = each(Mistake.all)
  ran = example().replacing(mistake.file, mistake.before, mistake.after).run()
  expect ran.exit_code == 1 and ran.stdout == "" and ran.stderr.contains(mistake.reason)
}

test "the plots are refused before the sale is, and the sale before a tree" with scenarios {
  var woodlot = Woodlot {
    products: [product(volume_table: "doyle")],
    design: `"fixed_acres": 2`,
    plots: [[tree(species: "elm")]],
  }

  expect woodlot.run()
    == refusal_of("cruise: the plots cover 2 acres (1 of 2 each), but the stand has only 1")

  woodlot.design = `"fixed_acres": 1`
  expect woodlot.run() == refusal_of(`sawlog: there's no volume table called "doyle"`)

  woodlot.products = [product()]
  expect woodlot.run() == refusal_of(`cruise: plot 1, tree 1: there's no taper table for "elm"`)
}

// Where in a tree the mistake is

table TreeMistake | tree: Text                       | why: Str {
  fine_dbh        | tree(dbh: "0.18")                | "dbh: must have at most 1 digits after the point"
  misspelled_dbh  | oak.replace("dbh", "dhb")        | "dhb: line 1: dhb isn't allowed here. Did you mean dbh?"
  no_height       | `{"species": "oak", "dbh": 20}`  | "height: is needed"
  usable_past_tip | tree(usable_height: "17")        | "usable_height is above the tree's height"
  loss_past_all   | tree(defects: `[{"loss": 140}]`) | "defect 1, loss: must be 0 to 100"
  unknown_species | tree(species: "elm")             | `there's no taper table for "elm"`
}

test "a refusal of a tree names the file, the plot and the tree's number" with scenarios {
  mistake = each(TreeMistake.all)
  woodlot = Woodlot {
    design: `"prism": 20`,
    plots: [[], [oak, mistake.tree]],
    plot_names: ["north 1", "north 2"],
  }

  expect woodlot.run(each("", "--logs"))
    == refusal_of("cruise: plot north 2, tree 2: {mistake.why}")
}

test "a tree below the first line has its line too" {
  expect message_for(cruise_with(["\n{oak}", "\n{tree(dbh: "0")}"]))
    == "plot A, tree 2: dbh, line 3: must be 1 to 500"
}

test "a tree that isn't in UTF-8 is named" {
  latin_1: [u8] = [0xe9]
  source = cruise_with([oak, tree(species: "érable")]).bytes.replace("é", latin_1)
  expect message_for(source) == "plot A, tree 2: species: must be JSON in UTF-8"
}

test "a syntax error between two trees is put down to neither" {
  expect message_for(cruise_with(["{oak} {oak}"]))
    == "must be JSON, but has a syntax error at byte 98"
}

// Each of these could pass for part of a JSON path or of JSON itself, or is escaped or cut short.
const awkward: List<Text> = [
  "",
  "a.b",
  "[0].dbh",
  `"}], {`,
  "\\",
  "érable",
  "\n",
  "long ".repeat(60),
]

table TreeDamage   | tree: Text                                  | field: Str {
  out_of_range     | tree(dbh: "501")                            | "dbh"
  wrong_type       | `{"species": [7], "dbh": 20, "height": 16}` | "species"
  missing          | `{"species": "oak", "height": 16}`          | "dbh"
  unknown          | oak.replace("dbh", "x[3].y")                | "x[3].y"
  repeated         | `{"species": "oak", "dbh": 20, "height": 16, "dbh": 20}` | "dbh"
  not_an_object    | "7"                                         | ""
  not_json         | tree(dbh: ".5")                             | "dbh"
  no_comma         | `{"species": "oak", "dbh": 20 "height": 16}` | ""
  half_a_character | `{"species": "\ud800", "dbh": 20, "height": 16}` | "species"
  null_defects     | tree(defects: "null")                       | "defects"
  bad_grade        | tree(defects: `[{"loss": 1}, {"grade": 0}]`) | "defect 2, grade"
  empty_defect     | tree(defects: `[{"to": 0, "loss": 5}]`)     | "defect 1"
  silent_defect    | tree(defects: `[{"to": 4}]`)                | "defect 1"
  fraction_lost    | tree(defects: `[{"loss": 0.125}]`)          | "defect 1, loss"
  defect_past_tip  | tree(defects: `[{"to": 17, "loss": 5}]`)    | ""
  no_taper         | tree(species: "elm")                        | ""
  off_table        | tree(dbh: "30")                             | ""
}

type TreeCount = Int where 0 <= it <= 11

// This lays out its own cruise, since the layout is what it varies.
test "any mistake in any tree is put down to its plot and its number" (
  name: Text,
  seed: u64,
  damage: TreeDamage,
  trees_before: TreeCount,
  is_on_many_lines: Bool,
  has_byte_order_mark: Bool,
) with scenarios {
  var rng = random.new(seed)
  plot = name + awkward[rng.below(awkward.size)]
  good = tree(defects: `[{"to": 4, "loss": 5}, {"grade": 2}]`)
  trees = List.filled(trees_before, good) + [damage.tree, good]
  comma = if is_on_many_lines { ",\r\n\t" } else { "," }
  plots: List<Text> = [
    "{json.quote("{plot}[0]")}: [{good}]",
    "{json.quote(plot)}: [{trees.join(comma)}]",
    "{json.quote("{plot}.")}: []",
  ]
  mark = if has_byte_order_mark { "\u{feff}" } else { "" }
  cruise = mark + `{"design": {"prism": 20}, "plots": {` + plots.join(comma) + `}, "acres": 1}`
  ran = Files { ..Woodlot {}.files(), cruise }.run()
  expect_one_line(ran, "cruise: plot {plot}, tree {trees_before + 1}: {damage.field}")
}

test "a damaged or cut-off cruise is described with no panic and no star" (
  at: u8,
  byte: u8,
  is_cut_off: Bool,
) {
  woodlot = Woodlot {
    design: `"prism": 20`,
    plots: [[tree(defects: `[{"to": 4, "loss": 5}]`)], []],
    plot_names: ["A", `B"`],
  }

  var source = woodlot.files().cruise.into_bytes()
  source[Int(at) % source.size] = byte
  if is_cut_off { source.truncate(Int(at) % source.size + 1) }
  expect not message_for(source).has('*') or byte == '*'
}

// Where any other mistake is

test "a refusal that hides no name is the reader's own" {
  expect message_for(`{"acres": 0}`) == `"acres": must be more than 0 and at most 1000000`
  expect message_for(`{"acre": 1}`) == "line 1: acre isn't allowed here. Did you mean acres?"
  expect message_for("") == "must be JSON, but is empty"
}

test "a plot that's listed twice is named" with scenarios {
  woodlot = Woodlot {
    design: `"prism": 20`,
    plots: [[], [oak, oak]],
    plot_names: ["north 1", "north 1"],
  }

  expect woodlot.run() == refusal_of(`cruise: "plots.north 1": appears twice`)
}

test "a refusal of a product's field names the product, and gives the line" with scenarios {
  expect example().replacing(:sale, `"min_diameter": 10`, `"min_diameter": -10`).run()
    == refusal_of(`sale: "products.sawlog.min_diameter, line 14": must be 0 to 2000`)
}

// The `name` is replaced by a drawn one, in the file and in the `path`.
table NamedMistake | file: File | name: Str    | before: Str    | after: Str   | path: Str {
  in_plot          | :cruise    | "2"          | "[]"           | "7"          | "plots.2"
  in_product       | :sale      | "pulp"       | "[8]"          | "[8, 0]"     | "products.pulp.lengths[1]"
  missing_field    | :sale      | "pulp"       | `"miles": 45,` | ""           | "products.pulp.miles"
  unknown_field    | :sale      | "sawlog"     | `"trim": 0.3`  | `"tim": 0.3` | "products.sawlog.tim"
  in_price         | :sale      | "white pine" | "420"          | "-420"       | "products.sawlog.prices.white pine"
  in_road          | :sale      | "culvert"    | "950"          | "-950"       | "roads.culvert"
  repeated_road    | :sale      | "landing"    | "culvert"      | "landing"    | "roads.landing"
  in_taper         | :tables    | "red oak"    | ": 79"         | ": 99"       | "tapers.red oak"
  in_volumes       | :tables    | "bolts"      | "cords"        | "cord"       | "volumes.bolts.unit"
}

test "any other refusal of a value gives its real name, whatever that is" (
  name: Text,
  seed: u64,
  mistake: NamedMistake,
) with scenarios {
  var rng = random.new(seed)

  // The dash keeps it apart from the example's other names.
  real = "{name}-{awkward[rng.below(awkward.size)]}"
  ran = example()
    .replacing(mistake.file, mistake.before, mistake.after)
    .replacing(mistake.file, json.quote(mistake.name), json.quote(real))
    .run()
  expect_one_line(ran, "{mistake.file}: \"{mistake.path.replace(mistake.name, real)}")
}

// The plots

test "a cruise with no plots is refused" with scenarios {
  expect Woodlot { plots: [] }.run() == refusal_of("cruise: a cruise must have a plot")
}

// Only the first of the plots has a tree.
fn sampled_by(design: Str, count: Size, acres: Str) -> Woodlot {
  Woodlot { acres, design, plots: oaks([1] + List.filled(count - 1, 0)) }
}

test "plots that cover more than the stand are refused, with both areas" with scenarios {
  expect sampled_by(`"fixed_acres": 5`, count: 10, acres: "40").run(each("", "--logs"))
    == refusal_of("cruise: the plots cover 50 acres (10 of 5 each), but the stand has only 40")
}

test "plots may cover the stand exactly, and an empty one more is too many" with scenarios {
  expect sampled_by(`"fixed_acres": 0.2`, count: 20, acres: "4").worth() == "256.00"
  expect sampled_by(`"fixed_acres": 0.2`, count: 21, acres: "4").run()
    == refusal_of("cruise: the plots cover 4.2 acres (21 of 0.2 each), but the stand has only 4")
}

test "--error refuses plots that cover more than the stand too" with scenarios {
  woodlot = Woodlot { acres: "0.7", design: `"fixed_acres": 0.2`, plots: oaks([3, 4, 4, 5]) }

  expect woodlot.run("--error")
    == refusal_of("cruise: the plots cover 0.8 acres (4 of 0.2 each), but the stand has only 0.7")
}

test "a single plot that isn't the whole stand is refused, but only with --error" with scenarios {
  woodlot = Woodlot { acres: "40", design: `"fixed_acres": 0.2`, plots: oaks([3]) }
  expect woodlot.run("--error")
    == refusal_of("cruise: two plots are needed to work out the sampling error")
  expect woodlot.worth() == "153,600.00"
}

test "a prism cruise may have any number of plots" with scenarios {
  expect sampled_by(`"prism": 20`, count: 21, acres: "1").worth() == "111.75"
}

// Percentages

const not_a_fraction = "must be 0, or 1 to 100, since 12% is written as 12"

test "a margin that's written as a fraction is refused" with scenarios {
  expect Woodlot { margin: each("0.01", "0.12", "0.99") }.run(each("", "--logs", "--error"))
    == refusal_of("sale: \"margin\": {not_a_fraction}")
}

test "a margin may be 0, or from 1 up" with scenarios {
  (margin, worth) = each(("0", "256.00"), ("1", "253.44"), ("12", "225.28"))
  expect Woodlot { margin }.worth() == worth
}

test "a loss that's written as a fraction is refused" with scenarios {
  expect with_defects(`[{"grade": 2}, {"loss": 0.4}]`).run()
    == refusal_of("cruise: plot 1, tree 1: defect 2, loss: {not_a_fraction}")
}

// A spreadsheet holds 12.25% as 0.1225, which has more places than a percentage may.
type Share = Decimal(4) where 0 <= it <= 1

test "any percentage is refused as a fraction, and taken as a number of percent from 1 up" (
  share: Share,
  is_margin: Bool,
  is_quoted: Bool,
) with scenarios {
  for number in [share.text(), (share * 100).text()] {
    plain = number.without_trailing_zeros()
    written = if is_quoted { json.quote(plain) } else { plain }
    (woodlot, place) = if is_margin {
      (Woodlot { margin: written }, `sale: "margin"`)
    } else {
      (with_defects("[\{\"loss\": {written}}]"), "cruise: plot 1, tree 1: defect 1, loss")
    }

    percent = number.to_float() else panic("it's a number")
    if 0.0 < percent < 1.0 {
      expect woodlot.run() == refusal_of("{place}: {not_a_fraction}")
    } else {
      expect woodlot.worth().to_float() is some(worth)
        and (worth - 2.56 * (100.0 - percent)).abs() < 0.0051
    }
  }
}

test "only a percentage is called a fraction" {
  expect message_for(cruise_with([tree(defects: `[{"loss": 1.25e-1}]`)]))
    == "plot A, tree 1: defect 1, loss: must be 0, or 1 to 100, since 12% is written as 12"
  expect message_for(cruise_with([tree(defects: `[{"loss": 12.125}]`)]))
    == "plot A, tree 1: defect 1, loss: must have at most 2 digits after the point"
  expect message_for(cruise_with([tree(defects: `[{"to": 0.125}]`)]))
    == "plot A, tree 1: defect 1, to: must have at most 1 digits after the point"
  expect message_for(`{"margin": 0.125}`) == "line 1: the name at column 2 isn't allowed here"
}

test "a negative margin isn't called a fraction, and nor is a road named margin" with scenarios {
  expect Woodlot { margin: "-0.12" }.run() == refusal_of(`sale: "margin": must be 0 to 100`)
  expect Woodlot { roads: [`"margin": 0.125`] }.run()
    == refusal_of(`sale: "roads.margin": must have at most 2 digits after the point`)
}

// A defect's fields

const says_nothing = "needs a loss or a grade"

test "a defect that gives neither a loss nor a grade is refused" with scenarios {
  expect with_defects(each(`[{"from": 7, "to": 9}]`, `[{}]`)).run(each("", "--logs", "--error"))
    == refusal_of("cruise: plot 1, tree 1: defect 1: {says_nothing}")
}

// A spreadsheet writes an empty cell as null. Only a defect's `to` may be that.
test "a defect is valued just when it gives a loss or a grade, whichever fields it has"
    with scenarios {
  from = each("", `"from": 7`)
  to = each("", `"to": 9`, `"to": null`)
  loss = each("", `"loss": 0`, `"loss": 40`, `"loss": null`)
  grade = each("", `"grade": 1`, `"grade": 2`, `"grade": null`)
  fields = [from, to, loss, grade].filter(field => not field.is_empty()).join(", ")
  woodlot = Woodlot { plots: [[oak, tree(defects: "[\{\"grade\": 2}, \{{fields}}]")]] }

  place = "cruise: plot 1, tree 2: defect 2"
  if loss.contains("null") {
    expect woodlot.run() == refusal_of("{place}, loss: is null")
  } else if grade.contains("null") {
    expect woodlot.run() == refusal_of("{place}, grade: is null")
  } else if loss.is_empty() and grade.is_empty() {
    expect woodlot.run() == refusal_of("{place}: {says_nothing}")
  } else {
    expect (woodlot.worth() == "512.00") == (loss != `"loss": 40`)
  }
}

test "a defect's from can't be null" with scenarios {
  expect with_defects(`[{"from": null, "loss": 5}]`).run()
    == refusal_of("cruise: plot 1, tree 1: defect 1, from: is null")
}

test "a defect that breaks both of its rules is refused for its heights" with scenarios {
  expect with_defects(`[{"from": 9, "to": 7}]`).run()
    == refusal_of("cruise: plot 1, tree 1: defect 1: a defect's from has to be below its to")
}

// Scaling

test "any other scaling is refused, by its product's name" with scenarios {
  value = each(
    `"up"`,
    "1",
    "0",
    `"Nearest"`,
    `""`,
    "null",
    "true",
    `["nearest"]`,
    `{"nearest": []}`,
    `{"nearest": null}`,
    `{"nearest": {}}`,
    `{"up": 1}`,
    `{}`,
  )
  ran = Woodlot { products: [product(scaling: value)] }.run(each("", "--logs", "--error"))
  expect_one_line(ran, `sale: "products.sawlog.scaling`)
}

fn off_table(small_end: Str) -> CommandResult {
  why = "sawlog permits a log with a small end of {small_end} in, which is off its volume table"
  refusal_of("cruise: plot 1, tree 1: {why}")
}

test "a log is off the table if its scaled inch is, at either edge" with scenarios {
  (dbh, refused_by, taken_by, worth) =
    each(("21.5", `"nearest"`, `"down"`, "289.00"), ("17.5", `"down"`, `"nearest"`, "196.00"))
  woodlot = Woodlot { volumes: doyle, plots: [[tree(dbh: dbh)]] }
  expect Woodlot { ..woodlot, products: [product(scaling: refused_by)] }.run() == off_table(dbh)
  expect Woodlot { ..woodlot, products: [product(scaling: taken_by)] }.worth() == worth
}

// The design

const only_one_design =
  `cruise: "design": takes only one of fixed_acres and prism, and nothing else`

test "a cruise with two designs is told that it may have only one" with scenarios {
  design = each(`"fixed_acres": 1, "prism": 20`, `"prism": 20, "fixed_acres": 1`)
  expect Woodlot { design }.run(each("", "--logs", "--error")) == refusal_of(only_one_design)
}

test "a design with no member is told what it may be" with scenarios {
  expect Woodlot { design: "" }.run()
    == refusal_of(`cruise: "design": must be fixed_acres or prism`)
}

table DesignMember | text: Str {
  fixed_acres      | `"fixed_acres": 1`
  prism            | `"prism": 20`
  stray            | `"note": "by the creek, {east}"`
}

type DesignMembers = List<DesignMember> where 1 <= it.size <= 3

test "a design's good number is never blamed for what's beside it" (
  members: DesignMembers,
  is_on_many_lines: Bool,
) with scenarios {
  design = members.map(member => member.text).join(if is_on_many_lines { ",\n" } else { "," })
  ran = Woodlot { design }.run()
  if members[0] is :stray {
    expect ran == refusal_of(`cruise: "design.note": its name must be fixed_acres or prism`)
  } else if members.size > 1 {
    expect ran == refusal_of(only_one_design)
  } else {
    expect ran.exit_code == 0
  }
}

test "a design with one member keeps the reader's reason, and so does one that isn't JSON" {
  expect message_for(`{"design": {"prism": 0}}`)
    == `"design.prism": must be more than 0 and at most 1000`
  expect message_for(`{"design": {"prism": [1, 2]}}`) == `"design.prism": must be a number`
  expect message_for(`{"design": {"prism": .5, "fixed_acres": 1}}`)
    == "must be JSON, but has a syntax error at byte 21"
}
