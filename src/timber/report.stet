// Lays out the library's answers as plain-text tables.
import timber {
  Appraisal, Cruise, CutTree, Goal, Interval, Log, PlotValue, Reliability, Sale, Statement, Usd,
}
import unicode { Align }

// Returns a line on the cruise, a table of the stand's trees and volumes, and one of its money.
pub fn of_appraisal(found: Appraisal, sale: Sale, sample: Cruise) -> Text {
  "{heading(sample)}\n\n{volume_table(found, sale)}\n{money_table(found)}"
}

// Shows what the sample was scaled up by, since only a reader can tell that it was mistyped.
fn heading(sample: Cruise) -> Text {
  design = match sample.design {
    :fixed_acres(size) => "of {in_acres(size.text())}"
    :prism(factor) => "with a prism of {in_full(factor.text())}"
  }

  "Stand of {in_acres(sample.acres.text())}, from {sample.plots.size.with_noun("plot")} {design}"
}

fn in_full(number: Str) -> Text { number.without_trailing_zeros().with_commas() }

fn in_acres(number: Str) -> Text {
  area = in_full(number)
  if area == "1" { "1 acre" } else { "{area} acres" }
}

// Returns the Product of a species or a tree that has no logs. A forgotten price mustn't look like
// trees that are too poor to sell.
fn no_product(species: Str, priced: Set<Text>) -> Text {
  if priced.has(species) { "none" } else { "no price" }
}

fn volume_table(found: Appraisal, sale: Sale) -> Text {
  priced = sale.priced_species()
  var rows: List<List<Text>> = [["Species", "Trees", "Product", "Sound volume"]]
  for species in found.species {
    trees = species.trees.to_int(:half_up).with_commas()
    if species.volumes.is_empty() {
      rows.push([species.name, trees, no_product(species.name, priced)])
    }

    for index, each in species.volumes {
      start: List<Text> = if index == 0 { [species.name, trees] } else { ["", ""] }
      rows.push(start + [each.product, each.volume.text().with_commas(), each.unit.label])
    }
  }

  unicode.format_table(rows, [:left, :right, :left, :right])
}

fn money_table(found: Appraisal) -> Text {
  var rows: List<List<Text>> = [
    [
      "Dollars", "At the mill", "Defects", "Felling", "Hauling", "Margin", "Roads",
      "Standing value",
    ],
  ]
  for species in found.species { rows.push(money_row(species.name, species.money)) }

  // If no species has any value, none bears the roads.
  unshared = found.total.roads - found.species.sum(species => species.money.roads)
  if unshared != 0 {
    rows.push(money_row("Unshared roads", Statement { roads: unshared }))
  }

  rows.push(money_row("Total", found.total))
  unicode.format_table(rows, [Align.left] + List.filled(7, Align.right))
}

fn money_row(label: Str, money: Statement) -> List<Text> {
  amounts = [
    money.gross,
    money.defects,
    money.felling,
    money.hauling,
    money.margin,
    money.roads,
    money.value(),
  ]
  [Text(label)] + amounts.map(amount => amount.text().with_commas())
}

// Returns the usual report, then a table of its sampling errors, and then one of the plots.
pub fn of_reliability(found: Reliability, sale: Sale, sample: Cruise, goal: Goal) -> Text {
  usual = of_appraisal(found.appraisal, sale, sample)
  "{usual}\n{error_table(found, goal)}\n{plot_table(found.plots)}"
}

fn error_table(found: Reliability, goal: Goal) -> Text {
  var rows: List<List<Text>> = [
    ["Volume or dollars", "Estimate", "Error", "Percent", "Low", "High", "Plots needed"],
  ]
  for each in found.products {
    rows.push(error_row("{each.product} ({each.unit.label})", each.volume))
  }

  for each in found.species { rows.push(error_row(each.name, each.before_roads)) }
  rows.push(error_row("Before roads", found.before_roads))
  rows.push(error_row("Standing value", found.standing_value))

  plots = found.plots.size.with_noun("plot")
  target = goal.target.text().without_trailing_zeros()
  "Sampling error at {goal.confidence}% confidence, from {plots}, with a target of {target}%\n"
    + unicode.format_table(rows, [Align.left] + List.filled(6, Align.right))
}

fn error_row(label: Str, interval: Interval) -> List<Text> {
  [
    label,
    interval.estimate.text().with_commas(),
    interval.error.text().with_commas(),
    if interval.percent is some(percent) { percent.text().with_commas() } else { "-" },
    interval.low.text().with_commas(),
    interval.high.text().with_commas(),
    match interval.plots_needed {
      some(:plots(count)) => count.with_commas()
      some(:too_many) => "too many"
      none => "-"
    },
  ]
}

fn plot_table(plots: [PlotValue]) -> Text {
  var rows: List<List<Text>> = [["Plot", "Trees", "Dollars per acre before roads"]]
  for plot in plots {
    rows.push([plot.name, plot.trees.with_commas(), plot.per_acre.text().with_commas()])
  }

  unicode.format_table(rows, [:left, :right, :right])
}

// Returns a line for each log of each measured tree, for checking in the woods.
pub fn of_logs(trees: [CutTree], sale: Sale) -> Text {
  priced = sale.priced_species()
  var rows: List<List<Text>> = [
    [
      "Plot", "Tree", "Species", "Product", "From", "To", "Length", "Small end", "Sound volume",
      "Value",
    ],
  ]
  for tree in trees {
    start: List<Text> = [tree.plot, "{tree.number}", tree.species]
    if tree.logs.is_empty() { rows.push(start + [no_product(tree.species, priced)]) }
    for log in tree.logs { rows.push(start + log_cells(log)) }
  }

  unicode.format_table(rows, [Align.left, :right, :left, :left] + List.filled(6, Align.right))
}

fn log_cells(log: Log) -> List<Text> {
  value = Usd.from_decimal(log.value(), :half_up) else panic("fewer places always fit")
  [
    log.product,
    "{log.bottom}",
    "{log.top}",
    "{log.length}",
    "{log.small_end}",
    log.volume.text().without_trailing_zeros(),
    "{value}",
  ]
}
