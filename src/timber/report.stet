// Lays out the library's answers as plain-text tables.
import timber { Appraisal, CutTree, Log, Statement, Usd }
import unicode { Align }

// Returns a table of the stand's trees and volumes, and then one of its money.
pub fn of_appraisal(found: Appraisal) -> Text { "{volume_table(found)}\n{money_table(found)}" }

fn volume_table(found: Appraisal) -> Text {
  var rows: List<List<Text>> = [["Species", "Trees", "Product", "Sound volume"]]
  for species in found.species {
    trees = species.trees.to_int(:half_up).with_commas()
    if species.volumes.is_empty() { rows.push([species.name, trees, "none"]) }
    for index, each in species.volumes {
      start: List<Text> = if index == 0 { [species.name, trees] } else { ["", ""] }
      rows.push(start + [each.product, each.volume.text().with_commas(), each.unit.label])
    }
  }

  unicode.format_table(rows, [:left, :right, :left, :right])
}

fn money_table(found: Appraisal) -> Text {
  var rows: List<List<Text>> = [
    [
      "Dollars", "At the mill", "Defects", "Felling", "Hauling", "Margin", "Roads",
      "Standing value",
    ],
  ]
  for species in found.species { rows.push(money_row(species.name, species.money)) }

  // If no species has any value, none bears the roads.
  unshared = found.total.roads - found.species.sum(species => species.money.roads)
  if unshared != 0 {
    rows.push(money_row("Unshared roads", Statement { roads: unshared }))
  }

  rows.push(money_row("Total", found.total))
  unicode.format_table(rows, [Align.left] + List.filled(7, Align.right))
}

fn money_row(label: Str, money: Statement) -> List<Text> {
  amounts = [
    money.gross,
    money.defects,
    money.felling,
    money.hauling,
    money.margin,
    money.roads,
    money.value(),
  ]
  [Text(label)] + amounts.map(amount => amount.text().with_commas())
}

// Returns a line for each log of each measured tree, for checking in the woods.
pub fn of_logs(trees: [CutTree]) -> Text {
  var rows: List<List<Text>> = [
    [
      "Plot", "Tree", "Species", "Product", "From", "To", "Length", "Small end", "Sound volume",
      "Value",
    ],
  ]
  for tree in trees {
    start: List<Text> = [tree.plot, "{tree.number}", tree.species]
    if tree.logs.is_empty() { rows.push(start + ["none"]) }
    for log in tree.logs { rows.push(start + log_cells(log)) }
  }

  unicode.format_table(rows, [Align.left, :right, :left, :left] + List.filled(6, Align.right))
}

fn log_cells(log: Log) -> List<Text> {
  value = Usd.from_decimal(log.value(), :half_up) else panic("fewer places always fit")
  [
    log.product,
    "{log.bottom}",
    "{log.top}",
    "{log.length}",
    "{log.small_end}",
    log.volume.text().without_trailing_zeros(),
    "{value}",
  ]
}
