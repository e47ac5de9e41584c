// The terms that the claims of `cut_sample` and `appraise` use. Nothing here runs. The terms for
// one tree's logs are in rules.stet.
part of appraisal

spec data Measured { plot: Text, number: Int, tree: Tree }

// Lists all the trees of these plots, in order.
spec fn tally(plots: [MapEntry<Text, List<Tree>>]) -> [Measured] {
  plots.flat_map(plot => numbered(plot.key, plot.value))
}

spec fn numbered(plot: Str, trees: [Tree]) -> List<Measured> {
  range_list(0, trees.size).map(i => Measured { plot, number: i + 1, tree: trees[i] })
}

spec fn are_on_tables(tables: Tables, sale: Sale, sample: Cruise) -> Bool {
  every _, trees in sample.plots {
    every tree in trees { rules.is_on_tables(tables, sale, tree) }
  }
}

spec fn are_cut(tables: Tables, sale: Sale, measured: [Measured], cut: [CutTree]) -> Bool {
  cut.size == measured.size and every i in 0..cut.size { is_cut(tables, sale, measured[i], cut[i]) }
}

spec fn is_cut(tables: Tables, sale: Sale, measured: Measured, cut: CutTree) -> Bool {
  opaque
  tree = measured.tree
  cut.plot == measured.plot
    and cut.number == measured.number
    and cut.species == tree.species
    and cut.dbh == tree.dbh
    and rules.is_cutting(tables, sale, tree, cut.logs)
    and rules.is_harmless(tables, sale, tree, cut.logs)
    and rules.is_most_valuable(tables, sale, tree, cut.logs)
}

// Says that this is the appraisal of these cut trees.
spec fn is_appraisal(
  tables: Tables,
  sale: Sale,
  sample: Cruise,
  cut: [CutTree],
  found: Appraisal,
) -> Bool {
  lines = found.species.map(each => each.money)
  road_costs = sale.roads.values().sum(cost => cost.units)
  borne = if lines.any(line => before_roads(line) > 0) { road_costs } else { 0 }

  // Each species that was measured is listed once, in order of name, and no other is.
  are_names(cut, found.species.map(each => each.name))
    // Its trees, volumes and money are those of its own cut trees, averaged over all the plots.
    and (every each in found.species {
      is_average(tables, sale, sample, cut.filter(tree => tree.species == each.name), each)
    })
    // The total is the species' lines added up, less each road cost once.
    and adds_up(lines, found.total)
    and found.total.roads.units == road_costs
    // The species' shares are that same cost, and not a second one.
    and lines.sum(line => line.roads.units) == borne
    // Each share follows its species' value.
    and statements.are_fair_shares(lines, road_costs)
}

spec fn are_names(cut: [CutTree], names: [Text]) -> Bool {
  (every tree in cut { names.has(tree.species) })
    and (every name in names { cut.any(tree => tree.species == name) })
    and every i in 1..names.size { names[i - 1] < names[i] }
}

spec fn is_average(
  tables: Tables,
  sale: Sale,
  sample: Cruise,
  trees: [CutTree],
  species: SpeciesValue,
) -> Bool {
  species.trees.units == average(sample, trees, _ => 1_000_000)
    and is_average_money(sample, trees, species.money)
    and are_average_volumes(tables, sale, sample, trees, species.volumes)
}

spec fn is_average_money(sample: Cruise, trees: [CutTree], money: Statement) -> Bool {
  money.gross.units == average(sample, trees, tree => tree.logs.sum(log => log.account.gross.units))
    and money.defects.units
      == average(sample, trees, tree => tree.logs.sum(log => log.account.defects.units))
    and money.felling.units
      == average(sample, trees, tree => tree.logs.sum(log => log.account.felling.units))
    and money.hauling.units
      == average(sample, trees, tree => tree.logs.sum(log => log.account.hauling.units))
    and money.margin.units
      == average(sample, trees, tree => tree.logs.sum(log => log.account.margin.units))
}

// Says that there's a line for each product that the trees have a log of, in the sale's order.
spec fn are_average_volumes(
  tables: Tables,
  sale: Sale,
  sample: Cruise,
  trees: [CutTree],
  lines: [ProductVolume],
) -> Bool {
  lines.map(line => line.product) == sale.products.keys().filter(name => has_log_of(trees, name))
    and every line in lines { is_average_volume(tables, sale, sample, trees, line) }
}

spec fn has_log_of(trees: [CutTree], product: Str) -> Bool {
  any tree in trees {
    any log in tree.logs { log.product == product }
  }
}

spec fn is_average_volume(
  tables: Tables,
  sale: Sale,
  sample: Cruise,
  trees: [CutTree],
  line: ProductVolume,
) -> Bool {
  product = sale.products.get(line.product) else return false
  table = tables.volumes.get(product.volume_table) else return false
  line.unit == table.unit
    and line.volume.units == average(sample, trees, tree => volume_in(tree, line.product))
}

spec fn volume_in(tree: CutTree, product: Str) -> Int {
  tree.logs.sum(log => if log.product == product { log.volume.units } else { 0 })
}

// Takes each tree's amount in millionths, and returns the stand's in hundredths.
spec fn average(sample: Cruise, trees: [CutTree], amount_of: fn(CutTree) -> Int) -> Int {
  cruise.over_the_stand(
    sample,
    trees.sum(tree => cruise.weighted(sample.design, amount_of(tree), tree.dbh)),
  )
}
