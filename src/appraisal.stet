// Appraises a stand. `cut_sample` divides the measured trees into logs, and `appraise` scales them
// up to the stand's value.
part appraisal_terms

import big
import ./bucking
import ./cruise { Cruise, Design, Total }
import ./logs { Account, Log }
import ./market { Offer, Sale, Tables }
import ./measurements { Tree }
import ./rules
import ./statements { Statement, adds_up, before_roads }
import ./stems { Stem }
import ./taper { Taper }
import ./units { Amount, Dbh, Usd }
import ./volumes { Unit }

// `number` counts the trees of a plot from 1.
pub data CutTree { plot: Text, number: Int, species: Text, dbh: Dbh, logs: List<Log> }

pub data BadTree { plot: Text, number: Int, reason: TreeProblem }
pub type TreeProblem = no_taper(species: Text) | off_table(logs.OffTable)

BadTree is Shown {
  fn text(self) -> Text {
    why = match @reason {
      :no_taper(species) => "there's no taper table for \"{species}\""
      :off_table(log) => log.text()
    }

    "plot {@plot}, tree {@number}: {why}"
  }
}

// Returns every measured tree with its most valuable logs, in the cruise's order.
pub fn cut_sample(tables: Tables, sale: Sale, sample: Cruise) -> List<CutTree> {
  // It's refused just when the plots cover more than their stand, or the tables lack something that
  // the sale or a tree needs.
  claim succeeds
    == (cruise.plots_fit(sample)
      and market.is_covered(tables, sale)
      and are_on_tables(tables, sale, sample))

  // Each tree comes back once, in its place, with the best logs that its own measurements allow.
  claim if succeeds {
    are_cut(tables, sale, tally(sample.plots.entry_list()), result)
  }

  sample.check()
  sale.check(tables)

  var cut = List<CutTree>(), offers = Map<Text, List<Offer>>()
  spec plots = sample.plots.entry_list()
  spec var done = 0
  for plot, trees in sample.plots {
    invariant 0 <= done <= plots.size and identical(_rest.entry_list(), plots[done..])
    invariant every species, found in offers { market.are_offers(tables, sale, species, found) }
    invariant are_cut(tables, sale, tally(plots[..done]), cut)
    invariant every i in 0..done {
      every tree in plots[i].value { rules.is_on_tables(tables, sale, tree) }
    }

    for index, tree in trees {
      invariant every species, found in offers { market.are_offers(tables, sale, species, found) }
      invariant are_cut(tables, sale, tally(plots[..done]) + numbered(plot, trees[..index]), cut)
      invariant every i in 0..index { rules.is_on_tables(tables, sale, trees[i]) }

      number = index + 1
      taper = tables.tapers.get(tree.species)
        else fail BadTree { plot, number, reason: :no_taper(tree.species) }
      if not offers.has(tree.species) { offers[tree.species] = sale.offers(tables, tree.species) }

      best = cut_tree(tables, sale, tree, taper, offers[tree.species]) catch e {
        fail BadTree { plot, number, reason: :off_table(e) }
      }

      cut.push(CutTree { plot, number, species: tree.species, dbh: tree.dbh, logs: best })
    }

    spec done += 1
  }

  cut
}

fn cut_tree(tables: Tables, sale: Sale, tree: Tree, taper: Taper, offers: [Offer]) -> List<Log> {
  proved require tables.tapers.get(tree.species) == taper
  proved require market.are_offers(tables, sale, tree.species, offers)
  claim succeeds == rules.is_on_tables(tables, sale, tree)
  claim if succeeds { rules.is_cutting(tables, sale, tree, result) }
  claim if succeeds { rules.is_harmless(tables, sale, tree, result) }
  claim if succeeds { rules.is_most_valuable(tables, sale, tree, result) }

  stem = Stem.new(tree, taper, sale.stump_height)
  proof rules.volumes_agree(tables, sale, tree, stem, offers)
  best = bucking.buck(stem, offers)

  // What the offers permit of the stem, the sale permits of the tree.
  proof rules.plan_is_cutting(tables, sale, tree, stem, offers, best)

  // A stem never widens, so a log that's thick enough at its top is thick enough all along.
  proof rules.cutting_is_harmless(tables, sale, tree, best)
  prove every other: List<Log> {
    if rules.is_cutting(tables, sale, tree, other) { bucking.is_plan(stem, offers, other) }
  } by {
    rules.cutting_is_plan(tables, sale, tree, stem, offers, other)
  }

  best
}

pub data Appraisal {
  species: List<SpeciesValue>,  // each one that was measured, in order of name
  total: Statement,
}

pub data SpeciesValue { name: Text, trees: Total, volumes: List<ProductVolume>, money: Statement }

// The stand's volume of one product, after defects.
pub data ProductVolume { product: Text, volume: Total, unit: Unit }

// Returns what the standing timber is worth.
pub fn appraise(tables: Tables, sale: Sale, sample: Cruise) -> Appraisal {
  claim if succeeds {
    cut_sample(tables, sale, sample) returns cut and is_appraisal(tables, sale, sample, cut, result)
  }

  // Plots that cover more than their stand are never valued.
  claim if succeeds { cruise.plots_fit(sample) }

  appraise_cut(tables, sale, sample, cut_sample(tables, sale, sample))
}

// Does the rest of `appraise`, for a caller that needs the logs too. Cutting them is the slow part.
internal fn appraise_cut(tables: Tables, sale: Sale, sample: Cruise, cut: [CutTree]) -> Appraisal {
  claim if succeeds { is_appraisal(tables, sale, sample, cut, result) }

  by_species = cut.group_by(tree => tree.species)
  names = names_in(by_species)
  roads = sale.roads.values().sum(cost => Usd(cost))
  money = statements.share_roads(names.map(name => money_of(sample, by_species[name])), roads)
  species = List.filled_by(names.size, i => {
    trees = by_species[names[i]]
    SpeciesValue {
      name: names[i],
      trees: estimate(sample, trees, _ => 1),
      volumes: volumes_of(tables, sale, sample, trees),
      money: money[i],
    }
  })

  prove species.map(each => each.money) == money
  prove species.map(each => each.name) == names
  prove every name in names {
    by_species[name].size > 0
      and cut.has(by_species[name][0])
      and by_species[name][0].species == name
  }

  prove are_names(cut, names)
  Appraisal { species, total: statements.total_of(money, roads) }
}

fn names_in(by_species: Map<Text, List<CutTree>>) -> List<Text> {
  claim every name in result { by_species.has(name) }
  claim every name, _ in by_species { result.has(name) }
  claim every i in 1..result.size { result[i - 1] < result[i] }

  by_species.keys().sorted()
}

// Scales something that each of these trees has up to the whole stand.
fn estimate(sample: Cruise, trees: [CutTree], amount_of: fn(CutTree) -> Amount) -> Total {
  spec total = average(sample, trees, tree => amount_of(tree).units)
  claim if succeeds { result.units == total }
  claim succeeds == (Int.min_value() <= total <= Int.max_value())

  // On fixed plots, no number of trees or acres moves a total by more than half a hundredth from
  // the measured amount times the stand's area over the plots'. Only one that can't be held fails.
  spec exact = trees.sum(tree => amount_of(tree).units) * sample.acres.units
  claim if sample.design is :fixed_acres(size) {
    divisor = sample.plots.size * size.units * 100
    if succeeds {
      -divisor <= 2 * (result.units * divisor - exact) <= divisor
    } else {
      exact < 0 or exact > Int.max_value() * divisor
    }
  }

  var sum = big.Integer.from_int(0)
  for tree in trees {
    sum = sum.add(sample.design.weigh(amount_of(tree), tree.dbh))
  }

  prove if sample.design is :fixed_acres(_) {
    sum.value() == trees.sum(tree => amount_of(tree).units)
  }

  sample.scale_up(sum)
}

fn money_of(sample: Cruise, trees: [CutTree]) -> Statement {
  claim if succeeds { is_average_money(sample, trees, result) }

  Statement {
    gross: dollars(sample, trees, account => account.gross),
    defects: dollars(sample, trees, account => account.defects),
    felling: dollars(sample, trees, account => account.felling),
    hauling: dollars(sample, trees, account => account.hauling),
    margin: dollars(sample, trees, account => account.margin),
  }
}

fn dollars(sample: Cruise, trees: [CutTree], line_of: fn(Account) -> Amount) -> Usd {
  claim if succeeds {
    result.units == average(sample, trees, tree => tree.logs.sum(log => line_of(log.account).units))
  }

  Usd.units(estimate(sample, trees, tree => tree.logs.sum(log => line_of(log.account))).units)
}

// Leaves out a product that these trees have no log of.
fn volumes_of(tables: Tables, sale: Sale, sample: Cruise, trees: [CutTree]) -> List<ProductVolume> {
  claim if succeeds { are_average_volumes(tables, sale, sample, trees, result) }

  var found = List<ProductVolume>()
  for name, product in sale.products {
    if not trees.any(tree => tree.logs.any(log => log.product == name)) { continue }

    found.push(ProductVolume {
      product: name,
      volume: volume_of(sample, trees, name),
      unit: tables.volumes[product.volume_table].unit,
    })
  }

  found
}

fn volume_of(sample: Cruise, trees: [CutTree], product: Str) -> Total {
  claim if succeeds {
    result.units == average(sample, trees, tree => volume_in(tree, product))
  }

  estimate(sample, trees, tree => tree.logs.sum(log => if log.product == product {
    log.volume
  } else {
    0
  }))
}
