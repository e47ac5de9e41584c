// What the library promises of a tree's logs, in terms of the caller's own tables, sale and
// measurements. Nothing here runs. `cut_sample` claims it of every tree.
part proofs/rules

import ./bucking
import ./logs { Log, Rates }
import ./market { Offer, Product, Sale, Tables }
import ./measurements { Tree }
import ./stems { Stem }
import ./taper { Taper, diameter_at }
import ./units { Feet, Inches, LogLength }
import ./volumes { listed_volume }

// Says that each log may be sold from this tree, and ends before the next begins.
pub spec fn is_cutting(tables: Tables, sale: Sale, tree: Tree, cutting: [Log]) -> Bool {
  (every log in cutting { is_saleable(tables, sale, tree, log) }) and every i in 0..cutting.size {
    every j in i + 1..cutting.size { cutting[i].top <= cutting[j].bottom }
  }
}

// Says that the product that the log names permits it, and that all its numbers are right.
pub spec fn is_saleable(tables: Tables, sale: Sale, tree: Tree, log: Log) -> Bool {
  opaque
  taper = tables.tapers.get(tree.species) else return false
  product = sale.products.get(log.product) else return false
  price = product.prices.get(tree.species) else return false
  table = tables.volumes.get(product.volume_table) else return false
  listed = listed_volume(table, log.length, log.small_end, product.scaling) else return false
  rates = Rates {
    unit: table.unit,
    price: price.units * 100,
    felling: product.felling.units * 100,
    hauling: product.miles.units * product.hauling_per_mile.units,
    margin: sale.margin,
  }

  permits(sale, product, taper, tree, log.length, log.bottom, log.top)
    and log.small_end == diameter_at(taper, tree.dbh, tree.height, log.top)
    and logs.is_priced(log, rates, listed, stems.unsound_share(tree.defects, log.bottom, log.top))
}

spec fn permits(
  sale: Sale,
  product: Product,
  taper: Taper,
  tree: Tree,
  length: LogLength,
  bottom: Feet,
  top: Feet,
) -> Bool {
  product.prices.has(tree.species)
    and product.lengths.has(length)
    and top.units == bottom.units + length.units + product.trim.units
    and sale.stump_height <= bottom
    and top <= (tree.usable_height else tree.height)
    and diameter_at(taper, tree.dbh, tree.height, top) >= product.min_diameter
    and (product.max_diameter is not some(largest)
      or diameter_at(taper, tree.dbh, tree.height, bottom) <= largest)
    and stems.is_clear(tree.defects, bottom, top, product.worst_grade)
}

// Says that no other way to cut the tree earns the owner more, and that every log earns something.
pub spec fn is_most_valuable(tables: Tables, sale: Sale, tree: Tree, cutting: [Log]) -> Bool {
  (every log in cutting { bucking.net(log) > 0 }) and every other: List<Log> {
    if is_cutting(tables, sale, tree, other) { bucking.worth(other) <= bucking.worth(cutting) }
  }
}

// Says that no wood is sold twice or from outside the usable stem, and that no mill gets a log
// that's too thin anywhere along it.
pub spec fn is_harmless(tables: Tables, sale: Sale, tree: Tree, cutting: [Log]) -> Bool {
  (every at: Feet { cutting.count(log => log.bottom <= at < log.top) <= 1 })
    and every log in cutting {
      sale.stump_height <= log.bottom < log.top <= (tree.usable_height else tree.height)
        and is_thick_enough(tables, sale, tree, log)
    }
}

spec fn is_thick_enough(tables: Tables, sale: Sale, tree: Tree, log: Log) -> Bool {
  taper = tables.tapers.get(tree.species) else return false
  product = sale.products.get(log.product) else return false
  every at: Feet {
    if at <= log.top and at <= tree.height {
      diameter_at(taper, tree.dbh, tree.height, at) >= product.min_diameter
    }
  }
}

// Says that the tree has a taper table, and that every log permitted from it has a volume.
pub spec fn is_on_tables(tables: Tables, sale: Sale, tree: Tree) -> Bool {
  opaque
  taper = tables.tapers.get(tree.species) else return false
  every _, product in sale.products {
    every length: LogLength, bottom: Feet, top: Feet {
      if permits(sale, product, taper, tree, length, bottom, top) {
        has_volume(tables, product, length, diameter_at(taper, tree.dbh, tree.height, top))
      }
    }
  }
}

spec fn has_volume(tables: Tables, product: Product, length: LogLength, small_end: Inches) -> Bool {
  table = tables.volumes.get(product.volume_table) else return false
  listed_volume(table, length, small_end, product.scaling) is not none
}
