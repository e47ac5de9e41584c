// Why what's proved of a stem and its offers holds of the tree and the sale that they came from.
part of rules

pub spec fn is_stem_of(tables: Tables, sale: Sale, tree: Tree, stem: Stem) -> Bool {
  taper = tables.tapers.get(tree.species) else return false
  stem.stump == sale.stump_height
    and stem.top == (tree.usable_height else tree.height)
    and stem.defects == tree.defects
    and every at: Feet {
      if at <= stem.top {
        stem.diameter(at) == diameter_at(taper, tree.dbh, tree.height, at)
      }
    }
}

pub proof fn plan_is_cutting(
  tables: Tables,
  sale: Sale,
  tree: Tree,
  stem: Stem,
  offers: [Offer],
  plan: [Log],
) {
  require is_stem_of(tables, sale, tree, stem),
    market.are_offers(tables, sale, tree.species, offers)
  require bucking.is_plan(stem, offers, plan)
  claim is_cutting(tables, sale, tree, plan)
}

// The search leaves out no log that the sale permits.
pub proof fn cutting_is_plan(
  tables: Tables,
  sale: Sale,
  tree: Tree,
  stem: Stem,
  offers: [Offer],
  cutting: [Log],
) {
  require is_stem_of(tables, sale, tree, stem),
    market.are_offers(tables, sale, tree.species, offers)
  require is_cutting(tables, sale, tree, cutting)
  claim bucking.is_plan(stem, offers, cutting)

  prove every log in cutting { bucking.is_offered(stem, offers, log) } by {
    saleable_is_offered(tables, sale, tree, stem, offers, log)
  }
}

proof fn saleable_is_offered(
  tables: Tables,
  sale: Sale,
  tree: Tree,
  stem: Stem,
  offers: [Offer],
  log: Log,
) {
  require is_stem_of(tables, sale, tree, stem),
    market.are_offers(tables, sale, tree.species, offers)
  require is_saleable(tables, sale, tree, log)
  claim bucking.is_offered(stem, offers, log)

  if offers.first_where(offer => offer.product == log.product and offer.length == log.length)
      is some(offer) {
    saleable_is_cut(tables, sale, tree, stem, offer, log)
  }
}

proof fn saleable_is_cut(
  tables: Tables,
  sale: Sale,
  tree: Tree,
  stem: Stem,
  offer: Offer,
  log: Log,
) {
  require is_stem_of(tables, sale, tree, stem), market.is_offer(tables, sale, tree.species, offer)
  require is_saleable(tables, sale, tree, log),
    offer.product == log.product,
    offer.length == log.length
  claim bucking.is_log_for(stem, offer, log)

  prove logs.is_permitted(stem, offer, log.bottom)
  prove not logs.is_off_table(stem, offer, log.bottom)
}

pub proof fn cutting_is_harmless(tables: Tables, sale: Sale, tree: Tree, cutting: [Log]) {
  require is_cutting(tables, sale, tree, cutting)
  claim is_harmless(tables, sale, tree, cutting)

  prove every log in cutting {
    sale.stump_height <= log.bottom < log.top <= (tree.usable_height else tree.height)
      and is_thick_enough(tables, sale, tree, log)
  } by {
    saleable_is_thick_enough(tables, sale, tree, log)
  }
}

proof fn saleable_is_thick_enough(tables: Tables, sale: Sale, tree: Tree, log: Log) {
  require is_saleable(tables, sale, tree, log)
  claim sale.stump_height <= log.bottom < log.top <= (tree.usable_height else tree.height)
  claim is_thick_enough(tables, sale, tree, log)

  if tables.tapers.get(tree.species) is some(table) {
    prove every at: Feet {
      if at <= log.top {
        diameter_at(table, tree.dbh, tree.height, at) >= log.small_end
      }
    } by {
      taper.never_widens(table, tree.dbh, tree.height, at, log.top)
    }
  }
}

pub proof fn volumes_agree(tables: Tables, sale: Sale, tree: Tree, stem: Stem, offers: [Offer]) {
  require is_stem_of(tables, sale, tree, stem),
    market.are_offers(tables, sale, tree.species, offers)
  claim bucking.has_volumes(stem, offers, 0) == is_on_tables(tables, sale, tree)

  if is_on_tables(tables, sale, tree) {
    prove every bottom: Feet {
      every offer in offers { not logs.is_off_table(stem, offer, bottom) }
    } by {
      offer_has_volume(tables, sale, tree, stem, offer, bottom)
    }
  } else if bucking.has_volumes(stem, offers, 0) {
    products_have_volumes(tables, sale, tree, stem, offers)
  }
}

proof fn offer_has_volume(
  tables: Tables,
  sale: Sale,
  tree: Tree,
  stem: Stem,
  offer: Offer,
  bottom: Feet,
) {
  require is_stem_of(tables, sale, tree, stem), market.is_offer(tables, sale, tree.species, offer)
  require is_on_tables(tables, sale, tree)
  claim not logs.is_off_table(stem, offer, bottom)

  if logs.is_permitted(stem, offer, bottom)
      and tables.tapers.get(tree.species) is some(table)
      and sale.products.get(offer.product) is some(product) {
    top = Feet.units(bottom.units + offer.length.units + offer.trim.units)
    prove permits(sale, product, table, tree, offer.length, bottom, top)
    prove has_volume(tables, product, offer.length, stem.diameter(top))
  }
}

proof fn products_have_volumes(
  tables: Tables,
  sale: Sale,
  tree: Tree,
  stem: Stem,
  offers: [Offer],
) {
  require is_stem_of(tables, sale, tree, stem),
    market.are_offers(tables, sale, tree.species, offers)
  require bucking.has_volumes(stem, offers, 0)
  claim is_on_tables(tables, sale, tree)

  if tables.tapers.get(tree.species) is some(table) {
    prove every name, product in sale.products {
      every length: LogLength, bottom: Feet, top: Feet {
        if permits(sale, product, table, tree, length, bottom, top) {
          has_volume(tables, product, length, diameter_at(table, tree.dbh, tree.height, top))
        }
      }
    } by {
      if offers.first_where(offer => offer.product == name and offer.length == length)
          is some(offer) {
        prove market.is_offer(tables, sale, tree.species, offer)
        prove logs.is_permitted(stem, offer, bottom)
        prove not logs.is_off_table(stem, offer, bottom)
      }
    }
  }
}
