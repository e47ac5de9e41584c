// The tables and the terms of a sale, and what they come to for each species.
import json { Json }
import ./taper { Taper }
import ./units { Feet, Grade, Inches, LogLength, Percent, Usd, WrittenPercent }
import ./volumes { Column, Scaling, Unit, VolumeTable }

pub data Tables {
  tapers: Map<Text, Taper>,         // by species
  volumes: Map<Text, VolumeTable>,  // by name
}

pub data Sale {
  stump_height: Feet,
  products: Map<Text, Product>,  // by name
  roads: Map<Text, RoadCost>,    // each fixed cost, by what it's for
  margin: WrittenPercent,        // the buyer's share of what the mills pay
}

pub Tables is Json
pub Sale is Json

pub type RoadCost = Usd where 0 <= it <= 1_000_000_000
pub type Price = Usd where 0 <= it <= 100_000
pub type Miles = Decimal(1) where 0 <= it <= 10_000
pub type PricePerMile = Decimal(3) where 0 <= it <= 100

// A kind of log that one mill buys. Its prices and costs are for a thousand board feet, a hundred
// cubic feet, a cord or a ton, according to its volume table.
pub data Product {
  volume_table: Text,
  scaling: Scaling = :down,  // picks the table's row. The limits on diameter aren't rounded by it
  lengths: List<LogLength>,
  trim: Feet = 0,                // extra length that's cut, but not paid for
  min_diameter: Inches,          // at the small end, inside the bark
  max_diameter: Inches? = none,  // at the large end, inside the bark
  worst_grade: Grade? = none,
  prices: Map<Text, Price>,  // at the mill, for each species that it buys
  felling: Price,            // all the work from the stump to the truck
  miles: Miles,              // to the mill
  hauling_per_mile: PricePerMile,
}
  where lengths.size > 0, "must have a length",
    min_diameter <= (max_diameter else min_diameter), "min_diameter is above max_diameter"

// Dollars for a unit's `per_price`. It has places enough for miles times a price per mile.
pub type Rate = Decimal(4) where 0 <= it <= 1_000_000
pub type PriceRate = Rate where it <= 100_000

// The terms on which one length of one product sells, for one species.
pub data Offer {
  product: Text,
  length: LogLength,
  trim: Feet,
  min_diameter: Inches,
  max_diameter: Inches?,
  worst_grade: Grade?,
  unit: Unit,
  volumes: Column,
  scaling: Scaling,
  price: PriceRate,
  felling: PriceRate,
  hauling: Rate,
  margin: Percent,
}

// A sale names something that the tables lack.
pub type Mismatch =
  | no_volume_table(product: Text, name: Text)
  | no_length(product: Text, length: LogLength)
  | no_taper(product: Text, species: Text)

Mismatch is Shown {
  fn text(self) -> Text {
    match self {
      :no_volume_table(product, name) => "{product}: there's no volume table called \"{name}\""
      :no_length(product, length) => "{product}: its volume table has no {length} ft logs"
      :no_taper(product, species) => "{product}: \"{species}\" has a price, but no taper table"
    }
  }
}

// Fails unless the tables have all that the sale names. A price for an unknown species is refused
// too, since a misspelled one would leave the real species with no buyer.
internal fn Sale.check(self, tables: Tables) {
  claim succeeds == is_covered(tables, self)

  for name, product in @products { product.check(tables, name) }
}

fn Product.check(self, tables: Tables, name: Str) {
  claim succeeds == is_product_covered(tables, self)

  for length in @lengths { _ = look_up(tables, name, self, length) }
  for species, _ in @prices {
    if not tables.tapers.has(species) { fail Mismatch.no_taper(name, species) }
  }
}

pub spec fn is_covered(tables: Tables, sale: Sale) -> Bool {
  every _, product in sale.products { is_product_covered(tables, product) }
}

spec fn is_product_covered(tables: Tables, product: Product) -> Bool {
  (every length in product.lengths { has_length(tables, product, length) })
    and every species, _ in product.prices { tables.tapers.has(species) }
}

spec fn has_length(tables: Tables, product: Product, length: LogLength) -> Bool {
  tables.volumes.get(product.volume_table) is some(table) and table.lengths.has(length)
}

// Returns each species that some product has a price for, even a price of 0.
pub fn Sale.priced_species(self) -> Set<Text> {
  claim every species: Text {
    result.has(species) == any _, product in @products { product.prices.has(species) }
  }

  var priced = Set<Text>()
  for _, product in @products {
    for species, _ in product.prices { priced.add(species) }
  }

  priced
}

// Returns every offer for a species, in the order of the products and of their lengths.
internal fn Sale.offers(self, tables: Tables, species: Str) -> List<Offer> {
  claim if succeeds { are_offers(tables, self, species, result) }
  claim if is_covered(tables, self) { succeeds }

  var offers = List<Offer>()
  for name, product in @products {
    price = product.prices.get(species) else continue
    for length in product.lengths {
      (unit, column) = look_up(tables, name, product, length)
      offers.push(Offer {
        product: name,
        length,
        trim: product.trim,
        min_diameter: product.min_diameter,
        max_diameter: product.max_diameter,
        worst_grade: product.worst_grade,
        unit,
        volumes: column,
        scaling: product.scaling,
        price: as_rate(price),
        felling: as_rate(product.felling),
        hauling: Rate.units(product.miles.units * product.hauling_per_mile.units),
        margin: @margin,
      })
    }
  }

  offers
}

// Says that each of these offers is one of the sale's for this species, and that none is left out.
pub spec fn are_offers(tables: Tables, sale: Sale, species: Str, offers: [Offer]) -> Bool {
  (every offer in offers { is_offer(tables, sale, species, offer) })
    and every name, product in sale.products {
      if product.prices.has(species) {
        every length in product.lengths {
          any offer in offers { offer.product == name and offer.length == length }
        }
      }
    }
}

// Says that the offer has exactly the terms of the product that it names.
pub spec fn is_offer(tables: Tables, sale: Sale, species: Str, offer: Offer) -> Bool {
  product = sale.products.get(offer.product) else return false
  price = product.prices.get(species) else return false
  table = tables.volumes.get(product.volume_table) else return false
  product.lengths.has(offer.length)
    and offer.trim == product.trim
    and offer.min_diameter == product.min_diameter
    and offer.max_diameter == product.max_diameter
    and offer.worst_grade == product.worst_grade
    and offer.unit == table.unit
    and volumes.is_column(table, offer.length, offer.volumes)
    and offer.scaling == product.scaling
    and offer.price.units == price.units * 100
    and offer.felling.units == product.felling.units * 100
    and offer.hauling.units == product.miles.units * product.hauling_per_mile.units
    and offer.margin == sale.margin
}

fn as_rate(price: Price) -> PriceRate { Rate.units(price.units * 100) }

fn look_up(tables: Tables, name: Str, product: Product, length: LogLength) -> (Unit, Column) {
  claim succeeds == has_length(tables, product, length)

  volume_table = tables.volumes.get(product.volume_table)
    else fail Mismatch.no_volume_table(name, product.volume_table)
  column = volume_table.column(length) else fail Mismatch.no_length(name, length)
  (volume_table.unit, column)
}
