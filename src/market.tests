import ./samples { pulp, sale, sale_of, sawlog, tables }

test "a species has an offer for each length of each product that takes it" {
  pine = sale().offers(tables(), "pine")
  expect pine.map(offer => "{offer.product} {offer.length}")
    == ["sawlog 8.0", "sawlog 12.0", "sawlog 16.0", "pulp 8.0"]
  expect sale().offers(tables(), "oak").all(offer => offer.product == "sawlog")
  expect sale().offers(tables(), "elm").is_empty()
}

test "an offer has its species' price, and the haul to its own mill" {
  pine = sale().offers(tables(), "pine")
  expect pine[0].price == 400 and pine[0].felling == 150 and pine[0].hauling == 50
  expect pine[3].price == 100 and pine[3].felling == 40 and pine[3].hauling == 20
}

test "an offer keeps every fraction of its product's terms" {
  odd = Product {
    ..pulp(),
    trim: 0.3,
    min_diameter: 10.5,
    max_diameter: 20.7,
    prices: Map.of_pairs([("pine", 99.99)]),
    felling: 40.01,
    miles: 12.5,
    hauling_per_mile: 0.401,
  }

  offer = Sale { ..sale_of([("odd", odd)]), margin: 12.25 }.offers(tables(), "pine")[0]
  expect offer.trim == 0.3 and offer.min_diameter == 10.5 and offer.max_diameter == 20.7
  expect offer.price == 99.99 and offer.felling == 40.01
  expect offer.hauling == 5.0125 and offer.margin == 12.25
}

test "a sale can only name what the tables have" {
  sale().check(tables())
  expect sale_of([("saw", Product { ..sawlog(), volume_table: "doyl" })])
    .check(tables()) fails :no_volume_table("saw", "doyl")
  expect sale_of([("pulp", Product { ..pulp(), lengths: [8, 4] })])
    .check(tables()) fails :no_length("pulp", 4)

  misspelled = Product { ..sawlog(), prices: Map.of_pairs([("oka", 900)]) }
  expect sale_of([("saw", misspelled)]).check(tables()) fails :no_taper("saw", "oka")
}
