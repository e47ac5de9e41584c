// How a product's scaling changes the logs and their value.
import server/scenarios
import ./woodlots { Woodlot, doyle, product, tree }

const nearest = `"nearest"`
const down = `"down"`

fn scaled(scaling: Str?, trees: List<Text>) -> Woodlot {
  Woodlot { volumes: doyle, products: [product(scaling: scaling)], plots: [trees] }
}

const five_oaks: List<Text> = ["19.4", "19.5", "20", "20.4", "20.5"].map(dbh => tree(dbh: dbh))

test "a mill may scale to the nearest inch, and --logs still shows the tenths" with scenarios {
  woodlot = scaled(nearest, five_oaks)
  expect woodlot.logs() == [
    "sawlog 0.0 16.0 16.0 19.4 225 225.00",
    "sawlog 0.0 16.0 16.0 19.5 256 256.00",
    "sawlog 0.0 16.0 16.0 20.0 256 256.00",
    "sawlog 0.0 16.0 16.0 20.4 256 256.00",
    "sawlog 0.0 16.0 16.0 20.5 289 289.00",
  ]
  expect woodlot.worth() == "1,282.00"
}

test "a mill scales down if it says so, or says nothing" with scenarios {
  woodlot = each(scaled(down, five_oaks), scaled(none, five_oaks))
  expect woodlot.logs() == [
    "sawlog 0.0 16.0 16.0 19.4 225 225.00",
    "sawlog 0.0 16.0 16.0 19.5 225 225.00",
    "sawlog 0.0 16.0 16.0 20.0 256 256.00",
    "sawlog 0.0 16.0 16.0 20.4 256 256.00",
    "sawlog 0.0 16.0 16.0 20.5 256 256.00",
  ]
  expect woodlot.worth() == "1,218.00"
}

test "two products that share a table each have their own scaling" with scenarios {
  woodlot = Woodlot {
    volumes: doyle,
    products: [product(), product(name: "export", scaling: nearest, prices: `{"oak": 950}`)],
    plots: [[tree(dbh: "19.4"), tree(dbh: "19.5")]],
  }

  expect woodlot.logs()
    == ["sawlog 0.0 16.0 16.0 19.4 225 225.00", "export 0.0 16.0 16.0 19.5 256 243.20"]
  expect woodlot.worth() == "468.20"
}

test "a log moves to where its mill's scaling pays most" with scenarios {
  tall = tree(dbh: "22", height: "100", usable_height: "20", defects: `[{"to": 4, "loss": 20}]`)
  (scaling, log, worth) = each(
    (nearest, "sawlog 4.0 20.0 16.0 19.8 256 256.00", "256.00"),
    (down, "sawlog 2.1 18.1 16.0 20.0 249.9072 249.91", "249.91"),
  )
  woodlot = Woodlot { ..scaled(scaling, [tall]), tip_diameter: 50 }
  expect woodlot.logs() == [log] and woodlot.worth() == worth
}

test "defects, costs and the margin follow from the scaled volume" with scenarios {
  woodlot = Woodlot {
    volumes: doyle,
    margin: "10",
    products: [product(scaling: nearest, felling: "100", miles: "25", hauling_per_mile: "2")],
    plots: [[tree(dbh: "19.5", defects: `[{"loss": 25}]`)]],
  }

  expect woodlot.run().stdout.contains(" 192.00  board feet")
  expect woodlot.total()
    == ["Total", "256.00", "64.00", "25.60", "12.80", "19.20", "0.00", "134.40"]
}

test "scaling doesn't round the DBH that a prism counts by" with scenarios {
  (scaling, worth) = each((nearest, "2,468.73"), (down, "2,169.78"))
  woodlot = Woodlot { ..scaled(scaling, [tree(dbh: "19.5")]), design: `"prism": 20` }
  expect woodlot.worth() == worth
}
