import ./market { Product }
import ./measurements { Defect, Tree }
import ./samples { pulp, sale_of, sawlog, stem_of, tables, tree }

// Cuts the product's longest log.
fn cut_from(pine: Tree, product: Product, bottom: Feet) -> Log? {
  offers = sale_of([("log", product)]).offers(tables(), "pine")
  cut(stem_of(pine), offers[offers.size - 1], bottom)
}

test "a sound log is priced by the thousand board feet" {
  log = cut_from(tree("pine"), sawlog(), 1) else panic("it is permitted")
  expect log.top == 17.5 and log.length == 16 and log.small_end == 15.6 and log.volume == 121
  expect log.account == Account { gross: 48.4, felling: 18.15, hauling: 6.05, margin: 4.84 }
  expect log.value() == 19.36
}

test "a bolt is priced by the cord" {
  log = cut_from(tree("pine"), pulp(), 40) else panic("it is permitted")
  expect log.volume == 0.08
  expect log.account == Account { gross: 8, felling: 3.2, hauling: 1.6, margin: 0.8 }
}

test "cubic feet are priced by the hundred, and tons by the ton" {
  (unit, gross) = each((Unit.cubic_feet, Amount(0.08)), (Unit.tons, Amount(8)))
  var measured = tables()
  measured.volumes["bolts"].unit = unit
  offer = sale_of([("log", pulp())]).offers(measured, "pine")[0]
  log = cut(stem_of(tree("pine")), offer, 40) else panic("it is permitted")
  expect log.volume == 0.08 and log.account.gross == gross
  expect log.account.felling * 5 == gross * 2 and log.account.hauling * 5 == gross
}

test "rot lowers what the mill pays, but not the cost of getting there" {
  log = cut_from(tree("pine", [Defect { loss: 50 }]), sawlog(), 1) else panic("it is permitted")
  expect log.volume == 60.5
  expect log.account
    == Account { gross: 48.4, defects: 24.2, felling: 18.15, hauling: 6.05, margin: 2.42 }
  expect log.value() == -2.42
}

test "a log and its trim have to fit between the stump and the usable height" {
  forked = Tree { ..tree("pine"), usable_height: 17.5 }
  expect cut_from(forked, sawlog(), 1) is not none
  expect cut_from(forked, sawlog(), 0.9) is none
  expect cut_from(forked, sawlog(), 1.1) is none
  expect cut_from(forked, sawlog(), 400) is none
}

test "the minimum diameter is met at the very top, trim included" {
  expect cut_from(tree("pine"), sawlog(), 23.5) is some(log) and log.small_end == 10
  expect cut_from(tree("pine"), sawlog(), 23.6) is none
}

test "the maximum diameter is met at the bottom" {
  narrow = Product { ..pulp(), max_diameter: 15 }
  expect cut_from(tree("pine"), narrow, 20) is not none
  expect cut_from(tree("pine"), narrow, 19.6) is none
}

test "a log has to be of its product's grade" {
  knotty = tree("pine", [Defect { grade: 3 }])
  expect cut_from(knotty, sawlog(), 1) is none
  expect cut_from(knotty, pulp(), 1) is not none
}

test "a log that's too large for its table is refused, and not guessed at" {
  expect cut_from(Tree { ..tree("pine"), dbh: 40 }, sawlog(), 1) fails OffTable {
    product: "log",
    small_end: 31.2,
  }
}

test "a mill that scales to the nearest inch pays for 16 inches in a log of 15.8" {
  pine = Tree { ..tree("pine"), dbh: 20.3 }
  expect cut_from(pine, sawlog(), 1) is some(log) and log.small_end == 15.8 and log.volume == 121
  expect cut_from(pine, Product { ..sawlog(), scaling: :nearest }, 1) is some(log)
    and log.small_end == 15.8
    and log.volume == 144
}

test "a bolt is scaled to the nearest inch too" {
  log = cut_from(tree("pine"), Product { ..pulp(), scaling: :nearest }, 38)
    else panic("it is permitted")
  expect log.small_end == 8.5 and log.volume == 0.09
}

test "scaling doesn't change which logs meet the minimum diameter" {
  mill = Product { ..sawlog(), scaling: :nearest, min_diameter: 12 }
  expect cut_from(tree("pine"), mill, 15.5) is some(log) and log.small_end == 12

  // These have small ends of 11.9 and 11.5.
  expect cut_from(tree("pine"), mill, each(15.6, 17.5)) is none
  expect cut_from(tree("pine"), Product { ..mill, min_diameter: 11.5 }, 17.5) is some(log)
    and log.volume == 64
  expect cut_from(tree("pine"), Product { ..mill, min_diameter: 12.3 }, 13.9) is some(log)
    and log.small_end == 12.4
    and log.volume == 64
}

test "scaling doesn't round the large end" {
  // The large ends are 15.1 and 14.6.
  mill = Product { ..pulp(), scaling: :nearest, max_diameter: 15 }
  expect cut_from(tree("pine"), mill, 19.6) is none
  expect cut_from(tree("pine"), Product { ..mill, max_diameter: 14.6 }, 21.6) is not none
}
