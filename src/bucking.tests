import ./market { Product }
import ./measurements { Defect, Tree }
import ./samples { pulp, sale, sale_of, sawlog, stem_of, tables, tree }
import ./units { LogLength }
import ./volumes { Row, VolumeTable }

fn logs_of(standing: Tree, products: [(Text, Product)]) -> List<Text> {
  offers = sale_of(products).offers(tables(), standing.species)
  buck(stem_of(standing), offers).map(log => "{log.product} {log.bottom}-{log.top}")
}

test "the butt goes to the sawmill, and the top to pulp" {
  long = Product { ..sawlog(), lengths: [16] }
  expect logs_of(tree("pine"), [("pulp", pulp()), ("saw", long)])
    == ["saw 1.0-17.5", "saw 17.5-34.0", "pulp 34.0-42.0", "pulp 42.0-50.0", "pulp 50.0-58.0"]
}

test "the best single log is passed over when two others earn more" {
  // One 16 ft log has 121 board feet. Two of 12 ft have 108 and 60.75.
  forked = Tree { ..tree("oak"), usable_height: 26 }
  expect logs_of(forked, [("saw", Product { ..sawlog(), lengths: [16, 12] })])
    == ["saw 1.0-13.5", "saw 13.5-26.0"]
}

test "culled wood is cut out" {
  nailed = Tree { ..tree("oak", [Defect { from: 4, to: 6.3, loss: 100 }]), usable_height: 23 }
  expect logs_of(nailed, [("saw", Product { ..sawlog(), lengths: [16] })]) == ["saw 6.3-22.8"]
}

test "a log is chosen by its loss, with each stretch stopped at 100%" {
  // The lowest log has 121 board feet, and the rot takes one of its 16.5 feet, though it adds up to
  // 2.7. That earns $78, and a sound log above the rot has 100 board feet, which earn $70.
  rot = List.filled(3, Defect { to: 2, loss: 90 })
  forked = Tree { ..tree("oak", rot), dbh: 19.2, usable_height: 20 }
  expect logs_of(forked, [("saw", Product { ..sawlog(), lengths: [16] })]) == ["saw 1.0-17.5"]
}

test "the mill with the higher price loses if it's too far away" {
  near = Product { ..sawlog(), lengths: [16] }
  far = Product { ..near, prices: Map.of_pairs([("oak", 1100)]), miles: 100 }
  forked = Tree { ..tree("oak"), usable_height: 18 }
  expect logs_of(forked, [("far", far), ("near", near)]) == ["near 1.0-17.5"]
  expect logs_of(forked, [("far", Product { ..far, miles: 50 }), ("near", near)])
    == ["far 1.0-17.5"]
}

test "a tie goes to the earlier product" {
  forked = Tree { ..tree("pine"), usable_height: 9.5 }
  expect logs_of(forked, [("b", pulp()), ("a", pulp())]) == ["b 1.0-9.0"]
}

test "a tie goes to the lower log, and then to the length listed first" {
  // Every bolt here has the same volume, whatever its length or its place.
  var flat = tables()
  flat.volumes["bolts"] = VolumeTable {
    unit: :cords,
    lengths: [8, 9],
    rows: List.filled_by(30, diameter => Row { diameter, volumes: [0.1, 0.1] }),
  }

  (first, second) = each((LogLength(8), LogLength(9)), (LogLength(9), LogLength(8)))
  offers = sale_of([("pulp", Product { ..pulp(), lengths: [first, second] })]).offers(flat, "pine")
  expect buck(stem_of(Tree { ..tree("pine"), usable_height: 15 }), offers) is [log]
    and log.bottom == 1
    and log.length == first
}

test "a log that would earn nothing stays in the woods" {
  expect logs_of(tree("pine"), [("pulp", Product { ..pulp(), felling: 70 })]).is_empty()
  expect logs_of(tree("pine"), [("pulp", Product { ..pulp(), felling: 69.99 })]).size == 7
}

test "a stem with no buyer, or no usable wood, has no logs" {
  expect logs_of(tree("elm"), [("saw", sawlog())]).is_empty()
  expect logs_of(Tree { ..tree("oak"), usable_height: each(0, 1, 9.4) }, [("saw", sawlog())])
    .is_empty()
}
