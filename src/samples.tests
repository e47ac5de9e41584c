// Tables and terms that the tests share, with numbers that are easy to work by hand.
import ./cruise { Cruise }
import ./market { Offer, Price, Product, Sale, Tables }
import ./measurements { Defect, Tree }
import ./stems { Stem }
import ./taper { Point, Taper }
import ./volumes { Row, Volume, VolumeTable }

// An 80 ft tree with a DBH of 20 inches loses an inch in every four feet.
pub fn cone() -> Taper {
  [Point { height: 0, diameter: 100 }, Point { height: 100, diameter: 0 }]
}

// The Doyle rule gives (diameter - 4)² board feet for 16 feet. A pulp bolt has a hundredth of a
// cord for each inch.
pub fn tables() -> Tables {
  doyle = VolumeTable {
    unit: :board_feet,
    lengths: [8, 12, 16],
    rows: List.filled_by(26, i => {
      quarter = Volume.units(i * i * 250)
      Row { diameter: i + 4, volumes: [quarter * 2, quarter * 3, quarter * 4] }
    }),
  }

  bolts = VolumeTable {
    unit: :cords,
    lengths: [8],
    rows: List.filled_by(30, diameter => Row { diameter, volumes: [Volume.units(diameter * 10)] }),
  }

  Tables {
    tapers: Map.of_pairs([("oak", cone()), ("pine", cone()), ("elm", cone())]),
    volumes: Map.of_pairs([("doyle", doyle), ("bolts", bolts)]),
  }
}

pub fn sawlog() -> Product {
  Product {
    volume_table: "doyle",
    lengths: [8, 12, 16],
    trim: 0.5,
    min_diameter: 10,
    worst_grade: 2,
    prices: Map.of_pairs([("oak", 1000), ("pine", 400)]),
    felling: 150,
    miles: 25,
    hauling_per_mile: 2,
  }
}

pub fn pulp() -> Product {
  Product {
    volume_table: "bolts",
    lengths: [8],
    min_diameter: 4,
    prices: Map.of_pairs([("pine", 100)]),
    felling: 40,
    miles: 50,
    hauling_per_mile: 0.4,
  }
}

pub fn sale_of(products: [(Text, Product)]) -> Sale {
  Sale {
    stump_height: 1,
    products: Map.of_pairs(products),
    roads: Map.of_pairs([("landing", 700), ("culvert", 300)]),
    margin: 10,
  }
}

pub fn sale() -> Sale { sale_of([("sawlog", sawlog()), ("pulp", pulp())]) }

pub fn long_logs() -> Sale { sale_of([("saw", Product { ..sawlog(), lengths: [16] })]) }

pub fn tree(species: Str, defects: List<Defect> = []) -> Tree {
  Tree { species, dbh: 20, height: 80, defects }
}

// This has room for one 16 ft sawlog, of 121 board feet. It earns $84.70 as oak, and $19.36 as
// pine.
pub fn short(species: Str) -> Tree { Tree { ..tree(species), usable_height: 17.5 } }

pub fn stem_of(tree: Tree) -> Stem { Stem.new(tree, cone(), 1) }

// Ten acres, sampled by plots of a tenth of an acre, so that a lone plot's tree stands for 100.
pub fn cruise_of(plots: [List<Tree>]) -> Cruise {
  var named = Map<Text, List<Tree>>()
  for index, trees in plots { named["P{index + 1}"] = trees }
  Cruise { acres: 10, design: :fixed_acres(0.1), plots: named }
}

// The rest make the largest job that the limits allow. A giant has 400 logs of 100,000 tons each.

pub fn giant(species: Str) -> Tree { Tree { species, dbh: 500, height: 400 } }

pub fn giant_tables() -> Tables {
  cylinder: Taper = [Point { height: 0, diameter: 400 }, Point { height: 100, diameter: 400 }]
  huge = VolumeTable {
    unit: :tons,
    lengths: [1],
    rows: [Row { diameter: 2000, volumes: [100_000] }],
  }

  Tables {
    tapers: Map.of_pairs([("oak", cylinder), ("pine", cylinder)]),
    volumes: Map.of_pairs([("huge", huge)]),
  }
}

pub fn giant_product(price: Price) -> Product {
  Product {
    ..pulp(),
    volume_table: "huge",
    lengths: [1],
    prices: Map.of_pairs([("oak", price), ("pine", price)]),
  }
}
