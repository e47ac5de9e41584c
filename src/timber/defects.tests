// What a tree's defects take off its logs and its value.
import server/scenarios
import ./woodlots { Woodlot, product, tree, with_defects }

table Rot          | defects: Str                                     | lost: Str            | value: Str {
  same_stretch     | `[{"to": 4, "loss": 60}, {"to": 4, "loss": 60}]` | "64.00"              | "192.00"
  part_shared      | `[{"to": 8, "loss": 60}, {"from": 4, "to": 12, "loss": 70}]` | "147.20" | "108.80"
  half_wholly_lost | `[{"loss": 70}, {"to": 8, "loss": 90}]`          | "217.60"             | "38.40"
  under_all        | `[{"loss": 30}, {"to": 4, "loss": 50}]`          | "108.80"             | "147.20"
  end_to_end       | `[{"to": 4, "loss": 60}, {"from": 4, "to": 8, "loss": 60}]` | "76.80"   | "179.20"
}

test "overlapping defects take no more wood than they cover" with scenarios {
  rot = each(Rot.all)
  woodlot = with_defects(rot.defects)
  expect woodlot.total() == ["Total", "256.00", rot.lost, "0.00", "0.00", "0.00", "0.00", rot.value]

  // A sound board foot is worth a dollar.
  expect woodlot.run().stdout.contains("{rot.value}  board feet")
}

test "a single defect of 100% still has to be cut out" with scenarios {
  ran = with_defects(`[{"to": 4, "loss": 100}]`).run("--logs")
  expect ran.stdout.lines()[1].words().list() == ["1", "1", "oak", "none"]
}

test "the loss along a log may still average below 1%" with scenarios {
  expect with_defects(`[{"to": 8, "loss": 1}]`).worth() == "254.72"
}

test "a loss of 0 or a grade of 1 is enough for a defect" with scenarios {
  (defects, worth) = each(
    (`[{"from": 7, "to": 9, "loss": 0}]`, "256.00"),
    (`[{"from": 7, "to": 9, "grade": 1}]`, "256.00"),
    (`[{"from": 7, "to": 9, "loss": 100}]`, "0.00"),
  )
  expect with_defects(defects).worth() == worth
}

test "a defect whose to is null runs to the tip" with scenarios {
  expect with_defects(`[{"to": null, "loss": 5}]`).worth() == "243.20"
}

test "defects that only add up to 100% needn't be cut out" with scenarios {
  half = `{"from": 7, "to": 9, "loss": 50}`
  expect with_defects("[{half}, {half}]").worth() == "224.00"
}

// The log has half a foot of trim, which is the top of this tree.
fn with_trim(defects: Str) -> Woodlot {
  Woodlot { products: [product(trim: "0.5")], plots: [[tree(height: "16.5", defects: defects)]] }
}

test "a defect that's wholly in the trim counts against the log" with scenarios {
  rotten = with_trim(`[{"from": 16, "loss": 66}]`)
  expect rotten.logs() == ["sawlog 0.0 16.5 16.0 20.0 250.88 250.88"]
  expect rotten.worth() == "250.88"
  expect with_trim(`[{"from": 16, "loss": 100}]`).logs() == ["none"]
}
