import timber { ProductVolume, SpeciesValue }
import ../samples { cruise_of, sale }

test "the report has a line for each product, and one of money for each species" {
  money = Statement {
    gross: 12_100,
    defects: 100,
    felling: 1815,
    hauling: 605,
    margin: 1200,
    roads: 9000,
  }

  volumes: List<ProductVolume> = [
    ProductVolume { product: "saw", volume: 12_100, unit: :board_feet },
    ProductVolume { product: "pulp", volume: 7.5, unit: :cords },
  ]
  species: List<SpeciesValue> = [
    SpeciesValue { name: "elm", trees: 33.5, volumes: [], money: Statement {} },
    SpeciesValue { name: "oak", trees: 1200, volumes, money },
    SpeciesValue { name: "pine", trees: 2, volumes: [], money: Statement {} },
  ]
  expect of_appraisal(Appraisal { species, total: money }, sale(), cruise_of([[], []])).lines() == [
    "Stand of 10 acres, from 2 plots of 0.1 acres",
    "",
    "Species  Trees  Product   Sound volume",
    "elm         34  no price",
    "oak      1,200  saw          12,100.00  board feet",
    "                pulp              7.50  cords",
    "pine         2  none",
    "",
    "Dollars  At the mill  Defects   Felling  Hauling    Margin     Roads  Standing value",
    "elm             0.00     0.00      0.00     0.00      0.00      0.00            0.00",
    "oak        12,100.00   100.00  1,815.00   605.00  1,200.00  9,000.00         -620.00",
    "pine            0.00     0.00      0.00     0.00      0.00      0.00            0.00",
    "Total      12,100.00   100.00  1,815.00   605.00  1,200.00  9,000.00         -620.00",
  ]
}
