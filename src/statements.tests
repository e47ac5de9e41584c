fn roads_for(values: [Usd], roads: Usd) -> List<Usd> {
  share_roads(values.map(gross => Statement { gross }), roads).map(each => each.roads)
}

test "species share the roads by their value, to the cent" {
  expect roads_for([3000, 1000], 1000) == [750, 250]
  expect roads_for([500, 500, 500], 100) == [33.34, 33.33, 33.33]
}

test "it's the value after costs that counts" {
  costly = Statement { gross: 900, defects: 100, felling: 300, hauling: 300, margin: 100 }
  shared = share_roads([costly, Statement { gross: 300 }], 40)
  expect shared.map(each => each.value_before_roads()) == [100, 300]
  expect shared.map(each => each.value()) == [90, 270]
}

test "a species with no value bears none of the roads" {
  expect roads_for([0, 10, -0.01], 1000) == [0, 1000, 0]
  expect roads_for([0, 0], 1000) == [0, 0]
  expect roads_for([], 1000).is_empty()
}

test "the total bears the roads once, even with no species" {
  shared = share_roads([Statement { gross: 3000, felling: 500 }, Statement { gross: 1000 }], 700)
  expect total_of(shared, 700) == Statement { gross: 4000, felling: 500, roads: 700 }
  expect total_of([], 700).value() == -700
}

test "a total that can't be held is refused" {
  huge = Statement { gross: Usd.units(Int.max_value()) }
  expect total_of(share_roads([huge, huge], 1000), 1000) fails TooLarge {}
}
