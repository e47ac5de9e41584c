{
  "stump_height": 1,
  "margin": 12,
  "roads": {"landing": 1800, "culvert": 950},
  "products": {
    "veneer": {
      "volume_table": "Doyle", "lengths": [8, 10], "trim": 0.5,
      "min_diameter": 16, "worst_grade": 1,
      "prices": {"red oak": 1500, "sugar maple": 2400},
      "felling": 190, "miles": 110, "hauling_per_mile": 1.5
    },
    "sawlog": {
      "volume_table": "Doyle", "lengths": [8, 10, 12, 14, 16], "trim": 0.3,
      "min_diameter": 10, "worst_grade": 2,
      "prices": {"red oak": 750, "sugar maple": 850, "white pine": 420},
      "felling": 190, "miles": 28, "hauling_per_mile": 2
    },
    "pulp": {
      "volume_table": "bolts", "lengths": [8],
      "min_diameter": 4, "max_diameter": 24,
      "prices": {"red oak": 95, "sugar maple": 95, "white pine": 70},
      "felling": 48, "miles": 45, "hauling_per_mile": 0.45
    }
  }
}
