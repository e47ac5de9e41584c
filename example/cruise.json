{
  "acres": 32.5,
  "design": {"prism": 20},
  "plots": {
    "1": [
      {"species": "red oak", "dbh": 22.4, "height": 84, "usable_height": 52,
       "defects": [{"from": 12, "grade": 2}, {"from": 38, "grade": 3}]},
      {"species": "sugar maple", "dbh": 16.1, "height": 72, "usable_height": 44,
       "defects": [{"to": 6, "loss": 40, "grade": 2}]},
      {"species": "white pine", "dbh": 24, "height": 96}
    ],
    "2": [],
    "3": [
      {"species": "red oak", "dbh": 18, "height": 78, "usable_height": 48,
       "defects": [{"grade": 2}, {"from": 3, "to": 5.5, "loss": 100}]},
      {"species": "sugar maple", "dbh": 20.5, "height": 80, "usable_height": 40,
       "defects": [{"from": 18, "grade": 2}]},
      {"species": "sugar maple", "dbh": 9.2, "height": 55}
    ],
    "4": [
      {"species": "white pine", "dbh": 19.3, "height": 88, "defects": [{"loss": 10}]},
      {"species": "red oak", "dbh": 14.6, "height": 70, "usable_height": 42}
    ]
  }
}
