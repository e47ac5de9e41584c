{
  "tapers": {
    "red oak": [
      {"height": 0, "diameter": 112},
      {"height": 6, "diameter": 91},
      {"height": 20, "diameter": 79},
      {"height": 40, "diameter": 67},
      {"height": 60, "diameter": 50},
      {"height": 80, "diameter": 26},
      {"height": 100, "diameter": 0}
    ],
    "sugar maple": [
      {"height": 0, "diameter": 110},
      {"height": 6, "diameter": 92},
      {"height": 20, "diameter": 80},
      {"height": 40, "diameter": 68},
      {"height": 60, "diameter": 49},
      {"height": 80, "diameter": 24},
      {"height": 100, "diameter": 0}
    ],
    "white pine": [
      {"height": 0, "diameter": 108},
      {"height": 6, "diameter": 91},
      {"height": 20, "diameter": 82},
      {"height": 40, "diameter": 72},
      {"height": 60, "diameter": 57},
      {"height": 80, "diameter": 33},
      {"height": 100, "diameter": 0}
    ]
  },
  "volumes": {
    "Doyle": {
      "unit": "board_feet",
      "lengths": [8, 10, 12, 14, 16],
      "rows": [
        {"diameter": 8, "volumes": [8, 10, 12, 14, 16]},
        {"diameter": 9, "volumes": [13, 16, 19, 22, 25]},
        {"diameter": 10, "volumes": [18, 23, 27, 32, 36]},
        {"diameter": 11, "volumes": [25, 31, 37, 43, 49]},
        {"diameter": 12, "volumes": [32, 40, 48, 56, 64]},
        {"diameter": 13, "volumes": [41, 51, 61, 71, 81]},
        {"diameter": 14, "volumes": [50, 63, 75, 88, 100]},
        {"diameter": 15, "volumes": [61, 76, 91, 106, 121]},
        {"diameter": 16, "volumes": [72, 90, 108, 126, 144]},
        {"diameter": 17, "volumes": [85, 106, 127, 148, 169]},
        {"diameter": 18, "volumes": [98, 123, 147, 172, 196]},
        {"diameter": 19, "volumes": [113, 141, 169, 197, 225]},
        {"diameter": 20, "volumes": [128, 160, 192, 224, 256]},
        {"diameter": 21, "volumes": [145, 181, 217, 253, 289]},
        {"diameter": 22, "volumes": [162, 203, 243, 284, 324]},
        {"diameter": 23, "volumes": [181, 226, 271, 316, 361]},
        {"diameter": 24, "volumes": [200, 250, 300, 350, 400]},
        {"diameter": 25, "volumes": [221, 276, 331, 386, 441]},
        {"diameter": 26, "volumes": [242, 303, 363, 424, 484]},
        {"diameter": 27, "volumes": [265, 331, 397, 463, 529]},
        {"diameter": 28, "volumes": [288, 360, 432, 504, 576]},
        {"diameter": 29, "volumes": [313, 391, 469, 547, 625]},
        {"diameter": 30, "volumes": [338, 423, 507, 592, 676]},
        {"diameter": 31, "volumes": [365, 456, 547, 638, 729]},
        {"diameter": 32, "volumes": [392, 490, 588, 686, 784]}
      ]
    },
    "bolts": {
      "unit": "cords",
      "lengths": [8],
      "rows": [
        {"diameter": 4, "volumes": [0.014]},
        {"diameter": 5, "volumes": [0.02]},
        {"diameter": 6, "volumes": [0.027]},
        {"diameter": 7, "volumes": [0.035]},
        {"diameter": 8, "volumes": [0.044]},
        {"diameter": 9, "volumes": [0.055]},
        {"diameter": 10, "volumes": [0.066]},
        {"diameter": 11, "volumes": [0.079]},
        {"diameter": 12, "volumes": [0.092]},
        {"diameter": 13, "volumes": [0.107]},
        {"diameter": 14, "volumes": [0.123]},
        {"diameter": 15, "volumes": [0.14]},
        {"diameter": 16, "volumes": [0.158]},
        {"diameter": 17, "volumes": [0.177]},
        {"diameter": 18, "volumes": [0.197]},
        {"diameter": 19, "volumes": [0.218]},
        {"diameter": 20, "volumes": [0.241]},
        {"diameter": 21, "volumes": [0.264]},
        {"diameter": 22, "volumes": [0.289]},
        {"diameter": 23, "volumes": [0.314]},
        {"diameter": 24, "volumes": [0.341]}
      ]
    }
  }
}
