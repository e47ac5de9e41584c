import ./model

test "t is what a handbook lists" {
  expect t(90, 1) == 6.314 and t(90, 3) == 2.353 and t(90, 4) == 2.132 and t(95, 3) == 3.182
  expect t(80, 30) == 1.31 and t(95, 120) == 1.98 and t(99, 7) == 3.499 and t(99, 999) == 2.581
}

test "t is right to three places, and never rises, for every number of plots up to 10,000" {
  confidence: Confidence = each(80, 90, 95, 99)
  for degrees in 1..10_000 {
    found = t(confidence, degrees)
    next = t(confidence, degrees + 1)
    expect next <= found

    // The true t always falls, so a run of equal answers is right if both its ends are.
    if next != found or degrees == 1 {
      expect model.is_t(confidence, degrees, F64(found))
      expect model.is_t(confidence, degrees + 1, F64(next))
    }
  }
}

test "from there on, t is the normal distribution's" (degrees: Int) {
  (confidence, normal) = each(
    (80, Multiplier(1.282)),
    (90, Multiplier(1.645)),
    (95, Multiplier(1.96)),
    (99, Multiplier(2.576)),
  )
  expect t(confidence, max(degrees, 10_000)) == normal
}
