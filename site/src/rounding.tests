test "a volume goes to the nearest tenth, and a half goes away from zero" {
  cases: List<(CubicMeters, CubicMeters)> = [
    (0, 0), (0.049, 0), (0.05, 0.1), (0.149, 0.1), (0.25, 0.3), (0.35, 0.4), (9.95, 10),
    (1_230.431, 1_230.4), (3_999_999.95, 4_000_000),
  ]
  for (exact, shown) in cases {
    expect Precision.tenth.round(exact) == shown
    expect Precision.tenth.round(-exact) == -shown
    expect Precision.liter.round(exact) == exact
  }
}

test "the gap is what the rounded figures lack, in either direction" {
  expect Precision.tenth.gap(1.04, [0.04], 1.08) == 0.1
  expect Precision.tenth.gap(0.05, [0.05, 0.05, 0.05, 0.05, 0.05], 0.3) == -0.3
  expect Precision.tenth.gap(7.25, [0.25, -2.25], 5.25) == 0
  expect Precision.liter.gap(1.04, [0.04], 1.08) == 0
}

test "a sum that was wrong isn't put down to rounding" {
  expect Precision.tenth.gap(1, [2], 50) == 0
}
