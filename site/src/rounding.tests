test "a volume goes to the nearest tenth, and a half goes away from zero" {
  cases: List<(CubicMeters, CubicMeters)> = [
    (0, 0), (0.049, 0), (0.05, 0.1), (0.149, 0.1), (0.25, 0.3), (0.35, 0.4), (9.95, 10),
    (1_230.431, 1_230.4), (3_999_999.95, 4_000_000),
  ]
  for (exact, shown) in cases {
    expect Precision.tenth.round(exact) == shown
    expect Precision.tenth.round(-exact) == -shown
    expect Precision.liter.round(exact) == exact
  }
}
