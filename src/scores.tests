test "a late penalty takes its share of the points that were earned, exactly" {
  expect score_for(:late(0.01), 1, 33) == Score { earned: 67_000, possible: 10_000_000 }
  expect score_for(:late(8), 10, 0) == score_for(:on_time(8), 10, 50)
  expect score_for(:late(8), 10, 100) == score_for(:missing, 10, 0)
}
