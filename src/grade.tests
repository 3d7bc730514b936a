fn percent(categories: [(Points, Size, Size)]) -> Text? {
  weighted = categories.map(((weight, earned, possible)) => Weighted {
    weight,
    total: Total { earned, possible },
  })

  weighted_average(weighted).map(grade => grade.percent_text())
}

test "weights are relative, and an empty category gives up its share" {
  expect percent([(40, 9, 10), (60, 7, 10)]) == "78.00%"
  expect percent([(2, 9, 10), (3, 7, 10)]) == "78.00%"
  expect percent([(40, 9, 10), (60, 0, 0)]) == "90.00%"
}

test "there's no grade until something with a weight counts" {
  expect percent([]) is none and percent([(40, 0, 0), (0, 5, 10)]) is none
}

test "a percentage is rounded down" {
  expect percent([(1, 89_999, 100_000)]) == "89.99%"
  expect percent([(1, 0, 7)]) == "0.00%" and percent([(1, 1, 1500)]) == "0.06%"
  expect percent([(1, 11, 10)]) == "110.00%"
}

test "forty categories of thirds are still exact" {
  expect percent(
    List.filled_by(
      40,
      at => (Points.of(1) else panic("1 is in range"), Size(1 + at % 2) * 999_983, 3 * 999_983),
    )
  ) == "50.00%"
}
