test "pay is taxable until it reaches the ceiling" {
  expect taxable_by_quarter([30, 30, 30, 30], 70) == [30, 30, 10, 0]
  expect taxable_by_quarter([30, 30, 30, 30], 60) == [30, 30, 0, 0]
  expect taxable_by_quarter([30, 30, 30, 30], 0) == [0, 0, 0, 0]
  expect taxable_by_quarter([30, 30, 30, 30], none) == [30, 30, 30, 30]
}

test "pay that's taken back only matters below the ceiling" {
  expect taxable_by_quarter([100, -20, -20, 50], 70) == [70, 0, -10, 10]
}

test "the year so far is never negative" {
  expect taxable_by_quarter([-20, 30, -50, 0], none) == [0, 10, -10, 0]
}
