test "halves are rounded away from zero" {
  expect tax_on(10_00, 1.45) == 15
  expect tax_on(-10_00, 1.45) == -15
  expect tax_on(1, 49.9999) == 0
  expect tax_on(-1, 49.9999) == 0
  expect tax_on(-3000_00, 3.4825) == -104_48
}

test "odd cents don't pile up over the year" {
  expect by_quarter([10_00, 10_00, 10_00, 10_00], 1.45) == [15, 14, 15, 14]
  expect by_quarter([10_00, 0, -20_00, 10_00], 1.45) == [15, 0, -30, 15]
}

test "the largest amounts are taxed exactly" {
  most = i128(Int.max_value())
  expect by_quarter([most, most, most, -most], 200) == [2 * most, 2 * most, 2 * most, -2 * most]
}

test "moving wages between quarters costs nothing" (a: i32, b: i32, c: i32, units: u16) {
  moved: Quarterly = [a, b, c, -(i128(a) + b + c)]
  expect by_quarter(moved, Percent.units(units)).sum() == 0
}
