import ./fixtures

// Returns whether the year stands at five cents, once it has checked that it's whole or not at all.
fn stands(filings: Str, statements: Str) -> Bool {
  year = fixtures.year(filings, statements)
  exact = reconcile.reconcile(year)
  shown = reconcile_within(year, 5)
  if shown.stands {
    expect shown.lines().map(line => line.corrected) == exact.lines().map(line => line.filed)
    expect shown.corrections().is_empty()
  } else {
    expect shown.lines() == exact.lines()
  }

  shown.stands
}

// The employee is paid 100 in Q1 and in Q2.
fn stands_as(first: Str, second: Str, stated: Str) -> Bool {
  stands("quarter,regular,state 1,100,{first} 2,100,{second}", "regular,state 200,{stated}")
}

test "slips stand up to the tolerance, in either direction" {
  expect stands_as("100.05", "99.95", "200")
  expect stands_as("100.05", "100", "200.05")
  expect stands_as("100", "99.95", "199.95")
  expect not stands_as("100.06", "99.99", "200.05")
  expect not stands_as("100.01", "99.94", "199.95")
}

test "the statement's correction has to be within the tolerance too" {
  expect not stands_as("100.03", "100.03", "200.06")
}

test "a year with a gap doesn't stand, and nor does one that was right anyway" {
  expect not stands_as("100.01", "100", "200")
  expect not stands_as("100", "100", "200.01")
  expect not stands_as("100", "100", "200")
}

test "a small correction is kept if it has a cause or a note" {
  expect not stands("quarter,regular,life,state 1,100,0.03,100", "regular,life,state 100,0.03,100")
  expect not stands("quarter,regular,state 1,100,100.05", "regular,state 100.02,100.05")
  expect not stands("quarter,regular,state 1,0.03,0.01 2,0,-0.01", "state")
}

test "a slip stands at the ceiling or below it, but not above" {
  expect stands("quarter,regular,state 1,2000,999.98", "regular,state 2000,999.98")
  expect stands("quarter,regular,state 1,999.98,1000", "regular,state 999.98,1000")
  expect not stands("quarter,regular,state 1,2000,1000.01", "regular,state 2000,1000.01")

  // These years end at the ceiling. One is over it by June, and the other in Q2 alone.
  expect not stands(
    "quarter,regular,state 1,600,600 2,600,400.01 3,600,-0.01",
    "regular,state 1800,1000",
  )
  expect not stands("quarter,regular,state 1,0,-0.01 2,2000,1000.01", "regular,state 2000,1000")
}

test "with no tolerance, or one of zero, nothing stands" {
  year = fixtures.year("quarter,regular,state 1,100,100.01", "regular,state 100,100.01")
  exact = reconcile.reconcile(year)
  shown = reconcile_within(year, each(none, 0))
  expect not shown.stands and shown.lines() == exact.lines()
}
