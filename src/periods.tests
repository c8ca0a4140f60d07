import ./fixtures { findings }
import ./reconcile
import ./wages { Quarter }

// Rows are a quarter and a unit. In the result, > marks a transfer.
fn timeline(rows: Str) -> Text {
  filings = "quarter,unit,state {rows.words().map(row => "{row},0").join(" ")}"
  fixtures.year(filings, "state").periods
    .map(period => {
      "{if period.came_from is none { "" } else { ">" }}{period.unit}{period.quarter + 1}"
    })
    .join(" ")
}

expect timeline("1,a 3,a") == "a1 a3"
expect timeline("3,a 2,a 2,z 1,z") == "z1 z2 >a2 a3"
expect timeline("1,a 1,z 2,a") == "z1 >a1 a2"
expect timeline("1,z 2,a 2,z") == "z1 z2 >a2"
expect timeline("1,a 2,b 4,a") == "a1 >b2 >a4"
expect timeline("1,a 1,b 2,a 2,b") == "a1 b1 a2 b2"

test "the ceiling restarts after a transfer in the middle of a quarter" {
  cause = "ceiling restarted after the Q2 transfer from west to east"
  expect findings(
    "quarter,unit,regular,state 1,west,600,600 2,east,300,300 2,west,300,300 3,east,600,600 4,east,600,100",
    "unit,regular,state west,900,900 east,1500,1000",
  )
    == [
      "Q2 -200.00: {cause}",
      "Q3 -600.00: {cause}",
      "Q4 -100.00: {cause}",
      "statement -900.00: {cause}",
    ]
}

test "a restart may look just like no ceiling" {
  expect findings("quarter,unit,regular,state 1,a,600,600 2,b,600,600", "regular,state 1200,1000")
    == ["Q2 -200.00: ceiling restarted after the Q2 transfer from a to b OR no ceiling applied"]
}

test "a restart is found even if the filings name no units" {
  expect findings(
    "quarter,regular,state 1,1200,1000 2,1200,0 3,1200,1000",
    "regular,state 3600,1000",
  ) == ["Q3 -1,000.00: ceiling restarted in Q3, with no transfer on record"]
}

test "units that pay side by side each use a ceiling" {
  expect findings(
    "quarter,unit,regular,state 1,a,600,600 1,b,600,600 2,a,600,400 2,b,600,400",
    "regular,state 2400,1000",
  )
    == [
      "Q1 -200.00: ceiling applied separately by each unit",
      "Q2 -800.00: ceiling applied separately by each unit",
    ]
}

test "five units that pay in turn each use a ceiling" {
  expect findings(
    "quarter,unit,regular,state 1,a,1100,1000 2,b,1100,0 3,c,1100,0 3,d,1100,0 4,e,1100,0",
    "unit,regular,state a,1100,1000 b,1100,1000 c,1100,1000 d,1100,1000 e,1100,1000",
  ) == ["statement -4,000.00: ceiling applied separately by each unit"]
}

type Hundreds = Int where 1 <= it <= 12
data Stint { first: Quarter, pay: Hundreds, pays_again: Bool }

// Each unit pays in one quarter, or in two that are next to each other.
test "however many units each keep a ceiling, the statement is explained" (
  first: Stint,
  others: [Stint?; 6],
) {
  var rows = "quarter,unit,regular,state", pay = 0, stated = 0
  for unit, stint in [first] + others.filter_map(each => each) {
    last = if stint.pays_again { min(stint.first + 1, 3) } else { stint.first }
    for quarter in stint.first..=last { rows.add(" {quarter + 1},{unit},{stint.pay * 100},0") }
    paid = (last - stint.first + 1) * stint.pay * 100
    pay += paid
    stated += min(paid, 1000)
  }

  var year = fixtures.year(rows, "regular,state {pay},{stated}")
  year.filed = year.corrected()
  expect reconcile.reconcile(year).corrections().all(line => line.is_explained())
}

test "a second unit that joins one that goes on paying isn't a transfer" {
  expect findings(
    "quarter,unit,regular,state 2,a,600,600 3,a,600,400 3,b,1000,1000 4,a,100,0 4,b,100,0",
    "regular,state 2400,1000",
  ) == ["Q3 -1,000.00: ceiling applied separately by each unit"]
}

test "no transfer is named if only the alphabet says which unit came first" {
  expect findings("quarter,unit,regular,state 4,z,1100,1000 4,a,300,300", "regular,state 1400,1000")
    == ["Q4 -300.00: ceiling applied separately by each unit"]
}

test "a quarter without pay doesn't turn a transfer around" {
  expect timeline("1,z 3,z 3,a") == "z1 z3 >a3"
}

// A second unit starts to pay, and the first stops before that quarter, during it, or never.
type Leaving = before | during | stays

test "the only transfer that's found is one that happened" (
  is_paid: [Bool; 4],
  start: Quarter,
  leaving: Leaving,
) {
  (first, second) = each(("a", "z"), ("z", "a"))
  paid = wages.quarters.filter(quarter => is_paid[quarter] or quarter == start)
  with_first = paid.filter(quarter => {
    quarter < start or leaving is :stays or (quarter == start and leaving is :during)
  })

  with_second = paid.filter(quarter => quarter >= start)
  rows = with_first.map(quarter => "{quarter + 1},{first},0")
    + with_second.map(quarter => "{quarter + 1},{second},0")

  // A year of one quarter has no order, and staying only shows in a later quarter.
  shows_a_move =
    paid.size > 1 and with_first.size > 0 and not with_first.any(quarter => quarter > start)
  expected: List<Text> = if shows_a_move { ["{first} to {second} in {start}"] } else { [] }
  transfers = fixtures.year("quarter,unit,state {rows.join(" ")}", "state").periods
    .filter_map(period => {
      period.came_from.map(unit => "{unit} to {period.unit} in {period.quarter}")
    })

  expect transfers == expected
}

test "three units that each keep a ceiling are one cause" {
  expect findings(
    "quarter,unit,regular,state 1,a,1100,1000 2,b,1100,1000 3,c,1100,1000",
    "regular,state 3300,1000",
  )[0] == "Q2 -1,000.00: ceiling applied separately by each unit"
}

test "a transfer can be from a unit with no name" {
  expect findings("quarter,unit,regular,state 1,,1100,1000 2,b,300,300", "regular,state 1400,1000")
    == ["Q2 -300.00: ceiling restarted after the Q2 transfer from an unnamed unit to b"]
}
