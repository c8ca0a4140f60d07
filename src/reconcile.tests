import ./fixtures
import ./wording

fn changes(reconciled: Reconciliation) -> List<Text> {
  reconciled.corrections().map(line => "{line.form.title()} {money.signed(line.change())}")
}

test "a correct year is left alone" {
  reconciled = reconcile(
    fixtures.year(
      "quarter,regular,meals,state 1,400,9,400 2,400,9,400 3,400,9,200 4,400,9,0",
      "regular,meals,state 1600,36,1000",
    )
  )
  expect reconciled.gap() == 0
  expect changes(reconciled).is_empty()
}

test "both sides are corrected, even if they agree with each other" {
  reconciled =
    reconcile(fixtures.year("quarter,regular,state 3,600,600 1,600,600", "regular,state 1200,1200"))
  expect reconciled.gap() == 0
  expect changes(reconciled) == ["Q3 -200.00", "statement -200.00"]
}

test "an employer's units share one ceiling" {
  reconciled = reconcile(
    fixtures.year(
      "quarter,unit,regular,state 1,east,600,600 1,west,600,600",
      "unit,regular,state east,600,600 west,600,400",
    )
  )
  expect reconciled.gap() == 200_00
  expect changes(reconciled) == ["Q1 -200.00"]
}

test "the gap is split by whether each figure is explained" {
  reconciled = reconcile(
    fixtures.year(
      "quarter,regular,life,meals,state 1,100,10,0,100 2,100,0,4,100.07",
      "regular,life,meals,state 200,10,4,214",
    )
  )
  expect reconciled.gap() == -13_93
  expect reconciled.split_gap() == GapSplit { explained: -14_00, unexplained: 7 }
}

// These rows make no sense as payroll. Their amounts are hundreds of dollars, so that ties,
// negative totals and the ceiling all come up often.
type Hundreds = Int where -3 <= it <= 8
type Unit = north | south | east
data Row { quarter: Quarter, unit: Unit, pay: [Hundreds; 3], taxable: Hundreds, is_voided: Bool }

fn Row.cells(self) -> Text {
  (@pay[..] + [@taxable]).map(amount => "{amount * 100}").join(",")
}

fn year_of(rows: [Row], statement: Row?) -> Ledger {
  from constants

  var filings = "quarter,unit,voids,regular,life,meals,state"
  for row in rows {
    filings.add(" {row.quarter + 1},{row.unit.name},,{row.cells()}")

    // The program refuses a void that's larger than its row's pay.
    if row.is_voided and row.quarter < 3 and row.pay[0] > 0 {
      filings.add(" 4,{row.unit.name},{row.quarter + 1},-100,0,0,0")
    }
  }

  fixtures.year(filings, "regular,life,meals,state {statement.map(row => row.cells()) else ""}")
}

// The program refuses a repeated row.
fn without_repeats(rows: [Row]) -> List<Row> {
  Map.of(rows, row => ((row.quarter, row.unit), row)).values()
}

test "once any year is corrected, it needs no more corrections" (rows: List<Row>, statement: Row) {
  var year = year_of(without_repeats(rows), statement)
  reconciled = reconcile(year)
  for quarter, line in reconciled.quarters { year.filed[quarter] += line.change() }
  year.stated += reconciled.statement.change()
  expect reconcile(year).corrections().is_empty() and reconcile(year).gap() == 0
  expect causes.recompute(year, []) == year.filed
}

test "without voids, the year's wages are the statement's taxable pay" (
  rows: List<Row>,
  statement: Row,
) {
  unvoided = without_repeats(rows).map(row => Row { ..row, is_voided: false })
  hundreds = (statement.pay[0] + statement.pay[1]).clamp(0, 10)
  expect reconcile(year_of(unvoided, statement)).statement.corrected == hundreds * 100_00
}

test "the order of the rows doesn't matter, and every explanation has words" (
  first: Row,
  rest: List<Row>,
  statement: Row?,
) {
  rows = without_repeats([first] + rest)
  year = year_of(rows, statement)
  forward = reconcile(year).lines()
  backward = reconcile(year_of(rows.reversed(), statement)).lines()
  expect forward == backward
  for line in forward {
    expect line.explanations.all(named => not wording.explanation(named, year).is_empty())
  }
}
