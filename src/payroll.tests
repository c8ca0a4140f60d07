import ./fixtures

const filing_headings = "employer,employee,quarter,regular,futa\n"
const statement_headings = "employer,employee,regular,futa\n"

fn read_both(filings: Str, statements: Str) -> List<Employee> {
  fixtures.employees(taxes.read_table("tax,ceiling,regular\nfuta,70,yes"), filings, statements)
}

fn refusal(filings: Str, statements: Str = statement_headings) -> Text {
  _ = read_both(filings, statements) catch e { return "{e.line}: {e.message}" }
  "accepted"
}

test "columns are found by name, and an empty amount is zero" {
  employees = read_both(
    "futa,Quarter,unit,regular,employee,employer\n,q2,east,1.50,ann,acme",
    "{statement_headings} acme , ann ,2,3",
  )
  expect employees == [
    Employee {
      employer: "acme",
      id: "ann",
      filings: [
        Filing { line: 2, quarter: 1, unit: "east", amounts: Amounts { pay: [150], taxable: [0] } },
      ],
      statements: [
        Statement { line: 2, unit: "", amounts: Amounts { pay: [200], taxable: [300] } },
      ],
    },
  ]
}

test "employees are sorted, and two employers can use the same id" {
  employees = read_both(
    "{filing_headings}zinc,ann,1,1,1\nacme,bo,1,1,1\nacme,bo,2,1,1",
    "{statement_headings}acme,ann,1,1",
  )
  expect employees.map(each => "{each.employer} {each.id} {each.filings.size}")
    == ["acme ann 0", "acme bo 2", "zinc ann 1"]
}

test "a row that's given twice is refused" {
  expect refusal("{filing_headings}acme,ann,1,1,1\nacme,ann,Q1,2,2")
    == "3: line 2 has the same employee, quarter and unit"
  expect refusal(filing_headings, "{statement_headings}acme,ann,1,1\nacme,ann,1,1")
    == "3: line 2 has the same employee and unit"
}

test "the columns have to be the table's" {
  expect refusal("employer,employee,quarter,regular\n") == `1: the column "futa" is missing`
  expect refusal("employer,employee,quarter,futa\n") == `1: the column "regular" is missing`
  expect refusal("tips,{filing_headings}")
    == `1: the column "tips" is neither a pay category nor a tax in the table`
  expect refusal(filing_headings, filing_headings)
    == `1: the column "quarter" is neither a pay category nor a tax in the table`
}

test "bad cells are refused" {
  expect refusal("{filing_headings}acme,ann,5,1,1")
    == `2: quarter: expected Q1, Q2, Q3 or Q4, but found "5"`
  expect refusal("{filing_headings}acme,,1,1,1")
    == `2: employee: expected a printable name, but found ""`
  expect refusal("{filing_headings}acme,ann,1,1.005,1")
    == `2: regular: expected dollars and whole cents, such as 1200.50, but found "1.005"`
}

test "a void has to take back pay from an earlier row" {
  top = "employer,employee,quarter,voids,regular,futa\n"
  expect refusal("{top}acme,ann,2,1,-5,-5\nacme,ann,2,1,-5,-5\nacme,ann,1,,20,20") == "accepted"
  expect refusal("{top}acme,ann,2,2,-5,-5")
    == `2: voids: expected an earlier quarter, but found "2"`
  expect refusal("{top}acme,ann,2,1,5,5") == "2: a voided check's pay has to be negative"
  expect refusal("{top}acme,ann,2,1,-5,-5")
    == "2: this voids a check from Q1, which has no row for the employee and unit"
}

fn void_outcome(cells: Str, paid: Str = "20,-5") -> Text {
  tax_table = taxes.read_table("tax,ceiling,regular,pension\nfuta,70,yes,yes")
  top = "employer,employee,quarter,unit,voids,regular,pension,futa\nacme,ann,1,east,,{paid},15\n"
  no_statements = "employer,employee,regular,pension,futa"
  _ = fixtures.employees(tax_table, "{top}acme,ann,2,{cells},0", no_statements) catch e {
    return e.message
  }

  "accepted"
}

test "a void's pay is negative as a whole, and its own unit paid the check" {
  expect void_outcome("east,1,-5,1") == "accepted"
  expect void_outcome("east,1,0,0") == "a voided check's pay has to be negative"
  expect void_outcome("west,1,-5,1")
    == "this voids a check from Q1, which has no row for the employee and unit"
}

test "names that differ in case are different people" {
  filings = "{filing_headings}acme,ann,1,1,1\nacme,Ann,2,1,1\nAcme,ann,3,1,1"
  expect read_both(filings, statement_headings).size == 3
}

test "a name that could disturb a terminal is refused" {
  names = each("a\u{1b}b,acme,ann", "east,a\u{1b}b,ann", "east,acme,a\u{202e}b")
  expect refusal("unit,{filing_headings}{names},1,1,1").contains("expected a printable name")
}

type Dollars = Int where 0 <= it <= 5

test "any check can be voided, but not with its signs left as they were" (
  deducted: Dollars,
  take_home: Dollars,
) {
  gross = deducted + take_home
  check = "{gross},{-deducted}"
  expect (void_outcome("east,1,{-gross},{deducted}", check) == "accepted") == (gross > 0)
  expect void_outcome("east,1,{check}", check) == "a voided check's pay has to be negative"
}

type Unit = unnamed | east | west

fn Unit.cell(self) -> Str {
  if self is :unnamed { "" } else { @name }
}

// Bo's filings mix the two, which says nothing about Ann's.
test "a statement with no unit goes beside a unit's only if the filings mix the two as well" (
  filed: Set<Unit>,
  stated: Set<Unit>,
) {
  var filings = "unit,{filing_headings},acme,bo,1,1,1\neast,acme,bo,1,1,1\n"
  var statements = "unit,{statement_headings}"
  for unit in filed { filings.add("{unit.cell()},acme,ann,1,1,1\n") }
  for unit in stated { statements.add("{unit.cell()},acme,ann,1,1\n") }

  outcome = refusal(filings, "{statements},acme,bo,1,1\nwest,acme,bo,1,1")
  is_mixed = filed.has(:unnamed) and filed.size > 1
  if stated.keys().find(:unnamed) is some(row) and stated.size > 1 and not is_mixed {
    expect outcome.starts_with("{row + 2}: this statement has no unit")
  } else {
    expect outcome == "accepted"
  }
}

type Side = east | west
type Early = Int where 0 <= it <= 1
data Stint { quarter: Early, unit: Side }
data Check { stint: Stint, is_voided_in_q4: Bool, regular: Dollars, bonus: Dollars }

// Every row pays 6 of regular and 4 of bonus, and comes after the voids. Each check also has a
// deduction of 1, which no row has.
test "voids are accepted only if their row paid as much, in each one's largest category" (
  slots: [Check?; 4],
) {
  checks = slots.filter_map(slot => slot).filter(check => check.regular + check.bonus > 0)
  var filings = "employer,employee,quarter,unit,voids,pension,regular,bonus,futa\n"
  for Check { stint, is_voided_in_q4, regular, bonus } in checks {
    voided = if is_voided_in_q4 { 4 } else { 3 }
    filings.add("a,b,{voided},{stint.unit},{stint.quarter + 1},1,{-regular},{-bonus},0\n")
  }

  for unit in Side.all {
    filings.add("a,b,1,{unit},,0,6,4,0\na,b,2,{unit},,0,6,4,0\n")
  }

  too_large = checks.find_where(check => {
    together = checks.filter(other => other.stint == check.stint)
    if check.regular >= check.bonus {
      together.sum(other => other.regular) > 6
    } else {
      together.sum(other => other.bonus) > 4
    }
  })

  tax_table = taxes.read_table("tax,ceiling,pension,regular,bonus\nfuta,70,yes,yes,yes")
  no_statements = "employer,employee,pension,regular,bonus,futa"
  var refused: Int? = none
  _ = fixtures.employees(tax_table, filings, no_statements) catch e { refused = e.line }
  expect refused == too_large.map(index => index + 2)
}
