// Works out how much more pay the statements have than the filings, apart from voided checks.
import ./falls { Reading, taxable_total }
import ../given
import ../money { Cents }
import ../payroll { Employee }
import ./stale

// Returns the pay to add in each category. A statement that's out of date doesn't undo a void.
pub fn to_adjust(employee: Employee, is_taxable: [Bool], reading: Reading) -> List<Cents> {
  claim result.size == is_taxable.size
  claim if employee.voids.is_empty()
      or (given.is_read_whole(employee) and given.surplus(employee, is_taxable) == 0) {
    given.taxable_part(result, is_taxable) == given.surplus(employee, is_taxable)
  }

  claim if given.is_read_whole(employee) and given.is_out_of_date(is_taxable.size, employee) {
    stale.is_nothing(result)
  }

  // If the taxable pay differs, a category that no void has pay in is adjusted in full.
  claim if given.surplus(employee, is_taxable) != 0 { is_whole_but_for_voids(result, employee) }

  whole = differences_of(employee, is_taxable.size)
  proof given.surplus_by_category(is_taxable.size, employee, is_taxable, whole)
  if employee.voids.is_empty() { return whole }

  units = units_with_statement(employee, is_taxable)
  if not employee.has_statements_by_unit()
      or (units.size == 1 and is_covered(employee, is_taxable)) {
    without_voided(whole, employee, is_taxable, reading)
  } else {
    statement_by_statement(units, employee, is_taxable, reading)
  }
}

spec fn is_whole_but_for_voids(amounts: [Cents], employee: Employee) -> Bool {
  every category, amount in amounts {
    if stale.is_untouched(category, employee.voids) {
      amount == given.difference(employee, category)
    }
  }
}

// If one statement has all the pay, another unit's empty one is as good as none, unless that unit
// has no pay to state.
fn units_with_statement(employee: Employee, is_taxable: [Bool]) -> List<Text> {
  claim if employee.statements.size == 1 { result.size == 1 }

  is_all_on_one = employee.statements.count(row => row.has_pay()) == 1
  employee.statements.filter_map(row => {
    counts = not is_all_on_one
      or row.has_pay()
      or is_covered(employee.in_units(unit => unit == row.unit), is_taxable)
    if counts { some(row.unit) } else { none }
  })
}

// Each statement alone decides whether it has the voided checks of the units that it covers. Any
// other unit's can only be looked for in what's left of the statements' total.
fn statement_by_statement(
  units: [Text],
  employee: Employee,
  is_taxable: [Bool],
  reading: Reading,
) -> List<Cents> {
  claim result.size == is_taxable.size and is_whole_but_for_voids(result, employee)

  var left = differences_of(employee, is_taxable.size), undecided = copy employee.voids
  for rows in rows_by_statement(units, employee, is_taxable) {
    invariant left.size == is_taxable.size and is_whole_but_for_voids(left, employee)
    invariant every void in undecided { employee.voids.has(void) }

    over = differences_of(rows, is_taxable.size)
    extra = without_voided(over, rows, is_taxable, reading)
    left = List.filled_by(left.size, category => left[category] - over[category] + extra[category])
    undecided.retain(void => not rows.has_filing_from(void.unit))
  }

  without_voided(left, Employee { ..employee, voids: undecided }, is_taxable, reading)
}

// Returns the rows that each unit's statement is for. They're that unit's, unless its pay shows
// that it's also for the units that have none. If it fits both ways, it's for those if no other is.
fn rows_by_statement(units: [Text], employee: Employee, is_taxable: [Bool]) -> List<Employee> {
  claim every rows in result {
    every void in rows.voids { employee.voids.has(void) }
  }

  lacking = employee.filings.map(row => row.unit).filter(unit => not units.has(unit))
  choices = units.map(unit => {
    own = employee.in_units(each => each == unit)
    wider = employee.in_units(each => each == unit or lacking.has(each))
    adds_pay = differences_of(wider, is_taxable.size) != differences_of(own, is_taxable.size)
    (own, if adds_pay and is_covered(wider, is_taxable) { some(wider) } else { none })
  })

  is_only = choices.count(((_, wider)) => wider is not none) == 1
  choices.map(((own, wider)) => {
    if wider is some(rows) and (is_only or not is_covered(own, is_taxable)) { rows } else { own }
  })
}

// Returns whether the statement is plainly for these filings: it has their taxable pay, or it has
// just their pay in the voided checks' largest categories, with some of those checks or none.
fn is_covered(rows: Employee, is_taxable: [Bool]) -> Bool {
  over = differences_of(rows, is_taxable.size)
  taxable_total(over, is_taxable) == 0
    or stale.without_kept_checks(over, rows.voids) != over
    or (not rows.voids.is_empty() and rows.voids.all(void => over[void.largest_category()] == 0))
}

// If a statement has the same taxable pay as the filings, then pay has only moved between
// categories, even if the amount is that of a void. `most_moved` supposes so whenever some pay
// fell.
fn without_voided(
  differences: [Cents],
  rows: Employee,
  is_taxable: [Bool],
  reading: Reading,
) -> List<Cents> {
  rest = stale.without_kept_checks(differences, rows.voids)
  has_moved = taxable_total(differences, is_taxable) == 0
    or (reading is :most_moved and falls.has_lower_pay(differences, rows))
  if has_moved and taxable_total(rest, is_taxable) != 0 { copy differences } else { rest }
}

fn differences_of(employee: Employee, category_count: Size) -> List<Cents> {
  List.filled_by(category_count, category => difference(employee, category))
}

// Returns how much more the statement has in this category than the filings do, after their voids.
pub fn difference(employee: Employee, category: Int) -> Cents {
  claim result == given.difference(employee, category)

  employee.statements.sum(statement => statement.amounts.pay[category])
    - employee.filings.sum(filing => filing.amounts.pay[category])
    - employee.voids.sum(void => void.amounts.pay[category])
}
