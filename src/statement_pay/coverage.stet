// Decides which units each statement is for. It names one unit at most, but its pay may show that
// it covers the units that have no statement too, or else that theirs were lost.
import ../given
import ../payroll { Employee }
import ./by_category { difference, differences_of, taxable_total }
import ./stale

// Returns the units whose statements were lost, in order of name. They're the ones that have none,
// if the statements fall short by exactly what those paid. This is the same under every tax.
pub fn lost_statements(employee: Employee, category_count: Size) -> List<Text> {
  if not employee.has_statements_by_unit() { return [] }
  lacking = employee.filings.filter(row => not employee.has_statement_from(row.unit))
  if lacking.is_empty() or has_same_pay(employee, category_count) { return [] }

  others = employee.in_units(unit => employee.has_statement_from(unit))
  if not has_same_pay(others, category_count) { return [] }
  Set.of(lacking.map(row => row.unit)).keys().sorted()
}

fn has_same_pay(employee: Employee, category_count: Size) -> Bool {
  every category in 0..category_count { difference(employee, category) == 0 }
}

// What the statements are compared with, if none was lost.
pub type Coverage =
  | whole_year                    // One statement is for all the rows.
  | by_statement(List<Employee>)  // Each has the rows that it's for. Some may be left over.

pub fn of(employee: Employee, is_taxable: [Bool]) -> Coverage {
  claim if result is :by_statement(parts) { has_only_voids_of(employee, parts) }
  claim if given.every_unit_agrees(employee, is_taxable) and result is :by_statement(parts) {
    all_agree(parts, is_taxable)
  }

  if not employee.has_statements_by_unit() { return :whole_year }
  units = units_with_statement(employee, is_taxable)
  if units.size == 1 and is_covered(employee, is_taxable) { return :whole_year }
  :by_statement(rows_by_statement(units, employee, is_taxable))
}

pub spec fn has_only_voids_of(employee: Employee, parts: [Employee]) -> Bool {
  every rows in parts {
    every void in rows.voids { employee.voids.has(void) }
  }
}

pub spec fn all_agree(parts: [Employee], is_taxable: [Bool]) -> Bool {
  every rows in parts { given.surplus(rows, is_taxable) == 0 }
}

// If one statement has all the pay, another unit's empty one is as good as none, unless that unit
// has no pay to state.
fn units_with_statement(employee: Employee, is_taxable: [Bool]) -> List<Text> {
  claim if employee.statements.size == 1 { result.size == 1 }
  claim if given.every_unit_agrees(employee, is_taxable) {
    result == employee.statements.map(row => row.unit)
  }

  proof own_rows_agree(employee, is_taxable)
  is_all_on_one = employee.statements.count(row => row.has_pay()) == 1
  employee.statements.filter_map(row => {
    counts =
      not is_all_on_one or row.has_pay() or is_covered(employee.in_unit(row.unit), is_taxable)
    if counts { some(row.unit) } else { none }
  })
}

// Returns the rows that each unit's statement is for. They're that unit's, unless its pay shows
// that it's also for the units that have none. If it fits both ways, it's for those if no other is.
fn rows_by_statement(units: [Text], employee: Employee, is_taxable: [Bool]) -> List<Employee> {
  claim has_only_voids_of(employee, result)
  claim if given.every_unit_agrees(employee, is_taxable)
      and units == employee.statements.map(row => row.unit) {
    all_agree(result, is_taxable)
  }

  lacking = employee.filings.map(row => row.unit).filter(unit => not units.has(unit))
  proof own_rows_agree(employee, is_taxable)
  if lacking.is_empty() { return units.map(unit => employee.in_unit(unit)) }

  choices = units.map(unit => {
    own = employee.in_unit(unit)
    wider = employee.in_units(each => each == unit or lacking.has(each))
    adds_pay = differences_of(wider, is_taxable) != differences_of(own, is_taxable)
    (own, if adds_pay and is_covered(wider, is_taxable) { some(wider) } else { none })
  })

  is_only = choices.count(((_, wider)) => wider is not none) == 1
  choices.map(((own, wider)) => {
    if wider is some(rows) and (is_only or not is_covered(own, is_taxable)) { rows } else { own }
  })
}

// Returns whether the statement is plainly for these filings: it has their taxable pay, or it has
// just their pay in the voided checks' largest categories, with some of those checks or none.
fn is_covered(rows: Employee, is_taxable: [Bool]) -> Bool {
  claim if given.surplus(rows, is_taxable) == 0 { result }

  over = differences_of(rows, is_taxable)
  taxable_total(over, is_taxable) == 0
    or stale.without_kept_checks(over, rows.voids) != over
    or (not rows.voids.is_empty() and rows.voids.all(void => over[void.largest_category()] == 0))
}

proof fn own_rows_agree(employee: Employee, is_taxable: [Bool]) {
  claim if given.every_unit_agrees(employee, is_taxable) {
    every row in employee.statements { given.surplus(employee.in_unit(row.unit), is_taxable) == 0 }
  }

  prove every row in employee.statements {
    given.surplus(employee.in_unit(row.unit), is_taxable)
      == given.surplus_of([row.unit], employee, is_taxable)
  } by {
    own_surplus(employee, row.unit, is_taxable)
  }
}

proof fn own_surplus(employee: Employee, unit: Text, is_taxable: [Bool]) {
  claim given.surplus(employee.in_unit(unit), is_taxable)
    == given.surplus_of([unit], employee, is_taxable)
}
