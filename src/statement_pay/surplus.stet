// Works out how much more pay the statements have than the filings, apart from voided checks.
import ../given
import ../money { Cents }
import ../payroll { Employee }
import ./by_category { differences_of, taxable_total }
import ./coverage
import ./falls
import ./stale

// What an excess of just a voided check's amount is, if other pay on the statement fell.
pub type Excess = voided_check | moved_pay

// Returns the pay to add in each category. A statement that's out of date doesn't undo a void.
pub fn to_adjust(employee: Employee, is_taxable: [Bool], excess: Excess) -> List<Cents> {
  claim result.size == is_taxable.size
  claim if employee.voids.is_empty()
      or (given.is_read_whole(employee) and given.surplus(employee, is_taxable) == 0) {
    given.taxable_part(result, is_taxable) == given.surplus(employee, is_taxable)
  }

  claim if given.is_read_whole(employee) and given.is_out_of_date(is_taxable.size, employee) {
    stale.is_nothing(result)
  }

  claim if given.every_unit_agrees(employee, is_taxable) {
    given.taxable_part(result, is_taxable) == 0
  }

  // If the taxable pay differs, a category that no void has pay in is adjusted in full.
  claim if given.surplus(employee, is_taxable) != 0 { is_whole_but_for_voids(result, employee) }

  whole = differences_of(employee, is_taxable)
  proof given.units_add_up(employee, is_taxable)
  if employee.voids.is_empty() { return whole }

  match coverage.of(employee, is_taxable) {
    :whole_year => without_voided(whole, employee, is_taxable, excess)
    :by_statement(parts) => statement_by_statement(parts, employee, is_taxable, excess)
  }
}

// Returns the units that have their own statement, and no taxable pay to adjust on it.
pub fn agreeing_units(employee: Employee, is_taxable: [Bool]) -> List<Text> {
  employee.statements.map(row => row.unit).filter(unit => {
    taxable_total(to_adjust(employee.in_unit(unit), is_taxable, :voided_check), is_taxable) == 0
  })
}

spec fn is_whole_but_for_voids(amounts: [Cents], employee: Employee) -> Bool {
  every category, amount in amounts {
    if stale.is_untouched(category, employee.voids) {
      amount == given.difference(employee, category)
    }
  }
}

// Each statement alone decides whether it has the voided checks of the units that it covers. Any
// other unit's can only be looked for in what's left of the statements' total.
fn statement_by_statement(
  parts: [Employee],
  employee: Employee,
  is_taxable: [Bool],
  excess: Excess,
) -> List<Cents> {
  proved require coverage.has_only_voids_of(employee, parts)
  claim result.size == is_taxable.size and is_whole_but_for_voids(result, employee)
  spec all_agree =
    given.surplus(employee, is_taxable) == 0 and coverage.all_agree(parts, is_taxable)
  claim if all_agree { given.taxable_part(result, is_taxable) == 0 }

  var left = differences_of(employee, is_taxable), undecided = copy employee.voids
  for rows in parts {
    invariant left.size == is_taxable.size and is_whole_but_for_voids(left, employee)
    invariant every void in undecided { employee.voids.has(void) }

    // A statement that agrees with its own rows leaves the year's taxable pay as it was.
    invariant if all_agree { given.taxable_part(left, is_taxable) == 0 }

    over = differences_of(rows, is_taxable)
    extra = without_voided(over, rows, is_taxable, excess)
    spec before = left
    left = List.filled_by(left.size, category => left[category] - over[category] + extra[category])
    proof given.swap_of_parts(left.size, before, over, extra, left, is_taxable)
    undecided.retain(void => not rows.has_filing_from(void.unit))
  }

  without_voided(left, Employee { ..employee, voids: undecided }, is_taxable, excess)
}

// If a statement has the same taxable pay as the filings, then pay has only moved between
// categories, even if the amount is that of a void.
fn without_voided(
  differences: [Cents],
  rows: Employee,
  is_taxable: [Bool],
  excess: Excess,
) -> List<Cents> {
  rest = stale.without_kept_checks(differences, rows.voids)
  has_moved = taxable_total(differences, is_taxable) == 0
    or (excess is :moved_pay and falls.has_lower_pay(differences, rows))
  if has_moved and taxable_total(rest, is_taxable) != 0 { copy differences } else { rest }
}
