// Chooses how to read a statement, and the quarter of its extra pay, which takes the figures of
// every tax. `steps` gives the year that each guess leads to.
import ../ledger { Ledger }
import ../payroll { Employee }
import ../taxes { Table }
import ../wages { Quarter }
import ./steps { Reading }
import ./year_end

const usual = Reading.negative_totals_are_deductions

// Returns the employee's year under each tax, in the table's order.
pub fn ledgers(employee: Employee, tax_table: Table) -> List<Ledger> {
  from tax_table

  assumed = with_extra_pay_in(none, usual, employee, tax_table)
  is_adjusted = assumed.any(year => year.entries.any(entry => entry.source is :year_end))
  if is_adjusted { likeliest(assumed, employee, tax_table) } else { assumed }
}

fn likeliest(take assumed: List<Ledger>, employee: Employee, tax_table: Table) -> List<Ledger> {
  from assumed, tax_table

  // If any quarter for the extra pay makes every filing right, no filing is corrected.
  claim every quarter in 0..4 {
    if is_all_right(with_extra_pay_in(quarter, usual, employee, tax_table)) { is_all_right(result) }
  }

  if is_all_right(assumed) { return assumed }

  // These are tried in order, and the first that gives any years wins.
  by_quarter = wages.quarters.map(quarter => with_extra_pay_in(quarter, usual, employee, tax_table))
  by_quarter.last_where(is_all_right)
    else (if has_fall(assumed) { read_otherwise(employee, tax_table) } else { none })
    else mend_earlier_quarter(assumed, by_quarter, employee)
    else assumed
}

// Returns years in which every filing is right, if another reading of the statement gives any.
fn read_otherwise(employee: Employee, tax_table: Table) -> List<Ledger>? {
  from tax_table
  claim if result is some(years) { is_all_right(years) }
  claim every reading: Reading {
    every quarter in 0..4 {
      if reading != usual
          and employee.has_row(quarter)
          and is_all_right(with_extra_pay_in(quarter, reading, employee, tax_table)) {
        result is not none
      }
    }
  }

  for reading in Reading.all {
    for quarter in reverse wages.quarters {
      if reading == usual or not employee.has_row(quarter) { continue }
      years = with_extra_pay_in(quarter, reading, employee, tax_table)
      if is_all_right(years) { return years }
    }
  }

  none
}

// Returns the years that make every quarter with a row right. A quarter with no row can't speak
// against the pay, so it only gets it if the assumed quarter would have an earlier one corrected.
fn mend_earlier_quarter(
  assumed: [Ledger],
  by_quarter: [List<Ledger>],
  employee: Employee,
) -> read List<Ledger>? {
  from by_quarter

  if not assumed.any(year => corrects_earlier(year, employee)) { return none }
  by_quarter.last_where(years => are_rows_right(years, employee))
}

fn with_extra_pay_in(
  quarter: Quarter?,
  reading: Reading,
  employee: Employee,
  tax_table: Table,
) -> List<Ledger> {
  from tax_table

  List.filled_by(
    tax_table.taxes.size,
    index => steps.ledger_for(employee, tax_table, index, quarter, reading),
  )
}

fn has_fall(years: [Ledger]) -> Bool {
  years.any(year => year.entries.any(entry => entry.source is :year_end and entry.amount < 0))
}

fn is_all_right(years: [Ledger]) -> Bool { years.all(year => year.corrected() == year.filed) }

fn are_rows_right(years: [Ledger], employee: Employee) -> Bool {
  years.all(year => not wrong_quarters(year).any(quarter => employee.has_row(quarter)))
}

fn corrects_earlier(year: Ledger, employee: Employee) -> Bool {
  wrong_quarters(year).any(quarter => quarter < year_end.assumed_quarter(year, employee))
}

fn wrong_quarters(year: Ledger) -> List<Quarter> {
  corrected = year.corrected()
  wages.quarters.filter(quarter => corrected[quarter] != year.filed[quarter])
}
