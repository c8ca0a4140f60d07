// The steps by which a statement's pay is read into an employee's year, in order. The files leave
// some of it open, so `placement` takes them with one guess after another.
import ../given
import ../ledger { Ledger }
import ../payroll { Employee }
import ../taxes { Table }
import ../wages { Quarter }
import ./coverage
import ./falls { DeductionSign }
import ./surplus { Excess }
import ./year_end

// What's supposed about a statement on which some pay fell, likeliest first.
pub table Reading                 | deduction_sign: DeductionSign | excess: Excess {
  negative_totals_are_deductions  | :negative_total               | :voided_check
  negative_amounts_are_deductions | :negative_amount              | :voided_check
  nothing_is_a_deduction          | :nothing                      | :voided_check
  voided_checks_are_moved_pay     | :negative_amount              | :moved_pay
}

// Returns the year under one tax. `extra_in` is the quarter for the statement's extra pay, in place
// of the one that's assumed.
pub fn ledger_for(
  employee: Employee,
  tax_table: Table,
  tax_index: Int,
  extra_in: Quarter?,
  reading: Reading,
) -> Ledger {
  from tax_table
  claim tax_table.taxes.get(tax_index) == result.tax
  claim result.has_figures_of(employee, tax_index)

  // A statement that has the same taxable pay, or is missing, changes no quarter's pay.
  claim if given.is_read_whole(employee) and given.surplus(employee, result.tax.is_taxable) == 0 {
    result.has_pay_of(employee)
  }

  claim if employee.statements.is_empty() or not result.lost_statements.is_empty() {
    result.has_pay_of(employee)
  }

  // Nor does one that's over by exactly one whole voided check, or by all of them.
  claim if given.is_read_whole(employee)
      and given.is_out_of_date(result.tax.is_taxable.size, employee) {
    result.has_pay_of(employee)
  }

  // Nor do any number of statements, if each unit has its own, with that unit's taxable pay.
  claim if given.every_unit_agrees(employee, result.tax.is_taxable) { result.has_pay_of(employee) }

  claim if given.covers_every_unit(employee) { result.lost_statements.is_empty() }

  // Without voids or a lost statement, the year's taxable pay is the statement's.
  claim if employee.voids.is_empty()
      and not employee.statements.is_empty()
      and result.lost_statements.is_empty() {
    ledger.yearly_pay(result.entries, result.tax)
      == employee.statements.sum(row => given.taxable_part(row.amounts.pay, result.tax.is_taxable))
  }

  // 1. If a statement is missing or was lost, the filings' pay stands.
  lost = coverage.lost_statements(employee, tax_table.categories.size)
  var year = Ledger.new(employee, tax_table, tax_index, lost)
  if not year.is_listed(:statement) { return year }

  // 2. Compare each statement with the rows that it's for, apart from voided checks that it has.
  differences = surplus.to_adjust(employee, year.tax.is_taxable, reading.excess)

  // 3. Tell the pay that's missing from further deductions, and from pay that changed category.
  shortfall = falls.shortfall(differences, employee, year.tax.is_taxable, reading.deduction_sign)

  // 4. Take the missing pay off the quarters that paid it, and put all the rest in one quarter.
  adjustments = year_end.adjustments(year, employee, differences, shortfall, extra_in)

  // This makes the proof much quicker.
  proof ledger.pay_of_both(year.entries, adjustments, year.tax)
  year.entries.append(adjustments)
  year
}
