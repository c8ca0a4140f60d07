// The provider's tax rates, for all employers or for one.
import ./levy { Percent }
import ./money
import ./payroll { Employee }
import ./sheet { Sheet }
import ./taxes { Table }

pub type Rate = Percent where 0 <= it <= 100

// What each side pays under one tax.
pub data Rates { employer: Rate, employee: Rate }

data Row { line: Int, rates: Rates }

// The rows are by employer and tax. The employer is empty if the row names none.
pub type RateTable { rows: Map<(Text, Text), Row> }

pub data MissingRate { employer: Text, tax: Text }

pub fn read_table(text: Str, tax_table: Table) -> RateTable {
  var rows = Sheet.new(text), by_key = Map<(Text, Text), Row>()
  tax_column = rows.column("tax")
  employer_rate_column = rows.column("employer_rate")
  employee_rate_column = rows.column("employee_rate")
  employer_column = rows.optional_column("employer")

  // A misspelled "employer" would otherwise give one employer's rates to all.
  for heading in rows.headings() {
    if heading is not "employer" | "tax" | "employer_rate" | "employee_rate" {
      fail rows.mistake("the column \"{heading}\" is unknown")
    }
  }

  while rows.next() {
    employer = rows.optional_name(employer_column)
    tax = sheet.heading(rows.name(tax_column))
    if not tax_table.taxes.any(known => known.name == tax) {
      fail rows.bad_cell(tax_column, "a tax in the table")
    }

    if by_key.get((employer, tax)) is some(earlier) {
      fail rows.mistake("line {earlier.line} has the same employer and tax")
    }

    rates = Rates {
      employer: read_rate(rows, employer_rate_column),
      employee: read_rate(rows, employee_rate_column),
    }

    by_key[(employer, tax)] = Row { line: rows.line(), rates }
  }

  RateTable { rows: by_key }
}

// An empty cell is refused, since a rate that was forgotten would look like no tax.
fn read_rate(rows: Sheet, column: Int) -> Rate {
  if money.parse_decimal<Percent>(rows.cell(column)) is some(rate) and 0 <= rate <= 100 {
    return rate
  }

  fail rows.bad_cell(column, "a percentage from 0 to 100 with up to four decimals, such as 1.45")
}

// An employer's own row beats the row that names none.
pub fn RateTable.find(self, employer: Str, tax: Str) -> Rates? {
  row = try (@rows.get((employer, tax)) else @rows.get(("", tax)))
  row.rates
}

// Every employer needs a rate for every tax, even if it has nothing to correct.
pub fn RateTable.check_covers(self, employees: [Employee], tax_table: Table) {
  for employee in employees {
    for tax in tax_table.taxes {
      if @find(employee.employer, tax.name) is none {
        fail MissingRate { employer: employee.employer, tax: tax.name }
      }
    }
  }
}
