// One employee's year as one tax sees it: what was paid, and what was reported as taxable.
import ./money { Cents }
import ./payroll { Employee }
import ./periods { Period }
import ./taxes { Category, Table, Tax }
import ./wages { Quarter, Quarterly }

// The five places where a year's taxable wages are reported.
pub type Form = filing(Quarter) | statement

pub fn Form.title(self) -> Text {
  match self {
    :filing(quarter) => wages.quarter_name(quarter)
    :statement => "statement"
  }
}

pub fn Form.covers(self, quarter: Quarter) -> Bool {
  self is :statement or self == :filing(quarter)
}

// Returns what this form shows for a year with these taxable wages.
pub fn Form.figure(self, taxable: Quarterly) -> Cents {
  match self {
    :filing(quarter) => taxable[quarter]
    :statement => taxable.sum()
  }
}

// Pay in one category. `period` is a position in `Ledger.periods`.
pub data Entry { quarter: Quarter, period: Size, category: Category, amount: Cents }

pub data Ledger {
  tax_table: read Table,
  tax: read Tax,
  periods: List<Period>,
  entries: List<Entry>,
  filed: Quarterly,  // The taxable wages in the filings.
  stated: Cents,     // The taxable wages on the statements.
}

pub fn Ledger.new(employee: Employee, tax_table: Table, tax_index: Int) -> Ledger {
  from tax_table

  var entries = List<Entry>(), filed: Quarterly = [0; 4]
  timeline = periods.in_order(employee)
  for index, period in timeline {
    filing = employee.filing(period.quarter, period.unit) else panic("each period has a filing")
    filed[filing.quarter] += filing.amounts.taxable[tax_index]
    for category, amount in filing.amounts.pay {
      if amount != 0 {
        entries.push(Entry { quarter: period.quarter, period: index, category, amount })
      }
    }
  }

  stated = employee.statements.sum(statement => statement.amounts.taxable[tax_index])
  Ledger { tax_table, tax: tax_table.taxes[tax_index], periods: timeline, entries, filed, stated }
}

pub fn Ledger.reported(self, form: Form) -> Cents {
  match form {
    :filing(quarter) => @filed[quarter]
    :statement => @stated
  }
}

pub fn Ledger.total(self, is_wanted: fn(Entry) -> Bool) -> Cents {
  @entries.filter(is_wanted).sum(entry => entry.amount)
}

// Returns the taxable wages that should have been filed.
pub fn Ledger.corrected(self) -> Quarterly {
  claim wages.stays_within(result, @tax.ceiling)

  var pay: Quarterly = [0; 4]
  for entry in @entries {
    if @tax.is_taxable[entry.category] { pay[entry.quarter] += entry.amount }
  }

  wages.taxable_by_quarter(pay, @tax.ceiling)
}
