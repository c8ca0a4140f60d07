// One employee's year as one tax sees it: what was paid, and what was reported as taxable.
import ./money { Cents }
import ./payroll { Employee, VoidDates }
import ./periods { Period }
import ./taxes { Category, Table, Tax }
import ./wages { Quarter, Quarterly }

// The five places where a year's taxable wages are reported.
pub type Form = filing(Quarter) | statement

pub fn Form.title(self) -> Text {
  match self {
    :filing(quarter) => wages.quarter_name(quarter)
    :statement => "statement"
  }
}

pub fn Form.covers(self, quarter: Quarter) -> Bool {
  self is :statement or self == :filing(quarter)
}

// Returns what this form shows for a year with these taxable wages.
pub fn Form.figure(self, taxable: Quarterly) -> Cents {
  match self {
    :filing(quarter) => taxable[quarter]
    :statement => taxable.sum()
  }
}

pub type Source =
  | filing
  | void(VoidDates)  // A void in the quarter when its check was paid, which is where it belongs.
  // The same void in the quarter when it was made. It only counts by mistake.
  | late_void(VoidDates)

// Pay in one category. `period` is a position in `Ledger.periods`.
pub data Entry { quarter: Quarter, period: Size, category: Category, amount: Cents, source: Source }

pub data Ledger {
  tax_table: read Table,
  tax: read Tax,
  periods: List<Period>,
  entries: List<Entry>,
  filed: Quarterly,  // The taxable wages in the filings.
  stated: Cents,     // The taxable wages on the statements.
}

pub fn Ledger.new(employee: Employee, tax_table: Table, tax_index: Int) -> Ledger {
  from tax_table

  timeline = periods.in_order(employee)
  var year = Ledger {
    tax_table,
    tax: tax_table.taxes[tax_index],
    periods: timeline,
    entries: [],
    filed: [0; 4],
    stated: employee.statements.sum(statement => statement.amounts.taxable[tax_index]),
  }

  for index, period in timeline {
    filing = employee.filing(period.quarter, period.unit) else panic("each period has a filing")
    year.filed[filing.quarter] += filing.amounts.taxable[tax_index]
    year.post(filing.amounts.pay, filing.quarter, index, :filing)
  }

  for void in employee.voids {
    VoidDates { paid, voided } = void.dates
    year.filed[voided] += void.amounts.taxable[tax_index]
    year.post(void.amounts.pay, paid, year.latest_period(void.unit, paid), :void(void.dates))
    year.post(
      void.amounts.pay,
      voided,
      year.latest_period(void.unit, voided),
      :late_void(void.dates),
    )
  }

  year
}

fn Ledger.post(edit self, pay: [Cents], quarter: Quarter, period: Size, source: Source) {
  for category, amount in pay {
    if amount != 0 {
      @entries.push(Entry { quarter, period, category, amount, source })
    }
  }
}

fn Ledger.latest_period(self, unit: Str, quarter: Quarter) -> Size {
  @periods.find_last_where(period => period.unit == unit and period.quarter <= quarter)
    else panic("a void is only accepted if its unit paid the check")
}

pub fn Ledger.reported(self, form: Form) -> Cents {
  match form {
    :filing(quarter) => @filed[quarter]
    :statement => @stated
  }
}

pub fn Ledger.total(self, is_wanted: fn(Entry) -> Bool) -> Cents {
  @entries.filter(is_wanted).sum(entry => entry.amount)
}

// Returns the taxable wages that should have been filed.
pub fn Ledger.corrected(self) -> Quarterly {
  claim wages.stays_within(result, @tax.ceiling)

  var pay: Quarterly = [0; 4]
  for entry in @entries {
    if entry.source is :late_void(_) { continue }
    if @tax.is_taxable[entry.category] { pay[entry.quarter] += entry.amount }
  }

  wages.taxable_by_quarter(pay, @tax.ceiling)
}
