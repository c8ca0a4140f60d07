// One employee's year as one tax sees it: what was paid, and what was reported as taxable.
import ./given
import ./money { Cents }
import ./payroll { Employee, Filing, Void, VoidDates }
import ./periods { Period }
import ./taxes { Category, Table, Tax }
import ./wages { Quarter, Quarterly }

// The five places where a year's taxable wages are reported.
pub type Form = filing(Quarter) | statement

pub fn Form.title(self) -> Text {
  match self {
    :filing(quarter) => wages.quarter_name(quarter)
    :statement => "statement"
  }
}

pub fn Form.covers(self, quarter: Quarter) -> Bool {
  self is :statement or self == :filing(quarter)
}

// Returns what this form shows for a year with these taxable wages.
pub fn Form.figure(self, taxable: Quarterly) -> Cents {
  match self {
    :filing(quarter) => taxable[quarter]
    :statement => taxable.sum()
  }
}

pub type Source =
  | filing
  | void(VoidDates)       // A void in the quarter when its check was paid.
  | late_void(VoidDates)  // The same void in the quarter when it was made.
  | year_end              // Pay that the statement adds or takes away.

fn Source.dates(self) -> (Int, Int) {
  if self is :void(dates) | :late_void(dates) { (dates.paid, dates.voided) } else { (0, 0) }
}

// Pay in one category. `period` is a position in `Ledger.periods`. If the unit has no row in the
// quarter, it's that of another quarter.
pub data Entry { quarter: Quarter, period: Size, category: Category, amount: Cents, source: Source }

// A late void only counts by mistake.
pub fn Entry.belongs(self) -> Bool { @source is not :late_void(_) }

pub data Ledger {
  tax_table: read Table,
  tax: read Tax,
  periods: List<Period>,
  entries: List<Entry>,
  filed: Quarterly,  // The taxable wages in the filings.
  stated: Cents,     // The taxable wages on the statements.
  has_filing: Bool,
  has_statement: Bool,
  // The units that lack one, if others have theirs.
  lost_statements: List<Text>,
}

// Returns the year with the filings' pay. statement_pay/steps adds what the statement changes.
pub fn Ledger.new(
  employee: Employee,
  tax_table: Table,
  tax_index: Int,
  take lost_statements: List<Text>,
) -> Ledger {
  from tax_table
  claim tax_table.taxes.get(tax_index) == result.tax
  claim result.has_figures_of(employee, tax_index) and result.has_pay_of(employee)
  claim result.has_statement == not employee.statements.is_empty()
  claim result.lost_statements == lost_statements
  claim if employee.voids.is_empty() {
    yearly_pay(result.entries, result.tax)
      == employee.filings.sum(row => given.taxable_part(row.amounts.pay, result.tax.is_taxable))
  }

  has_filing = not employee.filings.is_empty()
  timeline = if has_filing { periods.in_order(employee) } else { [Period { quarter: 3, unit: "" }] }
  var year = Ledger {
    tax_table,
    tax: tax_table.taxes[tax_index],
    periods: timeline,
    entries: [],
    filed: [0; 4],
    stated: employee.statements.sum(statement => statement.amounts.taxable[tax_index]),
    has_filing,
    has_statement: not employee.statements.is_empty(),
    lost_statements,
  }

  year.post_filings(employee.filings, tax_index)
  year.post_voids(employee.voids, tax_index)

  // Ties between causes go by the order of the entries, which mustn't depend on that of the rows.
  year.entries.sort_by(entry => (entry.quarter, entry.category, entry.source.dates()))
  proof given.quarters_add_up(employee.filings, year.tax.is_taxable)
  year
}

fn Ledger.post_filings(edit self, filings: [Filing], tax_index: Int) {
  claim every quarter in 0..4 {
    @filed[quarter] == (old @filed)[quarter] + given.wages_filed(filings, tax_index, quarter)
      and @pay_in(quarter)
        == (old self).pay_in(quarter) + given.pay_filed(filings, @tax.is_taxable, quarter)
  }

  for index, filing in filings {
    invariant every quarter in 0..4 {
      @filed[quarter]
          == (old @filed)[quarter] + given.wages_filed(filings[..index], tax_index, quarter)
        and @pay_in(quarter)
          == (old self).pay_in(quarter)
            + given.pay_filed(filings[..index], @tax.is_taxable, quarter)
    }

    @filed[filing.quarter] += filing.amounts.taxable[tax_index]
    @post(filing.amounts.pay, filing.quarter, filing.unit, :filing)
  }
}

fn Ledger.post_voids(edit self, voids: [Void], tax_index: Int) {
  claim every quarter in 0..4 {
    @filed[quarter] == (old @filed)[quarter] + given.wages_voided(voids, tax_index, quarter)
      and @pay_in(quarter)
        == (old self).pay_in(quarter) + given.pay_voided(voids, @tax.is_taxable, quarter)
  }

  for index, void in voids {
    invariant every quarter in 0..4 {
      @filed[quarter]
          == (old @filed)[quarter] + given.wages_voided(voids[..index], tax_index, quarter)
        and @pay_in(quarter)
          == (old self).pay_in(quarter) + given.pay_voided(voids[..index], @tax.is_taxable, quarter)
    }

    @filed[void.dates.voided] += void.amounts.taxable[tax_index]
    @post(void.amounts.pay, void.dates.paid, void.unit, :void(void.dates))
    @post(void.amounts.pay, void.dates.voided, void.unit, :late_void(void.dates))
  }
}

fn Ledger.post(edit self, pay: [Cents], quarter: Quarter, unit: Str, source: Source) {
  claim every each in 0..4 {
    counts = each == quarter and source is not :late_void(_)
    @pay_in(each)
      == (old self).pay_in(each) + if counts { given.taxable_part(pay, @tax.is_taxable) } else { 0 }
  }

  period = @latest_period(unit, quarter)
  proof given.beyond_the_end(pay.size, @tax.is_taxable.size, pay, @tax.is_taxable)
  for category, amount in pay {
    invariant every each in 0..4 {
      counts = each == quarter and source is not :late_void(_)
      @pay_in(each)
        == (old self).pay_in(each)
          + if counts { given.taxable_in_first(category, pay, @tax.is_taxable) } else { 0 }
    }

    if amount != 0 {
      @entries.push(Entry { quarter, period, category, amount, source })
    }
  }
}

// Returns the last period for which this unit had paid by the end of the quarter.
pub fn Ledger.latest_period(self, unit: Str, quarter: Quarter) -> Size {
  @periods.find_last_where(period => period.unit == unit and period.quarter <= quarter)
    else panic("every filing has a period, and every void has a filing")
}

// Returns whether the employee is in the file that this form comes from, with no statement lost.
pub fn Ledger.is_listed(self, form: Form) -> Bool {
  if form is :statement { @has_statement and @lost_statements.is_empty() } else { @has_filing }
}

pub fn Ledger.reported(self, form: Form) -> Cents {
  match form {
    :filing(quarter) => @filed[quarter]
    :statement => @stated
  }
}

pub fn Ledger.total(self, is_wanted: fn(Entry) -> Bool) -> Cents {
  @entries.filter(is_wanted).sum(entry => entry.amount)
}

// A quarter's pay in the categories that the tax applies to. A void counts in the quarter that paid
// its check, and not again in the one that voided it.
pub spec fn taxable_pay(entries: [Entry], tax: Tax, quarter: Int) -> Int {
  entries.sum(entry => {
    counts = entry.quarter == quarter
      and entry.source is not :late_void(_)
      and tax.is_taxable.get(entry.category) == true
    if counts { entry.amount } else { 0 }
  })
}

pub spec fn yearly_pay(entries: [Entry], tax: Tax) -> Int {
  [0, 1, 2, 3].sum(quarter => taxable_pay(entries, tax, quarter))
}

pub proof fn pay_of_both(a: [Entry], b: [Entry], tax: Tax) {
  claim yearly_pay(a + b, tax) == yearly_pay(a, tax) + yearly_pay(b, tax)
}

pub spec fn Ledger.pay_in(self, quarter: Int) -> Int { taxable_pay(@entries, @tax, quarter) }

// The reported figures are the sums of the employee's rows, under this tax.
pub spec fn Ledger.has_figures_of(self, employee: Employee, tax_index: Int) -> Bool {
  @stated == employee.statements.sum(row => row.amounts.taxable.get(tax_index) else 0)
    and every quarter in 0..4 {
      @filed[quarter]
        == given.wages_filed(employee.filings, tax_index, quarter)
          + given.wages_voided(employee.voids, tax_index, quarter)
    }
}

// Each quarter's taxable pay is that of the employee's filings, less their voids.
pub spec fn Ledger.has_pay_of(self, employee: Employee) -> Bool {
  every quarter in 0..4 {
    @pay_in(quarter) == given.pay_in(employee, @tax.is_taxable, quarter)
  }
}

// The taxable wages of the year's first `count` quarters.
pub spec fn Ledger.wages_in_first(self, count: Int) -> Int {
  pay = [0, 1, 2, 3].sum(quarter => if quarter < count { @pay_in(quarter) } else { 0 })
  wages.capped(pay, @tax.ceiling)
}

// What a form ought to show, going by the pay and the table alone.
pub spec fn Ledger.right_figure(self, form: Form) -> Int {
  match form {
    :filing(quarter) => @wages_in_first(quarter + 1) - @wages_in_first(quarter)
    :statement => @wages_in_first(4)
  }
}

// Returns the taxable wages that should have been filed.
pub fn Ledger.corrected(self) -> Quarterly {
  claim wages.stays_within(result, @tax.ceiling)
  claim every quarter in 0..4 { result[quarter] == @right_figure(:filing(quarter)) }
  claim result.sum() == @right_figure(:statement)

  var pay: Quarterly = [0; 4]
  for index, entry in @entries {
    invariant every quarter in 0..4 {
      pay[quarter] == taxable_pay(@entries[..index], @tax, quarter)
    }

    if entry.belongs() and @tax.is_taxable[entry.category] { pay[entry.quarter] += entry.amount }
  }

  wages.taxable_by_quarter(pay, @tax.ceiling)
}
