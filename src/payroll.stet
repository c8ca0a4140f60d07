// The quarterly filings and the annual statements, gathered by employee.
import ./money { Cents, grouped }
import ./sheet { Sheet }
import ./taxes { Category, Table }
import ./wages { Quarter }

// What one row reports: `pay` is by category, and `taxable` by tax, both in the table's order.
pub data Amounts { pay: List<Cents>, taxable: List<Cents> }

// A unit is the part of the employer that paid, such as a division or a state's payroll.
pub data Filing { line: Int, quarter: Quarter, unit: Text, amounts: Amounts }
pub data Statement { line: Int, unit: Text, amounts: Amounts }

// A check that was paid in one quarter and voided in a later one. Its pay is negative.
pub data Void { line: Int, dates: VoidDates, unit: Text, amounts: Amounts }
pub data VoidDates { paid: Quarter, voided: Quarter } where paid < voided

pub data Employee {
  employer: Text,
  id: Text,
  filings: List<Filing> = [],
  voids: List<Void> = [],
  statements: List<Statement> = [],
}

const not_negative = "a voided check's pay has to be negative"

pub type Payroll { employees: Map<(Text, Text), Employee> }

pub fn Payroll.new() -> Payroll { Payroll { employees: Map() } }

pub fn Payroll.read_filings(edit self, text: Str, tax_table: Table) {
  var rows = Sheet.new(text)
  quarter_column = rows.column("quarter")
  voids_column = rows.optional_column("voids")
  columns = Columns.find(rows, tax_table, ["quarter", "voids"])

  while rows.next() {
    quarter = read_quarter(rows, quarter_column)
    unit = rows.optional_name(columns.unit)
    amounts = columns.read_amounts(rows)
    edit employee = @employee(rows.name(columns.employer), rows.name(columns.employee))
    if voids_column is some(column) and not rows.cell(column).is_empty() {
      paid = read_quarter(rows, column)
      if paid >= quarter { fail rows.bad_cell(column, "an earlier quarter") }
      if amounts.pay.sum() > 0 { fail rows.mistake(not_negative) }
      dates = VoidDates { paid, voided: quarter }
      employee.voids.push(Void { line: rows.line(), dates, unit, amounts })
    } else if employee.filing(quarter, unit) is some(earlier) {
      fail rows.mistake("line {earlier.line} has the same employee, quarter and unit")
    } else {
      employee.filings.push(Filing { line: rows.line(), quarter, unit, amounts })
    }
  }

  for _, employee in @employees { employee.check_voids(tax_table) }
}

// Rows come in any order, so this waits until they've all been read.
fn Employee.check_voids(self, tax_table: Table) {
  voided = @voided_pay()
  for void in @voids {
    quarter = wages.quarter_name(void.dates.paid)
    paid = @filing(void.dates.paid, void.unit) else {
      message = "this voids a check from {quarter}, which has no row for the employee and unit"
      fail sheet.Mistake { line: void.line, message }
    }

    if void.amounts.pay.sum() == 0 and not void.takes_back(paid) {
      fail sheet.Mistake { line: void.line, message: not_negative }
    }

    category = void.largest_category()
    taken = voided[(paid.quarter, paid.unit, category)]
    if taken > paid.amounts.pay[category] {
      message =
        "the voids of {quarter} take off {grouped(taken)} of {tax_table.categories[category]},"
          + " but line {paid.line} paid {grouped(paid.amounts.pay[category])}"
      fail sheet.Mistake { line: void.line, message }
    }
  }
}

// Returns how much the voids take off, by paying quarter, unit and category.
fn Employee.voided_pay(self) -> Map<(Quarter, Text, Category), Cents> {
  var totals = Map<(Quarter, Text, Category), Cents>()
  for void in @voids {
    for category, amount in void.amounts.pay {
      totals.get_or_insert((void.dates.paid, void.unit, category), 0) -= amount
    }
  }

  totals
}

pub fn Statement.has_pay(self) -> Bool { @amounts.pay.any(amount => amount != 0) }

// Returns the category in which the check paid the most, or the table's first if several tie.
pub fn Void.largest_category(self) -> Category {
  @amounts.pay.find_min_by(amount => amount) else panic("a table has a category")
}

// A check that went entirely to deductions adds up to zero, so its signs are told by the quarter's.
fn Void.takes_back(self, paid: Filing) -> Bool {
  any category, amount in @amounts.pay { amount < 0 and paid.amounts.pay[category] > 0 }
}

// The filings have to be read first.
pub fn Payroll.read_statements(edit self, text: Str, tax_table: Table) {
  var rows = Sheet.new(text)
  columns = Columns.find(rows, tax_table, [])

  while rows.next() {
    unit = rows.optional_name(columns.unit)
    amounts = columns.read_amounts(rows)
    edit employee = @employee(rows.name(columns.employer), rows.name(columns.employee))
    if employee.statements.first_where(statement => statement.unit == unit) is some(earlier) {
      fail rows.mistake("line {earlier.line} has the same employee and unit")
    }

    employee.statements.push(Statement { line: rows.line(), unit, amounts })
  }

  for _, employee in @employees { employee.check_statements() }
}

// A total beside the units' statements would double the pay. But if the filings mix the two, a
// statement with no unit is for the filings that have none.
fn Employee.check_statements(self) {
  total = @statements.first_where(row => row.unit == "") else return
  own = @statements.first_where(row => row.unit != "") else return
  if @has_filing_from("") and @filings.any(row => row.unit != "") { return }
  message = "this statement has no unit, but line {own.line} has one for the same employee"
  fail sheet.Mistake { line: total.line, message }
}

pub fn Payroll.sorted_employees(take self) -> List<Employee> {
  var sorted = List<Employee>()
  for _, employee in take @employees { sorted.push(employee) }
  sorted.sort_by(employee => (employee.employer[..], employee.id[..]))
  sorted
}

fn Payroll.employee(edit self, employer: Str, id: Str) -> edit Employee {
  @employees.get_or_insert((employer, id), Employee { employer, id })
}

pub fn Employee.filing(self, quarter: Int, unit: Str) -> read Filing? {
  @filings.first_where(filing => filing.quarter == quarter and filing.unit == unit)
}

// A void isn't a `Filing`, so it doesn't count here.
pub fn Employee.has_filing_in(self, quarter: Quarter) -> Bool {
  @filings.any(row => row.quarter == quarter)
}

// Returns whether the quarter has any row for the employee, if only a void.
pub fn Employee.has_row(self, quarter: Quarter) -> Bool {
  @has_filing_in(quarter) or @voids.any(row => row.dates.voided == quarter)
}

pub fn Employee.has_filing_from(self, unit: Str) -> Bool { @filings.any(row => row.unit == unit) }

pub fn Employee.has_statement_from(self, unit: Str) -> Bool {
  @statements.any(row => row.unit == unit)
}

// A statement with no unit is for the whole year, unless some filing has no unit either.
pub fn Employee.has_statements_by_unit(self) -> Bool {
  @statements.any(row => row.unit != "" or @has_filing_from(""))
}

// Returns the employee with only these units' rows.
pub fn Employee.in_units(self, is_wanted: fn(Str) -> Bool) -> Employee {
  Employee {
    employer: @employer,
    id: @id,
    filings: @filings.filter(row => is_wanted(row.unit)),
    voids: @voids.filter(row => is_wanted(row.unit)),
    statements: @statements.filter(row => is_wanted(row.unit)),
  }
}

pub fn Employee.in_unit(self, unit: Str) -> Employee { @in_units(each => each == unit) }

// Where a file has the columns that filings and statements have in common.
data Columns { employer: Int, employee: Int, unit: Int?, pay: List<Int>, taxable: List<Int> }

// An unknown column is refused, since it may be pay that the table doesn't cover.
fn Columns.find(rows: Sheet, tax_table: Table, own_headings: [Str]) -> Columns {
  for heading in rows.headings() {
    is_known = heading is "employer" | "employee" | "unit"
      or own_headings.has(heading)
      or tax_table.categories.has(heading)
      or tax_table.taxes.any(tax => tax.name == heading)
    if not is_known {
      fail rows.mistake("the column \"{heading}\" is neither a pay category nor a tax in the table")
    }
  }

  Columns {
    employer: rows.column("employer"),
    employee: rows.column("employee"),
    unit: rows.optional_column("unit"),
    pay: tax_table.categories.map(category => rows.column(category)),
    taxable: tax_table.taxes.map(tax => rows.column(tax.name)),
  }
}

fn Columns.read_amounts(self, rows: Sheet) -> Amounts {
  Amounts {
    pay: @pay.map(column => rows.amount(column)),
    taxable: @taxable.map(column => rows.amount(column)),
  }
}

fn read_quarter(rows: Sheet, column: Int) -> Quarter {
  match rows.cell(column).lower_ascii() {
    "1" | "q1" => 0
    "2" | "q2" => 1
    "3" | "q3" => 2
    "4" | "q4" => 3
    else => fail rows.bad_cell(column, "Q1, Q2, Q3 or Q4")
  }
}
