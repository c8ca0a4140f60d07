// Reads rows for the tests, and builds one employee's year from a few short ones.
import ./ledger { Ledger }
import ./money
import ./payroll { Employee, Payroll }
import ./statement_pay/placement
import ./reconcile
import ./taxes { Table, Tax }
import ./wording

// Reads two whole files, as the command does.
pub fn employees(own_table: Table, filings: Str, statements: Str) -> List<Employee> {
  var read = Payroll.new()
  read.read_filings(filings, own_table)
  read.read_statements(statements, own_table)
  read.sorted_employees()
}

// In the table's order.
pub type TaxName = state | futa

// `life` is a taxable benefit, `meals` is exempt from the state's tax, and `pension` is a pre-tax
// deduction.
pub const tax_table: Table = Table {
  categories: ["regular", "bonus", "life", "meals", "pension"],
  taxes: [
    Tax {
      name: "state",
      ceiling: 1000_00,
      prior_ceiling: 950_00,
      is_taxable: [true, true, true, false, true],
    },
    Tax {
      name: "futa",
      ceiling: 700_00,
      prior_ceiling: none,
      is_taxable: [true, true, true, true, true],
    },
  ],
}

// Both sides are given as CSV with a space between rows. The employee's own columns are added, and
// so are the pay categories and the tax that are left out.
pub fn year(filings: Str, statements: Str, tax: TaxName = :state) -> Ledger {
  employee = employees(tax_table, completed(filings), completed(statements))[0]
  placement.ledgers(employee, tax_table)[Int(tax)]
}

fn completed(short: Str) -> Text {
  rows = short.words().list()
  columns = tax_table.categories + tax_table.taxes.map(tax => tax.name)
  missing = columns.filter(name => not rows[0].split(',').has(name))
  var text = "employer,employee,{rows[0]}{missing.map(name => ",{name}").join("")}\n"
  for row in rows[1..] { text.add("acme,ann,{row}{",".repeat(missing.size)}\n") }
  text
}

// Returns a line for each correction, with its explanations.
pub fn findings(filings: Str, statements: Str, tax: TaxName = :state) -> List<Text> {
  books = year(filings, statements, tax)
  reconcile.reconcile(books).corrections().map(line => {
    reasons = line.explanations.map(causes => wording.explanation(causes, books))
    "{line.form.title()} {money.signed(line.change())}: {reasons.join(" OR ")}"
  })
}
