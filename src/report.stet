// Reconciles every employee under every tax, and writes out the corrections as it goes.
import unicode
import ./ledger { Ledger }
import ./money { grouped, signed }
import ./payroll { Employee }
import ./reconcile { Reconciliation }
import ./taxes { Table }

// Returns whether anything needs correcting.
pub fn write<E>(employees: [Employee], tax_table: Table, add: fn([u8]) fails E) -> Bool {
  var count = 0
  for employee in employees {
    for tax_index in 0..tax_table.taxes.size {
      year = Ledger.new(employee, tax_table, tax_index)
      reconciled = reconcile.reconcile(year)
      if reconciled.corrections().is_empty() { continue }
      count += reconciled.corrections().size
      add(section(employee, year, reconciled))
    }
  }

  add("{employees.size.with_noun("employee", "employees")} checked, ")
  add("{count.with_noun("correction", "corrections")}.\n")
  count > 0
}

fn section(employee: Employee, year: Ledger, reconciled: Reconciliation) -> Text {
  var text = "{employee.employer} / {employee.id} / {year.tax.name}\n"
  text.add("  filings {grouped(reconciled.filed_total())}, statement {grouped(year.stated)}, ")
  text.add("gap {signed(reconciled.gap())}\n")

  var rows = List<List<Text>>()
  for line in reconciled.corrections() {
    rows.push([
      "  {line.form.title()}",
      grouped(line.filed),
      "->",
      grouped(line.corrected),
      signed(line.change()),
    ])
  }

  text + unicode.format_table(rows, [:left, :right, :left, :right, :right]) + "\n"
}
