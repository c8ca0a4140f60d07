// The ordinary report: each employee's corrections, as they're found, and then the totals.
import ./audit { Counts }
import ./export
import ./layout
import ./ledger { Ledger }
import ./money { grouped }
import ./payroll { Employee }
import ./reconcile { Line, Reconciliation }
import ./taxes { Table }
import ./tolerance { Tolerance }
import ./totals { Totals }
import ./wording

pub type Format = text | csv

// Returns whether anything needs correcting.
pub fn write<E>(
  employees: [Employee],
  tax_table: Table,
  max_slip: Tolerance?,
  format: Format,
  add: fn([u8]) fails E,
) -> Bool {
  // Each year is judged at this tolerance, as it is for the returns.
  claim before Totals.add(reconciled: counted) {
    last tolerance.reconcile_within(_, max_slip) returned counted
  }

  if format is :csv { add(export.headings()) }

  var totals = Totals.new(), counts = Counts {}
  audit.each_year(employees, tax_table, max_slip, edit counts, (employee, _, year, reconciled) => {
    totals.add(employee.employer, year.tax.name, reconciled)
    if reconciled.corrections().is_empty() { return }
    match format {
      :text => add(section(employee, year, reconciled))
      :csv => add(export.rows(employee, year, reconciled))
    }
  })

  if format is :text {
    add(total_sections(totals))
    add(layout.last_line(employees.size, counts, has_tolerance: max_slip is not none))
  }

  counts.corrections > 0
}

fn section(employee: Employee, year: Ledger, reconciled: Reconciliation) -> Text {
  split = reconciled.split_gap()
  var text = "{employee.employer} / {employee.id} / {year.tax.name}\n"
  text.add("  filings {grouped(reconciled.filed_total())}, statement {grouped(year.stated)}, ")
  text.add("{layout.gap(reconciled.gap(), split.explained, split.unexplained)}\n")
  text.add(layout.aligned(reconciled.corrections().flat_map(line => rows(line, year))))
  if wording.note(year) is some(note) { text.add("  note: {note}\n") }
  text + "\n"
}

fn rows(line: Line, year: Ledger) -> List<List<Text>> {
  figures = layout.row(line.form.title(), line.filed, line.corrected)
  layout.with_remarks(figures, wording.alternatives(wording.reasons(line, year)))
}

// Shows each employer and tax whose totals change.
pub fn total_sections(totals: Totals) -> Text {
  var text = ""
  for (employer, tax), account in totals.accounts {
    changes = account.forms.filter_map((form, sums) => {
      if sums.filed == sums.corrected { return none }
      layout.row(form.title(), sums.filed, sums.corrected)
    })

    if changes.is_empty() { continue }
    text.add("Totals for {employer} / {tax}\n")
    text.add("  {layout.gap(account.gap, account.explained, account.unexplained)}\n")
    text.add("{layout.aligned(changes)}\n")
  }

  text
}
