// The corrections as CSV, with a row for each.
import csv
import ./ledger { Ledger }
import ./money
import ./payroll { Employee }
import ./reconcile { Reconciliation }
import ./wording

// The file is likely to be opened in a spreadsheet, which mustn't run a name as a formula.
fn new_writer() -> csv.Writer { csv.Writer.for_people(',', line_ending: :lf) }

pub fn headings() -> Text {
  var out = new_writer()
  out.write_row([
    "employer", "employee", "tax", "form", "filed", "corrected", "change", "cause", "note",
  ])
  out.take_text()
}

pub fn rows(employee: Employee, year: Ledger, reconciled: Reconciliation) -> Text {
  note = wording.note(year) else ""
  var out = new_writer()
  for line in reconciled.corrections() {
    reasons = wording.reasons(line, year)
    out.write_row([
      employee.employer,
      employee.id,
      year.tax.name,
      line.form.title(),
      money.plain(line.filed),
      money.plain(line.corrected),
      money.plain(line.change()),
      if line.is_explained() { reasons.join("; or ") } else { wording.unexplained },
      note,
    ])
  }

  out.take_text()
}
