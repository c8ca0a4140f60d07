// The corrections as CSV, with a row for each.
import csv
import ./ledger { Ledger }
import ./money
import ./payroll { Employee }
import ./reconcile { Reconciliation }
import ./returns { Return }
import ./wording

// The file is likely to be opened in a spreadsheet, which mustn't run a name as a formula.
fn new_writer() -> csv.Writer { csv.Writer.for_people(',', line_ending: :lf) }

pub fn headings() -> Text {
  var out = new_writer()
  out.write_row([
    "employer", "employee", "tax", "form", "filed", "corrected", "change", "cause", "note",
  ])
  out.take_text()
}

pub fn rows(employee: Employee, year: Ledger, reconciled: Reconciliation) -> Text {
  note = wording.note(year) else ""
  var out = new_writer()
  for line in reconciled.corrections() {
    out.write_row([
      employee.employer,
      employee.id,
      year.tax.name,
      line.form.title(),
      money.plain(line.filed),
      money.plain(line.corrected),
      money.plain(line.change()),
      cause(wording.reasons(line, year)),
      note,
    ])
  }

  out.take_text()
}

fn cause(reasons: [Text]) -> Text { wording.alternatives(reasons).join("; ") }

pub fn return_headings() -> Text {
  var out = new_writer()
  out.write_row([
    "employer", "form", "tax", "employee", "filed", "corrected", "change", "tax_change",
    "employee_share", "cause", "note",
  ])
  out.take_text()
}

// The return's totals come first, and then its corrections.
pub fn return_rows(employer: Str, amended: Return) -> Text {
  var out = new_writer()
  out.write_row([
    employer,
    amended.form.title(),
    amended.tax,
    "",
    money.plain(amended.section.filed),
    money.plain(amended.section.corrected),
    money.plain(amended.section.change()),
    amended.charge.map(charge => money.plain(charge.total)) else "",
    amended.charge.map(charge => money.plain(charge.employees)) else "",
    "",
    "",
  ])

  for row in amended.section.rows {
    out.write_row([
      employer,
      amended.form.title(),
      amended.tax,
      row.employee,
      money.plain(row.line.filed),
      money.plain(row.line.corrected),
      money.plain(row.line.change()),
      "",
      if amended.charge is none { "" } else { money.plain(row.share) },
      cause(row.reasons),
      row.note else "",
    ])
  }

  out.take_text()
}
