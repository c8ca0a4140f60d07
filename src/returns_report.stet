// Reconciles an employer at a time, and writes out its corrections as amended returns.
import ./audit { Counts }
import ./export
import ./layout
import ./money { grouped, signed }
import ./payroll { Employee }
import ./rates { Rate, RateTable }
import ./report { Format }
import ./returns { Amendment, Return, Row }
import ./settlement
import ./taxes { Table }
import ./tolerance { Tolerance }
import ./wording

// Returns whether anything needs correcting. The employees are sorted, and the rates cover them.
pub fn write<E>(
  employees: [Employee],
  tax_table: Table,
  rate_table: RateTable,
  max_slip: Tolerance?,
  format: Format,
  add: fn([u8]) fails E,
) -> Bool {
  // Each year is judged at this tolerance, as it is for the ordinary report.
  claim before Amendment.add(reconciled: listed) {
    last tolerance.reconcile_within(_, max_slip) returned listed
  }

  if format is :csv { add(export.return_headings()) }

  var counts = Counts {}
  for staff in employees.chunks_by(employee => employee.employer[..]) {
    employer = staff[0].employer
    amendments = amend(staff, tax_table, rate_table, max_slip, edit counts)
    amended_returns = returns.in_order(amendments)
    for amended in amended_returns {
      match format {
        :text => add(section(employer, amended))
        :csv => add(export.return_rows(employer, amended))
      }
    }

    if format is :text and not amended_returns.is_empty() {
      add(employer_totals(employer, amended_returns))
    }
  }

  if format is :text {
    add(layout.last_line(employees.size, counts, has_tolerance: max_slip is not none))
  }

  counts.corrections > 0
}

// Returns one employer's year under each tax, in the table's order.
fn amend(
  staff: [Employee],
  tax_table: Table,
  rate_table: RateTable,
  max_slip: Tolerance?,
  edit counts: Counts,
) -> List<Amendment> {
  employer = staff[0].employer
  var amendments = tax_table.taxes.map(tax => {
    Amendment.new(
      tax.name,
      rate_table.find(employer, tax.name) else panic("the rates were checked"),
    )
  })

  audit.each_year(
    staff,
    tax_table,
    max_slip,
    edit counts,
    (employee, tax_index, year, reconciled) => {
      amendments[tax_index].add(employee.id, year, reconciled)
    },
  )

  amendments
}

fn section(employer: Str, amended: Return) -> Text {
  var text = "{employer} / {amended.form.title()} / {amended.tax}"
  var figures = "wages {grouped(amended.section.filed)} -> {grouped(amended.section.corrected)}"
  if amended.charge is some(charge) {
    text.add(" at {percent(amended.rates.employer)} + {percent(amended.rates.employee)}")
    figures.add(", tax {signed(charge.total)}")
    figures.add(" (employer {signed(charge.employer)}, employees {signed(charge.employees)})")
  }

  to_check = amended.section.rows.count(row => row.needs_checking())
  text.add("\n  {figures}, {to_check.with_commas()} to check\n")
  has_shares = amended.charge is not none
  cells = amended.section.rows.flat_map(row => lines(row, has_shares))
  text + layout.aligned(cells, has_shares) + "\n"
}

fn percent(rate: Rate) -> Text { "{rate.text().without_trailing_zeros()}%" }

// Tied causes and then the note go beneath the first cause.
fn lines(row: Row, has_share: Bool) -> List<List<Text>> {
  share = if has_share { some(row.share) } else { none }
  figures = layout.row(row.employee, row.line.filed, row.line.corrected, share)
  var remarks = wording.alternatives(row.reasons)
  if row.note is some(note) { remarks.push("note: {note}") }
  layout.with_remarks(figures, remarks)
}

fn employer_totals(employer: Str, amended_returns: [Return]) -> Text {
  due = settlement.with_agencies(amended_returns)
  var text = "Totals for {employer}\n  owed {grouped(due.owed)}, overpaid {grouped(due.overpaid)}\n"
  for (employee, amount) in settlement.with_employees(amended_returns) {
    action = if amount > 0 { "collect from" } else { "repay" }
    text.add("  {action} {employee} {grouped(amount.abs())}\n")
  }

  text + "\n"
}
