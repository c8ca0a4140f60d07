// Reconciles employees under every tax, for either report, and counts what it finds.
import ./ledger { Ledger }
import ./payroll { Employee }
import ./reconcile { Reconciliation }
import ./statement_pay/placement
import ./taxes { Table }
import ./tolerance { Tolerance }

pub data Counts {
  corrections: Int = 0,
  unexplained: Int = 0,  // Unexplained amounts can cancel out, so they're counted too.
  standing: Int = 0,     // Years that were within the tolerance.
}

fn Counts.add(edit self, reconciled: Reconciliation) {
  corrections = reconciled.corrections()
  @corrections += corrections.size
  @unexplained += corrections.count(line => not line.is_explained())
  if reconciled.stands { @standing += 1 }
}

// Passes each employee's year under each tax to `handle`, with the tax's position in the table.
pub fn each_year<E>(
  employees: [Employee],
  tax_table: Table,
  max_slip: Tolerance?,
  edit counts: Counts,
  handle: fn(Employee, Int, Ledger, Reconciliation) fails E,
) {
  // Each year is counted as it's judged at this tolerance.
  claim before Counts.add(reconciled: counted) {
    last tolerance.reconcile_within(_, max_slip) returned counted
  }

  for employee in employees {
    for tax_index, year in placement.ledgers(employee, tax_table) {
      reconciled = tolerance.reconcile_within(year, max_slip)
      counts.add(reconciled)
      handle(employee, tax_index, year, reconciled)
    }
  }
}
