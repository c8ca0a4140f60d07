// Lists the causes that are worth trying for a figure.
import ./causes { Cause }
import ./ledger { Form, Ledger }
import ./wages { Ceiling }

pub fn list(year: Ledger, form: Form) -> List<Cause> { categories(year, form) + ceilings(year) }

fn categories(year: Ledger, form: Form) -> List<Cause> {
  var suspects = List<Cause>()
  for entry in year.entries {
    if form.covers(entry.quarter) { suspects.push_unique(:miscounted(entry.category, form)) }
  }

  suspects
}

// Only the table's ceilings are tried, since one that's worked out from a figure would always fit.
fn ceilings(year: Ledger) -> List<Cause> {
  var suspects = List<Cause>()
  if could_reach(year, year.tax.ceiling) { suspects.push(:wrong_ceiling(none)) }
  for ceiling in [year.tax.prior_ceiling] + year.tax_table.taxes.map(tax => tax.ceiling) {
    if ceiling != year.tax.ceiling and could_reach(year, ceiling) {
      suspects.push_unique(:wrong_ceiling(ceiling))
    }
  }

  suspects
}

// A ceiling that's out of the employee's reach acts like none at all.
fn could_reach(year: Ledger, ceiling: Ceiling?) -> Bool {
  ceiling is some(limit) and year.total(entry => entry.amount > 0) > limit
}
