// The mistakes that a payroll system may have made, and the figures that each would lead to.
import ./ledger { Entry, Form, Ledger }
import ./taxes { Category }
import ./wages { Ceiling, Quarterly }

pub type Cause =
  | miscounted(Category, Form)  // Taxable pay was left out of this form, or exempt pay was counted.
  | wrong_ceiling(Ceiling?)     // This ceiling was applied in place of the tax's own.

// Causes that give a filed figure when they're taken together.
pub type Explanation = List<Cause>

// Returns the taxable wages that a system would have arrived at by making these mistakes.
pub fn recompute(year: Ledger, causes: [Cause]) -> Quarterly {
  var pay: Quarterly = [0; 4]
  for entry in year.entries {
    if is_counted(year, entry, causes) { pay[entry.quarter] += entry.amount }
  }

  wages.taxable_by_quarter(pay, applied_ceiling(year, causes))
}

pub fn reproduces(year: Ledger, causes: [Cause], form: Form) -> Bool {
  claim result == match form {
    :filing(quarter) => recompute(year, causes)[quarter] == year.filed[quarter]
    :statement => recompute(year, causes).sum() == year.stated
  }

  form.figure(recompute(year, causes)) == year.reported(form)
}

fn is_counted(year: Ledger, entry: Entry, causes: [Cause]) -> Bool {
  is_miscounted = causes.any(cause => {
    cause is :miscounted(category, form)
      and category == entry.category
      and form.covers(entry.quarter)
  })

  year.tax.is_taxable[entry.category] != is_miscounted
}

fn applied_ceiling(year: Ledger, causes: [Cause]) -> Ceiling? {
  for cause in reverse causes {
    if cause is :wrong_ceiling(ceiling) { return ceiling }
  }

  year.tax.ceiling
}
