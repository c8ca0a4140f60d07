// The mistakes that a payroll system may have made, and the figures that each would lead to.
import ./ledger { Entry, Form, Ledger }
import ./taxes { Category }
import ./wages { Quarterly }

pub type Cause =
  | miscounted(Category, Form)  // Taxable pay was left out of this form, or exempt pay was counted.

// Causes that give a filed figure when they're taken together.
pub type Explanation = List<Cause>

// Returns the taxable wages that a system would have arrived at by making these mistakes.
pub fn recompute(year: Ledger, causes: [Cause]) -> Quarterly {
  var pay: Quarterly = [0; 4]
  for entry in year.entries {
    if is_counted(year, entry, causes) { pay[entry.quarter] += entry.amount }
  }

  wages.taxable_by_quarter(pay, year.tax.ceiling)
}

pub fn reproduces(year: Ledger, causes: [Cause], form: Form) -> Bool {
  claim result == match form {
    :filing(quarter) => recompute(year, causes)[quarter] == year.filed[quarter]
    :statement => recompute(year, causes).sum() == year.stated
  }

  form.figure(recompute(year, causes)) == year.reported(form)
}

fn is_counted(year: Ledger, entry: Entry, causes: [Cause]) -> Bool {
  is_miscounted = causes.any(cause => {
    cause is :miscounted(category, form)
      and category == entry.category
      and form.covers(entry.quarter)
  })

  year.tax.is_taxable[entry.category] != is_miscounted
}
