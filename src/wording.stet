// Says what a cause is in a payroll clerk's words.
import ./causes { Cause }
import ./ledger { Form, Ledger }
import ./money { grouped }
import ./wages { Ceiling }

pub fn explanation(causes: [Cause], year: Ledger) -> Text {
  causes.map(cause => describe(cause, year)).join(" and ")
}

fn describe(cause: Cause, year: Ledger) -> Text {
  match cause {
    :miscounted(category, form) => {
      amount = year.total(entry => entry.category == category and form.covers(entry.quarter))
      verb = if year.tax.is_taxable[category] { "left out" } else { "wrongly counted" }
      "{year.tax_table.categories[category]} of {grouped(amount)} {verb} {place(form)}"
    }
    :wrong_ceiling(none) => "no ceiling applied"
    :wrong_ceiling(some(ceiling)) => "{owner(ceiling, year)} ceiling of {grouped(ceiling)} applied"
  }
}

fn owner(ceiling: Ceiling, year: Ledger) -> Text {
  if year.tax.prior_ceiling == ceiling { return "last year's" }
  owners = year.tax_table.taxes.filter(tax => tax.ceiling == ceiling)
  "the {owners.map(tax => tax.name).join(" or ")}"
}

fn place(form: Form) -> Text {
  if form is :statement { "on the statement" } else { "in {form.title()}" }
}
