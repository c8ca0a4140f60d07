// Says what a cause is in a payroll clerk's words.
import ./causes { Cause }
import ./ledger { Form, Ledger }
import ./money { grouped }
import ./taxes { Table }

pub fn explanation(causes: [Cause], year: Ledger, tax_table: Table) -> Text {
  causes.map(cause => describe(cause, year, tax_table)).join(" and ")
}

fn describe(cause: Cause, year: Ledger, tax_table: Table) -> Text {
  match cause {
    :miscounted(category, form) => {
      amount = year.total(entry => entry.category == category and form.covers(entry.quarter))
      verb = if year.tax.is_taxable[category] { "left out" } else { "wrongly counted" }
      "{tax_table.categories[category]} of {grouped(amount)} {verb} {place(form)}"
    }
  }
}

fn place(form: Form) -> Text {
  if form is :statement { "on the statement" } else { "in {form.title()}" }
}
