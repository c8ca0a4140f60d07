// Adds up the employees' figures, as an employer's amended filings will need them.
import ./layout
import ./ledger { Form }
import ./money { Cents }
import ./reconcile { Reconciliation }

data Sums { filed: Cents = 0, corrected: Cents = 0 }

// One employer's figures under one tax.
data Account {
  forms: Map<Form, Sums> = Map(),
  gap: Cents = 0,
  explained: Cents = 0,
  unexplained: Cents = 0,
}

pub type Totals {
  accounts: Map<(Text, Text), Account> = Map(),
  pub readonly correction_count: Int = 0,
  unexplained_count: Int = 0,  // Unexplained amounts can cancel out, so they're counted too.
}

pub fn Totals.new() -> Totals { Totals {} }

pub fn Totals.add(edit self, employer: Str, tax: Str, reconciled: Reconciliation) {
  edit account = @accounts.get_or_insert((employer, tax), Account {})
  split = reconciled.split_gap()
  account.gap += reconciled.gap()
  account.explained += split.explained
  account.unexplained += split.unexplained

  for line in reconciled.lines() {
    edit sums = account.forms.get_or_insert(line.form, Sums {})
    sums.filed += line.filed
    sums.corrected += line.corrected
  }

  corrections = reconciled.corrections()
  @correction_count += corrections.size
  @unexplained_count += corrections.count(line => not line.is_explained())
}

// Shows each employer and tax whose totals change.
pub fn Totals.sections(self) -> Text {
  var text = ""
  for (employer, tax), account in @accounts {
    var rows = List<List<Text>>()
    for form, sums in account.forms {
      if sums.filed != sums.corrected { rows.push(layout.row(form, sums.filed, sums.corrected)) }
    }

    if rows.is_empty() { continue }
    text.add("Totals for {employer} / {tax}\n")
    text.add("  {layout.gap(account.gap, account.explained, account.unexplained)}\n")
    text.add("{layout.aligned(rows)}\n")
  }

  text
}

pub fn Totals.summary(self, employee_count: Int) -> Text {
  employees = employee_count.with_noun("employee", "employees")
  corrections = @correction_count.with_noun("correction", "corrections")
  "{employees} checked, {corrections}, {@unexplained_count.with_commas()} unexplained.\n"
}
