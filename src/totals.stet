// Adds up the employees' figures, as an employer's amended filings will need them.
import ./ledger { Form }
import ./money { Cents }
import ./reconcile { Line, Reconciliation }

pub data Sums { filed: Cents = 0, corrected: Cents = 0 }

// One employer's figures under one tax.
pub data Account {
  forms: Map<Form, Sums> = Map(),
  gap: Cents = 0,
  explained: Cents = 0,
  unexplained: Cents = 0,
}

spec fn Account.sums(self, form: Form) -> Sums { @forms.get(form) else Sums {} }

// Every figure in the account has grown by the employee's.
spec fn is_added(before: Account, reconciled: Reconciliation, after: Account) -> Bool {
  after.gap == before.gap + reconciled.gap()
    and after.explained == before.explained + reconciled.split_gap().explained
    and after.unexplained == before.unexplained + reconciled.split_gap().unexplained
    and every form: Form {
      is_line_added(before.sums(form), reconciled.line_of(form), after.sums(form))
    }
}

spec fn is_line_added(before: Sums, line: Line, after: Sums) -> Bool {
  after.filed == before.filed + line.filed and after.corrected == before.corrected + line.corrected
}

fn Account.add(edit self, reconciled: Reconciliation) {
  claim is_added(old self, reconciled, self)

  split = reconciled.split_gap()
  @gap += reconciled.gap()
  @explained += split.explained
  @unexplained += split.unexplained

  for index, line in reconciled.quarters {
    invariant every form: Form {
      if form is :filing(quarter) and quarter < index {
        is_line_added((old self).sums(form), reconciled.line_of(form), @sums(form))
      } else {
        @sums(form) == (old self).sums(form)
      }
    }

    @add_line(line)
  }

  @add_line(reconciled.statement)
}

fn Account.add_line(edit self, line: Line) {
  claim is_line_added((old self).sums(line.form), line, @sums(line.form))
  claim every other: Form { other == line.form or @sums(other) == (old self).sums(other) }

  edit sums = @forms.get_or_insert(line.form, Sums {})
  sums.filed += line.filed
  sums.corrected += line.corrected
}

// The accounts are by employer and tax.
pub type Totals { pub readonly accounts: Map<(Text, Text), Account> = Map() }
  claim every _, account in @accounts { account.explained + account.unexplained == account.gap }

spec fn Totals.account(self, employer: Str, tax: Str) -> Account {
  @accounts.get((employer, tax)) else Account {}
}

pub fn Totals.new() -> Totals { Totals {} }

pub fn Totals.add(edit self, employer: Str, tax: Str, reconciled: Reconciliation) {
  // The employee's figures go in the account for their employer and this tax, and in no other.
  claim is_added((old self).account(employer, tax), reconciled, @account(employer, tax))
  claim every other: (Text, Text) {
    other == (employer, tax) or identical(@accounts.get(other), (old @accounts).get(other))
  }

  @accounts.get_or_insert((employer, tax), Account {}).add(reconciled)
}
