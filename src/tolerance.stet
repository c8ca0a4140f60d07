// Lets an employee's year under one tax stand as filed, if all that's wrong with it is small slips.
import unicode
import ./ledger { Form, Ledger }
import ./money { Cents }
import ./reconcile { Reconciliation }
import ./wages
import ./wording

pub type Tolerance = Cents where it >= 0

// Reads an amount that isn't empty or negative.
pub fn parse(text: Str) -> Tolerance? { Tolerance.of(try money.parse(unicode.trim(text))) }

// Returns the year as both reports show it.
pub fn reconcile_within(year: Ledger, tolerance: Tolerance?) -> Reconciliation {
  spec exact = reconcile.reconcile(year)

  // A year stands just when it has no gap and no note, and has only slips, none over the ceiling.
  claim result.stands
    == (tolerance is some(max_slip)
      and year.filed.sum() == year.stated
      and wording.note(year) is none
      and has_only_slips(exact, max_slip)
      and wages.is_under(year.filed, year.tax.ceiling))

  // It stands whole, as filed, or else is just what it would be with no tolerance.
  claim if result.stands {
    every form: Form {
      line = result.line_of(form)
      line.filed == year.reported(form)
        and line.corrected == line.filed
        and line.explanations.size == 0
    }
  } else {
    result == exact
  }

  // A correction that's larger than the tolerance, or has a cause or a note, is never left out.
  claim every form: Form {
    error = year.reported(form) - year.right_figure(form)
    matters = max(error, -error) > (tolerance else 0)
      or exact.line_of(form).explanations.size > 0
      or (error != 0 and wording.note(year) is not none)
    if matters { result.corrections().has(exact.line_of(form)) }
  }

  // No tolerance hides a missing statement or filing.
  claim if not year.has_statement or not year.has_filing or year.lost_statements.size > 0 {
    not result.stands
  }

  // Whether it stands or not, corrected taxable wages never exceed the ceiling.
  claim wages.is_under(reconcile.corrected_quarters(result), year.tax.ceiling)
  claim if year.tax.ceiling is some(ceiling) { result.statement.corrected <= ceiling }

  reconciled = reconcile.reconcile(year)
  if tolerance is some(max_slip) and may_stand(year, reconciled, max_slip) {
    reconciled.as_filed()
  } else {
    reconciled
  }
}

// Some figure is wrong, but none has a cause or is off by more than `max_slip`.
spec fn has_only_slips(exact: Reconciliation, max_slip: Int) -> Bool {
  lines = exact.quarters[..] + [exact.statement]
  lines.any(line => line.filed != line.corrected) and every line in lines {
    line.explanations.size == 0 and -max_slip <= line.filed - line.corrected <= max_slip
  }
}

// A year that stands counts as corrected, and corrected wages never exceed the ceiling.
fn may_stand(year: Ledger, reconciled: Reconciliation, max_slip: Tolerance) -> Bool {
  is_slight(reconciled, max_slip)
    and reconciled.gap() == 0
    and wording.note(year) is none
    and not wages.exceeds(year.filed, year.tax.ceiling)
}

fn is_slight(reconciled: Reconciliation, max_slip: Tolerance) -> Bool {
  claim result == has_only_slips(reconciled, max_slip)

  lines = reconciled.lines()
  lines.any(line => line.needs_correction())
    and lines.all(line => not line.is_explained() and -max_slip <= line.change() <= max_slip)
}
