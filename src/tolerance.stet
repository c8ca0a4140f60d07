// Lets an employee's year under one tax stand as filed, if all that's wrong with it is small slips.
import unicode
import ./ledger { Ledger }
import ./money { Cents }
import ./reconcile { Reconciliation }
import ./wages
import ./wording

pub type Tolerance = Cents where it >= 0

// Reads an amount that isn't empty or negative.
pub fn parse(text: Str) -> Tolerance? { Tolerance.of(try money.parse(unicode.trim(text))) }

// Returns the year as both reports show it, given what reconciling it found.
pub fn apply(tolerance: Tolerance?, year: Ledger, take found: Reconciliation) -> Reconciliation {
  if tolerance is some(limit) and may_stand(year, found, limit) { found.as_filed() } else { found }
}

// A year that stands counts as corrected, and corrected wages never exceed the ceiling.
fn may_stand(year: Ledger, found: Reconciliation, limit: Tolerance) -> Bool {
  corrections = found.corrections()
  not corrections.is_empty()
    and found.gap() == 0
    and corrections.all(line => not line.is_explained() and line.change().abs() <= limit)
    and wording.note(year) is none
    and not wages.exceeds(year.filed, year.tax.ceiling)
}
