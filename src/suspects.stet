// Lists the causes that are worth trying for a figure.
import ./causes { Cause }
import ./ledger { Form, Ledger }

// Returns the causes that something in the employee's records points to.
pub fn on_record(year: Ledger, form: Form) -> List<Cause> {
  var suspects = List<Cause>()
  for entry in year.entries {
    if form.covers(entry.quarter) { suspects.push_unique(:miscounted(entry.category, form)) }
  }

  suspects
}
