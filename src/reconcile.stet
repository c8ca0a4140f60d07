// Sets each figure that was reported for an employee and a tax beside the correct one.
import ./ledger { Form, Ledger }
import ./money { Cents }
import ./wages { Quarterly }

pub data Line { form: Form, filed: Cents, corrected: Cents }

pub fn Line.needs_correction(self) -> Bool { @filed != @corrected }

pub fn Line.change(self) -> Cents { @corrected - @filed }

pub data Reconciliation { quarters: [Line; 4], statement: Line }

pub fn reconcile(year: Ledger) -> Reconciliation {
  // The filed figures are the ones that were given.
  claim every quarter in 0..4 { result.quarters[quarter].filed == year.filed[quarter] }
  claim result.statement.filed == year.stated

  // Corrected taxable wages never exceed the ceiling.
  claim wages.stays_within(corrected_quarters(result), year.tax.ceiling)
  claim if year.tax.ceiling is some(limit) { result.statement.corrected <= limit }

  // After the corrections, the quarters add up to the statement.
  claim corrected_quarters(result).sum() == result.statement.corrected

  corrected = year.corrected()
  Reconciliation {
    quarters: [
      line_for(year, :filing(0), corrected),
      line_for(year, :filing(1), corrected),
      line_for(year, :filing(2), corrected),
      line_for(year, :filing(3), corrected),
    ],
    statement: line_for(year, :statement, corrected),
  }
}

spec fn corrected_quarters(reconciled: Reconciliation) -> Quarterly {
  lines = reconciled.quarters
  [lines[0].corrected, lines[1].corrected, lines[2].corrected, lines[3].corrected]
}

fn line_for(year: Ledger, form: Form, corrected: Quarterly) -> Line {
  Line { form, filed: year.reported(form), corrected: form.figure(corrected) }
}

// The original gap: how much more the four filings reported than the statement did.
pub fn Reconciliation.gap(self) -> Cents { @filed_total() - @statement.filed }

pub fn Reconciliation.filed_total(self) -> Cents { @quarters.sum(line => line.filed) }

pub fn Reconciliation.corrections(self) -> List<Line> {
  var lines = @quarters.filter(line => line.needs_correction())
  if @statement.needs_correction() { lines.push(@statement) }
  lines
}
