// Sets each figure that was reported for an employee and a tax beside the correct one.
import ./causes { Cause, Explanation, reproduces }
import ./ledger { Form, Ledger }
import ./money { Cents }
import ./search
import ./wages { Quarter, Quarterly }

// If a line has several explanations, each one is enough, and the figures can't tell them apart.
pub data Line { form: Form, filed: Cents, corrected: Cents, explanations: List<Explanation> = [] }

pub fn Line.needs_correction(self) -> Bool { @filed != @corrected }

pub fn Line.is_explained(self) -> Bool { not @explanations.is_empty() }

pub fn Line.change(self) -> Cents { @corrected - @filed }

fn Line.as_filed(self) -> Line { Line { form: @form, filed: @filed, corrected: @filed } }

pub type Reconciliation {
  pub readonly quarters: [Line; 4],
  pub readonly statement: Line,
  pub readonly stands: Bool = false,  // It had slips, which were left as filed.
}
  // After the corrections, the quarters add up to the statement.
  claim @quarters.sum(line => line.corrected) == @statement.corrected
  claim every quarter in 0..4 { @quarters[quarter].form == :filing(quarter) }
  claim @statement.form == :statement

pub spec fn Reconciliation.line_of(self, form: Form) -> Line {
  if form is :filing(quarter) { @quarters[quarter] } else { @statement }
}

pub fn reconcile(year: Ledger) -> Reconciliation {
  claim not result.stands

  // The filed figures are the ones that were given.
  claim every quarter in 0..4 { result.quarters[quarter].filed == year.filed[quarter] }
  claim result.statement.filed == year.stated

  // The corrected figures are the taxable pay, up to the ceiling.
  claim every quarter in 0..4 {
    result.quarters[quarter].corrected == year.right_figure(:filing(quarter))
  }

  claim result.statement.corrected == year.right_figure(:statement)

  // A figure that was right is left alone. A wrong one gets one correction, which makes it right.
  claim every form: Form {
    result.corrections().count(line => line.form == form)
      == if year.reported(form) == year.right_figure(form) { 0 } else { 1 }
  }

  claim every line in result.corrections() {
    line.filed == year.reported(line.form) and line.corrected == year.right_figure(line.form)
  }

  // Corrected taxable wages never exceed the ceiling.
  claim wages.stays_within(corrected_quarters(result), year.tax.ceiling)
  claim if year.tax.ceiling is some(limit) { result.statement.corrected <= limit }

  // A cause is named only if recomputing with it reproduces the filed figure.
  claim every quarter in 0..4 {
    every named in result.quarters[quarter].explanations {
      reproduces(year, named, :filing(quarter))
    }
  }

  claim every named in result.statement.explanations { reproduces(year, named, :statement) }

  // A figure that was right isn't blamed on anything, and no explanation is blank.
  claim every line in result.quarters { blames_fairly(line) }
  claim blames_fairly(result.statement)

  corrected = year.corrected()
  var earlier = Findings {}
  first = filing_line(year, 0, corrected, edit earlier)
  second = filing_line(year, 1, corrected, edit earlier)
  third = filing_line(year, 2, corrected, edit earlier)
  fourth = filing_line(year, 3, corrected, edit earlier)

  Reconciliation {
    quarters: [first, second, third, fourth],
    statement: line_for(year, :statement, corrected, earlier),
  }
}

spec fn blames_fairly(line: Line) -> Bool {
  every named in line.explanations { line.filed != line.corrected and named.size > 0 }
}

pub spec fn corrected_quarters(reconciled: Reconciliation) -> Quarterly {
  lines = reconciled.quarters
  [lines[0].corrected, lines[1].corrected, lines[2].corrected, lines[3].corrected]
}

// The causes of the quarters so far: those that later figures build on, and all that were named.
data Findings { history: List<Cause> = [], named: List<Cause> = [] }

fn filing_line(
  year: Ledger,
  quarter: Quarter,
  corrected: Quarterly,
  edit earlier: Findings,
) -> Line {
  line = line_for(year, :filing(quarter), corrected, earlier)
  if line.explanations.first() is some(explanation) {
    earlier.history = search.carry_forward(year, line.form, earlier.history, explanation)
  }

  for explanation in line.explanations { earlier.named.extend(explanation) }
  line
}

fn line_for(year: Ledger, form: Form, corrected: Quarterly, earlier: Findings) -> Line {
  claim result.form == form and result.filed == year.reported(form)
  claim result.corrected == form.figure(corrected)
  claim every named in result.explanations { reproduces(year, named, form) }
  claim if result.filed == result.corrected { result.explanations.is_empty() }

  var line = Line { form, filed: year.reported(form), corrected: form.figure(corrected) }
  if line.needs_correction() and year.is_listed(form) {
    line.explanations = search.explain(year, form, earlier.history, earlier.named)
  }

  line
}

// Returns the year with no corrections, and its filed figures on both sides.
pub fn Reconciliation.as_filed(self) -> Reconciliation {
  require @gap() == 0

  [first, second, third, fourth] = @quarters
  Reconciliation {
    quarters: [first.as_filed(), second.as_filed(), third.as_filed(), fourth.as_filed()],
    statement: @statement.as_filed(),
    stands: true,
  }
}

// The original gap: how much more the four filings reported than the statement did.
pub fn Reconciliation.gap(self) -> Cents { @filed_total() - @statement.filed }

pub data GapSplit { explained: Cents, unexplained: Cents }

// Each part is added up from its own lines. A filing that's too high widens the gap, and so does a
// statement that's too low.
pub fn Reconciliation.split_gap(self) -> GapSplit {
  claim result.explained + result.unexplained
    == @quarters.sum(line => line.filed) - @statement.filed
  claim result.explained + result.unexplained == @gap()

  // Only a figure with a named cause counts as explained.
  claim result.explained
    == @quarters.sum(line => explained_excess(line)) - explained_excess(@statement)

  var split = GapSplit { explained: 0, unexplained: 0 }
  for line in @quarters { split.add(line, line.filed - line.corrected) }
  split.add(@statement, @statement.corrected - @statement.filed)
  split
}

spec fn explained_excess(line: Line) -> Int {
  if line.explanations.size > 0 { line.filed - line.corrected } else { 0 }
}

fn GapSplit.add(edit self, line: Line, amount: Cents) {
  if line.is_explained() { @explained += amount } else { @unexplained += amount }
}

pub fn Reconciliation.filed_total(self) -> Cents { @quarters.sum(line => line.filed) }

pub fn Reconciliation.lines(self) -> List<Line> { @quarters[..] + [@statement] }

pub fn Reconciliation.corrections(self) -> List<Line> {
  claim every line in result { line == @line_of(line.form) }
  claim every form: Form {
    result.count(line => line.form == form)
      == if @line_of(form).filed == @line_of(form).corrected { 0 } else { 1 }
  }

  @lines().filter(line => line.needs_correction())
}
