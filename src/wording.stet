// Says what a cause is in a payroll clerk's words.
import ./causes { Cause, is_booked }
import ./ledger { Entry, Form, Ledger }
import ./money { Cents, grouped, signed }
import ./payroll { VoidDates }
import ./periods { Period }
import ./reconcile { Line }
import ./wages { Ceiling, quarter_name }

const unexplained = "UNEXPLAINED"

pub fn explanation(causes: [Cause], year: Ledger) -> Text {
  causes.map(cause => describe(cause, causes, year)).join(" and ")
}

pub fn reasons(line: Line, year: Ledger) -> List<Text> {
  line.explanations.map(causes => explanation(causes, year))
}

// Returns a line for each of a correction's reasons, or one to say that it has none.
pub fn alternatives(tied: [Text]) -> List<Text> {
  if tied.is_empty() { return [unexplained] }
  tied[..1] + tied[1..].map(reason => "or {reason}")
}

// Returns what has to be checked before this year's corrections can be trusted.
pub fn note(year: Ledger) -> Text? {
  if not year.has_statement { return "the employee has no statement" }
  if not year.has_filing { return "the employee is in no filing, so Q4 is assumed" }
  if not year.lost_statements.is_empty() {
    return "no statement from {year.lost_statements.map(unit => unit_name(unit)).join(", ")}"
  }

  assumed =
    year.entries.filter(entry => entry.source is :year_end and year.tax.is_taxable[entry.category])
  if assumed.is_empty() { return none }
  changes = assumed.map(entry => "{change_in_pay(entry, year)} in {quarter_name(entry.quarter)}")
  "the statement's pay differs from the filings', so a quarter is assumed: {changes.join(", ")}"
}

fn change_in_pay(entry: Entry, year: Ledger) -> Text {
  "{year.tax_table.categories[entry.category]} {signed(entry.amount)}"
}

fn describe(cause: Cause, together: [Cause], year: Ledger) -> Text {
  match cause {
    :miscounted(category, form) => {
      amount = year.total(
        entry => entry.category == category
          and form.covers(entry.quarter)
          and is_booked(entry, together)
      )
      verb = if year.tax.is_taxable[category] { "left out" } else { "wrongly counted" }
      "{year.tax_table.categories[category]} of {grouped(amount)} {verb} {place(form)}"
    }
    :wrong_ceiling(none) => "no ceiling applied"
    :wrong_ceiling(some(ceiling)) => "{owner(ceiling, year)} ceiling of {grouped(ceiling)} applied"
    :ceiling_restarted(period) => restart(year.periods[period])
    :ceiling_per_unit => "ceiling applied separately by each unit"
    :void_kept(dates) =>
      "{recorded_void(dates, year)} but still counted in {quarter_name(dates.paid)}"
    :void_deducted_late(dates) =>
      "{recorded_void(dates, year)} and taken off {quarter_name(dates.voided)}"
    :unrecorded_void(dates, amount) => "{voided_check(dates, amount)}, with no void on record"
    :year_end_missed(quarter) => {
      missed = year.entries.filter(entry => entry.source is :year_end and entry.quarter == quarter)
      changes = missed.map(entry => change_in_pay(entry, year)).join(", ")
      "statement's adjustment ({changes}) left out in {quarter_name(quarter)}"
    }
  }
}

// The amount is the check's pay before its deductions.
fn recorded_void(dates: VoidDates, year: Ledger) -> Text {
  voided_check(dates, -year.total(entry => entry.source == :void(dates) and entry.amount < 0))
}

fn voided_check(dates: VoidDates, amount: Cents) -> Text {
  "{quarter_name(dates.paid)} check of {grouped(amount)} voided in {quarter_name(dates.voided)}"
}

fn restart(period: Period) -> Text {
  quarter = quarter_name(period.quarter)
  if period.came_from is some(unit) {
    "ceiling restarted after the {quarter} transfer from {unit_name(unit)} to {unit_name(period.unit)}"
  } else {
    "ceiling restarted in {quarter}, with no transfer on record"
  }
}

fn unit_name(unit: Str) -> Str {
  if unit.is_empty() { "an unnamed unit" } else { unit }
}

fn owner(ceiling: Ceiling, year: Ledger) -> Text {
  if year.tax.prior_ceiling == ceiling { return "last year's" }
  owners = year.tax_table.taxes.filter(tax => tax.ceiling == ceiling)
  "the {owners.map(tax => tax.name).join(" or ")}"
}

fn place(form: Form) -> Text {
  if form is :statement { "for the year" } else { "in {form.title()}" }
}
