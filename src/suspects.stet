// Lists the causes that are worth trying for a figure.
import ./causes { Cause }
import ./ledger { Form, Ledger }
import ./payroll { VoidDates }
import ./periods
import ./wages { Ceiling, Quarter, Quarterly }

// Smaller opposite slips are likelier to be rounding than a check.
const min_unrecorded_check = 1_00

// `named` has every cause that was named for an earlier quarter.
pub fn list(year: Ledger, form: Form, named: [Cause]) -> List<Cause> {
  voids(year)
    + unrecorded_voids(year, form, named)
    + categories(year, form)
    + restarts(year)
    + ceilings(year)
    + hidden_at_zero(year, form)
}

// Returns whether the cause supposes an event that the records don't show.
pub fn is_unrecorded(year: Ledger, cause: Cause) -> Bool {
  cause is :unrecorded_void(_, _)
    or (cause is :ceiling_restarted(period) and year.periods[period].came_from is none)
}

fn voids(year: Ledger) -> List<Cause> {
  var suspects = List<Cause>()
  for entry in year.entries {
    if entry.source is :void(dates) { suspects.push_unique(:void_kept(dates)) }
    if entry.source is :late_void(dates) { suspects.push_unique(:void_deducted_late(dates)) }
  }

  suspects
}

// A void with no row shows as a quarter that's too high, and a later one that's too low by exactly
// as much. Each is the other's only evidence, so a quarter is in one such pair at most, and the
// later one has no evidence unless the void was named for the earlier.
fn unrecorded_voids(year: Ledger, form: Form, named: [Cause]) -> List<Cause> {
  :filing(quarter) = form else return []
  corrected = year.corrected()
  var excess = wages.quarters.map(each => year.filed[each] - corrected[each])
  var suspects = List<Cause>()
  for dates in dates_to_pair(year, corrected) {
    amount = excess[dates.paid]
    if amount < min_unrecorded_check or excess[dates.voided] != -amount { continue }
    excess[dates.paid] = 0
    excess[dates.voided] = 0
    if is_recorded(year, dates) { continue }
    void = Cause.unrecorded_void(dates, amount)
    if quarter == dates.paid or (quarter == dates.voided and named.has(void)) {
      suspects.push(void)
    }
  }

  suspects
}

// A recorded void's quarters come first, and then the closest. Once the ceiling is reached, any
// excess would come back as a shortfall, so it shows nothing.
fn dates_to_pair(year: Ledger, corrected: Quarterly) -> List<VoidDates> {
  var all = List<VoidDates>()
  for voided in wages.quarters {
    if year.tax.ceiling is some(limit) and corrected[..voided + 1].sum() == limit { break }
    for paid in wages.quarters[..voided] { all.push(VoidDates { paid, voided }) }
  }

  all.sorted_by(dates => (not is_recorded(year, dates), dates.voided - dates.paid))
}

fn is_recorded(year: Ledger, dates: VoidDates) -> Bool {
  year.entries.any(entry => entry.source == :void(dates))
}

fn categories(year: Ledger, form: Form) -> List<Cause> {
  var suspects = List<Cause>()
  for entry in year.entries {
    if not form.covers(entry.quarter) { continue }
    if entry.source is :year_end and form is :filing(quarter) {
      suspects.push_unique(:year_end_missed(quarter))
    } else {
      suspects.push_unique(:miscounted(entry.category, form))
    }
  }

  suspects
}

// The year so far is never below zero. A quarter that negative pay holds there can be filed
// correctly in spite of a mistake, which only shows in a later one.
fn hidden_at_zero(year: Ledger, form: Form) -> List<Cause> {
  :filing(quarter) = form else return []
  corrected = year.corrected()
  var suspects = List<Cause>()
  for earlier in wages.quarters[..quarter] {
    if is_filed_at_zero(year, earlier) and corrected[..earlier + 1].sum() == 0 {
      suspects.append(categories(year, :filing(earlier)))
    }
  }

  suspects
}

fn is_filed_at_zero(year: Ledger, quarter: Quarter) -> Bool {
  year.filed[..quarter + 1].sum() == 0 and year.entries.any(entry => {
    entry.quarter <= quarter and entry.amount < 0 and year.tax.is_taxable[entry.category]
  })
}

// Returns whether the ceiling, or the floor of zero, may have hidden a mistake before this quarter.
pub fn could_be_hidden(year: Ledger, quarter: Quarter) -> Bool {
  wages.quarters[..quarter].any(earlier => is_filed_at_zero(year, earlier))
    or (quarter > 0 and could_reach(year, year.tax.ceiling))
}

// A restart is tried at each transfer, and at the start of each quarter.
fn restarts(year: Ledger) -> List<Cause> {
  if not could_reach(year, year.tax.ceiling) { return [] }

  var suspects = List<Cause>()
  for index in 1..year.periods.size {
    period = year.periods[index]
    if period.came_from is not none or period.quarter != year.periods[index - 1].quarter {
      suspects.push(:ceiling_restarted(index))
    }
  }

  // With a single transfer, this would be the same as a restart there.
  changes = periods.changes_of_unit(year.periods)
  if changes.size > 1 or changes.any(period => period.came_from is none) {
    suspects.push(:ceiling_per_unit)
  }

  suspects
}

// Only the table's ceilings are tried, since one that's worked out from a figure would always fit.
fn ceilings(year: Ledger) -> List<Cause> {
  var suspects = List<Cause>()
  if could_reach(year, year.tax.ceiling) { suspects.push(:wrong_ceiling(none)) }
  for ceiling in [year.tax.prior_ceiling] + year.tax_table.taxes.map(tax => tax.ceiling) {
    if ceiling != year.tax.ceiling and could_reach(year, ceiling) {
      suspects.push_unique(:wrong_ceiling(ceiling))
    }
  }

  suspects
}

// A ceiling that's out of the employee's reach acts like none at all.
fn could_reach(year: Ledger, ceiling: Ceiling?) -> Bool {
  ceiling is some(limit) and year.total(entry => entry.amount > 0) > limit
}
