// The mistakes that a payroll system may have made, and the figures that each would lead to.
import ./ledger { Entry, Form, Ledger }
import ./money { Cents }
import ./payroll { VoidDates }
import ./taxes { Category, Tax }
import ./wages { Ceiling, Quarter, Quarterly }

pub type Cause =
  | miscounted(Category, Form)         // Taxable pay was left out, or exempt pay was counted.
  | wrong_ceiling(Ceiling?)            // This ceiling was applied in place of the tax's own.
  | ceiling_restarted(period: Size)    // The year's running total went back to zero here.
  | ceiling_per_unit                   // Each unit kept a running total of its own.
  | void_kept(VoidDates)               // A voided check stayed in the quarter that paid it.
  | void_deducted_late(VoidDates)      // It was taken off the quarter that voided it.
  | unrecorded_void(VoidDates, Cents)  // Both happened to a check that's no longer in the pay.
  | year_end_missed(Quarter)           // This filing lacks the statement's adjustments to pay.

// Causes that give a filed figure when they're taken together.
pub type Explanation = List<Cause>

// Returns the taxable wages that a system would have arrived at by making these mistakes.
pub fn recompute(year: Ledger, causes: [Cause]) -> Quarterly {
  // With no mistakes, they're the right ones.
  claim if causes.is_empty() {
    every quarter in 0..4 { result[quarter] == year.right_figure(:filing(quarter)) }
  }

  ceiling = applied_ceiling(year, causes)
  var taxable: Quarterly = [0; 4]
  for index, pay in pay_by_total(year, causes) {
    invariant if causes.is_empty() {
      every each in 0..4 {
        taxable[each] == if index == 0 { 0 } else { year.right_figure(:filing(each)) }
      }
    }

    taxable = added(taxable, wages.taxable_by_quarter(pay, ceiling))
  }

  taxable
}

// Returns the pay that such a system counted in each running total, by the period that began it.
pub fn pay_by_total(year: Ledger, causes: [Cause]) -> List<Quarterly> {
  claim if causes.is_empty() { is_one_total(result, year.entries, year.tax) }

  var totals = List<Quarterly>.filled(year.periods.size, [0; 4])
  for index, entry in year.entries {
    invariant if causes.is_empty() { is_one_total(totals, year.entries[..index], year.tax) }

    if is_counted(year, entry, causes) {
      totals[running_total(year, entry.period, causes)][entry.quarter] += entry.amount
    }
  }

  for cause in causes {
    if cause is :unrecorded_void(dates, amount) {
      (paid_in, voided_in) = assumed_periods(year, dates)
      totals[running_total(year, paid_in, causes)][dates.paid] += amount
      totals[running_total(year, voided_in, causes)][dates.voided] -= amount
    }
  }

  totals
}

fn added(a: Quarterly, b: Quarterly) -> Quarterly {
  [a[0] + b[0], a[1] + b[1], a[2] + b[2], a[3] + b[3]]
}

// All of the taxable pay is in the first running total, and there's nothing in the others.
spec fn is_one_total(totals: [Quarterly], entries: [Entry], tax: Tax) -> Bool {
  first = totals.first() else [0; 4]
  (every quarter in 0..4 { first[quarter] == ledger.taxable_pay(entries, tax, quarter) })
    and every other in 1..totals.size { totals[other] == [0; 4] }
}

pub fn reproduces(year: Ledger, causes: [Cause], form: Form) -> Bool {
  claim result == match form {
    :filing(quarter) => recompute(year, causes)[quarter] == year.filed[quarter]
    :statement => recompute(year, causes).sum() == year.stated
  }

  form.figure(recompute(year, causes)) == year.reported(form)
}

fn is_counted(year: Ledger, entry: Entry, causes: [Cause]) -> Bool {
  is_booked(entry, causes) and year.tax.is_taxable[entry.category] != is_miscounted(entry, causes)
}

fn is_miscounted(entry: Entry, causes: [Cause]) -> Bool {
  causes.any(cause => {
    cause is :miscounted(category, form)
      and category == entry.category
      and form.covers(entry.quarter)
  })
}

// Returns what miscounting the entry, on top of these mistakes, would add to its running total.
pub fn change_if_miscounted(year: Ledger, entry: Entry, causes: [Cause]) -> Cents {
  if not is_booked(entry, causes) or is_miscounted(entry, causes) { return 0 }
  if year.tax.is_taxable[entry.category] { -entry.amount } else { entry.amount }
}

// Returns whether a system that made these mistakes had the entry in its books.
pub fn is_booked(entry: Entry, causes: [Cause]) -> Bool {
  match entry.source {
    :filing => true
    :void(dates) => not causes.has(:void_kept(dates))
    :late_void(dates) => causes.has(:void_deducted_late(dates))
    :year_end => not causes.has(:year_end_missed(entry.quarter))
  }
}

// A void with no row names no unit. The last one to pay in the check's quarter is taken to have
// paid it, and to have voided it.
fn assumed_periods(year: Ledger, dates: VoidDates) -> (Size, Size) {
  paid_in = year.periods.find_last_where(period => period.quarter <= dates.paid) else return (0, 0)
  (paid_in, year.latest_period(year.periods[paid_in].unit, dates.voided))
}

// There should be one running total that the ceiling applies to, but some mistakes keep several.
// Returns the one that this period's pay was added to, as the period in which that total began.
pub fn running_total(year: Ledger, period: Size, causes: [Cause]) -> Size {
  claim if causes.is_empty() { result == 0 }

  var start: Size = 0
  for cause in causes {
    if cause is :ceiling_restarted(restart) and restart <= period { start = max(start, restart) }
  }

  if causes.has(:ceiling_per_unit) {
    while year.periods[start].unit != year.periods[period].unit { start += 1 }
  }

  start
}

pub fn applied_ceiling(year: Ledger, causes: [Cause]) -> Ceiling? {
  for cause in reverse causes {
    if cause is :wrong_ceiling(ceiling) { return ceiling }
  }

  year.tax.ceiling
}
