// Brings the filings' pay into line with the statement's. A statement has no dates, so the quarter
// of each adjustment has to be assumed.
import ../given
import ../ledger { Entry, Ledger }
import ../money { Cents }
import ../payroll { Employee }
import ../periods
import ../taxes { Category }
import ../wages { Quarter }
import ./falls { Shortfall }
import ./stale
import ./surplus

// Returns entries for the differences, in order of category. The shortfall comes off the open
// periods that had it. All the rest goes in `extra_in`, or else in the last open period.
pub fn adjustments(
  year: Ledger,
  employee: Employee,
  differences: [Cents],
  shortfall: Shortfall,
  extra_in: Quarter?,
) -> List<Entry> {
  // They add up to the whole difference.
  claim ledger.yearly_pay(result, year.tax) == net_pay(differences, year)

  // If nothing is missing, and the differences cancel, no quarter's pay changes.
  claim if shortfall.total == 0 and net_pay(differences, year) == 0 {
    every quarter in 0..4 { ledger.taxable_pay(result, year.tax, quarter) == 0 }
  }

  claim if stale.is_nothing(differences) { result.is_empty() }

  open = open_periods(year, employee)
  var unplaced = copy differences
  missing = take_off(shortfall, edit unplaced, year, open)
  extra = put_in(extra_in else last_quarter(year, open), unplaced, year, open)
  (missing + extra).sorted_by(entry => entry.category)
}

// Returns entries for the pay that's missing, and leaves the rest of each difference in `unplaced`.
fn take_off(
  shortfall: Shortfall,
  edit unplaced: List<Cents>,
  year: Ledger,
  open: [Size],
) -> List<Entry> {
  claim ledger.yearly_pay(result, year.tax) + net_pay(unplaced, year) == net_pay(old unplaced, year)
  claim if shortfall.total == 0 or stale.is_nothing(old unplaced) {
    result.is_empty() and unplaced == old unplaced
  }

  var entries = List<Entry>(), left = shortfall.total
  spec has_none = shortfall.total == 0 or stale.is_nothing(unplaced)
  for category in shortfall.categories {
    invariant if has_none {
      left <= shortfall.total and entries.is_empty() and unplaced == old unplaced
    }

    for period in periods_to_take_from(year, open, category, -unplaced[category]) {
      invariant ledger.yearly_pay(entries, year.tax) + net_pay(unplaced, year)
        == net_pay(old unplaced, year)
      invariant if has_none {
        left <= shortfall.total and entries.is_empty() and unplaced == old unplaced
      }

      taken = min(paid_in(year, period, category), min(-unplaced[category], left))
      if taken <= 0 { continue }
      adjust(edit entries, year, year.periods[period].quarter, period, category, -taken)
      spec before = unplaced
      unplaced[category] += taken
      proof given.change_in_one(before.size, before, unplaced, category, year.tax.is_taxable)
      left -= taken
    }
  }

  entries
}

// Returns entries that put these amounts in one quarter. They're the last open unit's to have paid
// by then, or else the first's to pay.
fn put_in(quarter: Quarter, amounts: [Cents], year: Ledger, open: [Size]) -> List<Entry> {
  claim is_all_in(quarter, result, year)
  claim if stale.is_nothing(amounts) { result.is_empty() }
  claim ledger.yearly_pay(result, year.tax) == net_pay(amounts, year)

  period = open.last_where(each => year.periods[each].quarter <= quarter) else open[0]
  var entries = List<Entry>()
  for category, amount in amounts {
    invariant ledger.yearly_pay(entries, year.tax)
      == given.taxable_in_first(category, amounts, year.tax.is_taxable)

    if amount != 0 {
      adjust(edit entries, year, quarter, period, category, amount)
    }
  }

  entries
}

// Returns the quarter that extra pay goes in, unless another is chosen for it.
pub fn assumed_quarter(year: Ledger, employee: Employee) -> Quarter {
  last_quarter(year, open_periods(year, employee))
}

fn last_quarter(year: Ledger, open: [Size]) -> Quarter { year.periods[open[open.size - 1]].quarter }

spec fn net_pay(amounts: [Cents], year: Ledger) -> Int {
  given.taxable_in_first(amounts.size, amounts, year.tax.is_taxable)
}

// No other quarter has any taxable pay in these entries.
spec fn is_all_in(quarter: Quarter, entries: [Entry], year: Ledger) -> Bool {
  every each in 0..4 {
    each == quarter or ledger.taxable_pay(entries, year.tax, each) == 0
  }
}

// Returns the periods that may be adjusted: those of the units that don't agree with a statement of
// their own, or else all of them.
fn open_periods(year: Ledger, employee: Employee) -> List<Size> {
  all = List.filled_by(year.periods.size, period => Size(period))
  if periods.changes_of_unit(year.periods).is_empty() { return all }

  agreeing = surplus.agreeing_units(employee, year.tax.is_taxable)
  open = all.filter(period => not agreeing.has(year.periods[period].unit))
  if open.is_empty() { all } else { open }
}

// A period that paid exactly the missing amount comes first, and otherwise the latest does.
fn periods_to_take_from(
  year: Ledger,
  open: [Size],
  category: Category,
  missing: Cents,
) -> List<Size> {
  open.sorted_by(period => (paid_in(year, period, category) != missing, -period))
}

fn paid_in(year: Ledger, period: Int, category: Category) -> Cents {
  year.total(entry => entry.period == period and entry.category == category and entry.belongs())
}

fn adjust(
  edit entries: List<Entry>,
  year: Ledger,
  quarter: Quarter,
  period: Size,
  category: Category,
  amount: Cents,
) {
  claim ledger.yearly_pay(entries, year.tax)
    == ledger.yearly_pay(old entries, year.tax)
      + if year.tax.is_taxable.get(category) == true { amount } else { 0 }
  claim if is_all_in(quarter, old entries, year) { is_all_in(quarter, entries, year) }

  entries.push(Entry { quarter, period, category, amount, source: :year_end })
}
