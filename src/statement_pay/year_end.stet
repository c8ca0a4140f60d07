// Brings the filings' pay into line with the statement's. A statement has no dates, so the quarter
// of each adjustment has to be assumed.
import ./by_category { taxable_total }
import ./falls { Reading }
import ../given
import ../ledger { Entry, Ledger }
import ../money { Cents }
import ../payroll { Employee }
import ../periods
import ./stale
import ../taxes { Category }
import ../wages { Quarter }
import ./surplus

// Extra pay and further deductions go in `extra_in`, or else the last open period. Missing pay
// comes off the open periods that had it. But pay that only moved between two taxable categories
// mustn't move wages between quarters, so no more than the net shortfall is taken that way, and the
// rest goes with the extra.
pub fn adjustments(
  year: Ledger,
  employee: Employee,
  extra_in: Quarter?,
  reading: Reading,
) -> List<Entry> {
  // If the two sides agree on the year's taxable pay, no quarter's pay changes.
  claim if given.is_read_whole(employee) and given.surplus(employee, year.tax.is_taxable) == 0 {
    every quarter in 0..4 { ledger.taxable_pay(result, year.tax, quarter) == 0 }
  }

  claim if given.is_read_whole(employee)
      and given.is_out_of_date(year.tax.is_taxable.size, employee) {
    result.is_empty()
  }

  // Without voids, the adjustments add up to the whole difference.
  claim if employee.voids.is_empty() {
    ledger.yearly_pay(result, year.tax) == given.surplus(employee, year.tax.is_taxable)
  }

  differences = surplus.to_adjust(employee, year.tax.is_taxable, reading)
  pay = falls.without_deductions(differences, employee, year.tax.is_taxable, reading)
  open = open_periods(year, employee)
  extra_quarter = extra_in else assumed_quarter(year, employee)
  extra_period =
    open.last_where(period => year.periods[period].quarter <= extra_quarter) else open[0]
  var shortfall = -taxable_total(pay, year.tax.is_taxable), entries = List<Entry>()
  spec lacks_none = shortfall <= 0
  for category, amount in differences {
    invariant ledger.yearly_pay(entries, year.tax)
      == given.taxable_in_first(category, differences, year.tax.is_taxable)
    invariant if lacks_none { shortfall <= 0 and is_all_in(extra_quarter, entries, year) }

    var unplaced = amount
    if year.tax.is_taxable[category] and falls.is_missing(pay[category], pay, year.tax.is_taxable) {
      for period in periods_to_take_from(year, open, category, -amount) {
        invariant ledger.yearly_pay(entries, year.tax) + unplaced
          == given.taxable_in_first(category + 1, differences, year.tax.is_taxable)
        invariant if lacks_none { shortfall <= 0 and is_all_in(extra_quarter, entries, year) }

        taken = min(paid_in(year, period, category), min(-unplaced, shortfall))
        if taken <= 0 { continue }
        adjust(edit entries, year, year.periods[period].quarter, period, category, -taken)
        unplaced += taken
        shortfall -= taken
      }
    }

    if unplaced != 0 {
      adjust(edit entries, year, extra_quarter, extra_period, category, unplaced)
    }
  }

  entries
}

pub fn assumed_quarter(year: Ledger, employee: Employee) -> Quarter {
  open = open_periods(year, employee)
  year.periods[open[open.size - 1]].quarter
}

// No other quarter has any taxable pay in these entries.
spec fn is_all_in(quarter: Quarter, entries: [Entry], year: Ledger) -> Bool {
  every each in 0..4 {
    each == quarter or ledger.taxable_pay(entries, year.tax, each) == 0
  }
}

// Returns the periods that may be adjusted: those of the units that don't agree with a statement of
// their own, or else all of them.
fn open_periods(year: Ledger, employee: Employee) -> List<Size> {
  all = List.filled_by(year.periods.size, period => Size(period))
  if periods.changes_of_unit(year.periods).is_empty() { return all }

  agreeing = employee.statements.filter(statement => {
    own = surplus.to_adjust(
      employee.in_units(unit => unit == statement.unit),
      year.tax.is_taxable,
      :usual,
    )
    taxable_total(own, year.tax.is_taxable) == 0
  })

  open = all.filter(period => not agreeing.any(row => row.unit == year.periods[period].unit))
  if open.is_empty() { all } else { open }
}

// A period that paid exactly the missing amount comes first, and otherwise the latest does.
fn periods_to_take_from(
  year: Ledger,
  open: [Size],
  category: Category,
  missing: Cents,
) -> List<Size> {
  open.sorted_by(period => (paid_in(year, period, category) != missing, -period))
}

fn paid_in(year: Ledger, period: Int, category: Category) -> Cents {
  year.total(entry => entry.period == period and entry.category == category and entry.belongs())
}

fn adjust(
  edit entries: List<Entry>,
  year: Ledger,
  quarter: Quarter,
  period: Size,
  category: Category,
  amount: Cents,
) {
  claim ledger.yearly_pay(entries, year.tax)
    == ledger.yearly_pay(old entries, year.tax)
      + if year.tax.is_taxable.get(category) == true { amount } else { 0 }
  claim if is_all_in(quarter, old entries, year) { is_all_in(quarter, entries, year) }

  entries.push(Entry { quarter, period, category, amount, source: :year_end })
}
