// Brings the filings' pay into line with the statement's. A statement has no dates, so the quarter
// of each adjustment has to be assumed.
import ./ledger { Entry, Ledger }
import ./money { Cents }
import ./payroll { Employee }
import ./taxes { Category }

// Extra pay goes in the employee's last period, and missing pay comes off the periods that had it.
// But pay that only moved between two taxable categories mustn't move wages between quarters, so
// no more than the net shortfall is taken from earlier periods.
pub fn adjustments(year: Ledger, employee: Employee) -> List<Entry> {
  differences = List.filled_by(year.tax.is_taxable.size, category => difference(employee, category))
  var shortfall: Cents = 0, entries = List<Entry>()
  for category, amount in differences {
    if year.tax.is_taxable[category] { shortfall -= amount }
  }

  for category, amount in differences {
    var unplaced = amount
    if amount < 0 and year.tax.is_taxable[category] {
      for period in periods_to_take_from(year, category, -amount) {
        taken = min(paid_in(year, period, category), min(-unplaced, shortfall))
        if taken <= 0 { continue }
        entries.push(adjustment(year, period, category, -taken))
        unplaced += taken
        shortfall -= taken
      }
    }

    if unplaced != 0 {
      entries.push(adjustment(year, year.periods.size - 1, category, unplaced))
    }
  }

  entries
}

// Returns how much more the statement has in this category than the filings do. If that's exactly
// what was voided, it's the statement that's out of date, and the void isn't undone.
fn difference(employee: Employee, category: Int) -> Cents {
  stated = employee.statements.sum(statement => statement.amounts.pay[category])
  filed = employee.filings.sum(filing => filing.amounts.pay[category])
  voids = employee.voids.map(void => void.amounts.pay[category])
  extra = stated - filed - voids.sum()
  if stated == filed or voids.has(-extra) { 0 } else { extra }
}

// A period that paid exactly the missing amount comes first, and otherwise the latest does.
fn periods_to_take_from(year: Ledger, category: Category, missing: Cents) -> List<Int> {
  all = List.filled_by(year.periods.size, period => Int(period))
  all.sorted_by(period => (paid_in(year, period, category) != missing, -period))
}

fn paid_in(year: Ledger, period: Int, category: Category) -> Cents {
  year.total(entry => entry.period == period and entry.category == category and entry.belongs())
}

fn adjustment(year: Ledger, period: Size, category: Category, amount: Cents) -> Entry {
  Entry { quarter: year.periods[period].quarter, period, category, amount, source: :year_end }
}
