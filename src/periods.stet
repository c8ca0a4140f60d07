// Puts an employee's year in order, and finds the transfers in it.
import ./payroll { Employee }
import ./wages { Quarter }

// The part of a quarter for which one unit paid. If it began with a transfer, `came_from` is the
// unit that the employee left.
pub data Period { quarter: Quarter, unit: Text, came_from: Text? = none }

// Filings have no dates. So within a quarter, a unit that paid in the quarter before comes first,
// and one that pays in the quarter after comes last.
pub fn in_order(employee: Employee) -> List<Period> {
  var periods =
    employee.filings.map(filing => Period { quarter: filing.quarter, unit: filing.unit })
  periods.sort_by(period => {
    (
      period.quarter,
      not paid_before(employee, period),
      pays_after(employee, period),
      period.unit[..],
    )
  })

  for index in 1..periods.size {
    if is_transfer(employee, periods[index - 1], periods[index]) {
      periods[index].came_from = periods[index - 1].unit
    }
  }

  periods
}

// In a transfer, one unit stops paying and another starts. If they both pay in a quarter, one of
// the quarters beside it has to show which came first.
fn is_transfer(employee: Employee, previous: Period, next: Period) -> Bool {
  has_order = previous.quarter != next.quarter
    or paid_before(employee, previous)
    or pays_after(employee, next)
  has_order and not pays_after(employee, previous) and not paid_before(employee, next)
}

// These two skip the quarters in which no unit paid the employee.
fn paid_before(employee: Employee, period: Period) -> Bool {
  before = wages.quarters.last_where(
    quarter => quarter < period.quarter and employee.has_filing_in(quarter)
  )
  before is some(quarter) and employee.filing(quarter, period.unit) is not none
}

fn pays_after(employee: Employee, period: Period) -> Bool {
  after = wages.quarters.first_where(
    quarter => quarter > period.quarter and employee.has_filing_in(quarter)
  )
  after is some(quarter) and employee.filing(quarter, period.unit) is not none
}

// Returns the periods whose unit isn't that of the one before.
pub fn changes_of_unit(periods: [Period]) -> List<Period> {
  var changes = List<Period>()
  for index in 1..periods.size {
    if periods[index].unit != periods[index - 1].unit { changes.push(periods[index]) }
  }

  changes
}
