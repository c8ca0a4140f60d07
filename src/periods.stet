// Puts an employee's year in order, and finds the transfers in it.
import ./payroll { Employee }
import ./wages { Quarter }

// The part of a quarter for which one unit paid. If it began with a transfer, `came_from` is the
// unit that the employee left.
pub data Period { quarter: Quarter, unit: Text, came_from: Text? = none }

// Filings have no dates. So within a quarter, a unit that paid in the quarter before comes first,
// and one that pays in the quarter after comes last.
pub fn in_order(employee: Employee) -> List<Period> {
  var periods =
    employee.filings.map(filing => Period { quarter: filing.quarter, unit: filing.unit })
  periods.sort_by(period => {
    (
      period.quarter,
      not paid_before(employee, period),
      pays_after(employee, period),
      period.unit[..],
    )
  })

  for index in 1..periods.size {
    if is_transfer(employee, periods[index - 1], periods[index]) {
      periods[index].came_from = periods[index - 1].unit
    }
  }

  periods
}

// Two units that pay side by side aren't a transfer.
fn is_transfer(employee: Employee, previous: Period, next: Period) -> Bool {
  started_together = previous.quarter == next.quarter and not paid_before(employee, previous)
  previous.unit != next.unit
    and not paid_before(employee, next)
    and not (started_together and pays_after(employee, previous))
}

fn paid_before(employee: Employee, period: Period) -> Bool {
  employee.filing(period.quarter - 1, period.unit) is not none
}

fn pays_after(employee: Employee, period: Period) -> Bool {
  employee.filing(period.quarter + 1, period.unit) is not none
}

// Returns the periods whose unit isn't that of the one before.
pub fn changes_of_unit(periods: [Period]) -> List<Period> {
  var changes = List<Period>()
  for index in 1..periods.size {
    if periods[index].unit != periods[index - 1].unit { changes.push(periods[index]) }
  }

  changes
}
