// Brings the filings' pay into line with the statement's. A statement has no dates, so the quarter
// of each adjustment has to be assumed.
import ./falls { Reading, taxable_total }
import ./given
import ./ledger { Entry, Ledger }
import ./money { Cents }
import ./payroll { Employee }
import ./periods
import ./stale
import ./taxes { Category }
import ./wages { Quarter }

// Extra pay and further deductions go in `extra_in`, or else the last open period. Missing pay
// comes off the open periods that had it. But pay that only moved between two taxable categories
// mustn't move wages between quarters, so no more than the net shortfall is taken that way, and the
// rest goes with the extra.
pub fn adjustments(
  year: Ledger,
  employee: Employee,
  extra_in: Quarter?,
  reading: Reading,
) -> List<Entry> {
  // If the two sides agree on the year's taxable pay, no quarter's pay changes.
  claim if given.is_read_whole(employee) and given.surplus(employee, year.tax.is_taxable) == 0 {
    every quarter in 0..4 { ledger.taxable_pay(result, year.tax, quarter) == 0 }
  }

  claim if given.is_read_whole(employee)
      and given.is_out_of_date(year.tax.is_taxable.size, employee) {
    result.is_empty()
  }

  // Without voids, the adjustments add up to the whole difference.
  claim if employee.voids.is_empty() {
    ledger.yearly_pay(result, year.tax) == given.surplus(employee, year.tax.is_taxable)
  }

  differences = to_adjust(employee, year.tax.is_taxable, reading)
  pay = falls.without_deductions(differences, employee, year.tax.is_taxable, reading)
  open = open_periods(year, employee)
  extra_quarter = extra_in else assumed_quarter(year, employee)
  extra_period =
    open.last_where(period => year.periods[period].quarter <= extra_quarter) else open[0]
  var shortfall = -taxable_total(pay, year.tax.is_taxable), entries = List<Entry>()
  spec lacks_none = shortfall <= 0
  for category, amount in differences {
    invariant ledger.yearly_pay(entries, year.tax)
      == given.taxable_in_first(category, differences, year.tax.is_taxable)
    invariant if lacks_none { shortfall <= 0 and is_all_in(extra_quarter, entries, year) }

    var unplaced = amount
    if year.tax.is_taxable[category] and falls.is_missing(pay[category], pay, year.tax.is_taxable) {
      for period in periods_to_take_from(year, open, category, -amount) {
        invariant ledger.yearly_pay(entries, year.tax) + unplaced
          == given.taxable_in_first(category + 1, differences, year.tax.is_taxable)
        invariant if lacks_none { shortfall <= 0 and is_all_in(extra_quarter, entries, year) }

        taken = min(paid_in(year, period, category), min(-unplaced, shortfall))
        if taken <= 0 { continue }
        adjust(edit entries, year, year.periods[period].quarter, period, category, -taken)
        unplaced += taken
        shortfall -= taken
      }
    }

    if unplaced != 0 {
      adjust(edit entries, year, extra_quarter, extra_period, category, unplaced)
    }
  }

  entries
}

pub fn assumed_quarter(year: Ledger, employee: Employee) -> Quarter {
  open = open_periods(year, employee)
  year.periods[open[open.size - 1]].quarter
}

// Returns the units whose statements were lost, in order of name. They're the ones that have none,
// if the statements fall short by exactly what those paid.
pub fn lost_statements(employee: Employee, category_count: Size) -> List<Text> {
  if not employee.has_statements_by_unit() { return [] }
  lacking = employee.filings.filter(row => not employee.has_statement_from(row.unit))
  if lacking.is_empty() or has_same_pay(employee, category_count) { return [] }

  others = employee.in_units(unit => employee.has_statement_from(unit))
  if not has_same_pay(others, category_count) { return [] }
  Set.of(lacking.map(row => row.unit)).keys().sorted()
}

fn has_same_pay(employee: Employee, category_count: Size) -> Bool {
  every category in 0..category_count { difference(employee, category) == 0 }
}

// No other quarter has any taxable pay in these entries.
spec fn is_all_in(quarter: Quarter, entries: [Entry], year: Ledger) -> Bool {
  every each in 0..4 {
    each == quarter or ledger.taxable_pay(entries, year.tax, each) == 0
  }
}

// Returns the periods that may be adjusted: those of the units that don't agree with a statement of
// their own, or else all of them.
fn open_periods(year: Ledger, employee: Employee) -> List<Size> {
  all = List.filled_by(year.periods.size, period => Size(period))
  if periods.changes_of_unit(year.periods).is_empty() { return all }

  agreeing = employee.statements.filter(statement => {
    own = to_adjust(employee.in_units(unit => unit == statement.unit), year.tax.is_taxable, :usual)
    taxable_total(own, year.tax.is_taxable) == 0
  })

  open = all.filter(period => not agreeing.any(row => row.unit == year.periods[period].unit))
  if open.is_empty() { all } else { open }
}

// Returns the pay to add in each category. A statement that's out of date doesn't undo a void.
fn to_adjust(employee: Employee, is_taxable: [Bool], reading: Reading) -> List<Cents> {
  claim result.size == is_taxable.size
  claim if employee.voids.is_empty()
      or (given.is_read_whole(employee) and given.surplus(employee, is_taxable) == 0) {
    given.taxable_part(result, is_taxable) == given.surplus(employee, is_taxable)
  }

  claim if given.is_read_whole(employee) and given.is_out_of_date(is_taxable.size, employee) {
    stale.is_nothing(result)
  }

  // If the taxable pay differs, a category that no void has pay in is adjusted in full.
  claim if given.surplus(employee, is_taxable) != 0 { is_whole_but_for_voids(result, employee) }

  whole = differences_of(employee, is_taxable.size)
  proof given.surplus_by_category(is_taxable.size, employee, is_taxable, whole)
  if employee.voids.is_empty() { return whole }

  units = units_with_statement(employee, is_taxable)
  if units.size == 1 and is_covered(employee, is_taxable) {
    without_voided(whole, employee, is_taxable, reading)
  } else {
    statement_by_statement(units, employee, is_taxable, reading)
  }
}

spec fn is_whole_but_for_voids(amounts: [Cents], employee: Employee) -> Bool {
  every category, amount in amounts {
    if stale.is_untouched(category, employee.voids) {
      amount == given.difference(employee, category)
    }
  }
}

// If one statement has all the pay, another unit's empty one is as good as none, unless that unit
// has no pay to state.
fn units_with_statement(employee: Employee, is_taxable: [Bool]) -> List<Text> {
  claim if employee.statements.size == 1 { result.size == 1 }

  is_all_on_one = employee.statements.count(row => row.has_pay()) == 1
  employee.statements.filter_map(row => {
    counts = not is_all_on_one
      or row.has_pay()
      or is_covered(employee.in_units(unit => unit == row.unit), is_taxable)
    if counts { some(row.unit) } else { none }
  })
}

// Each statement alone decides whether it has the voided checks of the units that it covers. Any
// other unit's can only be looked for in what's left of the statements' total.
fn statement_by_statement(
  units: [Text],
  employee: Employee,
  is_taxable: [Bool],
  reading: Reading,
) -> List<Cents> {
  claim result.size == is_taxable.size and is_whole_but_for_voids(result, employee)

  var left = differences_of(employee, is_taxable.size), undecided = copy employee.voids
  for rows in rows_by_statement(units, employee, is_taxable) {
    invariant left.size == is_taxable.size and is_whole_but_for_voids(left, employee)
    invariant every void in undecided { employee.voids.has(void) }

    over = differences_of(rows, is_taxable.size)
    extra = without_voided(over, rows, is_taxable, reading)
    left = List.filled_by(left.size, category => left[category] - over[category] + extra[category])
    undecided.retain(void => not rows.has_filing_from(void.unit))
  }

  without_voided(left, Employee { ..employee, voids: undecided }, is_taxable, reading)
}

// Returns the rows that each unit's statement is for. They're that unit's, unless its pay shows
// that it's also for the units that have none. If it fits both ways, it's for those if no other is.
fn rows_by_statement(units: [Text], employee: Employee, is_taxable: [Bool]) -> List<Employee> {
  claim every rows in result {
    every void in rows.voids { employee.voids.has(void) }
  }

  lacking = employee.filings.map(row => row.unit).filter(unit => not units.has(unit))
  choices = units.map(unit => {
    own = employee.in_units(each => each == unit)
    wider = employee.in_units(each => each == unit or lacking.has(each))
    adds_pay = differences_of(wider, is_taxable.size) != differences_of(own, is_taxable.size)
    (own, if adds_pay and is_covered(wider, is_taxable) { some(wider) } else { none })
  })

  is_only = choices.count(((_, wider)) => wider is not none) == 1
  choices.map(((own, wider)) => {
    if wider is some(rows) and (is_only or not is_covered(own, is_taxable)) { rows } else { own }
  })
}

// Returns whether the statement is plainly for these filings: it has their taxable pay, or it has
// just their pay in the voided checks' largest categories, with some of those checks or none.
fn is_covered(rows: Employee, is_taxable: [Bool]) -> Bool {
  over = differences_of(rows, is_taxable.size)
  taxable_total(over, is_taxable) == 0
    or stale.without_kept_checks(over, rows.voids) != over
    or (not rows.voids.is_empty() and rows.voids.all(void => over[void.largest_category()] == 0))
}

// If a statement has the same taxable pay as the filings, then pay has only moved between
// categories, even if the amount is that of a void.
fn without_voided(
  differences: [Cents],
  rows: Employee,
  is_taxable: [Bool],
  reading: Reading,
) -> List<Cents> {
  rest = stale.without_kept_checks(differences, rows.voids)
  has_moved = taxable_total(differences, is_taxable) == 0
    or (reading is :most_moved and falls.has_lower_pay(differences, rows))
  if has_moved and taxable_total(rest, is_taxable) != 0 { copy differences } else { rest }
}

fn differences_of(employee: Employee, category_count: Size) -> List<Cents> {
  List.filled_by(category_count, category => difference(employee, category))
}

// Returns how much more the statement has in this category than the filings do, after their voids.
fn difference(employee: Employee, category: Int) -> Cents {
  claim result == given.difference(employee, category)

  employee.statements.sum(statement => statement.amounts.pay[category])
    - employee.filings.sum(filing => filing.amounts.pay[category])
    - employee.voids.sum(void => void.amounts.pay[category])
}

// A period that paid exactly the missing amount comes first, and otherwise the latest does.
fn periods_to_take_from(
  year: Ledger,
  open: [Size],
  category: Category,
  missing: Cents,
) -> List<Size> {
  open.sorted_by(period => (paid_in(year, period, category) != missing, -period))
}

fn paid_in(year: Ledger, period: Int, category: Category) -> Cents {
  year.total(entry => entry.period == period and entry.category == category and entry.belongs())
}

fn adjust(
  edit entries: List<Entry>,
  year: Ledger,
  quarter: Quarter,
  period: Size,
  category: Category,
  amount: Cents,
) {
  claim ledger.yearly_pay(entries, year.tax)
    == ledger.yearly_pay(old entries, year.tax)
      + if year.tax.is_taxable.get(category) == true { amount } else { 0 }
  claim if is_all_in(quarter, old entries, year) { is_all_in(quarter, entries, year) }

  entries.push(Entry { quarter, period, category, amount, source: :year_end })
}
