// What an employee's rows say, in terms for claims. The ledger is proved against these.
import ./money { Cents }
import ./payroll { Amounts, Employee, Filing, Void }

// The taxable pay in a row's first `count` categories.
pub spec fn taxable_in_first(count: Int, pay: [Cents], is_taxable: [Bool]) -> Int {
  if count <= 0 { return 0 }
  last = if is_taxable.get(count - 1) == true { pay.get(count - 1) else 0 } else { 0 }
  taxable_in_first(count - 1, pay, is_taxable) + last
}

pub spec fn taxable_part(pay: [Cents], is_taxable: [Bool]) -> Int {
  taxable_in_first(is_taxable.size, pay, is_taxable)
}

// A quarter's taxable pay by the filings, without the checks that were voided later.
pub spec fn pay_in(employee: Employee, is_taxable: [Bool], quarter: Int) -> Int {
  pay_filed(employee.filings, is_taxable, quarter) + pay_voided(employee.voids, is_taxable, quarter)
}

pub spec fn pay_filed(filings: [Filing], is_taxable: [Bool], quarter: Int) -> Int {
  filings.sum(filing => {
    if filing.quarter == quarter { taxable_part(filing.amounts.pay, is_taxable) } else { 0 }
  })
}

pub spec fn pay_voided(voids: [Void], is_taxable: [Bool], quarter: Int) -> Int {
  voids.sum(void => {
    if void.dates.paid == quarter { taxable_part(void.amounts.pay, is_taxable) } else { 0 }
  })
}

// The taxable wages on a quarter's ordinary rows.
pub spec fn wages_filed(filings: [Filing], tax_index: Int, quarter: Int) -> Int {
  filings.sum(filing => {
    if filing.quarter == quarter { filing.amounts.taxable.get(tax_index) else 0 } else { 0 }
  })
}

// The change that a quarter's voids made to its filing.
pub spec fn wages_voided(voids: [Void], tax_index: Int, quarter: Int) -> Int {
  voids.sum(void => {
    if void.dates.voided == quarter { void.amounts.taxable.get(tax_index) else 0 } else { 0 }
  })
}

// How much more taxable pay the statement has than the filings, in the first `count` categories.
pub spec fn surplus_in_first(count: Int, employee: Employee, is_taxable: [Bool]) -> Int {
  employee.statements.sum(row => taxable_in_first(count, row.amounts.pay, is_taxable))
    - employee.filings.sum(row => taxable_in_first(count, row.amounts.pay, is_taxable))
    - employee.voids.sum(row => taxable_in_first(count, row.amounts.pay, is_taxable))
}

pub spec fn surplus(employee: Employee, is_taxable: [Bool]) -> Int {
  surplus_in_first(is_taxable.size, employee, is_taxable)
}

// The same, for just the rows of these units.
pub spec fn surplus_of(units: [Text], employee: Employee, is_taxable: [Bool]) -> Int {
  employee.statements.sum(row => pay_if_in(units, row.unit, row.amounts, is_taxable))
    - employee.filings.sum(row => pay_if_in(units, row.unit, row.amounts, is_taxable))
    - employee.voids.sum(row => pay_if_in(units, row.unit, row.amounts, is_taxable))
}

spec fn pay_if_in(units: [Text], unit: Text, amounts: Amounts, is_taxable: [Bool]) -> Int {
  if units.has(unit) { taxable_part(amounts.pay, is_taxable) } else { 0 }
}

// Each unit has its own statement, with that unit's taxable pay after its voids.
pub spec fn every_unit_agrees(employee: Employee, is_taxable: [Bool]) -> Bool {
  stated = employee.statements.map(row => row.unit)
  employee.filings.all(row => stated.has(row.unit))
    and employee.voids.all(row => stated.has(row.unit))
    and every unit in stated { surplus_of([unit], employee, is_taxable) == 0 }
}

pub spec fn difference(employee: Employee, category: Int) -> Int {
  employee.statements.sum(row => row.amounts.pay.get(category) else 0)
    - employee.filings.sum(row => row.amounts.pay.get(category) else 0)
    - employee.voids.sum(row => row.amounts.pay.get(category) else 0)
}

// Each unit that paid has a statement, or the filings all name units and no statement does.
pub spec fn covers_every_unit(employee: Employee) -> Bool {
  employee.filings.all(filing => employee.statements.any(row => row.unit == filing.unit))
    or (employee.filings.all(row => row.unit != "")
      and employee.statements.all(row => row.unit == ""))
}

// With a void and several statements, their total says nothing: one may still have the check, and
// another have as much more pay, or less.
pub spec fn is_read_whole(employee: Employee) -> Bool {
  employee.voids.is_empty() or employee.statements.size == 1
}

// In the first `count` categories, the statement is over by exactly one voided check, or by all.
pub spec fn is_out_of_date(count: Int, employee: Employee) -> Bool {
  is_over_by(employee.voids, count, employee)
    or any void in employee.voids { is_over_by([void], count, employee) }
}

spec fn is_over_by(checks: [Void], count: Int, employee: Employee) -> Bool {
  every category in 0..count { difference(employee, category) == -pay_of(checks, category) }
}

pub spec fn pay_of(checks: [Void], category: Int) -> Int {
  checks.sum(check => check.amounts.pay.get(category) else 0)
}

// Adding up by category gives the same surplus as adding up by row.
pub proof fn surplus_by_category(
  count: Int,
  employee: Employee,
  is_taxable: [Bool],
  differences: [Cents],
) {
  require 0 <= count <= differences.size
  require every category in 0..differences.size {
    differences[category] == difference(employee, category)
  }

  claim taxable_in_first(count, differences, is_taxable)
    == surplus_in_first(count, employee, is_taxable)

  if count > 0 {
    surplus_by_category(count - 1, employee, is_taxable, differences)
  }

  // Split the last category off the surplus, for each kind of row.
  last_column(count, employee.statements, row => row.amounts, is_taxable)  // These add to it,
  last_column(count, employee.filings, row => row.amounts, is_taxable)     // these take from it,
  last_column(count, employee.voids, row => row.amounts, is_taxable)       // and so do these.
}

proof fn last_column<T: Exact>(
  count: Int,
  rows: [T],
  amounts: fn(T) -> Amounts,
  is_taxable: [Bool],
) {
  claim rows.sum(row => taxable_in_first(count, amounts(row).pay, is_taxable))
    == if count <= 0 {
      0
    } else {
      column = rows.sum(row => amounts(row).pay.get(count - 1) else 0)
      rows.sum(row => taxable_in_first(count - 1, amounts(row).pay, is_taxable))
        + if is_taxable.get(count - 1) == true { column } else { 0 }
    }

  if rows.size > 0 {
    last_column(count, rows[..rows.size - 1], amounts, is_taxable)
  }
}

// If every unit agrees with its statement, so does the whole year.
pub proof fn units_add_up(employee: Employee, is_taxable: [Bool]) {
  claim if every_unit_agrees(employee, is_taxable) { surplus(employee, is_taxable) == 0 }

  if every_unit_agrees(employee, is_taxable) {
    no_surplus_in(employee.statements.map(row => row.unit), employee, is_taxable)
  }
}

proof fn no_surplus_in(units: [Text], employee: Employee, is_taxable: [Bool]) {
  require every unit in units { surplus_of([unit], employee, is_taxable) == 0 }
  claim surplus_of(units, employee, is_taxable) == 0

  if units.size > 0 {
    no_surplus_in(units[..units.size - 1], employee, is_taxable)
    last_unit(units, employee.statements, row => row.unit, row => row.amounts, is_taxable)
    last_unit(units, employee.filings, row => row.unit, row => row.amounts, is_taxable)
    last_unit(units, employee.voids, row => row.unit, row => row.amounts, is_taxable)
  }
}

// The last unit adds its own rows to the others', unless it's one of them.
proof fn last_unit<T: Exact>(
  units: [Text],
  rows: [T],
  unit: fn(T) -> Text,
  amounts: fn(T) -> Amounts,
  is_taxable: [Bool],
) {
  require units.size > 0

  spec others = units[..units.size - 1]
  spec last = units[units.size - 1]
  claim rows.sum(row => pay_if_in(units, unit(row), amounts(row), is_taxable))
    == rows.sum(row => pay_if_in(others, unit(row), amounts(row), is_taxable))
      + if others.has(last) {
        0
      } else {
        rows.sum(row => pay_if_in([last], unit(row), amounts(row), is_taxable))
      }

  if rows.size > 0 {
    last_unit(units, rows[..rows.size - 1], unit, amounts, is_taxable)
  }
}

// Counting categories that the row or the table doesn't have adds nothing.
pub proof fn beyond_the_end(a: Int, b: Int, pay: [Cents], is_taxable: [Bool]) {
  require min(a, b) >= min(pay.size, is_taxable.size)
  claim taxable_in_first(a, pay, is_taxable) == taxable_in_first(b, pay, is_taxable)
  decreases a + b

  if a != b { beyond_the_end(min(a, b), max(a, b) - 1, pay, is_taxable) }
}

// A change to one category changes the taxable pay by as much, if that category is taxable.
pub proof fn change_in_one(
  count: Int,
  before: [Cents],
  after: [Cents],
  changed: Int,
  is_taxable: [Bool],
) {
  require count <= before.size == after.size and 0 <= changed < before.size
  require every category, amount in before { category == changed or after[category] == amount }
  claim taxable_in_first(count, after, is_taxable) - taxable_in_first(count, before, is_taxable)
    == if changed < count and is_taxable.get(changed) == true {
      after[changed] - before[changed]
    } else {
      0
    }

  if count > 0 { change_in_one(count - 1, before, after, changed, is_taxable) }
}

// Swapping one part of the pay for another changes the taxable pay by the difference between
// theirs.
pub proof fn swap_of_parts(
  count: Int,
  before: [Cents],
  removed: [Cents],
  added: [Cents],
  after: [Cents],
  is_taxable: [Bool],
) {
  require before.size == removed.size == added.size == after.size and count <= before.size
  require every category, amount in before {
    after[category] == amount - removed[category] + added[category]
  }

  claim taxable_in_first(count, after, is_taxable) - taxable_in_first(count, before, is_taxable)
    == taxable_in_first(count, added, is_taxable) - taxable_in_first(count, removed, is_taxable)

  if count > 0 {
    swap_of_parts(count - 1, before, removed, added, after, is_taxable)
  }
}

pub proof fn quarters_add_up(filings: [Filing], is_taxable: [Bool]) {
  claim [0, 1, 2, 3].sum(quarter => pay_filed(filings, is_taxable, quarter))
    == filings.sum(row => taxable_part(row.amounts.pay, is_taxable))

  if filings.size > 0 { quarters_add_up(filings[..filings.size - 1], is_taxable) }
}
