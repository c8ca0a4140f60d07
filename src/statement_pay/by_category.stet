// Sums over lists that have an amount for each pay category, in the table's order.
import ../given
import ../money { Cents }
import ../payroll { Employee }

// Returns how much more the statements have in each category than the filings, after their voids.
pub fn differences_of(employee: Employee, is_taxable: [Bool]) -> List<Cents> {
  claim result.size == is_taxable.size
  claim every category, amount in result { amount == given.difference(employee, category) }
  claim given.taxable_part(result, is_taxable) == given.surplus(employee, is_taxable)

  differences = List.filled_by(is_taxable.size, category => difference(employee, category))
  proof given.surplus_by_category(is_taxable.size, employee, is_taxable, differences)
  differences
}

pub fn difference(employee: Employee, category: Int) -> Cents {
  claim result == given.difference(employee, category)

  employee.statements.sum(statement => statement.amounts.pay[category])
    - employee.filings.sum(filing => filing.amounts.pay[category])
    - employee.voids.sum(void => void.amounts.pay[category])
}

pub fn taxable_total(amounts: [Cents], is_taxable: [Bool]) -> Cents {
  claim result == given.taxable_in_first(amounts.size, amounts, is_taxable)

  var total: Cents = 0
  for category, amount in amounts {
    if is_taxable[category] { total += amount }
  }

  total
}
