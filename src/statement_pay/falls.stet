// A category that's lower on the statement than in the filings may have missing pay, a further
// deduction, or pay that moved to another. The files don't say which.
import ../given
import ../money { Cents }
import ../payroll { Employee }
import ../taxes { Category }
import ./by_category { taxable_total }

// What shows that a category is a deduction. Neither sign is sure, since refunds can outweigh a
// deduction, and pay can have a negative row.
pub type DeductionSign =
  | negative_total   // It adds up to less than zero, on the statements or in the filings.
  | negative_amount  // Any one of those rows is negative.
  | nothing

fn is_deduction(employee: Employee, category: Int, sign: DeductionSign) -> Bool {
  match sign {
    :negative_total => employee.statements.sum(row => row.amounts.pay[category]) < 0
      or employee.filings.sum(row => row.amounts.pay[category]) < 0
    :negative_amount => employee.statements.any(row => row.amounts.pay[category] < 0)
      or employee.filings.any(row => row.amounts.pay[category] < 0)
    :nothing => false
  }
}

// The taxable pay that's missing, and the categories that it may be missing from. Pay that only
// moved mustn't move wages between quarters, so the total is just what's lacking on the whole.
pub data Shortfall { total: Cents, categories: List<Category> }

pub fn shortfall(
  differences: [Cents],
  employee: Employee,
  is_taxable: [Bool],
  sign: DeductionSign,
) -> Shortfall {
  // Nothing is missing from a statement that has as much taxable pay as the filings.
  claim if given.taxable_in_first(differences.size, differences, is_taxable) >= 0 {
    result.total == 0
  }

  pay = without_deductions(differences, employee, is_taxable, sign)
  net = taxable_total(pay, is_taxable)
  if net >= 0 { return Shortfall { total: 0, categories: [] } }

  // If one category lost just what the year did, the others' pay has only moved.
  all = List.filled_by(pay.size, category => Category(category))
  fallen = all.filter(category => is_taxable[category] and pay[category] < 0)
  exact = fallen.filter(category => pay[category] == net)
  Shortfall { total: -net, categories: if exact.is_empty() { fallen } else { exact } }
}

// Returns the differences without the further deductions, which don't count toward missing pay.
fn without_deductions(
  differences: [Cents],
  employee: Employee,
  is_taxable: [Bool],
  sign: DeductionSign,
) -> List<Cents> {
  if sign is not :negative_total {
    return except(
      differences,
      category => differences[category] < 0 and is_deduction(employee, category, sign),
    )
  }

  // Going by the totals, the deductions are taken together, and only if they fell on the whole.
  pay = except(differences, category => {
    is_deduction(employee, category, sign)
      and not lacks_refund(employee, category, differences[category])
  })

  // Pay that fell by just what the year did is missing, whatever the deductions did.
  net = taxable_total(differences, is_taxable)
  is_further = net < taxable_total(pay, is_taxable) and not has_taxable(net, pay, is_taxable)
  if is_further { pay } else { copy differences }
}

pub fn has_lower_pay(differences: [Cents], employee: Employee) -> Bool {
  any category, amount in differences {
    amount < 0 and not is_deduction(employee, category, :negative_total)
  }
}

fn has_taxable(amount: Cents, differences: [Cents], is_taxable: [Bool]) -> Bool {
  any category, other in differences { is_taxable[category] and other == amount }
}

fn except(differences: [Cents], is_left_out: fn(Int) -> Bool) -> List<Cents> {
  List.filled_by(differences.size, category => if is_left_out(category) {
    0
  } else {
    differences[category]
  })
}

fn lacks_refund(employee: Employee, category: Int, difference: Cents) -> Bool {
  difference < 0 and employee.filings.any(row => row.amounts.pay[category] == -difference)
}
