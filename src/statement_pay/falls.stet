// A category that's lower on the statement than in the filings may have missing pay, a further
// deduction, or pay that moved to another. The files don't say which.
import ../money { Cents }
import ../payroll { Employee }
import ./by_category { taxable_total }

// The others are only for a year in which they make every filing right.
pub type Reading =
  | usual
  | most_deducted  // Any category with a negative amount is a deduction.
  | none_deducted  // All that the year lacks is missing.
  | most_moved     // As `most_deducted`, and what looks like a voided check is pay that moved.

// Returns the differences without the further deductions, which don't count toward missing pay.
pub fn without_deductions(
  differences: [Cents],
  employee: Employee,
  is_taxable: [Bool],
  reading: Reading,
) -> List<Cents> {
  match reading {
    :usual => {
      pay = except(differences, category => {
        is_deduction(employee, category)
          and not lacks_refund(employee, category, differences[category])
      })

      // Pay that fell by just what the year did is missing, whatever the deductions did.
      net = taxable_total(differences, is_taxable)
      is_further = net < taxable_total(pay, is_taxable) and not has_taxable(net, pay, is_taxable)
      if is_further { pay } else { copy differences }
    }
    :most_deducted | :most_moved => except(
      differences,
      category => differences[category] < 0 and has_negative(employee, category),
    )
    :none_deducted => copy differences
  }
}

// Returns whether a taxable category's difference is pay that's missing. If another lost just what
// the year did, this one's has only moved.
pub fn is_missing(amount: Cents, differences: [Cents], is_taxable: [Bool]) -> Bool {
  if amount >= 0 { return false }
  net = taxable_total(differences, is_taxable)
  amount == net or not has_taxable(net, differences, is_taxable)
}

pub fn has_lower_pay(differences: [Cents], employee: Employee) -> Bool {
  any category, amount in differences { amount < 0 and not is_deduction(employee, category) }
}

fn has_taxable(amount: Cents, differences: [Cents], is_taxable: [Bool]) -> Bool {
  any category, other in differences { is_taxable[category] and other == amount }
}

fn except(differences: [Cents], is_left_out: fn(Int) -> Bool) -> List<Cents> {
  List.filled_by(differences.size, category => if is_left_out(category) {
    0
  } else {
    differences[category]
  })
}

fn is_deduction(employee: Employee, category: Int) -> Bool {
  employee.statements.sum(row => row.amounts.pay[category]) < 0
    or employee.filings.sum(row => row.amounts.pay[category]) < 0
}

// Refunds can outweigh a deduction, but pay can have a negative row too.
fn has_negative(employee: Employee, category: Int) -> Bool {
  employee.statements.any(row => row.amounts.pay[category] < 0)
    or employee.filings.any(row => row.amounts.pay[category] < 0)
}

fn lacks_refund(employee: Employee, category: Int, difference: Cents) -> Bool {
  difference < 0 and employee.filings.any(row => row.amounts.pay[category] == -difference)
}
