// The tax on a change in wages. This is the only place where an amount is rounded.
import ./money { Cents }
import ./wages { Quarterly }

pub type Percent = Decimal(4)

// A Percent's units are millionths of the whole.
const million = 1_000_000

// The nearest whole cent to the exact tax. Of two that are as near, it's the one further from zero.
pub spec fn rounded_tax(amount: Int, rate: Percent) -> Int {
  exact = amount * rate.units
  below = exact.floor_div(1_000_000)
  rest = exact - below * 1_000_000
  if rest > 500_000 or (rest == 500_000 and exact > 0) { below + 1 } else { below }
}

fn tax_on(amount: Cents, rate: Percent) -> Cents {
  claim result == rounded_tax(amount, rate)

  exact = amount * rate.units
  size = (exact.abs() + million / 2) / million
  if exact < 0 { -size } else { size }
}

// At each quarter's end, the tax so far is the rounded tax on the changes so far.
pub spec fn is_rounded_to_date(tax: Quarterly, changes: Quarterly, rate: Percent) -> Bool {
  every quarter in 0..4 {
    tax[..quarter + 1].sum() == rounded_tax(changes[..quarter + 1].sum(), rate)
  }
}

// A quarter's tax is what it adds to the rounded tax on the year so far.
pub fn by_quarter(changes: Quarterly, rate: Percent) -> Quarterly {
  claim is_rounded_to_date(result, changes, rate)

  // The year is within half a cent of the exact tax, whichever quarters the changes are in.
  claim result.sum() == rounded_tax(changes.sum(), rate)
  claim (result.sum() * 1_000_000 - changes.sum() * rate.units).abs() <= 500_000

  // No odd cent lands in a quarter that has no change, and so no row to show it.
  claim every quarter in 0..4 {
    if changes[quarter] == 0 { result[quarter] == 0 }
  }

  march = tax_on(changes[0], rate)
  june = tax_on(changes[0] + changes[1], rate)
  september = tax_on(changes[0] + changes[1] + changes[2], rate)
  december = tax_on(changes[0] + changes[1] + changes[2] + changes[3], rate)
  [march, june - march, september - june, december - september]
}
