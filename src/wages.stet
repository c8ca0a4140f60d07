// How a year's pay becomes taxable wages under a yearly ceiling.
import ./money { Cents }

// Quarters count from 0, so that they can index a `Quarterly`.
pub type Quarter = Int where 0 <= it <= 3
pub type Quarterly = [Cents; 4]
pub type Ceiling = Cents where it >= 0

pub const quarters: [Quarter; 4] = [0, 1, 2, 3]

pub fn quarter_name(quarter: Quarter) -> Text { "Q{quarter + 1}" }

// The year's taxable pay so far, held between zero and the ceiling.
pub spec fn capped(pay: Int, ceiling: Ceiling?) -> Int {
  if pay <= 0 { 0 } else if ceiling is some(limit) and pay > limit { limit } else { pay }
}

// Returns how much of the year's pay so far is taxable.
pub fn taxable_to_date(pay: Cents, ceiling: Ceiling?) -> Cents {
  claim result == capped(pay, ceiling)

  earned = max(pay, 0)
  if ceiling is some(limit) { min(earned, limit) } else { earned }
}

// No quarter is over the ceiling, and at each quarter's end the year so far is between 0 and it.
pub spec fn stays_within(taxable: Quarterly, ceiling: Ceiling?) -> Bool {
  every quarter in 0..4 {
    to_date = taxable[..quarter + 1].sum()
    to_date >= 0 and if ceiling is some(limit) { to_date <= limit and taxable[quarter] <= limit }
  }
}

// The same, but the year so far may be below 0, as it can be in a year that stands as filed.
pub spec fn is_under(taxable: Quarterly, ceiling: Ceiling?) -> Bool {
  limit = ceiling else return true
  every quarter in 0..4 {
    taxable[..quarter + 1].sum() <= limit and taxable[quarter] <= limit
  }
}

// Returns whether a quarter is over the ceiling, or the year so far is at a quarter's end.
pub fn exceeds(taxable: Quarterly, ceiling: Ceiling?) -> Bool {
  claim result == not is_under(taxable, ceiling)

  limit = ceiling else return false
  quarters.any(quarter => taxable[quarter] > limit or taxable[..quarter + 1].sum() > limit)
}

// A quarter's taxable wages are what it adds to the year's. They're negative if it takes back pay
// that an earlier quarter was taxed on.
pub fn taxable_by_quarter(pay: Quarterly, ceiling: Ceiling?) -> Quarterly {
  claim stays_within(result, ceiling)
  claim result.sum() == taxable_to_date(pay.sum(), ceiling)
  claim every quarter in 0..4 {
    result[..quarter + 1].sum() == capped(pay[..quarter + 1].sum(), ceiling)
  }

  march = taxable_to_date(pay[0], ceiling)
  june = taxable_to_date(pay[0] + pay[1], ceiling)
  september = taxable_to_date(pay[0] + pay[1] + pay[2], ceiling)
  december = taxable_to_date(pay[0] + pay[1] + pay[2] + pay[3], ceiling)
  [march, june - march, september - june, december - september]
}
