// A statement that's out of date still has checks that were voided. They aren't extra pay.
import ../given
import ../money { Cents }
import ../payroll { Void }

// Each one doubles the number of sets to try, and the odds that one fits by chance.
const max_voids_to_combine = 10

// `differences` is how much more the statement has than the filings, by category. Returns what's
// left of it without the voided checks that the statement still has.
pub fn without_kept_checks(differences: [Cents], voids: [Void]) -> List<Cents> {
  claim result.size == differences.size

  // No difference is made up, and none is changed in a category that no void has pay in.
  claim every category, amount in result {
    if differences[category] == 0 or is_untouched(category, voids) {
      amount == differences[category]
    }
  }

  // Nothing is left of exactly one whole check, or of all of them.
  claim if is_just(voids, differences) or any void in voids { is_just([void], differences) } {
    is_nothing(result)
  }

  outcomes = sets_to_try(voids)
    .filter(checks => are_kept(checks, differences))
    .map(checks => without(differences, checks))
  fewest_differences(outcomes) else copy differences
}

// A tie mustn't depend on the order of the rows.
fn fewest_differences(outcomes: [List<Cents>]) -> List<Cents>? {
  claim if result is some(best) { outcomes.has(best) }
  claim if any left in outcomes { is_nothing(left) } { result is some(best) and is_nothing(best) }

  outcomes.min_by(left => (left.count(amount => amount != 0), left[..]))
}

pub spec fn is_nothing(amounts: [Cents]) -> Bool {
  every amount in amounts { amount == 0 }
}

pub spec fn is_untouched(category: Int, voids: [Void]) -> Bool {
  every void in voids { (void.amounts.pay.get(category) else 0) == 0 }
}

pub spec fn is_just(checks: [Void], differences: [Cents]) -> Bool {
  every category, amount in differences { amount == -given.pay_of(checks, category) }
}

fn sets_to_try(voids: [Void]) -> List<List<Void>> {
  claim every checks in result {
    every check in checks { voids.has(check) }
  }

  claim every void in voids { result.has([void]) }
  claim voids.is_empty() or result.has(voids)

  if voids.size > max_voids_to_combine {
    return voids.map(void => List.filled(1, void)) + [copy voids]
  }

  var sets = List<List<Void>>()
  for void in voids { sets.append(sets.map(checks => checks + [void]) + [[void]]) }
  sets
}

// A check is known by its largest category, in which the statement has to be over by exactly these
// checks. Its benefits prove nothing, since they tend to be the same on every check.
fn are_kept(checks: [Void], differences: [Cents]) -> Bool {
  claim if is_just(checks, differences) { result }

  checks.all(check => {
    largest = check.largest_category()
    differences[largest] + voided_in(largest, checks) == 0
  })
}

// A category in which the two sides agree stays that way.
fn without(differences: [Cents], checks: [Void]) -> List<Cents> {
  claim result.size == differences.size
  claim if is_just(checks, differences) { is_nothing(result) }
  claim every category, amount in result {
    if differences[category] == 0 or is_untouched(category, checks) {
      amount == differences[category]
    }
  }

  List.filled_by(differences.size, category => {
    if differences[category] == 0 { 0 } else { differences[category] + voided_in(category, checks) }
  })
}

fn voided_in(category: Int, checks: [Void]) -> Cents {
  claim result == given.pay_of(checks, category)

  checks.sum(check => check.amounts.pay[category])
}
