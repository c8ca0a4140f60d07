// Finds the combinations of causes that give a figure, without recomputing the year for each one.
// Most candidates are miscounted categories. Once the other causes are chosen, each of those only
// shifts the running totals by a fixed amount, so a combination of them takes a few additions.
import ./causes { Cause, Explanation }
import ./ledger { Form, Ledger }
import ./money { Cents }
import ./wages { Ceiling, Quarter }

// Positions among the candidates.
type Choice = List<Int>

// Returns each way to give the figure by adding `count` different candidates to `start`, in the
// candidates' order.
pub fn that_fit(
  year: Ledger,
  form: Form,
  start: [Cause],
  candidates: [Cause],
  count: Int,
) -> List<Explanation> {
  require count >= 1

  search = Search.new(year, form, candidates.filter(cause => not start.has(cause)))
  choices = search.choices(start, search.others, count).map(choice => choice.sorted()).sorted()
  choices
    .map(choice => choice.map(position => search.candidates[position]))
    .filter(are_distinct)
    .map(chosen => start + chosen)
}

// A cause that's twice among the candidates has two positions, but mustn't count as two causes.
fn are_distinct(chosen: [Cause]) -> Bool { Set.of(chosen).size == chosen.size }

// Each candidate is either a shifter or one of the others, which have to be recomputed.
type Search {
  year: read Ledger,
  form: Form,
  candidates: List<Cause>,
  shifters: Choice,  // Miscounted categories, no two of which are about the same pay.
  others: Choice,
  shifter_of: List<[Int?; 4]>,  // An index in `shifters`, by category and quarter.
}

fn Search.new(year: Ledger, form: Form, take candidates: List<Cause>) -> Search {
  var shifters = Choice(), others = Choice()
  var shifter_of = List<[Int?; 4]>.filled(year.tax.is_taxable.size, [none; 4])
  for position, cause in candidates {
    if cause is :miscounted(category, when)
        and not wages.quarters.any(
          quarter => when.covers(quarter) and shifter_of[category][quarter] is not none
        ) {
      for quarter in wages.quarters {
        if when.covers(quarter) { shifter_of[category][quarter] = shifters.size }
      }

      shifters.push(position)
    } else {
      others.push(position)
    }
  }

  Search { year, form, candidates, shifters, others, shifter_of }
}

// Returns each `count` candidates that give the figure on top of `base`: any of `others`, with
// shifters to make up the count.
fn Search.choices(self, base: [Cause], others: [Int], count: Int) -> List<Choice> {
  tally = @tally(base)
  var all = tally.shifters_that_fit(tally.totals, 0, count)
  for index, position in others {
    wider = base + [@candidates[position]]
    if count > 1 {
      for rest in @choices(wider, others[index + 1..], count - 1) { all.push(rest + [position]) }
    } else if causes.reproduces(@year, wider, @form) {
      all.push([position])
    }
  }

  all
}

fn Search.tally(self, base: [Cause]) -> Tally {
  from self

  starts = List.filled_by(@year.periods.size, period => causes.running_total(@year, period, base))
  in_use = Set.of(starts).keys()
  total_of = starts.map(start => in_use.find(start) else panic("each start is in use"))

  var shifts = in_use.map(_ => List.filled(@shifters.size, PaySoFar {}))
  for entry in @year.entries {
    shifter = @shifter_of[entry.category][entry.quarter] else continue
    change = causes.change_if_miscounted(@year, entry, base)
    shifts[total_of[entry.period]][shifter].add(@form, entry.quarter, change)
  }

  pay = causes.pay_by_total(@year, base)
  totals = in_use.map(start => {
    var total = PaySoFar {}
    for quarter in wages.quarters { total.add(@form, quarter, pay[start][quarter]) }
    total
  })

  Tally {
    totals,
    shifters: @shifters,
    shifts,
    ceiling: causes.applied_ceiling(@year, base),
    target: @year.reported(@form),
  }
}

// A running total's pay when a form's time begins, and when it ends.
data PaySoFar { before: Cents = 0, after: Cents = 0 }

fn PaySoFar.add(edit self, form: Form, quarter: Quarter, amount: Cents) {
  is_earlier = form is :filing(own) and quarter < own
  if is_earlier { @before += amount }
  if is_earlier or form.covers(quarter) { @after += amount }
}

fn PaySoFar.plus(self, shift: PaySoFar) -> PaySoFar {
  PaySoFar { before: @before + shift.before, after: @after + shift.after }
}

fn PaySoFar.figure(self, ceiling: Ceiling?) -> Cents {
  wages.taxable_to_date(@after, ceiling) - wages.taxable_to_date(@before, ceiling)
}

// The running totals under some causes, and what each shifter would do to them.
type Tally {
  totals: List<PaySoFar>,
  shifters: read Choice,
  shifts: List<List<PaySoFar>>,  // By running total, and then in the order of `shifters`.
  ceiling: Ceiling?,
  target: Cents,
}

// Returns each `count` shifters that bring the totals to the target, after skipping the first few.
fn Tally.shifters_that_fit(self, totals: [PaySoFar], skipped: Int, count: Int) -> List<Choice> {
  var all = List<Choice>(), shifted = copy totals
  for shifter in skipped..@shifters.size {
    for index, total in totals { shifted[index] = total.plus(@shifts[index][shifter]) }

    if count > 1 {
      for rest in @shifters_that_fit(shifted, shifter + 1, count - 1) {
        all.push(rest + [@shifters[shifter]])
      }
    } else if shifted.sum(total => total.figure(@ceiling)) == @target {
      all.push([@shifters[shifter]])
    }
  }

  all
}
