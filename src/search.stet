// Looks for the simplest explanations of a figure that's wrong.
import ./causes { Cause, Explanation, recompute, reproduces }
import ./combinations
import ./ledger { Form, Ledger }
import ./suspects
import ./wages { Quarter }

// With more new causes than this, some combination would often fit by chance.
const max_new_causes = 3

// Returns the likeliest explanations that need the fewest new causes. `history` has those that were
// found in earlier quarters, since those move the point where the ceiling is reached. `named` has
// all that were named for them, even as an alternative.
pub fn explain(year: Ledger, form: Form, history: [Cause], named: [Cause]) -> List<Explanation> {
  claim every explanation in result { reproduces(year, explanation, form) }

  match form {
    :filing(quarter) => explain_filing(year, quarter, history, named)
    :statement => explain_statement(year, history, named)
  }
}

// An earlier quarter's mistake can be hidden, which keeps it out of the history. So the last resort
// is to try the mistakes that last all year, which are the statement's suspects.
fn explain_filing(
  year: Ledger,
  quarter: Quarter,
  history: [Cause],
  named: [Cause],
) -> List<Explanation> {
  claim every explanation in result { reproduces(year, explanation, :filing(quarter)) }

  form = Form.filing(quarter)
  found = with_fewest_new_causes(year, form, history, suspects.list(year, form, named))
  if not found.is_empty() or not suspects.could_be_hidden(year, quarter) { return found }
  with_fewest_new_causes(year, form, [], suspects.list(year, :statement, named))
}

// A statement may have inherited all of the quarters' mistakes, only some of them, or none.
fn explain_statement(year: Ledger, history: [Cause], named: [Cause]) -> List<Explanation> {
  claim every explanation in result { reproduces(year, explanation, :statement) }

  candidates = suspects.list(year, :statement, named)
  inherited = with_fewest_new_causes(year, :statement, history, candidates)
  if inherited.is_empty() { return with_fewest_new_causes(year, :statement, [], history) }

  // What takes a cause for each quarter may take fewer for the year.
  fewer = min(inherited[0].size - 1, max_new_causes)
  if fewer <= 0 { return inherited }
  own = with_fewest_new_causes(year, :statement, [], candidates, fewer)
  if own.is_empty() { inherited } else { own }
}

fn with_fewest_new_causes(
  year: Ledger,
  form: Form,
  history: [Cause],
  candidates: [Cause],
  max_count: Int = max_new_causes,
) -> List<Explanation> {
  claim every explanation in result { reproduces(year, explanation, form) }

  for count in 0..=max_count {
    found = fits(year, form, history, candidates, count)
    if not found.is_empty() { return likeliest(year, form, history, found) }
  }

  []
}

// Returns the history for the next quarter, once `form` has this explanation.
pub fn carry_forward(
  year: Ledger,
  form: Form,
  history: [Cause],
  explanation: [Cause],
) -> List<Cause> {
  merged = history + explanation.filter(cause => not history.has(cause))
  if reproduces(year, merged, form) { merged } else { explanation }
}

// Tries every `count` of the candidates on top of the history. If none fit, it tries them alone,
// since an earlier mistake may have been made on the form and not in the running total.
fn fits(
  year: Ledger,
  form: Form,
  history: [Cause],
  candidates: [Cause],
  count: Int,
) -> List<Explanation> {
  claim every explanation in result { reproduces(year, explanation, form) }

  var found = List<Explanation>()
  for trial in completions(year, form, history, candidates, count) {
    if respects_earlier(year, form, history, trial) {
      found.push_unique(essentials(year, form, trial))
    }
  }

  if found.is_empty() and not history.is_empty() {
    fits(year, form, [], candidates, count)
  } else {
    found
  }
}

// A mistake about the ceiling reaches back, and mustn't predict an earlier figure that wasn't
// filed.
fn respects_earlier(year: Ledger, form: Form, history: [Cause], trial: [Cause]) -> Bool {
  :filing(quarter) = form else return true
  before = recompute(year, history)
  after = recompute(year, trial)
  every earlier in 0..quarter {
    after[earlier] == before[earlier] or after[earlier] == year.filed[earlier]
  }
}

// Keeps the explanations that the rest of the year bears out best, and of those, the ones that
// suppose the least.
fn likeliest(
  year: Ledger,
  form: Form,
  history: [Cause],
  found: [Explanation],
) -> List<Explanation> {
  claim every explanation in result { found.has(explanation) }

  best = found.map(explanation => support(year, form, history, explanation)).max()
  found.filter(explanation => support(year, form, history, explanation) == best)
}

fn support(year: Ledger, form: Form, history: [Cause], explanation: [Cause]) -> (Int, Int) {
  suppositions = explanation.count(cause => suspects.is_unrecorded(year, cause))
  carried = carry_forward(year, form, history, explanation)
  (later_matches(year, form, carried), -suppositions)
}

fn later_matches(year: Ledger, form: Form, explanation: [Cause]) -> Int {
  :filing(quarter) = form else return 0
  predicted = recompute(year, explanation)
  wages.quarters.count(later => later > quarter and predicted[later] == year.filed[later])
}

// Returns each way to reproduce the figure by adding `count` of the candidates to `start`.
fn completions(
  year: Ledger,
  form: Form,
  start: [Cause],
  candidates: [Cause],
  count: Int,
) -> List<Explanation> {
  claim every trial in result { reproduces(year, trial, form) }

  // Only recomputing the year decides that a cause may be named.
  trials: List<Explanation> = if count == 0 {
    [start]
  } else {
    combinations.that_fit(year, form, start, candidates, count)
  }

  trials.filter(trial => reproduces(year, trial, form))
}

// Drops the causes that make no difference to this figure, such as most of an earlier quarter's.
fn essentials(year: Ledger, form: Form, trial: [Cause]) -> Explanation {
  proved require reproduces(year, trial, form)
  claim reproduces(year, result, form)

  var needed: Explanation = copy trial
  for cause in trial {
    rest = needed.filter(other => other != cause)
    if reproduces(year, rest, form) { needed = rest }
  }

  needed
}
