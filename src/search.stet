// Looks for the simplest explanations of a figure that's wrong.
import ./causes { Cause, Explanation, reproduces }
import ./ledger { Form, Ledger }
import ./suspects

// With more new causes than this, some combination would often fit by chance.
const max_new_causes = 3

// Returns every explanation that needs the fewest new causes. `history` has the causes that were
// found in earlier quarters, since those move the point where the ceiling is reached.
pub fn explain(year: Ledger, form: Form, history: [Cause]) -> List<Explanation> {
  claim every explanation in result { reproduces(year, explanation, form) }

  candidates = suspects.on_record(year, form)
  for count in 0..=max_new_causes {
    found = fits(year, form, history, candidates, count)
    if not found.is_empty() { return found }
  }

  []
}

// Returns the history for the next quarter, once `form` has this explanation.
pub fn carry_forward(
  year: Ledger,
  form: Form,
  history: [Cause],
  explanation: [Cause],
) -> List<Cause> {
  merged = history + explanation.filter(cause => not history.has(cause))
  if reproduces(year, merged, form) { merged } else { explanation }
}

// Tries every `count` of the candidates on top of the history. If none fit, it tries them alone,
// since an earlier mistake may have been made on the form and not in the running total.
fn fits(
  year: Ledger,
  form: Form,
  history: [Cause],
  candidates: [Cause],
  count: Int,
) -> List<Explanation> {
  claim every explanation in result { reproduces(year, explanation, form) }

  var found = List<Explanation>()
  for trial in combinations(history, candidates, count) {
    if reproduces(year, trial, form) { found.push_unique(essentials(year, form, trial)) }
  }

  if found.is_empty() and not history.is_empty() {
    fits(year, form, [], candidates, count)
  } else {
    found
  }
}

// Returns each way to add `count` of the candidates to `start`.
fn combinations(start: [Cause], candidates: [Cause], count: Int) -> List<Explanation> {
  if count == 0 { return [start] }
  var all = List<Explanation>()
  for index, cause in candidates {
    if not start.has(cause) {
      all.append(combinations(start + [cause], candidates[index + 1..], count - 1))
    }
  }

  all
}

// Drops the causes that make no difference to this figure, such as most of an earlier quarter's.
fn essentials(year: Ledger, form: Form, trial: [Cause]) -> Explanation {
  proved require reproduces(year, trial, form)
  claim reproduces(year, result, form)

  var needed: Explanation = copy trial
  for cause in trial {
    rest = needed.filter(other => other != cause)
    if reproduces(year, rest, form) { needed = rest }
  }

  needed
}
