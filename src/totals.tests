import ./fixtures
import ./report

// The employee was paid 100 and a benefit of 10 in Q1, and the statement is right.
fn filed_as(figure: Str) -> Reconciliation {
  reconcile.reconcile(
    fixtures.year("quarter,regular,life,state 1,100,10,{figure}", "regular,life,state 100,10,110")
  )
}

test "each employer and tax has an account, which adds up all of its employees" {
  var totals = Totals.new()
  totals.add("acme", "state", filed_as("110.01"))
  totals.add("acme", "futa", filed_as("113"))
  totals.add("zinc", "state", filed_as("110.40"))
  for figure in ["100", "110.02", "100", "110"] { totals.add("acme", "state", filed_as(figure)) }

  expected = """
    Totals for acme / state
      gap -19.97 (explained -20.00, unexplained +0.03)
      Q1  530.03  ->  550.00  +19.97

    Totals for acme / futa
      gap +3.00 (explained 0.00, unexplained +3.00)
      Q1  113.00  ->  110.00  -3.00

    Totals for zinc / state
      gap +0.40 (explained 0.00, unexplained +0.40)
      Q1  110.40  ->  110.00  -0.40


    """
  expect report.total_sections(totals) == expected
}

test "slips that cancel out change no total" {
  var totals = Totals.new()
  for figure in ["110.01", "109.99"] { totals.add("acme", "state", filed_as(figure)) }
  expect report.total_sections(totals) == ""
}
