import ./fixtures

const medicare = Rates { employer: 1.45, employee: 1.45 }

// The employee is paid 100 and a benefit of 10 in Q1 and in Q2.
fn Amendment.add_filed(edit self, employee: Str, first: Str, second: Str, stated: Str = "220") {
  year = fixtures.year(
    "quarter,regular,life,state 1,100,10,{first} 2,100,10,{second}",
    "regular,life,state 200,20,{stated}",
  )
  @add(employee, year, reconcile.reconcile(year))
}

test "a return's wages cover every employee, and the employer bears the odd cents" {
  var amendment = Amendment.new("state", medicare)
  amendment.add_filed("ann", "100", "100")
  amendment.add_filed("bo", "110", "110")
  amendment.add_filed("cy", "100", "110")

  amended_returns = amendment.returns()
  expect amended_returns.map(amended => (amended.section.filed, amended.section.corrected))
    == [(310_00, 330_00), (320_00, 330_00)]
  expect amended_returns[0].section.rows.map(row => "{row.employee} {row.share}")
    == ["ann 15", "cy 15"]
  expect amended_returns[0].charge == Charge { total: 58, employer: 28, employees: 30 }
  expect amended_returns[1].section.rows.map(row => "{row.employee} {row.share}") == ["ann 14"]
  expect amended_returns[1].charge == Charge { total: 29, employer: 15, employees: 14 }
}

test "corrections that cancel are still a return" {
  var amendment = Amendment.new("state", medicare)
  amendment.add_filed("ann", "109", "110")
  amendment.add_filed("bo", "111", "110")
  expect amendment.returns().map(amended => amended.charge)
    == [Charge { total: 0, employer: 0, employees: 0 }]
}

test "returns go by form and then by tax, and statements carry no tax" {
  var state = Amendment.new("state", medicare), futa = Amendment.new("futa", medicare)
  state.add_filed("ann", "110", "100", stated: "200")
  futa.add_filed("ann", "100", "100")
  amendments = [state, futa]
  amended_returns = in_order(amendments)
  expect amended_returns.map(amended => "{amended.form.title()} {amended.tax}")
    == ["Q1 futa", "Q2 state", "Q2 futa", "statement state"]
  expect amended_returns[3].charge is none
}
