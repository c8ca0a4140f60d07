import ./fixtures
import ./rates { Rates }
import ./returns { Amendment }
import ./reconcile

// Each employee is paid 100 in Q1 and in Q2, which is filed as given. Each side's rate is 10%.
fn filed_as(employees: [(Str, Str, Str)]) -> Amendment {
  var amendment = Amendment.new("state", Rates { employer: 10, employee: 10 })
  for (employee, first, second) in employees {
    year =
      fixtures.year("quarter,regular,state 1,100,{first} 2,100,{second}", "regular,state 200,201")
    amendment.add(employee, year, reconcile.reconcile(year))
  }

  amendment
}

test "what's owed and what's overpaid are netted within a return, and no further" {
  amendments = [
    filed_as([("ann", "90", "110"), ("bo", "103", "100")]),
    filed_as([("ann", "105", "99")]),
  ]
  expect with_agencies(returns.in_order(amendments)) == Settlement { owed: 1_60, overpaid: 3_00 }
}

test "an employee's shares are netted over quarters and taxes, and zeros are left out" {
  amendments = [
    filed_as([("bo", "90", "110"), ("cy", "95", "100"), ("di", "99", "100")]),
    filed_as([("ann", "100", "102"), ("cy", "100", "105"), ("di", "100", "98")]),
  ]
  expect with_employees(returns.in_order(amendments)) == [("ann", -20), ("di", 30)]
}
