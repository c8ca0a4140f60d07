import ./fixtures { findings }
import ./money
import ./payroll { VoidDates }
import ./reconcile

test "a ceiling that was ignored is named in each figure that it changes" {
  expect findings("quarter,regular,state 1,600,600 2,600,600 3,50,50", "regular,state 1250,1250")
    == [
      "Q2 -200.00: no ceiling applied",
      "Q3 -50.00: no ceiling applied",
      "statement -250.00: no ceiling applied",
    ]
}

test "an ignored ceiling is named even if it's passed by a cent, or only with exempt pay" {
  expect findings("quarter,regular,state 1,1000.01,1000.01", "regular,state 1000.01,1000")
    == ["Q1 -0.01: no ceiling applied"]
  expect findings("quarter,regular,meals,state 1,900,200,1100", "regular,meals,state 900,200,900")
    == ["Q1 -200.00: meals of 200.00 wrongly counted in Q1 and no ceiling applied"]
}

test "last year's ceiling is used, or another tax's" {
  expect findings("quarter,regular,state 1,600,600 2,600,350", "regular,state 1200,700") == [
    "Q2 +50.00: last year's ceiling of 950.00 applied",
    "statement +300.00: the futa ceiling of 700.00 applied",
  ]
}

test "no ceiling is made up to fit a figure" {
  expect findings("quarter,regular,state 1,600,600 2,600,351", "regular,state 1200,1000")
    == ["Q2 +49.00: "]
}

test "a ceiling that an earlier quarter went past isn't named" {
  expect findings("quarter,regular,state 1,800,800 2,600,0", "regular,state 1400,1000")
    == ["Q2 +200.00: regular of 600.00 left out in Q2"]
}

test "a ceiling that a later quarter went past gives way to a cause that fits both" {
  expect findings(
    "quarter,regular,life,state 1,700,50,700 2,100,0,100",
    "regular,life,state 800,50,850",
  ) == ["Q1 +50.00: life of 50.00 left out in Q1"]
}

const kept = "Q1 check of 205.00 voided in Q2 but still counted in Q1"

test "a void is taken off the wrong quarter, which leaves no gap" {
  expect findings(
    "quarter,voids,regular,meals,state 1,,500,5,500 2,,300,0,300 2,1,-200,-5,-200",
    "regular,state 600,600",
  ) == ["Q1 -200.00: {kept}", "Q2 +200.00: Q1 check of 205.00 voided in Q2 and taken off Q2"]
}

test "a void is never taken off the filings" {
  expect findings(
    "quarter,voids,regular,meals,state 1,,500,5,500 2,1,-200,-5,0",
    "regular,state 300,300",
  ) == ["Q1 -200.00: {kept}"]
}

test "a miscounted category's amount includes a voided check that was kept" {
  expect findings(
    "quarter,voids,regular,meals,state 1,,500,8,508 2,1,-200,-5,0",
    "regular,meals,state 300,3,300",
  ) == ["Q1 -208.00: {kept} and meals of 8.00 wrongly counted in Q1"]
}

test "a void moves the point where the ceiling is reached" {
  expect findings(
    "quarter,voids,regular,meals,state 1,,1100,5,1000 2,1,-200,-5,0 4,,500,0,0",
    "regular,state 1400,1000",
  ) == ["Q1 -100.00: {kept}", "Q4 +100.00: {kept}"]
}

test "a void whose quarter was amended needs nothing" {
  expect findings("quarter,voids,regular,state 1,,500,300 2,1,-200,0", "regular,state 300,300")
    .is_empty()
}

test "a void with no row is found by two quarters that are off by the same amount" {
  cause = "Q1 check of 77.00 voided in Q3, with no void on record"
  expect findings("quarter,regular,state 1,300,377 3,300,223", "regular,state 600,600")
    == ["Q1 -77.00: {cause}", "Q3 +77.00: {cause}"]
  expect findings("quarter,regular,state 1,300,377 3,300,223.01", "regular,state 600,600")
    == ["Q1 -77.00: ", "Q3 +76.99: "]
}

test "a quarter that's too low before one that's too high isn't called a void" {
  expect findings("quarter,regular,state 1,300,223 3,300,377", "regular,state 600,600")
    == ["Q1 +77.00: ", "Q3 -77.00: "]
}

test "a slip that the ceiling evens out isn't called a void" {
  expect findings("quarter,regular,state 1,300,377 3,800,623", "regular,state 1100,1000")
    == ["Q1 -77.00: ", "Q3 +77.00: "]
}

test "a void with no row counts toward the total that was running when its check was paid" {
  // The new unit's ceiling would have stopped Q2 at 1,000, so a restart can't explain 1,300.
  expect findings(
    "quarter,unit,regular,state 1,a,100,100 2,b,800,1300 3,b,50,-450 4,b,500,500",
    "regular,state 1450,1000",
  )[0]
    == "Q2 -500.00: Q2 check of 500.00 voided in Q3, with no void on record and no ceiling applied"

  // Here only the old unit's ceiling would have been in the way.
  expect findings(
    "quarter,unit,regular,state 1,a,600,600 2,b,100,600 3,b,200,-300 4,b,900,700",
    "regular,state 1800,1000",
  )[0]
    == "Q2 -500.00: Q2 check of 500.00 voided in Q3, with no void on record"
      + " and ceiling restarted after the Q2 transfer from a to b"
}

test "a mistake in a quarter that's held at zero is found in the next" {
  // The negative bonus takes back all of Q1's pay.
  expect findings(
    "quarter,regular,bonus,life,state 1,20,-21,1,0 2,150,0,5,154",
    "regular,bonus,life,state 170,-21,6,155",
  ) == ["Q2 +1.00: life of 1.00 left out in Q1"]
}

test "a quarter that's filed as zero fits several causes, and the next needn't build on the first" {
  expect findings(
    "quarter,regular,bonus,life,state 1,20,-22,5,0 2,150,0,5,148",
    "regular,bonus,life,state 170,-22,10,158",
  )
    == [
      "Q1 +3.00: regular of 20.00 left out in Q1 OR life of 5.00 left out in Q1",
      "Q2 +7.00: life of 10.00 left out for the year",
    ]
}

test "one quarter's shortfall isn't the evidence for two voids" {
  cause = "Q2 check of 77.00 voided in Q3, with no void on record"
  expect findings("quarter,regular,state 1,300,377 2,300,377 3,300,223", "regular,state 900,900")
    == ["Q1 -77.00: ", "Q2 -77.00: {cause}", "Q3 +77.00: {cause}"]
}

test "one quarter's excess isn't the evidence for two voids" {
  cause = "Q1 check of 77.00 voided in Q2, with no void on record"
  expect findings("quarter,regular,state 1,300,377 2,300,223 3,300,223", "regular,state 900,900")
    == ["Q1 -77.00: {cause}", "Q2 +77.00: {cause}", "Q3 +77.00: "]
}

type Checks = Int where -2 <= it <= 2

// Each quarter is off by a number of checks of 7.00, which nothing in its pay accounts for. But two
// of them may be off because a recorded void was booked late.
test "wages that only moved between quarters explain none of the gap" (
  slips: [Checks; 4],
  recorded: VoidDates?,
) {
  var filings = "quarter,voids,regular,state", off_by = slips, pay = [200; 4]
  if recorded is some(dates) {
    filings.add(" {dates.voided + 1},{dates.paid + 1},-7,0")
    pay[dates.paid] += 7
    off_by[dates.paid] = 1
    off_by[dates.voided] = -1
  }

  for quarter, checks in off_by {
    filings.add(" {quarter + 1},,{pay[quarter]},{200 + 7 * checks}")
  }

  reconciled = reconcile.reconcile(fixtures.year(filings, "regular,state 800,800"))
  expect reconciled.split_gap().explained == 0

  // Of a quarter that's too high and a later one that's as much too low, one at least is explained.
  for voided, later in reconciled.quarters {
    for paid, earlier in reconciled.quarters[..voided] {
      if off_by[paid] > 0 and off_by[paid] == -off_by[voided] {
        expect earlier.is_explained() or later.is_explained()
      }
    }
  }
}

type Slip = Int where 1 <= it <= 200  // In cents.

test "opposite slips in any two quarters are explained only from a dollar up" (
  dates: VoidDates,
  slip: Slip,
) {
  cents = each(slip, 99, 100)
  var filings = "quarter,regular,state", filed = [200_00; 4]
  filed[dates.paid] += cents
  filed[dates.voided] -= cents
  for quarter, figure in filed { filings.add(" {quarter + 1},200,{money.plain(figure)}") }

  lines = reconcile.reconcile(fixtures.year(filings, "regular,state 800,800")).corrections()
  expect lines.map(line => line.is_explained()) == [cents >= 100, cents >= 100]
}

// Two quarters are off as a void of 7.00 would leave them. The others may be off too, exempt pay
// may account for any of it, and Q4 reaches the ceiling.
test "a void with no row is only named if it's named for the quarter that paid its check" (
  dates: VoidDates,
  slips: [Checks; 4],
  has_meals: [Bool; 4],
) {
  var filings = "quarter,regular,meals,state", off_by = slips
  off_by[dates.paid] = 1
  off_by[dates.voided] = -1
  off_by[3] = each(slips[3], -1)
  for quarter, right in [300, 300, 300, 100] {
    meals = if has_meals[quarter] { 7 } else { 0 }
    filings.add(" {quarter + 1},300,{meals},{right + 7 * off_by[quarter]}")
  }

  reconciled = reconcile.reconcile(fixtures.year(filings, "state"))
  for line in reconciled.lines() {
    for cause in line.explanations.flat_map(named => named) {
      :unrecorded_void(its, _) = cause else continue
      expect reconciled.quarters[its.paid].explanations.any(named => named.has(cause))
    }
  }
}
