import ../fixtures { findings }
import ../payroll { VoidDates }

test "a statement that still has a voided check doesn't undo the void" {
  expect findings("quarter,voids,regular,state 1,,500,300 2,1,-200,0", "regular,state 500,500")
    == ["statement -200.00: Q1 check of 200.00 voided in Q2 but still counted in Q1"]
}

const two_voids = "quarter,voids,regular,state 1,,500,300 2,,400,370 2,1,-200,0 3,2,-30,0"
const first_kept = "Q1 check of 200.00 voided in Q2 but still counted in Q1"
const second_kept = "Q2 check of 30.00 voided in Q3 but still counted in Q2"

test "a statement that still has all of several voided checks undoes none" {
  expect findings(two_voids, "regular,state 900,900")
    == ["statement -230.00: {first_kept} and {second_kept}"]
}

test "a statement that still has one of several voided checks undoes none" {
  expect findings(two_voids, "regular,state 870,870") == ["statement -200.00: {first_kept}"]
  expect findings(two_voids, "regular,state 700,700") == ["statement -30.00: {second_kept}"]
}

test "a statement that's a cent away from the voided checks has extra pay" {
  expect findings(two_voids, "regular,state 900.01,900.01")
    == ["Q2 +230.01: statement's adjustment (regular +230.01) left out in Q2"]
}

test "a statement that was made up between voids undoes none" {
  expect findings(
    "quarter,voids,regular,state 1,,300,200 2,,300,270 3,,300,293 2,1,-100,0 3,2,-30,0 4,3,-7,0",
    "regular,state 800,800",
  ) == ["statement -37.00: {second_kept} and Q3 check of 7.00 voided in Q4 but still counted in Q3"]
}

const void_with_benefit =
  "quarter,voids,regular,life,state 1,,400,10,205 2,1,-200,-5,0 4,,400,10,410"

test "a benefit that the statement adds isn't mistaken for part of a voided check" {
  expect findings(void_with_benefit, "regular,life,state 600,20,620")
    == ["Q4 +5.00: statement's adjustment (life +5.00) left out in Q4"]
}

test "a voided check's benefit isn't mistaken for one that the statement adds" {
  expect findings(void_with_benefit, "regular,life,state 800,50,850") == [
    "Q4 +30.00: statement's adjustment (life +30.00) left out in Q4",
    "statement -205.00: Q1 check of 205.00 voided in Q2 but still counted in Q1",
  ]
}

test "a statement that has a voided check without its benefit changes no filing" {
  expect findings(void_with_benefit, "regular,life,state 800,15,815") == ["statement -200.00: "]
}

test "of two voided checks with the same pay, the statement has the one whose benefit fits" {
  voids = each("2,1,-200,-5,0 3,1,-200,-3,0", "3,1,-200,-3,0 2,1,-200,-5,0")
  filings = "quarter,voids,regular,life,state 1,,600,20,212 {voids}"
  expect findings(filings, "regular,life,state 400,15,415")
    == ["statement -203.00: Q1 check of 203.00 voided in Q3 but still counted in Q1"]

  // If neither fits, the order of the rows doesn't decide.
  expect findings(filings, "regular,life,state 400,52,452")[0]
    == "Q1 +35.00: statement's adjustment (life +35.00) left out in Q1"
}

test "identical void rows are separate checks" {
  filings = "quarter,voids,regular,state 1,,500,300 2,1,-100,0 2,1,-100,0"
  expect findings(filings, "regular,state 300,300") == []
  expect findings(filings, "regular,state 400,300") == []
}

type Benefit = Int where 0 <= it <= 3
data Check { dates: VoidDates, life: Benefit, is_on_statement: Bool }

// The checks' regular pay is 10, 20, 40 and 80, so no two sets of them add up to the same amount.
test "whichever voided checks a statement has, only its extra benefit changes the filings" (
  checks: [Check?; 4],
  extra_life: Benefit,
) {
  var filings = "quarter,voids,regular,life,state 1,,200,20,0 2,,200,20,0 3,,200,20,0 4,,200,20,0"
  var regular = 800, life = 80 + extra_life, right = [220, 220, 220, 220 + extra_life]
  for index, slot in checks {
    check = slot else continue
    pay = 10 << index
    filings.add(" {check.dates.voided + 1},{check.dates.paid + 1},{-pay},{-check.life},0")
    right[check.dates.paid] -= pay + check.life
    if not check.is_on_statement {
      regular -= pay
      life -= check.life
    }
  }

  corrected = fixtures.year(filings, "regular,life,state {regular},{life},0").corrected()
  for quarter, dollars in right { expect corrected[quarter] == dollars * 100 }
}

test "with too many voids to combine, a statement can still have one of them, or all" {
  filings = "quarter,voids,regular,state 1,,900,0{" 2,1,-10,0".repeat(each(10, 11, 60))}"
  right = fixtures.year(filings, "state").corrected()
  regular = each("900", money.plain(right[0] + 10_00))
  expect fixtures.year(filings, "regular,state {regular},0").corrected() == right
}
