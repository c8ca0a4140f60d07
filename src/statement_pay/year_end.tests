import ../fixtures { findings }
import ../payroll { VoidDates }
import ../reconcile
import ../wording
import ../wages

test "a benefit that's only on the statement goes in the employee's last quarter" {
  filings = "quarter,regular,state 1,100,100 3,100,100"
  statement = "regular,life,state 200,40,240"
  expect findings(filings, statement)
    == ["Q3 +40.00: statement's adjustment (life +40.00) left out in Q3"]
  expect wording.note(fixtures.year(filings, statement))
    == "the statement's pay differs from the filings', so a quarter is assumed: life +40.00 in Q3"
}

test "pay that the statement lacks comes off the quarter that paid exactly that much" {
  expect findings("quarter,bonus,state 1,50,50 3,80,80 4,0,0", "bonus,state 80,80")
    == ["Q1 -50.00: statement's adjustment (bonus -50.00) left out in Q1"]
}

test "missing pay that no quarter paid exactly comes off the latest quarters that had any" {
  expect findings("quarter,bonus,state 1,50,50 3,80,80 4,0,0", "bonus,state 40,40") == [
    "Q1 -10.00: statement's adjustment (bonus -10.00) left out in Q1",
    "Q3 -80.00: statement's adjustment (bonus -80.00) left out in Q3",
  ]
}

test "earlier quarters lose no more than their category lacks, or than the year does" {
  filings = "quarter,regular,bonus,life,state 1,0,50,0,50 2,0,0,40,40 4,100,0,0,100"
  expect findings(filings, "regular,bonus,life,state 100,30,10,140") == [
    "Q1 -20.00: statement's adjustment (bonus -20.00) left out in Q1",
    "Q2 -30.00: statement's adjustment (life -30.00) left out in Q2",
  ]
  expect findings(filings, "regular,bonus,life,state 130,0,0,130") == [
    "Q1 -50.00: statement's adjustment (bonus -50.00) left out in Q1",
    "Q2 -10.00: statement's adjustment (life -10.00) left out in Q2",
  ]
}

test "a quarter that voided an earlier check still has all of its own pay to lose" {
  expect findings(
    "quarter,voids,regular,state 1,,500,300 2,,300,300 2,1,-200,0",
    "regular,state 350,350",
  ) == ["Q2 -250.00: statement's adjustment (regular -250.00) left out in Q2"]
}

test "exempt pay that the statement lacks leaves earlier quarters alone, and needs no note" {
  filings = "quarter,regular,meals,state 1,100,3,103 2,100,0,100"
  statement = "regular,state 200,200"
  expect findings(filings, statement) == ["Q1 -3.00: meals of 3.00 wrongly counted in Q1"]
  expect wording.note(fixtures.year(filings, statement)) is none
}

test "pay that moves between taxable categories needs no correction" {
  expect findings("quarter,regular,bonus,state 1,100,50,150 4,100,0,100", "regular,state 250,250")
    .is_empty()
}

test "pay that moves between taxable categories needs no correction, though it's a void's amount" {
  // A regular check is voided, and paid again as a bonus. The statement still calls it regular pay.
  expect findings(
    "quarter,voids,regular,bonus,state 1,,500,0,300 2,1,-200,0,0 2,,0,200,200",
    "regular,bonus,state 500,0,500",
  ).is_empty()
}

test "a statement that still has a voided check doesn't undo the void" {
  expect findings("quarter,voids,regular,state 1,,500,300 2,1,-200,0", "regular,state 500,500")
    == ["statement -200.00: Q1 check of 200.00 voided in Q2 but still counted in Q1"]
}

const two_voids = "quarter,voids,regular,state 1,,500,300 2,,400,370 2,1,-200,0 3,2,-30,0"
const first_kept = "Q1 check of 200.00 voided in Q2 but still counted in Q1"
const second_kept = "Q2 check of 30.00 voided in Q3 but still counted in Q2"

test "a statement that still has all of several voided checks undoes none" {
  expect findings(two_voids, "regular,state 900,900")
    == ["statement -230.00: {first_kept} and {second_kept}"]
}

test "a statement that still has one of several voided checks undoes none" {
  expect findings(two_voids, "regular,state 870,870") == ["statement -200.00: {first_kept}"]
  expect findings(two_voids, "regular,state 700,700") == ["statement -30.00: {second_kept}"]
}

test "a statement that's a cent away from the voided checks has extra pay" {
  expect findings(two_voids, "regular,state 900.01,900.01")
    == ["Q2 +230.01: statement's adjustment (regular +230.01) left out in Q2"]
}

test "a missing statement doesn't erase the filings" {
  filings = "quarter,regular,state 1,100,100"
  expect findings(filings, "state") == ["statement +100.00: "]
  expect wording.note(fixtures.year(filings, "state")) == "the employee has no statement"
}

test "no cause is named for an employee who's in no filing" {
  statement = "regular,state 100,100"
  expect findings("quarter,state", statement) == ["Q4 +100.00: "]
  expect wording.note(fixtures.year("quarter,state", statement))
    == "the employee is in no filing, so Q4 is assumed"
}

test "a statement that was made up between voids undoes none" {
  expect findings(
    "quarter,voids,regular,state 1,,300,200 2,,300,270 3,,300,293 2,1,-100,0 3,2,-30,0 4,3,-7,0",
    "regular,state 800,800",
  ) == ["statement -37.00: {second_kept} and Q3 check of 7.00 voided in Q4 but still counted in Q3"]
}

const void_with_benefit =
  "quarter,voids,regular,life,state 1,,400,10,205 2,1,-200,-5,0 4,,400,10,410"

test "a benefit that the statement adds isn't mistaken for part of a voided check" {
  expect findings(void_with_benefit, "regular,life,state 600,20,620")
    == ["Q4 +5.00: statement's adjustment (life +5.00) left out in Q4"]
}

test "a voided check's benefit isn't mistaken for one that the statement adds" {
  expect findings(void_with_benefit, "regular,life,state 800,50,850") == [
    "Q4 +30.00: statement's adjustment (life +30.00) left out in Q4",
    "statement -205.00: Q1 check of 205.00 voided in Q2 but still counted in Q1",
  ]
}

type Benefit = Int where 0 <= it <= 3
data Check { dates: VoidDates, life: Benefit, is_on_statement: Bool }

// The checks' regular pay is 10, 20, 40 and 80, so no two sets of them add up to the same amount.
test "whichever voided checks a statement has, only its extra benefit changes the filings" (
  checks: [Check?; 4],
  extra_life: Benefit,
) {
  var filings = "quarter,voids,regular,life,state 1,,200,20,0 2,,200,20,0 3,,200,20,0 4,,200,20,0"
  var regular = 800, life = 80 + extra_life, right = [220, 220, 220, 220 + extra_life]
  for index, slot in checks {
    check = slot else continue
    pay = 10 << index
    filings.add(" {check.dates.voided + 1},{check.dates.paid + 1},{-pay},{-check.life},0")
    right[check.dates.paid] -= pay + check.life
    if not check.is_on_statement {
      regular -= pay
      life -= check.life
    }
  }

  corrected = fixtures.year(filings, "regular,life,state {regular},{life},0").corrected()
  for quarter, dollars in right { expect corrected[quarter] == dollars * 100 }
}

test "with too many voids to combine, a statement can still have one of them, or all" {
  filings = "quarter,voids,regular,state 1,,900,0{" 2,1,-10,0".repeat(each(10, 11, 60))}"
  right = fixtures.year(filings, "state").corrected()
  regular = each("900", money.plain(right[0] + 10_00))
  expect fixtures.year(filings, "regular,state {regular},0").corrected() == right
}

test "a statement that has a voided check without its benefit changes no filing" {
  expect findings(void_with_benefit, "regular,life,state 800,15,815") == ["statement -200.00: "]
}

const two_units = "quarter,unit,regular,state 1,west,200,200 2,west,200,200 3,east,210,210"

test "pay that one unit's statement lacks or adds stays with that unit" {
  expect findings(two_units, "unit,regular,state west,350,350 east,210,210")
    == ["Q2 -50.00: statement's adjustment (regular -50.00) left out in Q2"]
  expect findings(two_units, "unit,regular,state west,450,450 east,210,210")
    == ["Q2 +50.00: statement's adjustment (regular +50.00) left out in Q2"]
}

test "one unit's missing statement erases no filing" {
  expect findings(two_units, "unit,regular,state east,210,210") == ["statement +400.00: "]
}

test "a statement isn't lost if the others are off by a cent, or in an exempt category" {
  statements = each("east,209.99,0", "east,210.01,0", "east,210,1")
  expect fixtures.year(two_units, "unit,regular,meals {statements}").lost_statements == []
}

test "no statement is lost if the only one is for the whole year" {
  expect fixtures.year(two_units, "regular 0").corrected() == [0; 4]
}

type Payer = nobody | agreeing | differing | both
type Change = Int where -100 <= it <= 100

// A unit pays 100 in each of its quarters. One unit's statement is right, or only out of date by a
// void, and the other's is off by `change` or missing.
test "a quarter is left alone if its only unit's statement agrees with its filings" (
  payers: [Payer; 4],
  change: Change?,
  is_out_of_date: Bool,
) {
  var filings = "quarter,unit,voids,regular,state", agreeing = 0, differing = 0, right = [100; 4]
  for quarter, payer in payers {
    if payer is :agreeing | :both {
      filings.add(" {quarter + 1},east,,100,0")
      if is_out_of_date and agreeing == 0 and quarter < 3 {
        filings.add(" 4,east,{quarter + 1},-7,0")
        right[quarter] -= 7
      }

      agreeing += 100
    }

    if payer is :differing | :both {
      filings.add(" {quarter + 1},west,,100,0")
      differing += 100
    }
  }

  var statements = "unit,regular,state east,{agreeing},0"
  if change is some(amount) and differing > 0 { statements.add(" west,{differing + amount},0") }
  corrected = fixtures.year(filings, statements).corrected()
  for quarter, payer in payers {
    if payer is :agreeing { expect corrected[quarter] == right[quarter] * 100 }
  }
}

test "missing pay comes off the quarter that had it, though other pay has moved" {
  expect findings(
    "quarter,regular,life,state 1,100,40,140 4,100,0,100",
    "regular,bonus,state 140,60,200",
  ) == ["Q1 -40.00: statement's adjustment (life -40.00) left out in Q1"]
}

type Position = Int where 0 <= it <= 2
type Dollars = Int where 0 <= it <= 30

// Half a dollar is missing too, since if as much moved as is missing, nothing tells them apart.
test "a move between two taxable categories doesn't change where a third's pay comes off" (
  pay: [[Dollars; 3]; 4],
  lacking: Position,
  missing: Dollars,
  moved: Dollars,
) {
  var filings = "quarter,regular,bonus,life,state"
  for quarter, row in pay { filings.add(" {quarter + 1},{row[0]},{row[1]},{row[2]},0") }

  var cents = List.filled_by(3, category => pay.sum(row => row[category] * 100))
  cents[lacking] -= missing * 100 + 50
  unmoved = corrected_for(filings, cents)
  (source, target) = each((1, 2), (2, 1))
  cents[(lacking + source) % 3] -= moved * 100
  cents[(lacking + target) % 3] += moved * 100
  expect corrected_for(filings, cents) == unmoved
}

fn corrected_for(filings: Str, stated_pay: [Int]) -> wages.Quarterly {
  cells = stated_pay.map(cents => money.plain(cents)).join(",")
  fixtures.year(filings, "regular,bonus,life,state {cells},0").corrected()
}

test "exempt pay isn't taken for the taxable pay that's missing" {
  expect findings(
    "quarter,regular,bonus,life,meals,state 1,20,30,0,50,50 4,0,0,100,0,100",
    "life,state 100,100",
  )
    == [
      "Q1 -50.00: meals of 50.00 wrongly counted in Q1"
        + " OR statement's adjustment (regular -20.00, bonus -30.00) left out in Q1",
    ]
}

test "of two voided checks with the same pay, the statement has the one whose benefit fits" {
  voids = each("2,1,-200,-5,0 3,1,-200,-3,0", "3,1,-200,-3,0 2,1,-200,-5,0")
  filings = "quarter,voids,regular,life,state 1,,600,20,212 {voids}"
  expect findings(filings, "regular,life,state 400,15,415")
    == ["statement -203.00: Q1 check of 203.00 voided in Q3 but still counted in Q1"]

  // If neither fits, the order of the rows doesn't decide.
  expect findings(filings, "regular,life,state 400,52,452")[0]
    == "Q1 +35.00: statement's adjustment (life +35.00) left out in Q1"
}

type Unit = unnamed | east | west
data Stint { regular: Dollars, life: Benefit, is_voided: Bool, is_filed: Bool }
data UnitYear { stints: [Stint?; 4], has_statement: Bool }

// Each statement that's given has just its own unit's pay. The filed figures may be right or wrong.
test "whichever units' statements are lost, the filings get the same corrections" (
  units: [UnitYear; 3],
) {
  var filings = "quarter,unit,voids,regular,life,state", lost = List<Text>(), lost_pay = 0
  var all = "unit,regular,life,state", kept = copy all
  for unit in Unit.all {
    name = if unit is :unnamed { "" } else { unit.name }
    UnitYear { stints, has_statement } = units[Int(unit)]
    var regular = 0, life = 0
    for quarter, slot in stints {
      stint = slot else continue
      filed = if stint.is_filed { stint.regular + stint.life } else { 0 }
      filings.add(" {quarter + 1},{name},,{stint.regular},{stint.life},{filed}")
      life += stint.life
      if stint.is_voided and stint.regular > 0 and quarter < 3 {
        filings.add(" 4,{name},{quarter + 1},{-stint.regular},0,0")
      } else {
        regular += stint.regular
      }
    }

    if stints.all(slot => slot is none) { continue }
    all.add(" {name},{regular},{life},0")
    if has_statement {
      kept.add(" {name},{regular},{life},0")
    } else {
      lost.push(if unit is :unnamed { "an unnamed unit" } else { name })
      lost_pay += regular + life
    }
  }

  if not filings.contains(" ") { return }
  year = fixtures.year(filings, kept)
  reconciled = reconcile.reconcile(year)
  expect reconciled.quarters == reconcile.reconcile(fixtures.year(filings, all)).quarters
  if year.has_statement and lost_pay > 0 {
    expect wording.note(year) == "no statement from {lost.join(", ")}"
    expect not reconciled.statement.is_explained()
  } else if year.has_statement {
    expect wording.note(year) is none
  }
}

test "identical void rows are separate checks" {
  filings = "quarter,voids,regular,state 1,,500,300 2,1,-100,0 2,1,-100,0"
  expect findings(filings, "regular,state 300,300") == []
  expect findings(filings, "regular,state 400,300") == []
}

// With so few amounts, one unit's difference often equals another's check, or cancels it.
type Tens = Int where -2 <= it <= 2
type CheckTens = Int where 0 <= it <= 2
data OwnStatement { voided: CheckTens, over_by: Tens }

test "a unit's own statement alone decides whether its voided check is still counted" (
  units: [OwnStatement; 3],
) {
  var filings = "quarter,unit,voids,regular", right = 0
  var as_given = "unit,regular", up_to_date = copy as_given
  for quarter, unit in Unit.all {
    name = if unit is :unnamed { "" } else { unit.name }
    OwnStatement { voided, over_by } = units[quarter]
    filings.add(" {quarter + 1},{name},,100")
    if voided > 0 { filings.add(" 4,{name},{quarter + 1},{-voided * 10}") }

    paid = 100 - voided * 10
    stated = paid + over_by * 10
    pay = if over_by == voided { paid } else { stated }
    as_given.add(" {name},{stated}")
    up_to_date.add(" {name},{pay}")
    right += pay
  }

  corrected = fixtures.year(filings, as_given).corrected()
  expect corrected.sum() == right * 100
  expect corrected == fixtures.year(filings, up_to_date).corrected()
}

const east_voids = "quarter,unit,voids,regular 1,east,,100 2,east,1,-10 3,west,,200"

test "one unit's statement for the whole year can have its own voided check, and another's" {
  statements = "unit,regular east,{each(260, 270, 290, 300)} {each("", "west,0")}"
  expect fixtures.year("{east_voids} 4,west,3,-30", statements).corrected() == [90_00, 0, 170_00, 0]
}

test "a statement that covers another unit can have both units' checks, whatever a third's has" {
  extra = each(0, 7, 10, 30)
  statements = "unit,regular east,{each(260, 270, 290, 300)} north,{50 + extra}"
  expect fixtures.year("{east_voids} 4,west,3,-30 4,north,,50", statements).corrected()
    == [90_00, 0, 170_00, (50 + extra) * 100]
}

test "a unit's voided check doesn't stand in for the pay of a unit with no statement" {
  expect fixtures.year(east_voids, "unit,regular east,100").corrected() == [90_00, 0, 0, 0]
}

test "statements that share the pay of a unit with none can have its voided check" {
  expect fixtures.year("{east_voids} 4,north,,50", "unit,regular west,260 north,90").corrected()
    == [90_00, 0, 200_00, 50_00]
}

test "a unit whose only check was voided doesn't cancel two other units' extra pay" {
  filings = "quarter,unit,voids,regular 1,east,,10 2,east,1,-10 4,west,,200 4,north,,50"
  expect fixtures.year(filings, "unit,regular west,210 north,60").corrected() == [0, 0, 0, 270_00]
}

test "a unit's voided check doesn't cancel another's extra pay, if its statement is rightly empty" {
  filings = "quarter,unit,voids,regular 1,east,,10 2,east,1,-10 4,west,,200"
  expect fixtures.year(filings, "unit,regular east,0 west,210").corrected() == [0, 0, 0, 210_00]
}

const west_reissues = "quarter,unit,voids,regular 1,east,,100 2,east,1,-10 3,west,,10"

test "a statement that covers another unit isn't out of date if that unit paid the check again" {
  life = each(0, 7)
  expect fixtures.year(west_reissues, "unit,regular,life east,100,{life}").corrected()
    == [90_00, 0, (10 + life) * 100, 0]
}

test "a check that another unit paid again is only out of date if a third statement covers that unit" {
  statements = "unit,regular east,100 north,{each(50, 60)}"
  expect fixtures.year("{west_reissues} 4,north,,50", statements).corrected()
    == [90_00, 0, 10_00, 50_00]
}
