import ../fixtures { findings }
import ../wages
import ../wording

test "a benefit that's only on the statement goes in the employee's last quarter" {
  filings = "quarter,regular,state 1,100,100 3,100,100"
  statement = "regular,life,state 200,40,240"
  expect findings(filings, statement)
    == ["Q3 +40.00: statement's adjustment (life +40.00) left out in Q3"]
  expect wording.note(fixtures.year(filings, statement))
    == "the statement's pay differs from the filings', so a quarter is assumed: life +40.00 in Q3"
}

test "pay that the statement lacks comes off the quarter that paid exactly that much" {
  expect findings("quarter,bonus,state 1,50,50 3,80,80 4,0,0", "bonus,state 80,80")
    == ["Q1 -50.00: statement's adjustment (bonus -50.00) left out in Q1"]
}

test "missing pay that no quarter paid exactly comes off the latest quarters that had any" {
  expect findings("quarter,bonus,state 1,50,50 3,80,80 4,0,0", "bonus,state 40,40") == [
    "Q1 -10.00: statement's adjustment (bonus -10.00) left out in Q1",
    "Q3 -80.00: statement's adjustment (bonus -80.00) left out in Q3",
  ]
}

test "earlier quarters lose no more than their category lacks, or than the year does" {
  filings = "quarter,regular,bonus,life,state 1,0,50,0,50 2,0,0,40,40 4,100,0,0,100"
  expect findings(filings, "regular,bonus,life,state 100,30,10,140") == [
    "Q1 -20.00: statement's adjustment (bonus -20.00) left out in Q1",
    "Q2 -30.00: statement's adjustment (life -30.00) left out in Q2",
  ]
  expect findings(filings, "regular,bonus,life,state 130,0,0,130") == [
    "Q1 -50.00: statement's adjustment (bonus -50.00) left out in Q1",
    "Q2 -10.00: statement's adjustment (life -10.00) left out in Q2",
  ]
}

test "a quarter that voided an earlier check still has all of its own pay to lose" {
  expect findings(
    "quarter,voids,regular,state 1,,500,300 2,,300,300 2,1,-200,0",
    "regular,state 350,350",
  ) == ["Q2 -250.00: statement's adjustment (regular -250.00) left out in Q2"]
}

test "exempt pay that the statement lacks leaves earlier quarters alone, and needs no note" {
  filings = "quarter,regular,meals,state 1,100,3,103 2,100,0,100"
  statement = "regular,state 200,200"
  expect findings(filings, statement) == ["Q1 -3.00: meals of 3.00 wrongly counted in Q1"]
  expect wording.note(fixtures.year(filings, statement)) is none
}

test "pay that moves between taxable categories needs no correction" {
  expect findings("quarter,regular,bonus,state 1,100,50,150 4,100,0,100", "regular,state 250,250")
    .is_empty()
}

test "no cause is named for an employee who's in no filing" {
  statement = "regular,state 100,100"
  expect findings("quarter,state", statement) == ["Q4 +100.00: "]
  expect wording.note(fixtures.year("quarter,state", statement))
    == "the employee is in no filing, so Q4 is assumed"
}

const two_units = "quarter,unit,regular,state 1,west,200,200 2,west,200,200 3,east,210,210"

test "pay that one unit's statement lacks or adds stays with that unit" {
  expect findings(two_units, "unit,regular,state west,350,350 east,210,210")
    == ["Q2 -50.00: statement's adjustment (regular -50.00) left out in Q2"]
  expect findings(two_units, "unit,regular,state west,450,450 east,210,210")
    == ["Q2 +50.00: statement's adjustment (regular +50.00) left out in Q2"]
}

type Payer = nobody | agreeing | differing | both
type Change = Int where -100 <= it <= 100

// A unit pays 100 in each of its quarters. One unit's statement is right, or only out of date by a
// void, and the other's is off by `change` or missing.
test "a quarter is left alone if its only unit's statement agrees with its filings" (
  payers: [Payer; 4],
  change: Change?,
  is_out_of_date: Bool,
) {
  var filings = "quarter,unit,voids,regular,state", agreeing = 0, differing = 0, right = [100; 4]
  for quarter, payer in payers {
    if payer is :agreeing | :both {
      filings.add(" {quarter + 1},east,,100,0")
      if is_out_of_date and agreeing == 0 and quarter < 3 {
        filings.add(" 4,east,{quarter + 1},-7,0")
        right[quarter] -= 7
      }

      agreeing += 100
    }

    if payer is :differing | :both {
      filings.add(" {quarter + 1},west,,100,0")
      differing += 100
    }
  }

  var statements = "unit,regular,state east,{agreeing},0"
  if change is some(amount) and differing > 0 { statements.add(" west,{differing + amount},0") }
  corrected = fixtures.year(filings, statements).corrected()
  for quarter, payer in payers {
    if payer is :agreeing { expect corrected[quarter] == right[quarter] * 100 }
  }
}

test "missing pay comes off the quarter that had it, though other pay has moved" {
  expect findings(
    "quarter,regular,life,state 1,100,40,140 4,100,0,100",
    "regular,bonus,state 140,60,200",
  ) == ["Q1 -40.00: statement's adjustment (life -40.00) left out in Q1"]
}

type Position = Int where 0 <= it <= 2
type Dollars = Int where 0 <= it <= 30

// Half a dollar is missing too, since if as much moved as is missing, nothing tells them apart.
test "a move between two taxable categories doesn't change where a third's pay comes off" (
  pay: [[Dollars; 3]; 4],
  lacking: Position,
  missing: Dollars,
  moved: Dollars,
) {
  var filings = "quarter,regular,bonus,life,state"
  for quarter, row in pay { filings.add(" {quarter + 1},{row[0]},{row[1]},{row[2]},0") }

  var cents = List.filled_by(3, category => pay.sum(row => row[category] * 100))
  cents[lacking] -= missing * 100 + 50
  unmoved = corrected_for(filings, cents)
  (source, target) = each((1, 2), (2, 1))
  cents[(lacking + source) % 3] -= moved * 100
  cents[(lacking + target) % 3] += moved * 100
  expect corrected_for(filings, cents) == unmoved
}

fn corrected_for(filings: Str, stated_pay: [Int]) -> wages.Quarterly {
  cells = stated_pay.map(cents => money.plain(cents)).join(",")
  fixtures.year(filings, "regular,bonus,life,state {cells},0").corrected()
}

test "exempt pay isn't taken for the taxable pay that's missing" {
  expect findings(
    "quarter,regular,bonus,life,meals,state 1,20,30,0,50,50 4,0,0,100,0,100",
    "life,state 100,100",
  )
    == [
      "Q1 -50.00: meals of 50.00 wrongly counted in Q1"
        + " OR statement's adjustment (regular -20.00, bonus -30.00) left out in Q1",
    ]
}
