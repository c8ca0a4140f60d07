import ../fixtures { findings }

test "pay that moves between taxable categories needs no correction, though it's a void's amount" {
  // A regular check is voided, and paid again as a bonus. The statement still calls it regular pay.
  expect findings(
    "quarter,voids,regular,bonus,state 1,,500,0,300 2,1,-200,0,0 2,,0,200,200",
    "regular,bonus,state 500,0,500",
  ).is_empty()
}

type Unit = unnamed | east | west

// With so few amounts, one unit's difference often equals another's check, or cancels it.
type Tens = Int where -2 <= it <= 2
type CheckTens = Int where 0 <= it <= 2
data OwnStatement { voided: CheckTens, over_by: Tens }

test "a unit's own statement alone decides whether its voided check is still counted" (
  units: [OwnStatement; 3],
) {
  var filings = "quarter,unit,voids,regular", right = 0
  var as_given = "unit,regular", up_to_date = copy as_given
  for quarter, unit in Unit.all {
    name = if unit is :unnamed { "" } else { unit.name }
    OwnStatement { voided, over_by } = units[quarter]
    filings.add(" {quarter + 1},{name},,100")
    if voided > 0 { filings.add(" 4,{name},{quarter + 1},{-voided * 10}") }

    paid = 100 - voided * 10
    stated = paid + over_by * 10
    pay = if over_by == voided { paid } else { stated }
    as_given.add(" {name},{stated}")
    up_to_date.add(" {name},{pay}")
    right += pay
  }

  corrected = fixtures.year(filings, as_given).corrected()
  expect corrected.sum() == right * 100
  expect corrected == fixtures.year(filings, up_to_date).corrected()
}

test "statements that share the pay of a unit with none can have its voided check" {
  filings = "quarter,unit,voids,regular 1,east,,100 2,east,1,-10 3,west,,200 4,north,,50"
  expect fixtures.year(filings, "unit,regular west,260 north,90").corrected()
    == [90_00, 0, 200_00, 50_00]
}

test "a unit whose only check was voided doesn't cancel two other units' extra pay" {
  filings = "quarter,unit,voids,regular 1,east,,10 2,east,1,-10 4,west,,200 4,north,,50"
  expect fixtures.year(filings, "unit,regular west,210 north,60").corrected() == [0, 0, 0, 270_00]
}

test "a unit's voided check doesn't cancel another's extra pay, if its statement is rightly empty" {
  filings = "quarter,unit,voids,regular 1,east,,10 2,east,1,-10 4,west,,200"
  expect fixtures.year(filings, "unit,regular east,0 west,210").corrected() == [0, 0, 0, 210_00]
}
