import ../fixtures { findings }
import ../reconcile
import ../wording

test "a missing statement doesn't erase the filings" {
  filings = "quarter,regular,state 1,100,100"
  expect findings(filings, "state") == ["statement +100.00: "]
  expect wording.note(fixtures.year(filings, "state")) == "the employee has no statement"
}

const two_units = "quarter,unit,regular,state 1,west,200,200 2,west,200,200 3,east,210,210"

test "one unit's missing statement erases no filing" {
  expect findings(two_units, "unit,regular,state east,210,210") == ["statement +400.00: "]
}

test "a statement isn't lost if the others are off by a cent, or in an exempt category" {
  statements = each("east,209.99,0", "east,210.01,0", "east,210,1")
  expect fixtures.year(two_units, "unit,regular,meals {statements}").lost_statements == []
}

test "no statement is lost if the only one is for the whole year" {
  expect fixtures.year(two_units, "regular 0").corrected() == [0; 4]
}

type Unit = unnamed | east | west
type Dollars = Int where 0 <= it <= 30
type Benefit = Int where 0 <= it <= 3
data Stint { regular: Dollars, life: Benefit, is_voided: Bool, is_filed: Bool }
data UnitYear { stints: [Stint?; 4], has_statement: Bool }

// Each statement that's given has just its own unit's pay. The filed figures may be right or wrong.
test "whichever units' statements are lost, the filings get the same corrections" (
  units: [UnitYear; 3],
) {
  var filings = "quarter,unit,voids,regular,life,state", lost = List<Text>(), lost_pay = 0
  var all = "unit,regular,life,state", kept = copy all
  for unit in Unit.all {
    name = if unit is :unnamed { "" } else { unit.name }
    UnitYear { stints, has_statement } = units[Int(unit)]
    var regular = 0, life = 0
    for quarter, slot in stints {
      stint = slot else continue
      filed = if stint.is_filed { stint.regular + stint.life } else { 0 }
      filings.add(" {quarter + 1},{name},,{stint.regular},{stint.life},{filed}")
      life += stint.life
      if stint.is_voided and stint.regular > 0 and quarter < 3 {
        filings.add(" 4,{name},{quarter + 1},{-stint.regular},0,0")
      } else {
        regular += stint.regular
      }
    }

    if stints.all(slot => slot is none) { continue }
    all.add(" {name},{regular},{life},0")
    if has_statement {
      kept.add(" {name},{regular},{life},0")
    } else {
      lost.push(if unit is :unnamed { "an unnamed unit" } else { name })
      lost_pay += regular + life
    }
  }

  if not filings.contains(" ") { return }
  year = fixtures.year(filings, kept)
  reconciled = reconcile.reconcile(year)
  expect reconciled.quarters == reconcile.reconcile(fixtures.year(filings, all)).quarters
  if year.has_statement and lost_pay > 0 {
    expect wording.note(year) == "no statement from {lost.join(", ")}"
    expect not reconciled.statement.is_explained()
  } else if year.has_statement {
    expect wording.note(year) is none
  }
}

const east_voids = "quarter,unit,voids,regular 1,east,,100 2,east,1,-10 3,west,,200"

test "one unit's statement for the whole year can have its own voided check, and another's" {
  statements = "unit,regular east,{each(260, 270, 290, 300)} {each("", "west,0")}"
  expect fixtures.year("{east_voids} 4,west,3,-30", statements).corrected() == [90_00, 0, 170_00, 0]
}

test "a statement that covers another unit can have both units' checks, whatever a third's has" {
  extra = each(0, 7, 10, 30)
  statements = "unit,regular east,{each(260, 270, 290, 300)} north,{50 + extra}"
  expect fixtures.year("{east_voids} 4,west,3,-30 4,north,,50", statements).corrected()
    == [90_00, 0, 170_00, (50 + extra) * 100]
}

test "a unit's voided check doesn't stand in for the pay of a unit with no statement" {
  expect fixtures.year(east_voids, "unit,regular east,100").corrected() == [90_00, 0, 0, 0]
}

const west_reissues = "quarter,unit,voids,regular 1,east,,100 2,east,1,-10 3,west,,10"

test "a statement that covers another unit isn't out of date if that unit paid the check again" {
  life = each(0, 7)
  expect fixtures.year(west_reissues, "unit,regular,life east,100,{life}").corrected()
    == [90_00, 0, (10 + life) * 100, 0]
}

test "a check that another unit paid again is only out of date if a third statement covers that unit" {
  statements = "unit,regular east,100 north,{each(50, 60)}"
  expect fixtures.year("{west_reissues} 4,north,,50", statements).corrected()
    == [90_00, 0, 10_00, 50_00]
}
