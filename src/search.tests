import ./fixtures { findings }
import ./model { Case, Mistake, Tax }
import ./reconcile
import ./taxes

test "a benefit is left out of some quarters" {
  expect findings(
    "quarter,regular,life,state 1,100,10,100 2,100,11,100 3,100,12,112",
    "regular,life,state 300,33,333",
  ) == ["Q1 +10.00: life of 10.00 left out in Q1", "Q2 +11.00: life of 11.00 left out in Q2"]
}

test "a cause that's one cent off isn't named" {
  expect findings("quarter,regular,life,state 1,100,10,100.01", "regular,life,state 100,10,110")
    == ["Q1 +9.99: "]
}

test "exempt pay is counted on the statement" {
  expect findings(
    "quarter,regular,meals,state 1,100,3,100 2,100,4,100",
    "regular,meals,state 200,7,207",
  ) == ["statement -7.00: meals of 7.00 wrongly counted for the year"]
}

test "an early mistake comes back in the quarter that reaches the ceiling" {
  expect findings(
    "quarter,regular,life,state 1,400,10,400 2,400,10,410 3,400,10,190",
    "regular,life,state 1200,30,1000",
  ) == ["Q1 +10.00: life of 10.00 left out in Q1", "Q3 -10.00: life of 10.00 left out in Q1"]
}

test "a quarter that was filed correctly isn't blamed for a later one" {
  expect findings(
    "quarter,regular,life,state 1,600,10,610 2,600,0,400",
    "regular,life,state 1200,10,1000",
  ) == ["Q2 -10.00: "]
}

test "causes that fit equally well are all named" {
  expect findings(
    "quarter,regular,bonus,life,state 1,100,10,10,110",
    "regular,bonus,life,state 100,10,10,120",
  ) == ["Q1 +10.00: bonus of 10.00 left out in Q1 OR life of 10.00 left out in Q1"]
}

test "three causes are combined, but only if fewer won't do" {
  top = "regular,bonus,life,meals,state"
  expect findings("quarter,{top} 1,100,20,10,1,101", "{top} 100,20,10,1,130") == [
    "Q1 +29.00: bonus of 20.00 left out in Q1 and life of 10.00 left out in Q1"
      + " and meals of 1.00 wrongly counted in Q1",
  ]
  expect findings("quarter,{top} 1,100,20,10,10,120", "{top} 100,20,10,10,130")
    == ["Q1 +10.00: life of 10.00 left out in Q1"]
}

test "four new causes aren't combined, though they would fit" {
  top = "regular,bonus,life,meals,state"
  expect findings("quarter,{top} 1,100,20,10,1,1", "{top} 100,20,10,1,1")
    == ["Q1 +129.00: ", "statement +129.00: "]
}

test "an earlier quarter's cause doesn't count toward the three" {
  top = "regular,bonus,life,meals,state"
  expect findings("quarter,{top} 1,1100,0,0,0,1100 2,100,20,10,1,101", "{top} 1200,20,10,1,1000")
    == [
      "Q1 -100.00: no ceiling applied",
      "Q2 -101.00: no ceiling applied and bonus of 20.00 left out in Q2"
        + " and life of 10.00 left out in Q2 and meals of 1.00 wrongly counted in Q2",
    ]
}

test "a statement can inherit one quarter's mistake" {
  expect findings(
    "quarter,regular,meals,state 1,100,3,103 2,100,4,100",
    "regular,meals,state 200,7,203",
  )
    == [
      "Q1 -3.00: meals of 3.00 wrongly counted in Q1",
      "statement -3.00: meals of 3.00 wrongly counted in Q1",
    ]
}

test "a statement can inherit one mistake without another" {
  expect findings(
    "quarter,regular,bonus,state 3,100,5,100 4,100,0,100",
    "regular,bonus,state 200,8,203",
  )
    == [
      "Q3 +5.00: bonus of 5.00 left out in Q3",
      "Q4 +3.00: statement's adjustment (bonus +3.00) left out in Q4",
      "statement +5.00: bonus of 5.00 left out in Q3",
    ]
}

test "a mistake that's made in every quarter is named once for the statement" {
  lines =
    findings("quarter,regular,meals,state 1,100,3,103 2,100,4,104", "regular,meals,state 200,7,207")
  expect lines[2] == "statement -7.00: meals of 7.00 wrongly counted for the year"
}

test "a restart that another mistake hid in one quarter is found in the next" {
  expect findings(
    "quarter,unit,regular,life,state 1,a,400,10,400 1,b,600,0,600 2,b,500,0,400",
    "regular,life,state 1500,10,1000",
  ) == ["Q2 -400.00: ceiling restarted after the Q1 transfer from a to b"]
}

test "a cause that fits later quarters beats one that supposes less" {
  cause = "ceiling restarted in Q2, with no transfer on record"
  expect findings("quarter,regular,state 1,600,600 2,600,600", "regular,state 1200,1000")
    == ["Q2 -200.00: no ceiling applied"]
  expect findings("quarter,regular,state 1,600,600 2,600,600 3,600,400", "regular,state 1800,1000")
    == ["Q2 -200.00: {cause}", "Q3 -400.00: {cause}"]
}

test "a mistake that a later quarter didn't build on isn't carried further" {
  expect findings(
    "quarter,regular,life,meals,state 1,400,10,0,400 2,560,0,50,590 3,-100,0,0,-80",
    "regular,life,meals,state 860,10,50,870",
  )
    == [
      "Q1 +10.00: life of 10.00 left out in Q1",
      "Q2 -30.00: meals of 50.00 wrongly counted in Q2",
      "Q3 -20.00: meals of 50.00 wrongly counted in Q2",
    ]
}

test "later quarters are predicted with the earlier quarters' mistakes" {
  // Only the state's ceiling gives 50 in Q4, and only because the benefit was left out in Q1.
  ceiling = "the state ceiling of 1,000.00 applied"
  expect findings(
    "quarter,unit,regular,life,futa 1,a,350,10,350 2,b,500,0,500 3,b,100,0,100 4,b,300,0,50",
    "regular,life,futa 1250,10,700",
    :futa,
  )
    == [
      "Q1 +10.00: life of 10.00 left out in Q1",
      "Q2 -160.00: {ceiling}",
      "Q3 -100.00: {ceiling}",
      "Q4 -50.00: life of 10.00 left out in Q1 and {ceiling}",
    ]
}

type Hundreds = Int where 1 <= it <= 6

// The benefit is 10 and pay is in hundreds, so no other single cause can fit Q1 by chance.
test "every cause that's named after a first mistake is borne out by the rest of the year" (
  pay: [Hundreds; 4],
) {
  var filings = "quarter,unit,regular,life,futa", so_far = 0
  for quarter, hundreds in pay {
    filed = min(hundreds * 100, 1000 - so_far)
    so_far += filed
    (unit, life) = if quarter == 0 { ("a", 10) } else { ("b", 0) }
    filings.add(" {quarter + 1},{unit},{hundreds * 100},{life},{filed}")
  }

  year = fixtures.year(filings, "futa", :futa)
  first: List<Cause> = [:miscounted(2, :filing(0))]
  for line in reconcile.reconcile(year).quarters {
    expect line.is_explained() == line.needs_correction()
    for named in line.explanations {
      if named != first { expect causes.recompute(year, first + named) == year.filed }
    }
  }
}

test "a statement keeps the quarters' causes if its own would be no fewer" {
  expect findings(
    "quarter,regular,life,meals,state 1,100,10,0,100 2,100,0,3,103",
    "regular,life,meals,state 200,10,3,203",
  )[2] == "statement +7.00: life of 10.00 left out in Q1 and meals of 3.00 wrongly counted in Q2"
}

test "a statement gets causes of its own if they're one fewer than the quarters'" {
  expect findings(
    "quarter,regular,life,meals,state 1,100,10,0,100 2,100,11,3,103",
    "regular,life,meals,state 200,21,3,203",
  )[2]
    == "statement +18.00: life of 21.00 left out for the year"
      + " and meals of 3.00 wrongly counted for the year"
}

test "an unexplained quarter doesn't stop an earlier cause from reaching a later one" {
  expect findings(
    "quarter,regular,life,state 1,1100,0,1100 2,100,0,100.07 3,100,10,100",
    "regular,life,state 1300,10,1000",
  )
    == [
      "Q1 -100.00: no ceiling applied",
      "Q2 -100.07: ",
      "Q3 -100.00: no ceiling applied and life of 10.00 left out in Q3",
    ]
}

// Q1 is over by its meals. They fit Q3 and Q4 as well, and a void would fit Q2 and Q3.
test "a cause on record beats a void with no row that fits as many later quarters" {
  expect findings(
    "quarter,regular,meals,state 1,300,7,307 2,300,0,293 3,300,0,300 4,300,0,93",
    "regular,meals,state 1200,7,1000",
  )[0] == "Q1 -7.00: meals of 7.00 wrongly counted in Q1"
}

// The slow and obvious search, which recomputes the year for every combination.
fn plain_completions(
  year: Ledger,
  form: Form,
  start: [Cause],
  candidates: [Cause],
  count: Int,
) -> List<Explanation> {
  if count == 0 {
    return if reproduces(year, start, form) { [start] } else { [] }
  }

  var all = List<Explanation>()
  for index, cause in candidates {
    if start.has(cause) { continue }
    all.append(plain_completions(year, form, start + [cause], candidates[index + 1..], count - 1))
  }

  all
}

// The figure is what some of the candidates give, so that there's something to find. They can
// overlap or repeat, as a history's do.
test "the search finds just what recomputing every combination does, in the same order" (
  case: Case,
  tax: Tax,
  form: Form,
  earlier: [Mistake?; 3],
  others: [Mistake?; 4],
  planted: [u8?; 3],
) {
  tax_table = taxes.read_table(model.taxes_csv)
  var year = case.ledger(tax_table, tax)
  start = earlier.filter_map(mistake => mistake?.cause())
  candidates = others.filter_map(mistake => mistake?.cause()) + suspects.list(year, form, [])
  made = planted.filter_map(pick => pick.map(number => candidates[Int(number) % candidates.size]))
  year.filed = recompute(year, start + made)
  year.stated = year.filed.sum()
  for count in 0..=max_new_causes {
    expect completions(year, form, start, candidates, count)
      == plain_completions(year, form, start, candidates, count)
  }
}

test "a candidate that's repeated isn't two causes" {
  year = fixtures.year("quarter,regular,life 1,100,10", "regular,life,state 100,10,100")
  left_out = Cause.miscounted(2, :statement)
  expect completions(year, :statement, [], [left_out, left_out], 2) == []
}
