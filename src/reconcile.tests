import ./fixtures

fn changes(reconciled: Reconciliation) -> List<Text> {
  reconciled.corrections().map(line => "{line.form.title()} {money.signed(line.change())}")
}

test "a correct year is left alone" {
  reconciled = reconcile(
    fixtures.year(
      "quarter,regular,meals,state 1,400,9,400 2,400,9,400 3,400,9,200 4,400,9,0",
      "regular,meals,state 1600,36,1000",
    )
  )
  expect reconciled.gap() == 0
  expect changes(reconciled).is_empty()
}

test "both sides are corrected, even if they agree with each other" {
  reconciled =
    reconcile(fixtures.year("quarter,regular,state 3,600,600 1,600,600", "regular,state 1200,1200"))
  expect reconciled.gap() == 0
  expect changes(reconciled) == ["Q3 -200.00", "statement -200.00"]
}

test "an employer's units share one ceiling" {
  reconciled = reconcile(
    fixtures.year(
      "quarter,unit,regular,state 1,east,600,600 1,west,600,600",
      "unit,regular,state east,600,600 west,600,400",
    )
  )
  expect reconciled.gap() == 200_00
  expect changes(reconciled) == ["Q1 -200.00"]
}

test "the gap is split by whether each figure is explained" {
  reconciled = reconcile(
    fixtures.year(
      "quarter,regular,life,meals,state 1,100,10,0,100 2,100,0,4,100.07",
      "regular,life,meals,state 200,10,4,214",
    )
  )
  expect reconciled.gap() == -13_93
  expect reconciled.split_gap() == GapSplit { explained: -14_00, unexplained: 7 }
}
