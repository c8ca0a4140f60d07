import ./fixtures { findings }

test "the ceiling is ignored" {
  expect findings("quarter,regular,state 1,600,600 2,600,600 3,50,50", "regular,state 1250,1250")
    == [
      "Q2 -200.00: no ceiling applied",
      "Q3 -50.00: no ceiling applied",
      "statement -250.00: no ceiling applied",
    ]
}

test "last year's ceiling is used, or another tax's" {
  expect findings("quarter,regular,state 1,600,600 2,600,350", "regular,state 1200,700") == [
    "Q2 +50.00: last year's ceiling of 950.00 applied",
    "statement +300.00: the futa ceiling of 700.00 applied",
  ]
}

test "no ceiling is made up to fit a figure" {
  expect findings("quarter,regular,state 1,600,600 2,600,351", "regular,state 1200,1000")
    == ["Q2 +49.00: "]
}

test "a ceiling that an earlier quarter went past isn't named" {
  expect findings("quarter,regular,state 1,800,800 2,600,0", "regular,state 1400,1000")
    == ["Q2 +200.00: regular of 600.00 left out in Q2"]
}

test "a ceiling that a later quarter went past gives way to a cause that fits both" {
  expect findings(
    "quarter,regular,life,state 1,700,50,700 2,100,0,100",
    "regular,life,state 800,50,850",
  ) == ["Q1 +50.00: life of 50.00 left out in Q1"]
}
