import ../fixtures { findings }

const headings = "quarter,regular,bonus,pension,state,futa"

fn corrected(filings: Str, stated_pay: Str) -> List<Cents> {
  year = fixtures.year("{headings} {filings}", "regular,bonus,pension {stated_pay}", :futa)
  year.corrected().map(cents => cents / 100)
}

test "a further deduction that no filing has leaves moved pay in its quarter" {
  expect corrected("1,200,50,0,250,250 4,200,0,0,200,200", "460,0,-20") == [250, 0, 0, 190]
}

test "a further deduction leaves a refund in its quarter" {
  expect findings(
    "{headings} 1,200,0,4,204,204 4,200,0,-10,190,190",
    "regular,pension,futa 400,-26,374",
    :futa,
  ) == ["Q4 -20.00: statement's adjustment (pension -20.00) left out in Q4"]
}

test "beside a further deduction, pay that's really missing still comes off its quarter" {
  filings = "1,200,0,4,204,204 2,0,50,0,50,50 4,200,0,-10,190,190"
  expect corrected(filings, "400,0,-26") == [204, 0, 0, 170]
  expect corrected(filings, "420,0,-26") == [204, 0, 0, 190]
}

test "a deduction that the statement nets against pay isn't missing pay" {
  expect corrected("1,200,50,-10,240,240 4,200,0,0,200,200", "400,40,0") == [240, 0, 0, 200]
}

test "a statement that lacks exactly a refund loses it, unless a quarter has the deduction" {
  expect corrected("1,200,0,4,204,204 4,200,0,-10,190,190", "400,0,-10") == [200, 0, 0, 190]
  expect corrected("1,200,0,4,204,204 4,200,0,-10,186,186", "400,0,-10") == [204, 0, 0, 186]
}

test "right filings stand though the refund is larger than all the deductions" {
  expect corrected("1,200,0,40,240,240 4,200,0,-10,170,170", "400,0,10") == [240, 0, 0, 170]
}

test "right filings stand whether missing pay beside a further deduction has partly moved or not" {
  expect corrected("1,200,50,0,210,210 4,200,0,0,180,180", "410,0,-20") == [210, 0, 0, 180]
  expect corrected("1,200,50,0,200,200 4,200,0,0,190,190", "410,0,-20") == [200, 0, 0, 190]
}

test "pay with a negative row is still missing from the quarter that had it" {
  expect corrected("1,200,50,0,250,250 4,200,-10,0,190,190", "400,10,0") == [220, 0, 0, 190]
}

test "a category with no negative amount is never a deduction" {
  expect corrected("1,200,50,0,250,250 4,200,0,0,170,170", "400,20,0") == [220, 0, 0, 200]
}

test "pay that moved by a voided check's amount is only the check if the filings are wrong" {
  filings = "quarter,voids,regular,bonus,state,futa 1,,200,50,200,200 2,1,-50,0,0,0"
  statement = "regular,pension 400,-20"
  expect fixtures.year("{filings} 4,,200,0,180,180", statement, :futa).corrected()
    == [200_00, 0, 0, 180_00]
  expect fixtures.year("{filings} 4,,200,0,200,200", statement, :futa).corrected()
    == [150_00, 0, 0, 180_00]
}

test "a statement that's over by exactly a voided check is out of date, whatever was filed" {
  filings = "quarter,voids,regular,state,futa 1,,200,150,150 2,1,-50,0,0"
  (benefit, deduction) = each((0, 0), (20, 0), (0, -20))
  added = benefit + deduction
  year = fixtures.year(
    "{filings} 4,,200,{250 + added},{250 + added}",
    "regular,life,pension 400,{benefit},{deduction}",
    :futa,
  )
  expect year.corrected() == [150_00, 0, 0, (200 + added) * 100]
}
