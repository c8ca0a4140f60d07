fn refusal(text: Str) -> Text {
  _ = read_table(text) catch e { return "{e.line}: {e.message}" }
  "accepted"
}

test "a table is read as a spreadsheet saves it" {
  text = "\u{feff}Tax, Ceiling,Regular,prior_ceiling,401k\r\nFUTA,70,Yes,65, yes\r\n,,,,\r\nIncome,,yes,,NO"
  expect read_table(text) == Table {
    categories: ["regular", "401k"],
    taxes: [
      Tax { name: "futa", ceiling: 7000, prior_ceiling: 6500, is_taxable: [true, true] },
      Tax { name: "income", ceiling: none, prior_ceiling: none, is_taxable: [true, false] },
    ],
  }
}

test "a tax table's bad headings are refused" {
  expect refusal("") == `1: the column "tax" is missing`
  expect refusal("tax,regular\n") == `1: the column "ceiling" is missing`
  expect refusal("tax,ceiling\n") == "1: the table has no pay categories"
  expect refusal("tax,ceiling,regular\n") == "1: the table has no taxes"
  expect refusal("tax,ceiling,regular,\n") == "1: a column has no heading"
  expect refusal("tax,ceiling,unit\n") == `1: a pay category can't be called "unit"`
  expect refusal("tax,ceiling,a\u{1b}b\n") == "1: a pay category can't be called \"a\u{1b}b\""
  expect refusal("tax,ceiling,tips,Tips\n") == "1: two columns have the same name"
}

test "a tax table's bad rows are refused" {
  top = "tax,ceiling,regular\nfuta,70,yes\n"
  expect refusal("{top}FUTA,70,yes") == `3: the name "futa" is already in use`
  expect refusal("{top}regular,70,yes") == `3: the name "regular" is already in use`
  expect refusal("{top},70,yes") == `3: tax: expected a printable name, but found ""`
  expect refusal("{top}state,-1,yes") == `3: ceiling: expected zero or more, but found "-1"`
  expect refusal("{top}state,70,") == `3: regular: expected yes or no, but found ""`
  expect refusal("{top}state,0.001,yes")
    == `3: ceiling: expected dollars and whole cents, such as 1200.50, but found "0.001"`
  expect refusal("{top}\"state,70,yes") == "3: a quote isn't closed"
}
