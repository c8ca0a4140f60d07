import ./fixtures

const headings = "employer,tax,employer_rate,employee_rate\n"

fn refusal(text: Str) -> Text {
  _ = read_table(text, fixtures.tax_table) catch e { return "{e.line}: {e.message}" }
  "accepted"
}

test "rates are read as a spreadsheet saves them" {
  text = "\u{feff}Employee_Rate, TAX,employer_rate\r\n0.0001, State ,100\r\n,,\r\n0,futa,0.600000"
  read = read_table(text, fixtures.tax_table)
  expect read.find("acme", "state") == Rates { employer: 100, employee: 0.0001 }
  expect read.find("acme", "futa") == Rates { employer: 0.6, employee: 0 }
}

test "an employer's own row beats the one that names none, in either order" {
  rows = each("acme,state,1,2\n,state,3,4", ",state,3,4\n acme ,state,1,2")
  read = read_table("{headings}{rows}\nzinc,futa,5,6", fixtures.tax_table)
  expect read.find("acme", "state") == Rates { employer: 1, employee: 2 }
  expect read.find(each("Acme", "zinc"), "state") == Rates { employer: 3, employee: 4 }
  expect read.find("acme", "futa") is none
}

test "the rates' bad headings are refused" {
  expect refusal("") == `1: the column "tax" is missing`
  expect refusal("tax,employee_rate\n") == `1: the column "employer_rate" is missing`
  expect refusal("tax,employer_rate\n") == `1: the column "employee_rate" is missing`
  expect refusal("company,tax,employer_rate,employee_rate\n")
    == `1: the column "company" is unknown`
}

test "an empty or bad rate is refused, whoever it's for" {
  rate = each("", "-0.0001", "100.0001", "1.23456", "6.2%", "1e1", "x", "99999999999999999999")
  employer = each("", "other")
  problem = "expected a percentage from 0 to 100 with up to four decimals, such as 1.45, but found \"{rate}\""
  expect refusal("{headings}{employer},state,{rate},1") == "2: employer_rate: {problem}"
  expect refusal("{headings}{employer},state,1,{rate}") == "2: employee_rate: {problem}"
}

test "an unknown tax or a repeated row is refused" {
  top = "{headings},state,1,1\nacme,state,1,1\n"
  expect refusal("{top},life,1,1") == `4: tax: expected a tax in the table, but found "life"`
  expect refusal("{top},,1,1") == `4: tax: expected a printable name, but found ""`
  expect refusal("{top},STATE,1,1") == "4: line 2 has the same employer and tax"
  expect refusal("{top}acme,state,2,2") == "4: line 3 has the same employer and tax"
}

test "every employer needs a rate for every tax" {
  read = read_table("{headings},state,1,1\nacme,futa,1,1", fixtures.tax_table)
  ann = Employee { employer: "acme", id: "ann" }
  read.check_covers([ann], fixtures.tax_table)
  expect read.check_covers(
    [ann, Employee { employer: "zinc", id: "bo" }],
    fixtures.tax_table,
  ) fails MissingRate { employer: "zinc", tax: "futa" }
}
