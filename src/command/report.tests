// Runs the command for its ordinary report, as text and as CSV.
import server/scenarios { CommandResult }
import ../main { Files, ann_and_bo, filings_csv, statements_csv, taxes_csv }

test "corrections are printed by employee and quarter" with scenarios {
  stdout = """
    acme / ann / state
      filings 700.00, statement 710.00, gap -10.00 (explained -10.00, unexplained 0.00)
      Q1  600.00  ->  610.00  +10.00  life of 10.00 left out in Q1

    acme / bo / income
      filings 1,200.00, statement 1,200.01, gap -0.01 (explained 0.00, unexplained -0.01)
      statement  1,200.01  ->  1,200.00  -0.01  UNEXPLAINED

    Totals for acme / income
      gap -0.01 (explained 0.00, unexplained -0.01)
      statement  1,900.01  ->  1,900.00  -0.01

    Totals for acme / state
      gap -10.00 (explained -10.00, unexplained 0.00)
      Q1  1,600.00  ->  1,610.00  +10.00

    2 employees checked, 2 corrections, 1 unexplained.

    """
  expect ann_and_bo.run() == CommandResult { exit_code: 1, stdout }
}

test "once the corrections are made, there's nothing to correct" with scenarios {
  filings = filings_csv.replace("600,600", "600,610")
  statements = statements_csv.replace("1200.01", "1200")
  expect Files { taxes: taxes_csv, filings, statements }.run()
    == CommandResult { stdout: "2 employees checked, 0 corrections, 0 unexplained.\n" }
}

test "each explanation has a line, and so does a note" with scenarios {
  section = """
    acme / cy / state
      filings 10.00, statement 0.00, gap +10.00 (explained -10.00, unexplained +20.00)
      Q1         10.00  ->  20.00  +10.00  regular of 10.00 left out in Q1
                                           or life of 10.00 left out in Q1
      statement   0.00  ->  20.00  +20.00  UNEXPLAINED
      note: the employee has no statement
    """
  filings = "{filings_csv}\nacme,cy,1,10,10,10,10"
  expect Files { ..ann_and_bo, filings }.run().stdout.contains(section)
}

test "CSV has a row for each correction, and no formulas" with scenarios {
  // The library quotes all of a row in which a cell begins with a sign.
  stdout = [
    "employer,employee,tax,form,filed,corrected,change,cause,note",
    `"acme","'=cy","state","statement","0.00","5.00","5.00","UNEXPLAINED",`
      + `"the employee has no statement"`,
    "acme,ann,state,Q1,600.00,610.00,10.00,life of 10.00 left out in Q1,",
    `"acme","bo","income","statement","1200.01","1200.00","-0.01","UNEXPLAINED",""`,
    "",
  ].join("\n")
  filings = "{filings_csv}\nacme,=cy,1,0,5,0,5"
  expect Files { ..ann_and_bo, filings }.run("--format csv")
    == CommandResult { exit_code: 1, stdout }
}

test "CSV names every explanation that fits" with scenarios {
  row = `"acme","cy","state","Q1","10.00","20.00","10.00",`
    + `"regular of 10.00 left out in Q1; or life of 10.00 left out in Q1",""`
  filings = "{filings_csv}\nacme,cy,1,10,10,10,10"
  statements = "{statements_csv}\nacme,cy,10,10,10,20"
  printed = Files { taxes: taxes_csv, filings, statements }.run("--format csv").stdout
  expect printed.ends_with("\n{row}\n")
}
