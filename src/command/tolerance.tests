// Runs the command with --tolerance.
import server/scenarios { CommandResult }
import ../main { Files, ann_and_bo, ss_and_futa }

const ss_only = "tax,ceiling,regular,car\nss,184500,yes,yes\n"

const rounded = Files {
  taxes: ss_only,
  filings: """
    employer,employee,quarter,regular,car,ss
    acme,ann,Q1,5000,41.67,5041.65
    acme,ann,Q2,5000,41.67,5041.67
    acme,bo,Q1,3000,,3000
    """,
  statements: """
    employer,employee,regular,car,ss
    acme,ann,10000,83.34,10083.32
    acme,bo,3000,,3000
    """,
}

test "a slip within the tolerance stands, and leaves nothing to correct" with scenarios {
  stdout = "2 employees checked, 0 corrections, 0 unexplained, 1 within tolerance.\n"
  options = each("--tolerance 0.05", "--tolerance 0.02", "--tolerance ' 0.050 '")
  expect rounded.run(options) == CommandResult { stdout }
}

test "a tolerance of zero is accepted, and counts no year" with scenarios {
  stdout = ann_and_bo.run().stdout.replace("unexplained.", "unexplained, 0 within tolerance.")
  expect ann_and_bo.run("--tolerance 0") == CommandResult { exit_code: 1, stdout }
}

test "a tolerance that's empty, negative or malformed is refused" with scenarios {
  amount = each("0.005", "-1", "-0.01", "", " ", "5c", "1e-2", "1,000")
  stderr = "reconcile: --tolerance: expected dollars and whole cents from zero up, such as 0.05,"
    + " but found \"{amount}\"\n"
  expect rounded.run("--tolerance '{amount}'") == CommandResult { exit_code: 2, stderr }
}

test "a year stands whole or not at all, and is then totaled as filed" with scenarios {
  filings = """
    employer,employee,quarter,regular,car,ss
    acme,ann,Q1,1000,,1000.05
    acme,ann,Q2,1000,,999.95
    acme,bo,Q1,2000,,2000.06
    acme,bo,Q2,2000,,1999.94
    acme,cy,Q1,3000,,2999.97
    acme,cy,Q2,3000,,2999.96
    """
  statements = """
    employer,employee,regular,car,ss
    acme,ann,2000,,2000
    acme,bo,4000,,4000
    acme,cy,6000,,5999.93
    """
  stdout = """
    acme / bo / ss
      filings 4,000.00, statement 4,000.00, gap 0.00 (explained 0.00, unexplained 0.00)
      Q1  2,000.06  ->  2,000.00  -0.06  UNEXPLAINED
      Q2  1,999.94  ->  2,000.00  +0.06  UNEXPLAINED

    acme / cy / ss
      filings 5,999.93, statement 5,999.93, gap 0.00 (explained 0.00, unexplained 0.00)
      Q1         2,999.97  ->  3,000.00  +0.03  UNEXPLAINED
      Q2         2,999.96  ->  3,000.00  +0.04  UNEXPLAINED
      statement  5,999.93  ->  6,000.00  +0.07  UNEXPLAINED

    Totals for acme / ss
      gap 0.00 (explained 0.00, unexplained 0.00)
      Q1          6,000.08  ->   6,000.05  -0.03
      Q2          5,999.85  ->   5,999.95  +0.10
      statement  11,999.93  ->  12,000.00  +0.07

    3 employees checked, 5 corrections, 5 unexplained, 1 within tolerance.

    """
  expect Files { taxes: ss_only, filings, statements }.run("--tolerance 0.05")
    == CommandResult { exit_code: 1, stdout }
}

test "a year with a gap, a cause or a note doesn't stand" with scenarios {
  filings = """
    employer,employee,quarter,regular,car,ss
    acme,dee,Q1,1000,,1000.01
    acme,eve,Q1,2000,0.03,2000
    acme,fay,Q1,3000,,3000.05
    """
  statements = """
    employer,employee,regular,car,ss
    acme,dee,1000,,1000
    acme,eve,2000,0.03,2000
    acme,fay,3000.02,,3000.05
    """
  stdout = """
    acme / dee / ss
      filings 1,000.01, statement 1,000.00, gap +0.01 (explained 0.00, unexplained +0.01)
      Q1  1,000.01  ->  1,000.00  -0.01  UNEXPLAINED

    acme / eve / ss
      filings 2,000.00, statement 2,000.00, gap 0.00 (explained 0.00, unexplained 0.00)
      Q1         2,000.00  ->  2,000.03  +0.03  car of 0.03 left out in Q1
      statement  2,000.00  ->  2,000.03  +0.03  car of 0.03 left out in Q1

    acme / fay / ss
      filings 3,000.05, statement 3,000.05, gap 0.00 (explained 0.00, unexplained 0.00)
      Q1         3,000.05  ->  3,000.02  -0.03  UNEXPLAINED
      statement  3,000.05  ->  3,000.02  -0.03  UNEXPLAINED
      note: the statement's pay differs from the filings', so a quarter is assumed: regular +0.02 in Q1

    Totals for acme / ss
      gap +0.01 (explained 0.00, unexplained +0.01)
      Q1  6,000.06  ->  6,000.05  -0.01

    3 employees checked, 5 corrections, 3 unexplained, 0 within tolerance.

    """
  expect Files { taxes: ss_only, filings, statements }.run("--tolerance 1")
    == CommandResult { exit_code: 1, stdout }
}

test "each tax stands or is corrected alone, and the CSV has no count" with scenarios {
  tax_rows = ss_only + "medicare,,yes,yes\n"
  filings = """
    employer,employee,quarter,regular,car,ss,medicare
    acme,ann,Q1,5000,40,5039.98,5000
    acme,bo,Q1,3000,,2999.99,2999.99
    acme,bo,Q2,3000,200,3000,3200
    """
  statements = """
    employer,employee,regular,car,ss,medicare
    acme,ann,5000,40,5039.98,5000
    acme,bo,6000,200,5999.99,6199.99
    """
  stdout = """
    employer,employee,tax,form,filed,corrected,change,cause,note
    acme,ann,medicare,Q1,5000.00,5040.00,40.00,car of 40.00 left out in Q1,
    acme,ann,medicare,statement,5000.00,5040.00,40.00,car of 40.00 left out in Q1,
    acme,bo,ss,Q1,2999.99,3000.00,0.01,UNEXPLAINED,
    acme,bo,ss,Q2,3000.00,3200.00,200.00,car of 200.00 left out in Q2,
    acme,bo,ss,statement,5999.99,6200.00,200.01,UNEXPLAINED,

    """
  expect Files { taxes: tax_rows, filings, statements }.run("--tolerance 0.02 --format csv")
    == CommandResult { exit_code: 1, stdout }
}

test "in the returns, a year that stands counts as filed and carries no tax" with scenarios {
  filings = """
    employer,employee,quarter,regular,car,ss
    acme,ann,Q1,5000,,5000.40
    acme,ann,Q2,5000,,5000.50
    acme,bo,Q1,3000,100,3000
    acme,bo,Q2,3000,100,3100
    """
  statements = """
    employer,employee,regular,car,ss
    acme,ann,10000,,10000.90
    acme,bo,6000,200,6100
    """
  as_text = """
    acme / Q1 / ss at 6.2% + 6.2%
      wages 8,000.40 -> 8,100.40, tax +12.40 (employer +6.20, employees +6.20), 0 to check
      bo  3,000.00  ->  3,100.00  +100.00  +6.20  car of 100.00 left out in Q1

    acme / statement / ss
      wages 16,100.90 -> 16,200.90, 0 to check
      bo  6,100.00  ->  6,200.00  +100.00  car of 100.00 left out in Q1

    Totals for acme
      owed 12.40, overpaid 0.00
      collect from bo 6.20

    2 employees checked, 2 corrections, 0 unexplained, 1 within tolerance.

    """
  as_csv = """
    employer,form,tax,employee,filed,corrected,change,tax_change,employee_share,cause,note
    acme,Q1,ss,,8000.40,8100.40,100.00,12.40,6.20,,
    acme,Q1,ss,bo,3000.00,3100.00,100.00,,6.20,car of 100.00 left out in Q1,
    acme,statement,ss,,16100.90,16200.90,100.00,,,,
    acme,statement,ss,bo,6100.00,6200.00,100.00,,,car of 100.00 left out in Q1,

    """
  rate_rows = "tax,employer_rate,employee_rate\nss,6.2,6.2\n"
  files = Files { taxes: ss_only, filings, statements, rates: rate_rows }
  expect files.run("--tolerance 1.00") == CommandResult { exit_code: 1, stdout: as_text }
  expect files.run("--tolerance 1.00 --format csv")
    == CommandResult { exit_code: 1, stdout: as_csv }
}

test "a slip over the ceiling is corrected, however small" with scenarios {
  filings = """
    employer,employee,quarter,regular,car,ss,futa
    acme,ann,Q1,9000,,9000.02,7000.02
    """
  statements = "employer,employee,regular,car,ss,futa\nacme,ann,9000,,9000.02,7000.02"
  stdout = """
    acme / ann / futa
      filings 7,000.02, statement 7,000.02, gap 0.00 (explained 0.00, unexplained 0.00)
      Q1         7,000.02  ->  7,000.00  -0.02  UNEXPLAINED
      statement  7,000.02  ->  7,000.00  -0.02  UNEXPLAINED

    Totals for acme / futa
      gap 0.00 (explained 0.00, unexplained 0.00)
      Q1         7,000.02  ->  7,000.00  -0.02
      statement  7,000.02  ->  7,000.00  -0.02

    1 employee checked, 2 corrections, 2 unexplained, 1 within tolerance.

    """
  expect Files { taxes: ss_and_futa, filings, statements }.run("--tolerance 0.05")
    == CommandResult { exit_code: 1, stdout }
}

test "a statement inherits two quarters' causes, beside a year of slips that stands"
    with scenarios {
  tax_rows = """
    tax,ceiling,regular,life
    fit,,yes,yes
    """
  filings = """
    employer,employee,quarter,regular,life,fit
    acme,ann,Q1,5000,12.34,5000
    acme,ann,Q2,5000,12.34,5000
    acme,ann,Q3,5000,12.34,5012.34
    acme,ann,Q4,5000,12.34,5012.34
    acme,bo,Q1,3000,12.34,3012.35
    acme,bo,Q2,3000,12.34,3012.35
    acme,bo,Q3,3000,12.34,3012.35
    acme,bo,Q4,3000,12.34,3012.35
    """
  statements = """
    employer,employee,regular,life,fit
    acme,ann,20000,49.36,20024.68
    acme,bo,12000,49.36,12049.40
    """
  stdout = """
    acme / ann / fit
      filings 20,024.68, statement 20,024.68, gap 0.00 (explained 0.00, unexplained 0.00)
      Q1          5,000.00  ->   5,012.34  +12.34  life of 12.34 left out in Q1
      Q2          5,000.00  ->   5,012.34  +12.34  life of 12.34 left out in Q2
      statement  20,024.68  ->  20,049.36  +24.68  life of 12.34 left out in Q1 and life of 12.34 left out in Q2

    Totals for acme / fit
      gap 0.00 (explained 0.00, unexplained 0.00)
      Q1          8,012.35  ->   8,024.69  +12.34
      Q2          8,012.35  ->   8,024.69  +12.34
      statement  32,074.08  ->  32,098.76  +24.68

    2 employees checked, 3 corrections, 0 unexplained, 1 within tolerance.

    """
  expect Files { taxes: tax_rows, filings, statements }.run("--tolerance 0.05")
    == CommandResult { exit_code: 1, stdout }
}

test "a slip just under the ceiling stands, and one just over it doesn't" with scenarios {
  tax_rows = "tax,ceiling,regular\nfuta,7000,yes\n"
  filings = """
    employer,employee,quarter,regular,futa
    acme,ann,Q1,9000,7000.02
    acme,bo,Q1,9000,6999.98
    """
  statements = """
    employer,employee,regular,futa
    acme,ann,9000,7000.02
    acme,bo,9000,6999.98
    """
  stdout = """
    acme / ann / futa
      filings 7,000.02, statement 7,000.02, gap 0.00 (explained 0.00, unexplained 0.00)
      Q1         7,000.02  ->  7,000.00  -0.02  UNEXPLAINED
      statement  7,000.02  ->  7,000.00  -0.02  UNEXPLAINED

    Totals for acme / futa
      gap 0.00 (explained 0.00, unexplained 0.00)
      Q1         14,000.00  ->  13,999.98  -0.02
      statement  14,000.00  ->  13,999.98  -0.02

    2 employees checked, 2 corrections, 2 unexplained, 1 within tolerance.

    """
  expect Files { taxes: tax_rows, filings, statements }.run("--tolerance 0.05")
    == CommandResult { exit_code: 1, stdout }
}
