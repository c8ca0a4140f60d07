// Runs the command for the causes that it names.
import server/scenarios { CommandResult }
import ../main { Files, ss_and_futa }

test "a check that went entirely to a pre-tax deduction can be voided" with scenarios {
  tax_rows = "tax,ceiling,bonus,pension\nstate,,yes,no"
  filings =
    "employer,employee,quarter,voids,bonus,pension,state\na,b,1,,90,-90,90\na,b,2,1,-90,90,0"
  statements = "employer,employee,bonus,pension,state\na,b,0,0,0"
  outcome = Files { taxes: tax_rows, filings, statements }.run()
  expect outcome.stderr == ""
  expect outcome.stdout.contains("-90.00  Q1 check of 90.00 voided in Q2 but still counted in Q1")
}

test "a wrong ceiling that two taxes have is named for both" with scenarios {
  tax_rows = "tax,ceiling,regular\nincome,,yes\nfuta,70,no\nstate,70,no"
  filings = "employer,employee,quarter,regular,income,futa,state\na,b,1,90,70,0,0"
  statements = "employer,employee,regular,income,futa,state\na,b,90,90,0,0"
  printed = Files { taxes: tax_rows, filings, statements }.run().stdout
  expect printed.contains("the futa or state ceiling of 70.00 applied")
}

test "opposite slips are only called a void from a dollar up" with scenarios {
  filings = """
    employer,employee,quarter,regular,car,ss,futa
    acme,gil,Q1,9000,,9000.01,7000
    acme,gil,Q2,9000,,8999.99,0
    acme,hal,Q1,9000,,9001,7000
    acme,hal,Q2,9000,,8999,0
    """
  statements = """
    employer,employee,regular,car,ss,futa
    acme,gil,18000,,18000,7000
    acme,hal,18000,,18000,7000
    """
  stdout = """
    acme / gil / ss
      filings 18,000.00, statement 18,000.00, gap 0.00 (explained 0.00, unexplained 0.00)
      Q1  9,000.01  ->  9,000.00  -0.01  UNEXPLAINED
      Q2  8,999.99  ->  9,000.00  +0.01  UNEXPLAINED

    acme / hal / ss
      filings 18,000.00, statement 18,000.00, gap 0.00 (explained 0.00, unexplained 0.00)
      Q1  9,001.00  ->  9,000.00  -1.00  Q1 check of 1.00 voided in Q2, with no void on record
      Q2  8,999.00  ->  9,000.00  +1.00  Q1 check of 1.00 voided in Q2, with no void on record

    Totals for acme / ss
      gap 0.00 (explained 0.00, unexplained 0.00)
      Q1  18,001.01  ->  18,000.00  -1.01
      Q2  17,998.99  ->  18,000.00  +1.01

    2 employees checked, 4 corrections, 2 unexplained.

    """
  expect Files { taxes: ss_and_futa, filings, statements }.run()
    == CommandResult { exit_code: 1, stdout }
}

test "an excess that mileage accounts for isn't blamed on a void as well" with scenarios {
  tax_rows = "tax,ceiling,regular,mileage\nfuta,7000,yes,no\n"
  filings = """
    employer,employee,quarter,regular,mileage,futa
    acme,ivy,Q1,2000,100,2100
    acme,ivy,Q2,2000,,1900
    acme,ivy,Q3,2000,,2000
    acme,ivy,Q4,2000,,900
    """
  statements = """
    employer,employee,regular,mileage,futa
    acme,ivy,8000,100,7000
    """
  stdout = """
    acme / ivy / futa
      filings 6,900.00, statement 7,000.00, gap -100.00 (explained 0.00, unexplained -100.00)
      Q1  2,100.00  ->  2,000.00  -100.00  mileage of 100.00 wrongly counted in Q1
      Q2  1,900.00  ->  2,000.00  +100.00  UNEXPLAINED
      Q4    900.00  ->  1,000.00  +100.00  mileage of 100.00 wrongly counted in Q1

    Totals for acme / futa
      gap -100.00 (explained 0.00, unexplained -100.00)
      Q1  2,100.00  ->  2,000.00  -100.00
      Q2  1,900.00  ->  2,000.00  +100.00
      Q4    900.00  ->  1,000.00  +100.00

    1 employee checked, 3 corrections, 1 unexplained.

    """
  expect Files { taxes: tax_rows, filings, statements }.run()
    == CommandResult { exit_code: 1, stdout }
}

test "last year's ceiling is named, and so is one that each unit kept" with scenarios {
  tax_rows = "tax,ceiling,prior_ceiling,regular\nsui,9000,8500,yes\n"
  filings = """
    employer,employee,quarter,unit,regular,sui
    acme,ann,Q1,east,5000,5000
    acme,ann,Q2,east,5000,3500
    acme,bo,Q1,east,5000,5000
    acme,bo,Q1,west,5000,5000
    acme,bo,Q2,east,5000,4000
    acme,bo,Q2,west,5000,4000
    """
  statements = """
    employer,employee,regular,sui
    acme,ann,10000,8500
    acme,bo,20000,9000
    """
  stdout = """
    acme / ann / sui
      filings 8,500.00, statement 8,500.00, gap 0.00 (explained 0.00, unexplained 0.00)
      Q2         3,500.00  ->  4,000.00  +500.00  last year's ceiling of 8,500.00 applied
      statement  8,500.00  ->  9,000.00  +500.00  last year's ceiling of 8,500.00 applied

    acme / bo / sui
      filings 18,000.00, statement 9,000.00, gap +9,000.00 (explained +9,000.00, unexplained 0.00)
      Q1  10,000.00  ->  9,000.00  -1,000.00  ceiling applied separately by each unit
      Q2   8,000.00  ->      0.00  -8,000.00  ceiling applied separately by each unit

    Totals for acme / sui
      gap +9,000.00 (explained +9,000.00, unexplained 0.00)
      Q1         15,000.00  ->  14,000.00  -1,000.00
      Q2         11,500.00  ->   4,000.00  -7,500.00
      statement  17,500.00  ->  18,000.00    +500.00

    2 employees checked, 4 corrections, 0 unexplained.

    """
  expect Files { taxes: tax_rows, filings, statements }.run()
    == CommandResult { exit_code: 1, stdout }
}
