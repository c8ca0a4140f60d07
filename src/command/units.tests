// Runs the command on statements by unit.
import server/scenarios { CommandResult }
import ../main { Files, fit_only, ss_and_futa }

test "a unit's lost statement is reported, and its filings stand" with scenarios {
  filings = """
    employer,employee,quarter,unit,voids,regular,car,ss,futa
    acme,ed,Q1,west,,9000,,9000,7000
    acme,ed,Q2,east,,8000,,8000,0
    acme,flo,Q1,west,,9000,,9000,7000
    acme,flo,Q2,east,,8000,,8000,0
    """
  statements = """
    employer,employee,unit,regular,car,ss,futa
    acme,ed,east,8000,,8000,0
    acme,flo,east,17000,,17000,7000
    """
  stdout = """
    acme / ed / ss
      filings 17,000.00, statement 8,000.00, gap +9,000.00 (explained 0.00, unexplained +9,000.00)
      statement  8,000.00  ->  17,000.00  +9,000.00  UNEXPLAINED
      note: no statement from west

    acme / ed / futa
      filings 7,000.00, statement 0.00, gap +7,000.00 (explained 0.00, unexplained +7,000.00)
      statement  0.00  ->  7,000.00  +7,000.00  UNEXPLAINED
      note: no statement from west

    Totals for acme / ss
      gap +9,000.00 (explained 0.00, unexplained +9,000.00)
      statement  25,000.00  ->  34,000.00  +9,000.00

    Totals for acme / futa
      gap +7,000.00 (explained 0.00, unexplained +7,000.00)
      statement  7,000.00  ->  14,000.00  +7,000.00

    2 employees checked, 2 corrections, 2 unexplained.

    """
  expect Files { taxes: ss_and_futa, filings, statements }.run()
    == CommandResult { exit_code: 1, stdout }
}

test "one unit's voided check doesn't cancel another unit's extra pay" with scenarios {
  filings = """
    employer,employee,quarter,unit,voids,regular,bonus,k401,fit
    acme,ann,Q1,east,,5000,,,4000
    acme,ann,Q2,east,Q1,-1000,,,
    acme,ann,Q3,west,,5000,,,6000
    """
  statements = """
    employer,employee,unit,regular,bonus,k401,fit
    acme,ann,east,4000,,,4000
    acme,ann,west,6000,,,6000
    """
  stdout = "1 employee checked, 0 corrections, 0 unexplained.\n"
  expect Files { taxes: fit_only, filings, statements }.run() == CommandResult { stdout }
}

test "one unit's voided check doesn't hide the tax that's owed on another's extra pay"
    with scenarios {
  filings = """
    employer,employee,quarter,unit,voids,regular,bonus,k401,fit
    acme,ann,Q1,east,,5000,,,4000
    acme,ann,Q2,east,Q1,-1000,,,
    acme,ann,Q3,west,,5000,,,5000
    """
  statements = """
    employer,employee,unit,regular,bonus,k401,fit
    acme,ann,east,4000,,,4000
    acme,ann,west,6000,,,6000
    """
  stdout = """
    acme / Q3 / fit at 6.2% + 6.2%
      wages 5,000.00 -> 6,000.00, tax +124.00 (employer +62.00, employees +62.00), 1 to check
      ann  5,000.00  ->  6,000.00  +1,000.00  +62.00  statement's adjustment (regular +1,000.00) left out in Q3
                                                      note: the statement's pay differs from the filings', so a quarter is assumed: regular +1,000.00 in Q3

    Totals for acme
      owed 124.00, overpaid 0.00
      collect from ann 62.00

    1 employee checked, 1 correction, 0 unexplained.

    """
  rate_rows = "tax,employer_rate,employee_rate\nfit,6.2,6.2\n"
  expect Files { taxes: fit_only, filings, statements, rates: rate_rows }.run()
    == CommandResult { exit_code: 1, stdout }
}

test "a unit's statement is out of date, though another unit's has extra pay" with scenarios {
  filings = """
    employer,employee,quarter,unit,voids,regular,bonus,k401,fit
    acme,ann,Q1,east,,5000,,,4000
    acme,ann,Q2,east,Q1,-1000,,,
    acme,ann,Q3,west,,5000,,,5300
    """
  statements = """
    employer,employee,unit,regular,bonus,k401,fit
    acme,ann,east,5000,,,5000
    acme,ann,west,5300,,,5300
    """
  stdout = """
    acme / ann / fit
      filings 9,300.00, statement 10,300.00, gap -1,000.00 (explained -1,000.00, unexplained 0.00)
      statement  10,300.00  ->  9,300.00  -1,000.00  Q1 check of 1,000.00 voided in Q2 but still counted in Q1
      note: the statement's pay differs from the filings', so a quarter is assumed: regular +300.00 in Q3

    Totals for acme / fit
      gap -1,000.00 (explained -1,000.00, unexplained 0.00)
      statement  10,300.00  ->  9,300.00  -1,000.00

    1 employee checked, 1 correction, 0 unexplained.

    """
  expect Files { taxes: fit_only, filings, statements }.run()
    == CommandResult { exit_code: 1, stdout }
}

test "a statement for the whole year's pay can have any unit's voided check" with scenarios {
  filings = """
    employer,employee,quarter,unit,voids,regular,bonus,k401,fit
    acme,ann,Q1,east,,5000,,,4000
    acme,ann,Q2,east,Q1,-1000,,,
    acme,ann,Q3,west,,5000,,,5000
    acme,bo,Q1,east,,5000,,,4000
    acme,bo,Q2,east,Q1,-1000,,,
    acme,bo,Q3,west,,5000,,,5000
    """
  statements = """
    employer,employee,unit,regular,bonus,k401,fit
    acme,ann,west,10000,,,10000
    acme,bo,,10000,,,10000
    """
  stdout = """
    acme / ann / fit
      filings 9,000.00, statement 10,000.00, gap -1,000.00 (explained -1,000.00, unexplained 0.00)
      statement  10,000.00  ->  9,000.00  -1,000.00  Q1 check of 1,000.00 voided in Q2 but still counted in Q1

    acme / bo / fit
      filings 9,000.00, statement 10,000.00, gap -1,000.00 (explained -1,000.00, unexplained 0.00)
      statement  10,000.00  ->  9,000.00  -1,000.00  Q1 check of 1,000.00 voided in Q2 but still counted in Q1

    Totals for acme / fit
      gap -2,000.00 (explained -2,000.00, unexplained 0.00)
      statement  20,000.00  ->  18,000.00  -2,000.00

    2 employees checked, 2 corrections, 0 unexplained.

    """
  expect Files { taxes: fit_only, filings, statements }.run()
    == CommandResult { exit_code: 1, stdout }
}

test "a statement has the pay of a unit with none, rather than a voided check of that amount"
    with scenarios {
  filings = """
    employer,employee,quarter,unit,voids,regular,bonus,k401,fit
    acme,ann,Q1,east,,5000,,,4000
    acme,ann,Q2,east,Q1,-1000,,,
    acme,ann,Q3,west,,1000,,,1000
    """
  statements = """
    employer,employee,unit,regular,bonus,k401,fit
    acme,ann,east,5000,,,5000
    """
  stdout = "1 employee checked, 0 corrections, 0 unexplained.\n"
  expect Files { taxes: fit_only, filings, statements }.run() == CommandResult { stdout }
}
