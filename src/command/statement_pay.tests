// Runs the command on statements whose pay differs from the filings'.
import server/scenarios { CommandResult }
import ../main { Files, fit_only, ss_and_futa }

test "a benefit that Q1 was taxed on, and only the statement lists, needs no correction"
    with scenarios {
  filings = """
    employer,employee,quarter,regular,car,ss,futa
    acme,ann,Q1,9000,,9300,7000
    acme,ann,Q2,9000,,9000,0
    acme,ann,Q3,9000,,9000,0
    acme,ann,Q4,9000,,9000,0
    """
  statements = """
    employer,employee,regular,car,ss,futa
    acme,ann,36000,300,36300,7000
    """
  stdout = "1 employee checked, 0 corrections, 0 unexplained.\n"
  expect Files { taxes: ss_and_futa, filings, statements }.run() == CommandResult { stdout }
}

test "an employee who was left off Q1's filing is corrected in Q1" with scenarios {
  filings = """
    employer,employee,quarter,regular,car,ss,futa
    acme,bo,Q2,9000,,9000,0
    acme,bo,Q3,9000,,9000,0
    acme,bo,Q4,9000,,9000,0
    """
  statements = """
    employer,employee,regular,car,ss,futa
    acme,bo,36000,,36000,7000
    """
  stdout = """
    acme / bo / ss
      filings 27,000.00, statement 36,000.00, gap -9,000.00 (explained -9,000.00, unexplained 0.00)
      Q1  0.00  ->  9,000.00  +9,000.00  statement's adjustment (regular +9,000.00) left out in Q1
      note: the statement's pay differs from the filings', so a quarter is assumed: regular +9,000.00 in Q1

    acme / bo / futa
      filings 0.00, statement 7,000.00, gap -7,000.00 (explained -7,000.00, unexplained 0.00)
      Q1  0.00  ->  7,000.00  +7,000.00  statement's adjustment (regular +9,000.00) left out in Q1
      note: the statement's pay differs from the filings', so a quarter is assumed: regular +9,000.00 in Q1

    Totals for acme / ss
      gap -9,000.00 (explained -9,000.00, unexplained 0.00)
      Q1  0.00  ->  9,000.00  +9,000.00

    Totals for acme / futa
      gap -7,000.00 (explained -7,000.00, unexplained 0.00)
      Q1  0.00  ->  7,000.00  +7,000.00

    1 employee checked, 2 corrections, 0 unexplained.

    """
  expect Files { taxes: ss_and_futa, filings, statements }.run()
    == CommandResult { exit_code: 1, stdout }
}

test "extra pay moves with its deductions, and only to mend an earlier quarter" with scenarios {
  tax_rows = "tax,ceiling,regular,car,k401\nfit,,yes,yes,yes\nfuta,7000,yes,yes,no\n"
  filings = """
    employer,employee,quarter,regular,car,k401,fit,futa
    acme,cy,Q3,9000,,,9000,7000
    acme,cy,Q4,9000,,,9000,0
    acme,di,Q3,9000,50,,9000,7000
    acme,di,Q4,9000,,,9000,0
    acme,eve,Q3,9000,,-450,8550,0
    acme,eve,Q4,9000,,-450,8550,0
    """
  statements = """
    employer,employee,regular,car,k401,fit,futa
    acme,cy,18000,300,,18300,7000
    acme,di,18000,350,,18350,7000
    acme,eve,27000,,-1350,25650,7000
    """
  stdout = """
    acme / cy / fit
      filings 18,000.00, statement 18,300.00, gap -300.00 (explained -300.00, unexplained 0.00)
      Q4  9,000.00  ->  9,300.00  +300.00  statement's adjustment (car +300.00) left out in Q4
      note: the statement's pay differs from the filings', so a quarter is assumed: car +300.00 in Q4

    acme / di / fit
      filings 18,000.00, statement 18,350.00, gap -350.00 (explained -350.00, unexplained 0.00)
      Q3  9,000.00  ->  9,050.00   +50.00  car of 50.00 left out in Q3
      Q4  9,000.00  ->  9,300.00  +300.00  statement's adjustment (car +300.00) left out in Q4
      note: the statement's pay differs from the filings', so a quarter is assumed: car +300.00 in Q4

    acme / eve / fit
      filings 17,100.00, statement 25,650.00, gap -8,550.00 (explained -8,550.00, unexplained 0.00)
      Q2  0.00  ->  8,550.00  +8,550.00  statement's adjustment (regular +9,000.00, k401 -450.00) left out in Q2
      note: the statement's pay differs from the filings', so a quarter is assumed: regular +9,000.00 in Q2, k401 -450.00 in Q2

    acme / eve / futa
      filings 0.00, statement 7,000.00, gap -7,000.00 (explained -7,000.00, unexplained 0.00)
      Q2  0.00  ->  7,000.00  +7,000.00  statement's adjustment (regular +9,000.00, k401 -450.00) left out in Q2
      note: the statement's pay differs from the filings', so a quarter is assumed: regular +9,000.00 in Q2

    Totals for acme / fit
      gap -9,200.00 (explained -9,200.00, unexplained 0.00)
      Q2       0.00  ->   8,550.00  +8,550.00
      Q3  26,550.00  ->  26,600.00     +50.00
      Q4  26,550.00  ->  27,150.00    +600.00

    Totals for acme / futa
      gap -7,000.00 (explained -7,000.00, unexplained 0.00)
      Q2  0.00  ->  7,000.00  +7,000.00

    3 employees checked, 5 corrections, 0 unexplained.

    """
  expect Files { taxes: tax_rows, filings, statements }.run()
    == CommandResult { exit_code: 1, stdout }
}

test "missing exempt pay doesn't change which quarter loses missing taxable pay" with scenarios {
  meals = each(9, 50)
  tax_rows = "tax,ceiling,meals,bonus\nstate,,no,yes"
  filings = "employer,employee,quarter,meals,bonus,state\na,b,1,{meals},50,50\na,b,2,0,7,7"
  statements = "employer,employee,meals,bonus,state\na,b,0,7,7"
  printed = Files { taxes: tax_rows, filings, statements }.run().stdout
  expect printed.contains("Q1  50.00  ->  0.00") and printed.contains(" 1 correction,")
}

test "a further deduction doesn't make pay that changed category go missing" with scenarios {
  filings = """
    employer,employee,quarter,regular,bonus,k401,fit
    acme,ann,Q1,5000,500,,5500
    acme,ann,Q4,5000,,,4900
    """
  statements = """
    employer,employee,regular,bonus,k401,fit
    acme,ann,10600,,-200,10400
    """
  stdout = "1 employee checked, 0 corrections, 0 unexplained.\n"
  expect Files { taxes: fit_only, filings, statements }.run() == CommandResult { stdout }
}

test "a further deduction doesn't take back another quarter's refund" with scenarios {
  filings = """
    employer,employee,quarter,regular,bonus,k401,fit
    acme,ann,Q1,5000,,40,5040
    acme,ann,Q4,5000,,-100,4800
    acme,bo,Q1,5000,,40,5040
    acme,bo,Q4,5000,,-100,4700
    """
  statements = """
    employer,employee,regular,bonus,k401,fit
    acme,ann,10000,100,-260,9840
    acme,bo,10000,,-260,9740
    """
  stdout = "2 employees checked, 0 corrections, 0 unexplained.\n"
  expect Files { taxes: fit_only, filings, statements }.run() == CommandResult { stdout }
}

test "further deductions can be in any quarter, and can reduce only some taxes" with scenarios {
  tax_rows = """
    tax,ceiling,regular,bonus,k401,health
    fit,,yes,yes,yes,yes
    ss,184500,yes,yes,no,yes
    """
  filings = """
    employer,employee,quarter,regular,bonus,k401,health,fit,ss
    acme,ann,Q1,5000,500,,,5500,5500
    acme,ann,Q4,5000,,,,4750,4950
    acme,bo,Q1,5000,500,,,5500,5500
    acme,bo,Q2,5000,,,,4900,5100
    acme,bo,Q4,5000,,,,5000,5000
    acme,cy,Q1,5000,,-100,,4700,5000
    acme,cy,Q4,5000,,40,,5040,5000
    """
  statements = """
    employer,employee,regular,bonus,k401,health,fit,ss
    acme,ann,10500,,-200,-50,10250,10450
    acme,bo,15600,,-200,,15400,15600
    acme,cy,10000,,-260,,9740,10000
    """
  stdout = "3 employees checked, 0 corrections, 0 unexplained.\n"
  expect Files { taxes: tax_rows, filings, statements }.run() == CommandResult { stdout }
}

test "missing pay comes off the quarter that paid just that much, or else off the latest"
    with scenarios {
  filings = """
    employer,employee,quarter,regular,bonus,k401,fit
    acme,ann,Q1,5000,500,,5500
    acme,ann,Q3,5000,800,,5800
    acme,bo,Q1,5000,500,,5500
    acme,bo,Q3,5000,800,,5800
    """
  statements = """
    employer,employee,regular,bonus,k401,fit
    acme,ann,10000,800,,10800
    acme,bo,10000,400,,10400
    """
  stdout = """
    acme / ann / fit
      filings 11,300.00, statement 10,800.00, gap +500.00 (explained +500.00, unexplained 0.00)
      Q1  5,500.00  ->  5,000.00  -500.00  statement's adjustment (bonus -500.00) left out in Q1
      note: the statement's pay differs from the filings', so a quarter is assumed: bonus -500.00 in Q1

    acme / bo / fit
      filings 11,300.00, statement 10,400.00, gap +900.00 (explained +900.00, unexplained 0.00)
      Q1  5,500.00  ->  5,400.00  -100.00  statement's adjustment (bonus -100.00) left out in Q1
      Q3  5,800.00  ->  5,000.00  -800.00  statement's adjustment (bonus -800.00) left out in Q3
      note: the statement's pay differs from the filings', so a quarter is assumed: bonus -800.00 in Q3, bonus -100.00 in Q1

    Totals for acme / fit
      gap +1,400.00 (explained +1,400.00, unexplained 0.00)
      Q1  11,000.00  ->  10,400.00  -600.00
      Q3  11,600.00  ->  10,800.00  -800.00

    2 employees checked, 3 corrections, 0 unexplained.

    """
  expect Files { taxes: fit_only, filings, statements }.run()
    == CommandResult { exit_code: 1, stdout }
}

test "a fall is only a further deduction if the employee has a negative amount in the category"
    with scenarios {
  filings = """
    employer,employee,quarter,regular,bonus,k401,fit
    acme,ann,Q1,5000,,40,5040
    acme,ann,Q4,5000,,,5000
    acme,bo,Q1,5000,,40,5040
    acme,bo,Q4,5000,,-100,4900
    """
  statements = """
    employer,employee,regular,bonus,k401,fit
    acme,ann,10000,,10,10010
    acme,bo,10000,,-90,9910
    """
  stdout = """
    acme / ann / fit
      filings 10,040.00, statement 10,010.00, gap +30.00 (explained +30.00, unexplained 0.00)
      Q1  5,040.00  ->  5,010.00  -30.00  statement's adjustment (k401 -30.00) left out in Q1
      note: the statement's pay differs from the filings', so a quarter is assumed: k401 -30.00 in Q1

    acme / bo / fit
      filings 9,940.00, statement 9,910.00, gap +30.00 (explained +30.00, unexplained 0.00)
      Q4  4,900.00  ->  4,870.00  -30.00  statement's adjustment (k401 -30.00) left out in Q4
      note: the statement's pay differs from the filings', so a quarter is assumed: k401 -30.00 in Q4

    Totals for acme / fit
      gap +60.00 (explained +60.00, unexplained 0.00)
      Q1  10,080.00  ->  10,050.00  -30.00
      Q4   9,900.00  ->   9,870.00  -30.00

    2 employees checked, 2 corrections, 0 unexplained.

    """
  expect Files { taxes: fit_only, filings, statements }.run()
    == CommandResult { exit_code: 1, stdout }
}

test "a statement that's over by a check is out of date, unless a move makes every filing right"
    with scenarios {
  filings = """
    employer,employee,quarter,voids,regular,bonus,k401,fit
    acme,ann,Q1,,5000,,,4000
    acme,ann,Q2,Q1,-1000,,,
    acme,ann,Q4,,5000,,,5300
    acme,bo,Q1,,5000,1000,,5000
    acme,bo,Q2,Q1,-1000,,,
    acme,bo,Q4,,5000,,,4800
    """
  statements = """
    employer,employee,regular,bonus,k401,fit
    acme,ann,10000,300,,10300
    acme,bo,10000,,-200,9800
    """
  stdout = """
    acme / ann / fit
      filings 9,300.00, statement 10,300.00, gap -1,000.00 (explained -1,000.00, unexplained 0.00)
      statement  10,300.00  ->  9,300.00  -1,000.00  Q1 check of 1,000.00 voided in Q2 but still counted in Q1
      note: the statement's pay differs from the filings', so a quarter is assumed: bonus +300.00 in Q4

    Totals for acme / fit
      gap -1,000.00 (explained -1,000.00, unexplained 0.00)
      statement  20,100.00  ->  19,100.00  -1,000.00

    2 employees checked, 1 correction, 0 unexplained.

    """
  expect Files { taxes: fit_only, filings, statements }.run()
    == CommandResult { exit_code: 1, stdout }
}
