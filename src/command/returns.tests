// Runs the command with --returns.
import server/scenarios { CommandResult }
import ../main { Files, damaged, example, fit_only, ss_and_futa, taxes_csv }

test "the corrections are printed as amended returns, with their tax" with scenarios {
  stdout = """
    acme / Q1 / social_security at 6.2% + 6.2%
      wages 24,000.00 -> 24,150.00, tax +18.60 (employer +9.30, employees +9.30), 0 to check
      ann  15,000.00  ->  15,150.00  +150.00  +9.30  group_life of 150.00 left out in Q1

    acme / Q2 / futa at 0.6% + 0%
      wages 7,000.00 -> 0.00, tax -42.00 (employer -42.00, employees 0.00), 0 to check
      bo  7,000.00  ->  0.00  -7,000.00  0.00  ceiling restarted after the Q2 transfer from ohio to texas

    acme / Q3 / social_security at 6.2% + 6.2%
      wages 14,000.00 -> 12,000.00, tax -248.00 (employer -124.00, employees -124.00), 0 to check
      cy  14,000.00  ->  12,000.00  -2,000.00  -124.00  Q3 check of 2,000.00 voided in Q4 but still counted in Q3

    acme / Q4 / social_security at 6.2% + 6.2%
      wages 15,012.34 -> 17,000.00, tax +246.47 (employer +123.24, employees +123.23), 1 to check
      cy   10,000.00  ->  12,000.00  +2,000.00  +124.00  Q3 check of 2,000.00 voided in Q4 and taken off Q4
      dee   5,012.34  ->   5,000.00     -12.34    -0.77  UNEXPLAINED

    Totals for acme
      owed 265.07, overpaid 290.00
      collect from ann 9.30
      repay dee 0.77

    4 employees checked, 5 corrections, 1 unexplained.

    """
  expect example.run() == CommandResult { exit_code: 1, stdout }
}

test "tax is rounded on the year so far, and statements carry none" with scenarios {
  tax_rows = """
    tax,ceiling,regular,life,meals
    medicare,,yes,yes,no
    """
  filings = """
    employer,employee,quarter,regular,life,meals,medicare
    acme,ann,Q1,5000,10,,5000
    acme,ann,Q2,5000,10,,5000
    acme,ann,Q3,5000,10,,5000
    acme,ann,Q4,5000,10,,5000
    acme,bo,Q1,4000,10,,4000
    acme,cy,Q1,3000,10,,3000
    acme,di,Q3,900,,10,910
    """
  statements = """
    employer,employee,regular,life,meals,medicare
    acme,ann,20000,40,,20000
    acme,bo,4000,10,,4010
    acme,cy,3000,10,,3010
    acme,di,900,,10,900
    """
  rate_rows = """
    tax,employer_rate,employee_rate
    medicare,1.45,1.45
    """
  stdout = """
    acme / Q1 / medicare at 1.45% + 1.45%
      wages 12,000.00 -> 12,030.00, tax +0.87 (employer +0.42, employees +0.45), 0 to check
      ann  5,000.00  ->  5,010.00  +10.00  +0.15  life of 10.00 left out in Q1
      bo   4,000.00  ->  4,010.00  +10.00  +0.15  life of 10.00 left out in Q1
      cy   3,000.00  ->  3,010.00  +10.00  +0.15  life of 10.00 left out in Q1

    acme / Q2 / medicare at 1.45% + 1.45%
      wages 5,000.00 -> 5,010.00, tax +0.29 (employer +0.15, employees +0.14), 0 to check
      ann  5,000.00  ->  5,010.00  +10.00  +0.14  life of 10.00 left out in Q2

    acme / Q3 / medicare at 1.45% + 1.45%
      wages 5,910.00 -> 5,910.00, tax 0.00 (employer 0.00, employees 0.00), 0 to check
      ann  5,000.00  ->  5,010.00  +10.00  +0.15  life of 10.00 left out in Q3
      di     910.00  ->    900.00  -10.00  -0.15  meals of 10.00 wrongly counted in Q3

    acme / Q4 / medicare at 1.45% + 1.45%
      wages 5,000.00 -> 5,010.00, tax +0.29 (employer +0.15, employees +0.14), 0 to check
      ann  5,000.00  ->  5,010.00  +10.00  +0.14  life of 10.00 left out in Q4

    acme / statement / medicare
      wages 27,920.00 -> 27,960.00, 0 to check
      ann  20,000.00  ->  20,040.00  +40.00  life of 40.00 left out for the year

    Totals for acme
      owed 1.45, overpaid 0.00
      collect from ann 0.58
      collect from bo 0.15
      collect from cy 0.15
      repay di 0.15

    4 employees checked, 8 corrections, 0 unexplained.

    """
  expect Files { taxes: tax_rows, filings, statements, rates: rate_rows }.run()
    == CommandResult { exit_code: 1, stdout }
}

test "each employer has its own rates and totals" with scenarios {
  tax_rows = """
    tax,ceiling,regular,car,meals
    sui,9000,yes,yes,no
    fit,,yes,no,no
    """
  filings = """
    employer,employee,quarter,regular,car,meals,sui,fit
    zeta,ed,Q1,6000,,,6000,6000
    zeta,ed,Q2,6000,,,6000,6000
    acme,ann,Q2,5000,200,,5000,5000
    acme,bo,Q2,5000,,200,5200,5200
    best,cy,Q1,1000,,,1000,1000
    """
  statements = """
    employer,employee,regular,car,meals,sui,fit
    zeta,ed,12000,,,9000,12000
    acme,ann,5000,200,,5200,5000
    acme,bo,5000,,200,5000,5000
    best,cy,1000,,,1000,1000
    """
  rate_rows = """
    employer,tax,employer_rate,employee_rate
    zeta,SUI,3.4125,0.07
    ,sui,2.7,0.07
    ,fit,0,0
    other,sui,5,0
    """
  stdout = """
    acme / Q2 / sui at 2.7% + 0.07%
      wages 10,200.00 -> 10,200.00, tax 0.00 (employer 0.00, employees 0.00), 0 to check
      ann  5,000.00  ->  5,200.00  +200.00  +0.14  car of 200.00 left out in Q2
      bo   5,200.00  ->  5,000.00  -200.00  -0.14  meals of 200.00 wrongly counted in Q2

    acme / Q2 / fit at 0% + 0%
      wages 10,200.00 -> 10,000.00, tax 0.00 (employer 0.00, employees 0.00), 0 to check
      bo  5,200.00  ->  5,000.00  -200.00  0.00  meals of 200.00 wrongly counted in Q2

    Totals for acme
      owed 0.00, overpaid 0.00
      collect from ann 0.14
      repay bo 0.14

    zeta / Q2 / sui at 3.4125% + 0.07%
      wages 6,000.00 -> 3,000.00, tax -104.48 (employer -102.38, employees -2.10), 0 to check
      ed  6,000.00  ->  3,000.00  -3,000.00  -2.10  no ceiling applied

    Totals for zeta
      owed 0.00, overpaid 104.48
      repay ed 2.10

    4 employees checked, 4 corrections, 0 unexplained.

    """
  expect Files { taxes: tax_rows, filings, statements, rates: rate_rows }.run()
    == CommandResult { exit_code: 1, stdout }
}

test "in a return, ties and notes go beneath their row" with scenarios {
  tax_rows = """
    tax,ceiling,regular,car,life
    ss,184500,yes,yes,yes
    """
  filings = """
    employer,employee,quarter,unit,regular,car,life,ss
    acme,ann,Q4,west,9000,50,50,9050
    acme,bo,Q4,west,9000,,,9000
    acme,cy,Q3,west,2000,,,2000
    acme,cy,Q4,east,3000,,,3000
    """
  statements = """
    employer,employee,unit,regular,car,life,ss
    acme,ann,west,9000,50,50,9100
    acme,bo,west,9000,300,,9300
    acme,cy,east,3000,,,3000
    """
  rate_rows = """
    tax,employer_rate,employee_rate
    ss,6.2,6.2
    """
  stdout = """
    acme / Q4 / ss at 6.2% + 6.2%
      wages 21,050.00 -> 21,400.00, tax +43.40 (employer +21.70, employees +21.70), 1 to check
      ann  9,050.00  ->  9,100.00   +50.00   +3.10  car of 50.00 left out in Q4
                                                    or life of 50.00 left out in Q4
      bo   9,000.00  ->  9,300.00  +300.00  +18.60  statement's adjustment (car +300.00) left out in Q4
                                                    note: the statement's pay differs from the filings', so a quarter is assumed: car +300.00 in Q4

    acme / statement / ss
      wages 21,400.00 -> 23,400.00, 1 to check
      cy  3,000.00  ->  5,000.00  +2,000.00  UNEXPLAINED
                                             note: no statement from west

    Totals for acme
      owed 43.40, overpaid 0.00
      collect from ann 3.10
      collect from bo 18.60

    3 employees checked, 3 corrections, 1 unexplained.

    """
  expect Files { taxes: tax_rows, filings, statements, rates: rate_rows }.run()
    == CommandResult { exit_code: 1, stdout }
}

const ss_and_futa_rates = "tax,employer_rate,employee_rate\nss,6.2,6.2\nfuta,0.6,0\n"

const car_left_out = Files {
  taxes: ss_and_futa,
  filings: """
    employer,employee,quarter,regular,car,ss,futa
    acme,ann,Q1,5000,125,5000,5000
    acme,bo,Q1,800,,800,800
    """,
  statements: """
    employer,employee,regular,car,ss,futa
    acme,ann,5000,125,5000,5125
    acme,bo,800,,800,800
    """,
  rates: ss_and_futa_rates,
}

test "in CSV, each return has a row of totals and then its corrections" with scenarios {
  stdout = """
    employer,form,tax,employee,filed,corrected,change,tax_change,employee_share,cause,note
    acme,Q1,ss,,5800.00,5925.00,125.00,15.50,7.75,,
    acme,Q1,ss,ann,5000.00,5125.00,125.00,,7.75,car of 125.00 left out in Q1,
    acme,Q1,futa,,5800.00,5925.00,125.00,0.75,0.00,,
    acme,Q1,futa,ann,5000.00,5125.00,125.00,,0.00,car of 125.00 left out in Q1,
    acme,statement,ss,,5800.00,5925.00,125.00,,,,
    acme,statement,ss,ann,5000.00,5125.00,125.00,,,car of 125.00 left out in Q1,

    """
  expect car_left_out.run("--format csv") == CommandResult { exit_code: 1, stdout }
}

test "the returns' CSV has ties and notes, and no formulas" with scenarios {
  filings = "employer,employee,quarter,regular,life,income,state\nacme,=cy,1,10,10,10,10"
  statements = "employer,employee,regular,life,income,state"
  rate_rows = "tax,employer_rate,employee_rate\nincome,0,0\nstate,100,10"
  note = `"the employee has no statement"`
  stdout = [
    "employer,form,tax,employee,filed,corrected,change,tax_change,employee_share,cause,note",
    "acme,Q1,state,,10.00,20.00,10.00,11.00,1.00,,",
    `"acme","Q1","state","'=cy","10.00","20.00","10.00","","1.00",`
      + `"regular of 10.00 left out in Q1; or life of 10.00 left out in Q1",`
      + note,
    "acme,statement,income,,0.00,10.00,10.00,,,,",
    `"acme","statement","income","'=cy","0.00","10.00","10.00","","","UNEXPLAINED",` + note,
    "acme,statement,state,,0.00,20.00,20.00,,,,",
    `"acme","statement","state","'=cy","0.00","20.00","20.00","","","UNEXPLAINED",` + note,
    "",
  ].join("\n")
  expect Files { taxes: taxes_csv, filings, statements, rates: rate_rows }.run("--format csv")
    == CommandResult { exit_code: 1, stdout }
}

const all_right = Files {
  taxes: ss_and_futa,
  filings: """
    employer,employee,quarter,regular,car,ss,futa
    acme,bo,Q1,800,,800,800
    zeta,ed,Q1,900,,900,900
    """,
  statements: """
    employer,employee,regular,car,ss,futa
    acme,bo,800,,800,800
    zeta,ed,900,,900,900
    """,
  rates: ss_and_futa_rates,
}

test "with nothing to correct, there are no returns" with scenarios {
  expect all_right.run()
    == CommandResult { stdout: "2 employees checked, 0 corrections, 0 unexplained.\n" }
}

test "an employer that lacks a rate is refused, even with nothing to correct" with scenarios {
  rate_rows = "employer,tax,employer_rate,employee_rate\n,ss,6.2,6.2\nacme,futa,0.6,0\n"
  refused = CommandResult {
    exit_code: 2,
    stderr: "reconcile: rates.csv: zeta has no rate for futa\n",
  }

  options = each("", "--format csv")
  expect Files { ..all_right, rates: rate_rows }.run(options) == refused

  // It's enough to be in the statements.
  statements = "employer,employee,regular,car,ss,futa\nzeta,ed,,,,"
  expect Files { ..car_left_out, statements, rates: rate_rows }.run(options) == refused
}

test "an empty rate is refused with its file and line" with scenarios {
  rate_rows = "tax,employer_rate,employee_rate\nss,6.2,6.2\nfuta,0.6,\n"
  stderr = "reconcile: rates.csv:3: employee_rate: expected a percentage from 0 to 100"
    + " with up to four decimals, such as 1.45, but found \"\"\n"
  expect Files { ..car_left_out, rates: rate_rows }.run() == CommandResult { exit_code: 2, stderr }
}

test "damaged rates give whole returns or none" (position: u8, new_byte: u8?) with scenarios {
  outcome = Files { ..car_left_out, rates: damaged(ss_and_futa_rates, position, new_byte) }.run()
  if outcome.exit_code == 2 {
    expect outcome.stdout == "" and outcome.stderr.starts_with("reconcile: rates.csv:")
  } else {
    expect outcome.exit_code == 1 and outcome.stdout.ends_with("3 corrections, 0 unexplained.\n")
  }
}

test "in the returns, an employee who's missing from either file is one to check" with scenarios {
  filings = """
    employer,employee,quarter,regular,bonus,k401,fit
    acme,ann,Q1,5000,,,5000
    """
  statements = """
    employer,employee,regular,bonus,k401,fit
    acme,bo,3000,,,3000
    """
  rate_rows = "tax,employer_rate,employee_rate\nfit,6.2,6.2\n"
  stdout = """
    acme / Q4 / fit at 6.2% + 6.2%
      wages 0.00 -> 3,000.00, tax +372.00 (employer +186.00, employees +186.00), 1 to check
      bo  0.00  ->  3,000.00  +3,000.00  +186.00  UNEXPLAINED
                                                  note: the employee is in no filing, so Q4 is assumed

    acme / statement / fit
      wages 3,000.00 -> 8,000.00, 1 to check
      ann  0.00  ->  5,000.00  +5,000.00  UNEXPLAINED
                                          note: the employee has no statement

    Totals for acme
      owed 372.00, overpaid 0.00
      collect from bo 186.00

    2 employees checked, 2 corrections, 2 unexplained.

    """
  expect Files { taxes: fit_only, filings, statements, rates: rate_rows }.run()
    == CommandResult { exit_code: 1, stdout }
}
