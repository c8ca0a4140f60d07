// These tests run the real main on a simulated machine.
import server/scenarios { CommandResult, run_command, start_command, write_file }

const taxes_csv = "tax,ceiling,regular,life\nincome,,yes,no\nstate,1000,yes,yes\n"
const filings_csv = """
  employer,employee,quarter,regular,life,income,state
  acme,ann,1,600,10,600,600
  acme,ann,2,100,0,100,100
  acme,bo,1,1200,0,1200,1000
  """
const statements_csv = """
  employer,employee,regular,life,income,state
  acme,ann,700,10,700,710
  acme,bo,1200,0,1200.01,1000
  """
const ann_and_bo = Files { taxes: taxes_csv, filings: filings_csv, statements: statements_csv }

pub data Files { taxes: [u8], filings: [u8], statements: [u8], rates: [u8]? = none }

// Runs the command on these files. If there are rates, it asks for the amended returns.
pub fn Files.run(self, options: Str = "") -> CommandResult {
  returns_option = if @rates is none { "" } else { "--returns rates.csv" }
  var outcome = CommandResult {}
  @on_machine(() => {
    outcome = run_command("taxes filings statements {returns_option} {options}")
  })

  outcome
}

fn Files.on_machine(self, scene: fn()) {
  scenarios.run(main, autostart: false, () => {
    write_file("taxes", @taxes)
    write_file("filings", @filings)
    write_file("statements", @statements)
    if @rates is some(contents) { write_file("rates.csv", contents) }
    scene()
  })
}

test "corrections are printed by employee and quarter" with scenarios {
  stdout = """
    acme / ann / state
      filings 700.00, statement 710.00, gap -10.00 (explained -10.00, unexplained 0.00)
      Q1  600.00  ->  610.00  +10.00  life of 10.00 left out in Q1

    acme / bo / income
      filings 1,200.00, statement 1,200.01, gap -0.01 (explained 0.00, unexplained -0.01)
      statement  1,200.01  ->  1,200.00  -0.01  UNEXPLAINED

    Totals for acme / income
      gap -0.01 (explained 0.00, unexplained -0.01)
      statement  1,900.01  ->  1,900.00  -0.01

    Totals for acme / state
      gap -10.00 (explained -10.00, unexplained 0.00)
      Q1  1,600.00  ->  1,610.00  +10.00

    2 employees checked, 2 corrections, 1 unexplained.

    """
  expect ann_and_bo.run() == CommandResult { exit_code: 1, stdout }
}

test "once they're made, there's nothing to correct" with scenarios {
  filings = filings_csv.replace("600,600", "600,610")
  statements = statements_csv.replace("1200.01", "1200")
  expect Files { taxes: taxes_csv, filings, statements }.run()
    == CommandResult { stdout: "2 employees checked, 0 corrections, 0 unexplained.\n" }
}

test "each explanation has a line, and so does a note" with scenarios {
  section = """
    acme / cy / state
      filings 10.00, statement 0.00, gap +10.00 (explained -10.00, unexplained +20.00)
      Q1         10.00  ->  20.00  +10.00  regular of 10.00 left out in Q1
                                           or life of 10.00 left out in Q1
      statement   0.00  ->  20.00  +20.00  UNEXPLAINED
      note: the employee has no statement
    """
  filings = "{filings_csv}\nacme,cy,1,10,10,10,10"
  expect Files { ..ann_and_bo, filings }.run().stdout.contains(section)
}

test "CSV has a row for each correction, and no formulas" with scenarios {
  // The library quotes all of a row in which a cell begins with a sign.
  stdout = [
    "employer,employee,tax,form,filed,corrected,change,cause,note",
    `"acme","'=cy","state","statement","0.00","5.00","5.00","UNEXPLAINED",`
      + `"the employee has no statement"`,
    "acme,ann,state,Q1,600.00,610.00,10.00,life of 10.00 left out in Q1,",
    `"acme","bo","income","statement","1200.01","1200.00","-0.01","UNEXPLAINED",""`,
    "",
  ].join("\n")
  filings = "{filings_csv}\nacme,=cy,1,0,5,0,5"
  expect Files { ..ann_and_bo, filings }.run("--format csv")
    == CommandResult { exit_code: 1, stdout }
}

test "CSV names every explanation that fits" with scenarios {
  row = `"acme","cy","state","Q1","10.00","20.00","10.00",`
    + `"regular of 10.00 left out in Q1; or life of 10.00 left out in Q1",""`
  filings = "{filings_csv}\nacme,cy,1,10,10,10,10"
  statements = "{statements_csv}\nacme,cy,10,10,10,20"
  printed = Files { taxes: taxes_csv, filings, statements }.run("--format csv").stdout
  expect printed.ends_with("\n{row}\n")
}

test "missing exempt pay doesn't change which quarter loses missing taxable pay" with scenarios {
  meals = each(9, 50)
  tax_rows = "tax,ceiling,meals,bonus\nstate,,no,yes"
  filings = "employer,employee,quarter,meals,bonus,state\na,b,1,{meals},50,50\na,b,2,0,7,7"
  statements = "employer,employee,meals,bonus,state\na,b,0,7,7"
  printed = Files { taxes: tax_rows, filings, statements }.run().stdout
  expect printed.contains("Q1  50.00  ->  0.00") and printed.contains(" 1 correction,")
}

test "bad input is refused with its file and line" with scenarios {
  ann_and_bo.on_machine(() => {
    expect run_command("taxes filings x")
      == CommandResult { exit_code: 2, stderr: "reconcile: x: no such file or folder\n" }
    expect run_command("taxes statements filings") == CommandResult {
      exit_code: 2,
      stderr: "reconcile: statements:1: the column \"quarter\" is missing\n",
    }

    expect run_command("taxes").exit_code == 2
    expect run_command("--help").stdout.contains("usage")
  })
}

table Input  | text: Str {
  taxes      | taxes_csv
  filings    | filings_csv
  statements | statements_csv
}

fn Input.replaced_by(self, contents: [u8]) -> Files {
  match self {
    :taxes => Files { ..ann_and_bo, taxes: contents }
    :filings => Files { ..ann_and_bo, filings: contents }
    :statements => Files { ..ann_and_bo, statements: contents }
  }
}

test "a refusal names the file that has the mistake, and nothing else is printed" with scenarios {
  input = each(Input.all)
  line = input.text.count("\n") + 2
  expect input.replaced_by("{input.text}\n\"").run("--format csv") == CommandResult {
    exit_code: 2,
    stderr: "reconcile: {input.name}:{line}: a quote isn't closed\n",
  }
}

// Changes one byte of a file, or cuts the file off there.
pub fn damaged(text: Str, position: Int, new_byte: u8?) -> List<u8> {
  var bytes = copy text.bytes
  index = position % bytes.size
  if new_byte is some(byte) { bytes[index] = byte } else { bytes.truncate(index) }
  bytes
}

test "a damaged file gives a whole report or none" (input: Input, position: u16, new_byte: u8?)
    with scenarios {
  outcome = input.replaced_by(damaged(input.text, position, new_byte)).run()
  if outcome.exit_code == 2 {
    expect outcome.stdout == "" and outcome.stderr.starts_with("reconcile: ")
  } else {
    expect outcome.exit_code is 0 | 1 and outcome.stdout.contains(" checked, ")
  }
}

test "a reader that goes away ends the tool with 141" with scenarios {
  ann_and_bo.on_machine(() => {
    process = start_command("taxes filings statements")
    process.close_output()
    expect process.wait_for_exit(1m) == 141
  })
}

const readme: [u8] = embed "../README.md"
const example_taxes: [u8] = embed "../example/taxes.csv"
const example_filings: [u8] = embed "../example/filings.csv"
const example_statements: [u8] = embed "../example/statements.csv"
const example_rates: [u8] = embed "../example/rates.csv"

pub const example: Files = Files {
  taxes: example_taxes,
  filings: example_filings,
  statements: example_statements,
  rates: example_rates,
}

test "the README shows what its example prints, with rates and without" with scenarios {
  outcome = each(example, Files { ..example, rates: none }).run()
  expect outcome.exit_code == 1 and readme.contains("```\n{outcome.stdout}```")
}

test "a check that went entirely to a pre-tax deduction can be voided" with scenarios {
  tax_rows = "tax,ceiling,bonus,pension\nstate,,yes,no"
  filings =
    "employer,employee,quarter,voids,bonus,pension,state\na,b,1,,90,-90,90\na,b,2,1,-90,90,0"
  statements = "employer,employee,bonus,pension,state\na,b,0,0,0"
  outcome = Files { taxes: tax_rows, filings, statements }.run()
  expect outcome.stderr == ""
  expect outcome.stdout.contains("-90.00  Q1 check of 90.00 voided in Q2 but still counted in Q1")
}

test "a wrong ceiling that two taxes have is named for both" with scenarios {
  tax_rows = "tax,ceiling,regular\nincome,,yes\nfuta,70,no\nstate,70,no"
  filings = "employer,employee,quarter,regular,income,futa,state\na,b,1,90,70,0,0"
  statements = "employer,employee,regular,income,futa,state\na,b,90,90,0,0"
  printed = Files { taxes: tax_rows, filings, statements }.run().stdout
  expect printed.contains("the futa or state ceiling of 70.00 applied")
}

const ss_and_futa = "tax,ceiling,regular,car\nss,184500,yes,yes\nfuta,7000,yes,yes\n"

test "a benefit that Q1 was taxed on, and only the statement lists, needs no correction"
    with scenarios {
  filings = """
    employer,employee,quarter,regular,car,ss,futa
    acme,ann,Q1,9000,,9300,7000
    acme,ann,Q2,9000,,9000,0
    acme,ann,Q3,9000,,9000,0
    acme,ann,Q4,9000,,9000,0
    """
  statements = """
    employer,employee,regular,car,ss,futa
    acme,ann,36000,300,36300,7000
    """
  stdout = "1 employee checked, 0 corrections, 0 unexplained.\n"
  expect Files { taxes: ss_and_futa, filings, statements }.run() == CommandResult { stdout }
}

test "an employee who was left off Q1's filing is corrected in Q1" with scenarios {
  filings = """
    employer,employee,quarter,regular,car,ss,futa
    acme,bo,Q2,9000,,9000,0
    acme,bo,Q3,9000,,9000,0
    acme,bo,Q4,9000,,9000,0
    """
  statements = """
    employer,employee,regular,car,ss,futa
    acme,bo,36000,,36000,7000
    """
  stdout = """
    acme / bo / ss
      filings 27,000.00, statement 36,000.00, gap -9,000.00 (explained -9,000.00, unexplained 0.00)
      Q1  0.00  ->  9,000.00  +9,000.00  statement's adjustment (regular +9,000.00) left out in Q1
      note: the statement's pay differs from the filings', so a quarter is assumed: regular +9,000.00 in Q1

    acme / bo / futa
      filings 0.00, statement 7,000.00, gap -7,000.00 (explained -7,000.00, unexplained 0.00)
      Q1  0.00  ->  7,000.00  +7,000.00  statement's adjustment (regular +9,000.00) left out in Q1
      note: the statement's pay differs from the filings', so a quarter is assumed: regular +9,000.00 in Q1

    Totals for acme / ss
      gap -9,000.00 (explained -9,000.00, unexplained 0.00)
      Q1  0.00  ->  9,000.00  +9,000.00

    Totals for acme / futa
      gap -7,000.00 (explained -7,000.00, unexplained 0.00)
      Q1  0.00  ->  7,000.00  +7,000.00

    1 employee checked, 2 corrections, 0 unexplained.

    """
  expect Files { taxes: ss_and_futa, filings, statements }.run()
    == CommandResult { exit_code: 1, stdout }
}

test "extra pay moves with its deductions, and only to mend an earlier quarter" with scenarios {
  tax_rows = "tax,ceiling,regular,car,k401\nfit,,yes,yes,yes\nfuta,7000,yes,yes,no\n"
  filings = """
    employer,employee,quarter,regular,car,k401,fit,futa
    acme,cy,Q3,9000,,,9000,7000
    acme,cy,Q4,9000,,,9000,0
    acme,di,Q3,9000,50,,9000,7000
    acme,di,Q4,9000,,,9000,0
    acme,eve,Q3,9000,,-450,8550,0
    acme,eve,Q4,9000,,-450,8550,0
    """
  statements = """
    employer,employee,regular,car,k401,fit,futa
    acme,cy,18000,300,,18300,7000
    acme,di,18000,350,,18350,7000
    acme,eve,27000,,-1350,25650,7000
    """
  stdout = """
    acme / cy / fit
      filings 18,000.00, statement 18,300.00, gap -300.00 (explained -300.00, unexplained 0.00)
      Q4  9,000.00  ->  9,300.00  +300.00  statement's adjustment (car +300.00) left out in Q4
      note: the statement's pay differs from the filings', so a quarter is assumed: car +300.00 in Q4

    acme / di / fit
      filings 18,000.00, statement 18,350.00, gap -350.00 (explained -350.00, unexplained 0.00)
      Q3  9,000.00  ->  9,050.00   +50.00  car of 50.00 left out in Q3
      Q4  9,000.00  ->  9,300.00  +300.00  statement's adjustment (car +300.00) left out in Q4
      note: the statement's pay differs from the filings', so a quarter is assumed: car +300.00 in Q4

    acme / eve / fit
      filings 17,100.00, statement 25,650.00, gap -8,550.00 (explained -8,550.00, unexplained 0.00)
      Q2  0.00  ->  8,550.00  +8,550.00  statement's adjustment (regular +9,000.00, k401 -450.00) left out in Q2
      note: the statement's pay differs from the filings', so a quarter is assumed: regular +9,000.00 in Q2, k401 -450.00 in Q2

    acme / eve / futa
      filings 0.00, statement 7,000.00, gap -7,000.00 (explained -7,000.00, unexplained 0.00)
      Q2  0.00  ->  7,000.00  +7,000.00  statement's adjustment (regular +9,000.00, k401 -450.00) left out in Q2
      note: the statement's pay differs from the filings', so a quarter is assumed: regular +9,000.00 in Q2

    Totals for acme / fit
      gap -9,200.00 (explained -9,200.00, unexplained 0.00)
      Q2       0.00  ->   8,550.00  +8,550.00
      Q3  26,550.00  ->  26,600.00     +50.00
      Q4  26,550.00  ->  27,150.00    +600.00

    Totals for acme / futa
      gap -7,000.00 (explained -7,000.00, unexplained 0.00)
      Q2  0.00  ->  7,000.00  +7,000.00

    3 employees checked, 5 corrections, 0 unexplained.

    """
  expect Files { taxes: tax_rows, filings, statements }.run()
    == CommandResult { exit_code: 1, stdout }
}

test "a unit's lost statement is reported, and its filings stand" with scenarios {
  filings = """
    employer,employee,quarter,unit,voids,regular,car,ss,futa
    acme,ed,Q1,west,,9000,,9000,7000
    acme,ed,Q2,east,,8000,,8000,0
    acme,flo,Q1,west,,9000,,9000,7000
    acme,flo,Q2,east,,8000,,8000,0
    """
  statements = """
    employer,employee,unit,regular,car,ss,futa
    acme,ed,east,8000,,8000,0
    acme,flo,east,17000,,17000,7000
    """
  stdout = """
    acme / ed / ss
      filings 17,000.00, statement 8,000.00, gap +9,000.00 (explained 0.00, unexplained +9,000.00)
      statement  8,000.00  ->  17,000.00  +9,000.00  UNEXPLAINED
      note: no statement from west

    acme / ed / futa
      filings 7,000.00, statement 0.00, gap +7,000.00 (explained 0.00, unexplained +7,000.00)
      statement  0.00  ->  7,000.00  +7,000.00  UNEXPLAINED
      note: no statement from west

    Totals for acme / ss
      gap +9,000.00 (explained 0.00, unexplained +9,000.00)
      statement  25,000.00  ->  34,000.00  +9,000.00

    Totals for acme / futa
      gap +7,000.00 (explained 0.00, unexplained +7,000.00)
      statement  7,000.00  ->  14,000.00  +7,000.00

    2 employees checked, 2 corrections, 2 unexplained.

    """
  expect Files { taxes: ss_and_futa, filings, statements }.run()
    == CommandResult { exit_code: 1, stdout }
}

test "a total beside the units' statements is refused" with scenarios {
  filings = """
    employer,employee,quarter,unit,voids,regular,car,ss,futa
    acme,ed,Q1,west,,9000,,9000,7000
    acme,ed,Q2,east,,8000,,8000,0
    """
  statements = """
    employer,employee,unit,regular,car,ss,futa
    acme,ed,,17000,,17000,7000
    acme,ed,west,9000,,9000,7000
    acme,ed,east,8000,,8000,0
    """
  message = "statements:2: this statement has no unit, but line 3 has one for the same employee"
  expect Files { taxes: ss_and_futa, filings, statements }.run()
    == CommandResult { exit_code: 2, stderr: "reconcile: {message}\n" }
}

test "a void that's larger than its quarter's pay is refused" with scenarios {
  filings = """
    employer,employee,quarter,unit,voids,regular,car,ss,futa
    acme,al,Q1,,,1000,,0,0
    acme,al,Q2,,Q1,-1000,,0,0
    acme,fay,Q1,,,1000,,1000,1000
    acme,fay,Q2,,,9000,,9000,6000
    acme,fay,Q3,,,2000,,2000,0
    acme,fay,Q3,,Q1,-5000,,-5000,0
    """
  statements = """
    employer,employee,unit,regular,car,ss,futa
    acme,al,,,,,
    acme,fay,,7000,,7000,7000
    """
  message = "filings:7: the voids of Q1 take off 5,000.00 of regular, but line 4 paid 1,000.00"
  expect Files { taxes: ss_and_futa, filings, statements }.run()
    == CommandResult { exit_code: 2, stderr: "reconcile: {message}\n" }
}

test "opposite slips are only called a void from a dollar up" with scenarios {
  filings = """
    employer,employee,quarter,regular,car,ss,futa
    acme,gil,Q1,9000,,9000.01,7000
    acme,gil,Q2,9000,,8999.99,0
    acme,hal,Q1,9000,,9001,7000
    acme,hal,Q2,9000,,8999,0
    """
  statements = """
    employer,employee,regular,car,ss,futa
    acme,gil,18000,,18000,7000
    acme,hal,18000,,18000,7000
    """
  stdout = """
    acme / gil / ss
      filings 18,000.00, statement 18,000.00, gap 0.00 (explained 0.00, unexplained 0.00)
      Q1  9,000.01  ->  9,000.00  -0.01  UNEXPLAINED
      Q2  8,999.99  ->  9,000.00  +0.01  UNEXPLAINED

    acme / hal / ss
      filings 18,000.00, statement 18,000.00, gap 0.00 (explained 0.00, unexplained 0.00)
      Q1  9,001.00  ->  9,000.00  -1.00  Q1 check of 1.00 voided in Q2, with no void on record
      Q2  8,999.00  ->  9,000.00  +1.00  Q1 check of 1.00 voided in Q2, with no void on record

    Totals for acme / ss
      gap 0.00 (explained 0.00, unexplained 0.00)
      Q1  18,001.01  ->  18,000.00  -1.01
      Q2  17,998.99  ->  18,000.00  +1.01

    2 employees checked, 4 corrections, 2 unexplained.

    """
  expect Files { taxes: ss_and_futa, filings, statements }.run()
    == CommandResult { exit_code: 1, stdout }
}

test "an excess that mileage accounts for isn't blamed on a void as well" with scenarios {
  tax_rows = "tax,ceiling,regular,mileage\nfuta,7000,yes,no\n"
  filings = """
    employer,employee,quarter,regular,mileage,futa
    acme,ivy,Q1,2000,100,2100
    acme,ivy,Q2,2000,,1900
    acme,ivy,Q3,2000,,2000
    acme,ivy,Q4,2000,,900
    """
  statements = """
    employer,employee,regular,mileage,futa
    acme,ivy,8000,100,7000
    """
  stdout = """
    acme / ivy / futa
      filings 6,900.00, statement 7,000.00, gap -100.00 (explained 0.00, unexplained -100.00)
      Q1  2,100.00  ->  2,000.00  -100.00  mileage of 100.00 wrongly counted in Q1
      Q2  1,900.00  ->  2,000.00  +100.00  UNEXPLAINED
      Q4    900.00  ->  1,000.00  +100.00  mileage of 100.00 wrongly counted in Q1

    Totals for acme / futa
      gap -100.00 (explained 0.00, unexplained -100.00)
      Q1  2,100.00  ->  2,000.00  -100.00
      Q2  1,900.00  ->  2,000.00  +100.00
      Q4    900.00  ->  1,000.00  +100.00

    1 employee checked, 3 corrections, 1 unexplained.

    """
  expect Files { taxes: tax_rows, filings, statements }.run()
    == CommandResult { exit_code: 1, stdout }
}

test "the corrections are printed as amended returns, with their tax" with scenarios {
  stdout = """
    acme / Q1 / social_security at 6.2% + 6.2%
      wages 24,000.00 -> 24,150.00, tax +18.60 (employer +9.30, employees +9.30), 0 to check
      ann  15,000.00  ->  15,150.00  +150.00  +9.30  group_life of 150.00 left out in Q1

    acme / Q2 / futa at 0.6% + 0%
      wages 7,000.00 -> 0.00, tax -42.00 (employer -42.00, employees 0.00), 0 to check
      bo  7,000.00  ->  0.00  -7,000.00  0.00  ceiling restarted after the Q2 transfer from ohio to texas

    acme / Q3 / social_security at 6.2% + 6.2%
      wages 14,000.00 -> 12,000.00, tax -248.00 (employer -124.00, employees -124.00), 0 to check
      cy  14,000.00  ->  12,000.00  -2,000.00  -124.00  Q3 check of 2,000.00 voided in Q4 but still counted in Q3

    acme / Q4 / social_security at 6.2% + 6.2%
      wages 15,012.34 -> 17,000.00, tax +246.47 (employer +123.24, employees +123.23), 1 to check
      cy   10,000.00  ->  12,000.00  +2,000.00  +124.00  Q3 check of 2,000.00 voided in Q4 and taken off Q4
      dee   5,012.34  ->   5,000.00     -12.34    -0.77  UNEXPLAINED

    Totals for acme
      owed 265.07, overpaid 290.00
      collect from ann 9.30
      repay dee 0.77

    4 employees checked, 5 corrections, 1 unexplained.

    """
  expect example.run() == CommandResult { exit_code: 1, stdout }
}

test "tax is rounded on the year so far, and statements carry none" with scenarios {
  tax_rows = """
    tax,ceiling,regular,life,meals
    medicare,,yes,yes,no
    """
  filings = """
    employer,employee,quarter,regular,life,meals,medicare
    acme,ann,Q1,5000,10,,5000
    acme,ann,Q2,5000,10,,5000
    acme,ann,Q3,5000,10,,5000
    acme,ann,Q4,5000,10,,5000
    acme,bo,Q1,4000,10,,4000
    acme,cy,Q1,3000,10,,3000
    acme,di,Q3,900,,10,910
    """
  statements = """
    employer,employee,regular,life,meals,medicare
    acme,ann,20000,40,,20000
    acme,bo,4000,10,,4010
    acme,cy,3000,10,,3010
    acme,di,900,,10,900
    """
  rate_rows = """
    tax,employer_rate,employee_rate
    medicare,1.45,1.45
    """
  stdout = """
    acme / Q1 / medicare at 1.45% + 1.45%
      wages 12,000.00 -> 12,030.00, tax +0.87 (employer +0.42, employees +0.45), 0 to check
      ann  5,000.00  ->  5,010.00  +10.00  +0.15  life of 10.00 left out in Q1
      bo   4,000.00  ->  4,010.00  +10.00  +0.15  life of 10.00 left out in Q1
      cy   3,000.00  ->  3,010.00  +10.00  +0.15  life of 10.00 left out in Q1

    acme / Q2 / medicare at 1.45% + 1.45%
      wages 5,000.00 -> 5,010.00, tax +0.29 (employer +0.15, employees +0.14), 0 to check
      ann  5,000.00  ->  5,010.00  +10.00  +0.14  life of 10.00 left out in Q2

    acme / Q3 / medicare at 1.45% + 1.45%
      wages 5,910.00 -> 5,910.00, tax 0.00 (employer 0.00, employees 0.00), 0 to check
      ann  5,000.00  ->  5,010.00  +10.00  +0.15  life of 10.00 left out in Q3
      di     910.00  ->    900.00  -10.00  -0.15  meals of 10.00 wrongly counted in Q3

    acme / Q4 / medicare at 1.45% + 1.45%
      wages 5,000.00 -> 5,010.00, tax +0.29 (employer +0.15, employees +0.14), 0 to check
      ann  5,000.00  ->  5,010.00  +10.00  +0.14  life of 10.00 left out in Q4

    acme / statement / medicare
      wages 27,920.00 -> 27,960.00, 0 to check
      ann  20,000.00  ->  20,040.00  +40.00  life of 40.00 left out for the year

    Totals for acme
      owed 1.45, overpaid 0.00
      collect from ann 0.58
      collect from bo 0.15
      collect from cy 0.15
      repay di 0.15

    4 employees checked, 8 corrections, 0 unexplained.

    """
  expect Files { taxes: tax_rows, filings, statements, rates: rate_rows }.run()
    == CommandResult { exit_code: 1, stdout }
}

test "each employer has its own rates and totals" with scenarios {
  tax_rows = """
    tax,ceiling,regular,car,meals
    sui,9000,yes,yes,no
    fit,,yes,no,no
    """
  filings = """
    employer,employee,quarter,regular,car,meals,sui,fit
    zeta,ed,Q1,6000,,,6000,6000
    zeta,ed,Q2,6000,,,6000,6000
    acme,ann,Q2,5000,200,,5000,5000
    acme,bo,Q2,5000,,200,5200,5200
    best,cy,Q1,1000,,,1000,1000
    """
  statements = """
    employer,employee,regular,car,meals,sui,fit
    zeta,ed,12000,,,9000,12000
    acme,ann,5000,200,,5200,5000
    acme,bo,5000,,200,5000,5000
    best,cy,1000,,,1000,1000
    """
  rate_rows = """
    employer,tax,employer_rate,employee_rate
    zeta,SUI,3.4125,0.07
    ,sui,2.7,0.07
    ,fit,0,0
    other,sui,5,0
    """
  stdout = """
    acme / Q2 / sui at 2.7% + 0.07%
      wages 10,200.00 -> 10,200.00, tax 0.00 (employer 0.00, employees 0.00), 0 to check
      ann  5,000.00  ->  5,200.00  +200.00  +0.14  car of 200.00 left out in Q2
      bo   5,200.00  ->  5,000.00  -200.00  -0.14  meals of 200.00 wrongly counted in Q2

    acme / Q2 / fit at 0% + 0%
      wages 10,200.00 -> 10,000.00, tax 0.00 (employer 0.00, employees 0.00), 0 to check
      bo  5,200.00  ->  5,000.00  -200.00  0.00  meals of 200.00 wrongly counted in Q2

    Totals for acme
      owed 0.00, overpaid 0.00
      collect from ann 0.14
      repay bo 0.14

    zeta / Q2 / sui at 3.4125% + 0.07%
      wages 6,000.00 -> 3,000.00, tax -104.48 (employer -102.38, employees -2.10), 0 to check
      ed  6,000.00  ->  3,000.00  -3,000.00  -2.10  no ceiling applied

    Totals for zeta
      owed 0.00, overpaid 104.48
      repay ed 2.10

    4 employees checked, 4 corrections, 0 unexplained.

    """
  expect Files { taxes: tax_rows, filings, statements, rates: rate_rows }.run()
    == CommandResult { exit_code: 1, stdout }
}

test "in a return, ties and notes go beneath their row" with scenarios {
  tax_rows = """
    tax,ceiling,regular,car,life
    ss,184500,yes,yes,yes
    """
  filings = """
    employer,employee,quarter,unit,regular,car,life,ss
    acme,ann,Q4,west,9000,50,50,9050
    acme,bo,Q4,west,9000,,,9000
    acme,cy,Q3,west,2000,,,2000
    acme,cy,Q4,east,3000,,,3000
    """
  statements = """
    employer,employee,unit,regular,car,life,ss
    acme,ann,west,9000,50,50,9100
    acme,bo,west,9000,300,,9300
    acme,cy,east,3000,,,3000
    """
  rate_rows = """
    tax,employer_rate,employee_rate
    ss,6.2,6.2
    """
  stdout = """
    acme / Q4 / ss at 6.2% + 6.2%
      wages 21,050.00 -> 21,400.00, tax +43.40 (employer +21.70, employees +21.70), 1 to check
      ann  9,050.00  ->  9,100.00   +50.00   +3.10  car of 50.00 left out in Q4
                                                    or life of 50.00 left out in Q4
      bo   9,000.00  ->  9,300.00  +300.00  +18.60  statement's adjustment (car +300.00) left out in Q4
                                                    note: the statement's pay differs from the filings', so a quarter is assumed: car +300.00 in Q4

    acme / statement / ss
      wages 21,400.00 -> 23,400.00, 1 to check
      cy  3,000.00  ->  5,000.00  +2,000.00  UNEXPLAINED
                                             note: no statement from west

    Totals for acme
      owed 43.40, overpaid 0.00
      collect from ann 3.10
      collect from bo 18.60

    3 employees checked, 3 corrections, 1 unexplained.

    """
  expect Files { taxes: tax_rows, filings, statements, rates: rate_rows }.run()
    == CommandResult { exit_code: 1, stdout }
}

const ss_and_futa_rates = "tax,employer_rate,employee_rate\nss,6.2,6.2\nfuta,0.6,0\n"

const all_right = Files {
  taxes: ss_and_futa,
  filings: """
    employer,employee,quarter,regular,car,ss,futa
    acme,bo,Q1,800,,800,800
    zeta,ed,Q1,900,,900,900
    """,
  statements: """
    employer,employee,regular,car,ss,futa
    acme,bo,800,,800,800
    zeta,ed,900,,900,900
    """,
  rates: ss_and_futa_rates,
}

const car_left_out = Files {
  taxes: ss_and_futa,
  filings: """
    employer,employee,quarter,regular,car,ss,futa
    acme,ann,Q1,5000,125,5000,5000
    acme,bo,Q1,800,,800,800
    """,
  statements: """
    employer,employee,regular,car,ss,futa
    acme,ann,5000,125,5000,5125
    acme,bo,800,,800,800
    """,
  rates: ss_and_futa_rates,
}

test "with nothing to correct, there are no returns" with scenarios {
  expect all_right.run()
    == CommandResult { stdout: "2 employees checked, 0 corrections, 0 unexplained.\n" }
}

test "an employer that lacks a rate is refused, even with nothing to correct" with scenarios {
  rate_rows = "employer,tax,employer_rate,employee_rate\n,ss,6.2,6.2\nacme,futa,0.6,0\n"
  refused = CommandResult {
    exit_code: 2,
    stderr: "reconcile: rates.csv: zeta has no rate for futa\n",
  }

  options = each("", "--format csv")
  expect Files { ..all_right, rates: rate_rows }.run(options) == refused

  // It's enough to be in the statements.
  statements = "employer,employee,regular,car,ss,futa\nzeta,ed,,,,"
  expect Files { ..car_left_out, statements, rates: rate_rows }.run(options) == refused
}

test "damaged rates give whole returns or none" (position: u8, new_byte: u8?) with scenarios {
  outcome = Files { ..car_left_out, rates: damaged(ss_and_futa_rates, position, new_byte) }.run()
  if outcome.exit_code == 2 {
    expect outcome.stdout == "" and outcome.stderr.starts_with("reconcile: rates.csv:")
  } else {
    expect outcome.exit_code == 1 and outcome.stdout.ends_with("3 corrections, 0 unexplained.\n")
  }
}

test "an empty rate is refused with its file and line" with scenarios {
  rate_rows = "tax,employer_rate,employee_rate\nss,6.2,6.2\nfuta,0.6,\n"
  stderr = "reconcile: rates.csv:3: employee_rate: expected a percentage from 0 to 100"
    + " with up to four decimals, such as 1.45, but found \"\"\n"
  expect Files { ..car_left_out, rates: rate_rows }.run() == CommandResult { exit_code: 2, stderr }
}

test "in CSV, each return has a row of totals and then its corrections" with scenarios {
  stdout = """
    employer,form,tax,employee,filed,corrected,change,tax_change,employee_share,cause,note
    acme,Q1,ss,,5800.00,5925.00,125.00,15.50,7.75,,
    acme,Q1,ss,ann,5000.00,5125.00,125.00,,7.75,car of 125.00 left out in Q1,
    acme,Q1,futa,,5800.00,5925.00,125.00,0.75,0.00,,
    acme,Q1,futa,ann,5000.00,5125.00,125.00,,0.00,car of 125.00 left out in Q1,
    acme,statement,ss,,5800.00,5925.00,125.00,,,,
    acme,statement,ss,ann,5000.00,5125.00,125.00,,,car of 125.00 left out in Q1,

    """
  expect car_left_out.run("--format csv") == CommandResult { exit_code: 1, stdout }
}

test "the returns' CSV has ties and notes, and no formulas" with scenarios {
  filings = "employer,employee,quarter,regular,life,income,state\nacme,=cy,1,10,10,10,10"
  statements = "employer,employee,regular,life,income,state"
  rate_rows = "tax,employer_rate,employee_rate\nincome,0,0\nstate,100,10"
  note = `"the employee has no statement"`
  stdout = [
    "employer,form,tax,employee,filed,corrected,change,tax_change,employee_share,cause,note",
    "acme,Q1,state,,10.00,20.00,10.00,11.00,1.00,,",
    `"acme","Q1","state","'=cy","10.00","20.00","10.00","","1.00",`
      + `"regular of 10.00 left out in Q1; or life of 10.00 left out in Q1",`
      + note,
    "acme,statement,income,,0.00,10.00,10.00,,,,",
    `"acme","statement","income","'=cy","0.00","10.00","10.00","","","UNEXPLAINED",` + note,
    "acme,statement,state,,0.00,20.00,20.00,,,,",
    `"acme","statement","state","'=cy","0.00","20.00","20.00","","","UNEXPLAINED",` + note,
    "",
  ].join("\n")
  expect Files { taxes: taxes_csv, filings, statements, rates: rate_rows }.run("--format csv")
    == CommandResult { exit_code: 1, stdout }
}

const ss_only = "tax,ceiling,regular,car\nss,184500,yes,yes\n"

const rounded = Files {
  taxes: ss_only,
  filings: """
    employer,employee,quarter,regular,car,ss
    acme,ann,Q1,5000,41.67,5041.65
    acme,ann,Q2,5000,41.67,5041.67
    acme,bo,Q1,3000,,3000
    """,
  statements: """
    employer,employee,regular,car,ss
    acme,ann,10000,83.34,10083.32
    acme,bo,3000,,3000
    """,
}

test "a slip within the tolerance stands, and leaves nothing to correct" with scenarios {
  stdout = "2 employees checked, 0 corrections, 0 unexplained, 1 within tolerance.\n"
  options = each("--tolerance 0.05", "--tolerance 0.02", "--tolerance ' 0.050 '")
  expect rounded.run(options) == CommandResult { stdout }
}

test "a tolerance of zero is accepted, and counts no year" with scenarios {
  stdout = ann_and_bo.run().stdout.replace("unexplained.", "unexplained, 0 within tolerance.")
  expect ann_and_bo.run("--tolerance 0") == CommandResult { exit_code: 1, stdout }
}

test "a tolerance that's empty, negative or malformed is refused" with scenarios {
  amount = each("0.005", "-1", "-0.01", "", " ", "5c", "1e-2", "1,000")
  stderr = "reconcile: --tolerance: expected dollars and whole cents from zero up, such as 0.05,"
    + " but found \"{amount}\"\n"
  expect rounded.run("--tolerance '{amount}'") == CommandResult { exit_code: 2, stderr }
}

test "a year stands whole or not at all, and is then totaled as filed" with scenarios {
  filings = """
    employer,employee,quarter,regular,car,ss
    acme,ann,Q1,1000,,1000.05
    acme,ann,Q2,1000,,999.95
    acme,bo,Q1,2000,,2000.06
    acme,bo,Q2,2000,,1999.94
    acme,cy,Q1,3000,,2999.97
    acme,cy,Q2,3000,,2999.96
    """
  statements = """
    employer,employee,regular,car,ss
    acme,ann,2000,,2000
    acme,bo,4000,,4000
    acme,cy,6000,,5999.93
    """
  stdout = """
    acme / bo / ss
      filings 4,000.00, statement 4,000.00, gap 0.00 (explained 0.00, unexplained 0.00)
      Q1  2,000.06  ->  2,000.00  -0.06  UNEXPLAINED
      Q2  1,999.94  ->  2,000.00  +0.06  UNEXPLAINED

    acme / cy / ss
      filings 5,999.93, statement 5,999.93, gap 0.00 (explained 0.00, unexplained 0.00)
      Q1         2,999.97  ->  3,000.00  +0.03  UNEXPLAINED
      Q2         2,999.96  ->  3,000.00  +0.04  UNEXPLAINED
      statement  5,999.93  ->  6,000.00  +0.07  UNEXPLAINED

    Totals for acme / ss
      gap 0.00 (explained 0.00, unexplained 0.00)
      Q1          6,000.08  ->   6,000.05  -0.03
      Q2          5,999.85  ->   5,999.95  +0.10
      statement  11,999.93  ->  12,000.00  +0.07

    3 employees checked, 5 corrections, 5 unexplained, 1 within tolerance.

    """
  expect Files { taxes: ss_only, filings, statements }.run("--tolerance 0.05")
    == CommandResult { exit_code: 1, stdout }
}

test "a year with a gap, a cause or a note doesn't stand" with scenarios {
  filings = """
    employer,employee,quarter,regular,car,ss
    acme,dee,Q1,1000,,1000.01
    acme,eve,Q1,2000,0.03,2000
    acme,fay,Q1,3000,,3000.05
    """
  statements = """
    employer,employee,regular,car,ss
    acme,dee,1000,,1000
    acme,eve,2000,0.03,2000
    acme,fay,3000.02,,3000.05
    """
  stdout = """
    acme / dee / ss
      filings 1,000.01, statement 1,000.00, gap +0.01 (explained 0.00, unexplained +0.01)
      Q1  1,000.01  ->  1,000.00  -0.01  UNEXPLAINED

    acme / eve / ss
      filings 2,000.00, statement 2,000.00, gap 0.00 (explained 0.00, unexplained 0.00)
      Q1         2,000.00  ->  2,000.03  +0.03  car of 0.03 left out in Q1
      statement  2,000.00  ->  2,000.03  +0.03  car of 0.03 left out in Q1

    acme / fay / ss
      filings 3,000.05, statement 3,000.05, gap 0.00 (explained 0.00, unexplained 0.00)
      Q1         3,000.05  ->  3,000.02  -0.03  UNEXPLAINED
      statement  3,000.05  ->  3,000.02  -0.03  UNEXPLAINED
      note: the statement's pay differs from the filings', so a quarter is assumed: regular +0.02 in Q1

    Totals for acme / ss
      gap +0.01 (explained 0.00, unexplained +0.01)
      Q1  6,000.06  ->  6,000.05  -0.01

    3 employees checked, 5 corrections, 3 unexplained, 0 within tolerance.

    """
  expect Files { taxes: ss_only, filings, statements }.run("--tolerance 1")
    == CommandResult { exit_code: 1, stdout }
}

test "each tax stands or is corrected alone, and the CSV has no count" with scenarios {
  tax_rows = ss_only + "medicare,,yes,yes\n"
  filings = """
    employer,employee,quarter,regular,car,ss,medicare
    acme,ann,Q1,5000,40,5039.98,5000
    acme,bo,Q1,3000,,2999.99,2999.99
    acme,bo,Q2,3000,200,3000,3200
    """
  statements = """
    employer,employee,regular,car,ss,medicare
    acme,ann,5000,40,5039.98,5000
    acme,bo,6000,200,5999.99,6199.99
    """
  stdout = """
    employer,employee,tax,form,filed,corrected,change,cause,note
    acme,ann,medicare,Q1,5000.00,5040.00,40.00,car of 40.00 left out in Q1,
    acme,ann,medicare,statement,5000.00,5040.00,40.00,car of 40.00 left out in Q1,
    acme,bo,ss,Q1,2999.99,3000.00,0.01,UNEXPLAINED,
    acme,bo,ss,Q2,3000.00,3200.00,200.00,car of 200.00 left out in Q2,
    acme,bo,ss,statement,5999.99,6200.00,200.01,UNEXPLAINED,

    """
  expect Files { taxes: tax_rows, filings, statements }.run("--tolerance 0.02 --format csv")
    == CommandResult { exit_code: 1, stdout }
}

test "in the returns, a year that stands counts as filed and carries no tax" with scenarios {
  filings = """
    employer,employee,quarter,regular,car,ss
    acme,ann,Q1,5000,,5000.40
    acme,ann,Q2,5000,,5000.50
    acme,bo,Q1,3000,100,3000
    acme,bo,Q2,3000,100,3100
    """
  statements = """
    employer,employee,regular,car,ss
    acme,ann,10000,,10000.90
    acme,bo,6000,200,6100
    """
  as_text = """
    acme / Q1 / ss at 6.2% + 6.2%
      wages 8,000.40 -> 8,100.40, tax +12.40 (employer +6.20, employees +6.20), 0 to check
      bo  3,000.00  ->  3,100.00  +100.00  +6.20  car of 100.00 left out in Q1

    acme / statement / ss
      wages 16,100.90 -> 16,200.90, 0 to check
      bo  6,100.00  ->  6,200.00  +100.00  car of 100.00 left out in Q1

    Totals for acme
      owed 12.40, overpaid 0.00
      collect from bo 6.20

    2 employees checked, 2 corrections, 0 unexplained, 1 within tolerance.

    """
  as_csv = """
    employer,form,tax,employee,filed,corrected,change,tax_change,employee_share,cause,note
    acme,Q1,ss,,8000.40,8100.40,100.00,12.40,6.20,,
    acme,Q1,ss,bo,3000.00,3100.00,100.00,,6.20,car of 100.00 left out in Q1,
    acme,statement,ss,,16100.90,16200.90,100.00,,,,
    acme,statement,ss,bo,6100.00,6200.00,100.00,,,car of 100.00 left out in Q1,

    """
  rate_rows = "tax,employer_rate,employee_rate\nss,6.2,6.2\n"
  files = Files { taxes: ss_only, filings, statements, rates: rate_rows }
  expect files.run("--tolerance 1.00") == CommandResult { exit_code: 1, stdout: as_text }
  expect files.run("--tolerance 1.00 --format csv")
    == CommandResult { exit_code: 1, stdout: as_csv }
}

test "a slip over the ceiling is corrected, however small" with scenarios {
  filings = """
    employer,employee,quarter,regular,car,ss,futa
    acme,ann,Q1,9000,,9000.02,7000.02
    """
  statements = "employer,employee,regular,car,ss,futa\nacme,ann,9000,,9000.02,7000.02"
  stdout = """
    acme / ann / futa
      filings 7,000.02, statement 7,000.02, gap 0.00 (explained 0.00, unexplained 0.00)
      Q1         7,000.02  ->  7,000.00  -0.02  UNEXPLAINED
      statement  7,000.02  ->  7,000.00  -0.02  UNEXPLAINED

    Totals for acme / futa
      gap 0.00 (explained 0.00, unexplained 0.00)
      Q1         7,000.02  ->  7,000.00  -0.02
      statement  7,000.02  ->  7,000.00  -0.02

    1 employee checked, 2 corrections, 2 unexplained, 1 within tolerance.

    """
  expect Files { taxes: ss_and_futa, filings, statements }.run("--tolerance 0.05")
    == CommandResult { exit_code: 1, stdout }
}

const fit_only = "tax,ceiling,regular,bonus,k401\nfit,,yes,yes,yes\n"

test "one unit's voided check doesn't cancel another unit's extra pay" with scenarios {
  filings = """
    employer,employee,quarter,unit,voids,regular,bonus,k401,fit
    acme,ann,Q1,east,,5000,,,4000
    acme,ann,Q2,east,Q1,-1000,,,
    acme,ann,Q3,west,,5000,,,6000
    """
  statements = """
    employer,employee,unit,regular,bonus,k401,fit
    acme,ann,east,4000,,,4000
    acme,ann,west,6000,,,6000
    """
  stdout = "1 employee checked, 0 corrections, 0 unexplained.\n"
  expect Files { taxes: fit_only, filings, statements }.run() == CommandResult { stdout }
}

test "nor does it hide the tax that's owed on that pay" with scenarios {
  filings = """
    employer,employee,quarter,unit,voids,regular,bonus,k401,fit
    acme,ann,Q1,east,,5000,,,4000
    acme,ann,Q2,east,Q1,-1000,,,
    acme,ann,Q3,west,,5000,,,5000
    """
  statements = """
    employer,employee,unit,regular,bonus,k401,fit
    acme,ann,east,4000,,,4000
    acme,ann,west,6000,,,6000
    """
  stdout = """
    acme / Q3 / fit at 6.2% + 6.2%
      wages 5,000.00 -> 6,000.00, tax +124.00 (employer +62.00, employees +62.00), 1 to check
      ann  5,000.00  ->  6,000.00  +1,000.00  +62.00  statement's adjustment (regular +1,000.00) left out in Q3
                                                      note: the statement's pay differs from the filings', so a quarter is assumed: regular +1,000.00 in Q3

    Totals for acme
      owed 124.00, overpaid 0.00
      collect from ann 62.00

    1 employee checked, 1 correction, 0 unexplained.

    """
  rate_rows = "tax,employer_rate,employee_rate\nfit,6.2,6.2\n"
  expect Files { taxes: fit_only, filings, statements, rates: rate_rows }.run()
    == CommandResult { exit_code: 1, stdout }
}

test "a unit's statement is out of date, though another unit's has extra pay" with scenarios {
  filings = """
    employer,employee,quarter,unit,voids,regular,bonus,k401,fit
    acme,ann,Q1,east,,5000,,,4000
    acme,ann,Q2,east,Q1,-1000,,,
    acme,ann,Q3,west,,5000,,,5300
    """
  statements = """
    employer,employee,unit,regular,bonus,k401,fit
    acme,ann,east,5000,,,5000
    acme,ann,west,5300,,,5300
    """
  stdout = """
    acme / ann / fit
      filings 9,300.00, statement 10,300.00, gap -1,000.00 (explained -1,000.00, unexplained 0.00)
      statement  10,300.00  ->  9,300.00  -1,000.00  Q1 check of 1,000.00 voided in Q2 but still counted in Q1
      note: the statement's pay differs from the filings', so a quarter is assumed: regular +300.00 in Q3

    Totals for acme / fit
      gap -1,000.00 (explained -1,000.00, unexplained 0.00)
      statement  10,300.00  ->  9,300.00  -1,000.00

    1 employee checked, 1 correction, 0 unexplained.

    """
  expect Files { taxes: fit_only, filings, statements }.run()
    == CommandResult { exit_code: 1, stdout }
}

test "a statement for the whole year's pay can have any unit's voided check" with scenarios {
  filings = """
    employer,employee,quarter,unit,voids,regular,bonus,k401,fit
    acme,ann,Q1,east,,5000,,,4000
    acme,ann,Q2,east,Q1,-1000,,,
    acme,ann,Q3,west,,5000,,,5000
    acme,bo,Q1,east,,5000,,,4000
    acme,bo,Q2,east,Q1,-1000,,,
    acme,bo,Q3,west,,5000,,,5000
    """
  statements = """
    employer,employee,unit,regular,bonus,k401,fit
    acme,ann,west,10000,,,10000
    acme,bo,,10000,,,10000
    """
  stdout = """
    acme / ann / fit
      filings 9,000.00, statement 10,000.00, gap -1,000.00 (explained -1,000.00, unexplained 0.00)
      statement  10,000.00  ->  9,000.00  -1,000.00  Q1 check of 1,000.00 voided in Q2 but still counted in Q1

    acme / bo / fit
      filings 9,000.00, statement 10,000.00, gap -1,000.00 (explained -1,000.00, unexplained 0.00)
      statement  10,000.00  ->  9,000.00  -1,000.00  Q1 check of 1,000.00 voided in Q2 but still counted in Q1

    Totals for acme / fit
      gap -2,000.00 (explained -2,000.00, unexplained 0.00)
      statement  20,000.00  ->  18,000.00  -2,000.00

    2 employees checked, 2 corrections, 0 unexplained.

    """
  expect Files { taxes: fit_only, filings, statements }.run()
    == CommandResult { exit_code: 1, stdout }
}

test "a further deduction doesn't make pay that changed category go missing" with scenarios {
  filings = """
    employer,employee,quarter,regular,bonus,k401,fit
    acme,ann,Q1,5000,500,,5500
    acme,ann,Q4,5000,,,4900
    """
  statements = """
    employer,employee,regular,bonus,k401,fit
    acme,ann,10600,,-200,10400
    """
  stdout = "1 employee checked, 0 corrections, 0 unexplained.\n"
  expect Files { taxes: fit_only, filings, statements }.run() == CommandResult { stdout }
}

test "nor does it take back another quarter's refund" with scenarios {
  filings = """
    employer,employee,quarter,regular,bonus,k401,fit
    acme,ann,Q1,5000,,40,5040
    acme,ann,Q4,5000,,-100,4800
    acme,bo,Q1,5000,,40,5040
    acme,bo,Q4,5000,,-100,4700
    """
  statements = """
    employer,employee,regular,bonus,k401,fit
    acme,ann,10000,100,-260,9840
    acme,bo,10000,,-260,9740
    """
  stdout = "2 employees checked, 0 corrections, 0 unexplained.\n"
  expect Files { taxes: fit_only, filings, statements }.run() == CommandResult { stdout }
}

test "further deductions can be in any quarter, and can reduce only some taxes" with scenarios {
  tax_rows = """
    tax,ceiling,regular,bonus,k401,health
    fit,,yes,yes,yes,yes
    ss,184500,yes,yes,no,yes
    """
  filings = """
    employer,employee,quarter,regular,bonus,k401,health,fit,ss
    acme,ann,Q1,5000,500,,,5500,5500
    acme,ann,Q4,5000,,,,4750,4950
    acme,bo,Q1,5000,500,,,5500,5500
    acme,bo,Q2,5000,,,,4900,5100
    acme,bo,Q4,5000,,,,5000,5000
    acme,cy,Q1,5000,,-100,,4700,5000
    acme,cy,Q4,5000,,40,,5040,5000
    """
  statements = """
    employer,employee,regular,bonus,k401,health,fit,ss
    acme,ann,10500,,-200,-50,10250,10450
    acme,bo,15600,,-200,,15400,15600
    acme,cy,10000,,-260,,9740,10000
    """
  stdout = "3 employees checked, 0 corrections, 0 unexplained.\n"
  expect Files { taxes: tax_rows, filings, statements }.run() == CommandResult { stdout }
}

test "a statement inherits two quarters' causes, beside a year of slips that stands"
    with scenarios {
  tax_rows = """
    tax,ceiling,regular,life
    fit,,yes,yes
    """
  filings = """
    employer,employee,quarter,regular,life,fit
    acme,ann,Q1,5000,12.34,5000
    acme,ann,Q2,5000,12.34,5000
    acme,ann,Q3,5000,12.34,5012.34
    acme,ann,Q4,5000,12.34,5012.34
    acme,bo,Q1,3000,12.34,3012.35
    acme,bo,Q2,3000,12.34,3012.35
    acme,bo,Q3,3000,12.34,3012.35
    acme,bo,Q4,3000,12.34,3012.35
    """
  statements = """
    employer,employee,regular,life,fit
    acme,ann,20000,49.36,20024.68
    acme,bo,12000,49.36,12049.40
    """
  stdout = """
    acme / ann / fit
      filings 20,024.68, statement 20,024.68, gap 0.00 (explained 0.00, unexplained 0.00)
      Q1          5,000.00  ->   5,012.34  +12.34  life of 12.34 left out in Q1
      Q2          5,000.00  ->   5,012.34  +12.34  life of 12.34 left out in Q2
      statement  20,024.68  ->  20,049.36  +24.68  life of 12.34 left out in Q1 and life of 12.34 left out in Q2

    Totals for acme / fit
      gap 0.00 (explained 0.00, unexplained 0.00)
      Q1          8,012.35  ->   8,024.69  +12.34
      Q2          8,012.35  ->   8,024.69  +12.34
      statement  32,074.08  ->  32,098.76  +24.68

    2 employees checked, 3 corrections, 0 unexplained, 1 within tolerance.

    """
  expect Files { taxes: tax_rows, filings, statements }.run("--tolerance 0.05")
    == CommandResult { exit_code: 1, stdout }
}
