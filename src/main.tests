// These tests run the real main on a simulated machine.
import server/scenarios { CommandResult, run_command, start_command, write_file }

const taxes_csv = "tax,ceiling,regular,life\nincome,,yes,no\nstate,1000,yes,yes\n"
const filings_csv = """
  employer,employee,quarter,regular,life,income,state
  acme,ann,1,600,10,600,600
  acme,ann,2,100,0,100,100
  acme,bo,1,1200,0,1200,1000
  """
const statements_csv = """
  employer,employee,regular,life,income,state
  acme,ann,700,10,700,710
  acme,bo,1200,0,1200.01,1000
  """
const all_files = "taxes filings statements"

fn with_tool(scene: fn()) {
  scenarios.run(main, autostart: false, files: [], () => {
    write_file("taxes", taxes_csv)
    write_file("filings", filings_csv)
    write_file("statements", statements_csv)
    scene()
  })
}

test "corrections are printed by employee and quarter" with scenarios {
  expected = """
    acme / ann / state
      filings 700.00, statement 710.00, gap -10.00 (explained -10.00, unexplained 0.00)
      Q1  600.00  ->  610.00  +10.00  life of 10.00 left out in Q1

    acme / bo / income
      filings 1,200.00, statement 1,200.01, gap -0.01 (explained 0.00, unexplained -0.01)
      statement  1,200.01  ->  1,200.00  -0.01  UNEXPLAINED

    Totals for acme / income
      gap -0.01 (explained 0.00, unexplained -0.01)
      statement  1,900.01  ->  1,900.00  -0.01

    Totals for acme / state
      gap -10.00 (explained -10.00, unexplained 0.00)
      Q1  1,600.00  ->  1,610.00  +10.00

    2 employees checked, 2 corrections, 1 unexplained.

    """
  with_tool(() => {
    expect run_command(all_files) == CommandResult { exit_code: 1, stdout: expected }
  })
}

test "once they're made, there's nothing to correct" with scenarios {
  with_tool(() => {
    write_file("filings", filings_csv.replace("600,600", "600,610"))
    write_file("statements", statements_csv.replace("1200.01", "1200"))
    expect run_command(all_files)
      == CommandResult { stdout: "2 employees checked, 0 corrections, 0 unexplained.\n" }
  })
}

test "each explanation has a line, and so does a note" with scenarios {
  expected = """
    acme / cy / state
      filings 10.00, statement 0.00, gap +10.00 (explained -10.00, unexplained +20.00)
      Q1         10.00  ->  20.00  +10.00  regular of 10.00 left out in Q1
                                           or life of 10.00 left out in Q1
      statement   0.00  ->  20.00  +20.00  UNEXPLAINED
      note: the employee has no statement
    """
  with_tool(() => {
    write_file("filings", "{filings_csv}\nacme,cy,1,10,10,10,10")
    expect run_command(all_files).stdout.contains(expected)
  })
}

test "CSV has a row for each correction, and no formulas" with scenarios {
  // The library quotes all of a row in which a cell begins with a sign.
  expected = [
    "employer,employee,tax,form,filed,corrected,change,cause,note",
    `"acme","'=cy","state","statement","0.00","5.00","5.00","UNEXPLAINED",`
      + `"the employee has no statement"`,
    "acme,ann,state,Q1,600.00,610.00,10.00,life of 10.00 left out in Q1,",
    `"acme","bo","income","statement","1200.01","1200.00","-0.01","UNEXPLAINED",""`,
    "",
  ].join("\n")
  with_tool(() => {
    write_file("filings", "{filings_csv}\nacme,=cy,1,0,5,0,5")
    expect run_command("--format csv {all_files}")
      == CommandResult { exit_code: 1, stdout: expected }
  })
}

test "CSV names every explanation that fits" with scenarios {
  row = `"acme","cy","state","Q1","10.00","20.00","10.00",`
    + `"regular of 10.00 left out in Q1; or life of 10.00 left out in Q1",""`
  with_tool(() => {
    write_file("filings", "{filings_csv}\nacme,cy,1,10,10,10,10")
    write_file("statements", "{statements_csv}\nacme,cy,10,10,10,20")
    expect run_command("--format csv {all_files}").stdout.ends_with("\n{row}\n")
  })
}

test "missing exempt pay doesn't change which quarter loses missing taxable pay" with scenarios {
  meals = each(9, 50)
  with_tool(() => {
    write_file("taxes", "tax,ceiling,meals,bonus\nstate,,no,yes")
    write_file(
      "filings",
      "employer,employee,quarter,meals,bonus,state\na,b,1,{meals},50,50\na,b,2,0,7,7",
    )
    write_file("statements", "employer,employee,meals,bonus,state\na,b,0,7,7")
    printed = run_command(all_files).stdout
    expect printed.contains("Q1  50.00  ->  0.00") and printed.contains(" 1 correction,")
  })
}

test "bad input is refused with its file and line" with scenarios {
  with_tool(() => {
    expect run_command("taxes filings x")
      == CommandResult { exit_code: 2, stderr: "reconcile: x: no such file or folder\n" }
    expect run_command("taxes statements filings") == CommandResult {
      exit_code: 2,
      stderr: "reconcile: statements:1: the column \"quarter\" is missing\n",
    }

    expect run_command("taxes").exit_code == 2
    expect run_command("--help").stdout.contains("usage")
  })
}

table Input  | text: Str {
  taxes      | taxes_csv
  filings    | filings_csv
  statements | statements_csv
}

test "a refusal names the file that has the mistake, and nothing else is printed" with scenarios {
  input = each(Input.all)
  with_tool(() => {
    write_file(input.name, "{input.text}\n\"")
    line = input.text.count("\n") + 2
    expect run_command("--format csv {all_files}") == CommandResult {
      exit_code: 2,
      stderr: "reconcile: {input.name}:{line}: a quote isn't closed\n",
    }
  })
}

// Changes one byte of a file, or cuts the file off there.
test "a damaged file gives a whole report or none" (input: Input, position: u16, new_byte: u8?)
    with scenarios {
  var bytes = copy input.text.bytes
  index = Int(position) % bytes.size
  if new_byte is some(byte) { bytes[index] = byte } else { bytes.truncate(index) }
  with_tool(() => {
    write_file(input.name, bytes)
    outcome = run_command(all_files)
    if outcome.exit_code == 2 {
      expect outcome.stdout == "" and outcome.stderr.starts_with("reconcile: ")
    } else {
      expect outcome.exit_code is 0 | 1 and outcome.stdout.contains(" checked, ")
    }
  })
}

test "a reader that goes away ends the tool with 141" with scenarios {
  with_tool(() => {
    process = start_command(all_files)
    process.close_output()
    expect process.wait_for_exit(1m) == 141
  })
}

const readme: [u8] = embed "../README.md"
const example_files = embed "../example/"

test "the README shows what its example prints" with scenarios {
  with_tool(() => {
    for (name, contents) in example_files { write_file(name, contents) }
    outcome = run_command("taxes.csv filings.csv statements.csv")
    expect outcome.exit_code == 1 and readme.contains("```\n{outcome.stdout}```")
  })
}

test "a check that went entirely to a pre-tax deduction can be voided" with scenarios {
  with_tool(() => {
    write_file("taxes", "tax,ceiling,bonus,pension\nstate,,yes,no")
    write_file(
      "filings",
      "employer,employee,quarter,voids,bonus,pension,state\na,b,1,,90,-90,90\na,b,2,1,-90,90,0",
    )
    write_file("statements", "employer,employee,bonus,pension,state\na,b,0,0,0")
    outcome = run_command(all_files)
    expect outcome.stderr == ""
    expect outcome.stdout.contains("-90.00  Q1 check of 90.00 voided in Q2 but still counted in Q1")
  })
}

test "a wrong ceiling that two taxes have is named for both" with scenarios {
  with_tool(() => {
    write_file("taxes", "tax,ceiling,regular\nincome,,yes\nfuta,70,no\nstate,70,no")
    write_file("filings", "employer,employee,quarter,regular,income,futa,state\na,b,1,90,70,0,0")
    write_file("statements", "employer,employee,regular,income,futa,state\na,b,90,90,0,0")
    expect run_command(all_files).stdout.contains("the futa or state ceiling of 70.00 applied")
  })
}

const ss_and_futa = "tax,ceiling,regular,car\nss,184500,yes,yes\nfuta,7000,yes,yes\n"

fn expect_outcome(tax_rows: Str, filings: Str, statements: Str, expected: CommandResult) {
  with_tool(() => {
    write_file("taxes", tax_rows)
    write_file("filings", filings)
    write_file("statements", statements)
    expect run_command(all_files) == expected
  })
}

test "a benefit that Q1 was taxed on, and only the statement lists, needs no correction"
    with scenarios {
  filings = """
    employer,employee,quarter,regular,car,ss,futa
    acme,ann,Q1,9000,,9300,7000
    acme,ann,Q2,9000,,9000,0
    acme,ann,Q3,9000,,9000,0
    acme,ann,Q4,9000,,9000,0
    """
  statements = """
    employer,employee,regular,car,ss,futa
    acme,ann,36000,300,36300,7000
    """
  expected = "1 employee checked, 0 corrections, 0 unexplained.\n"
  expect_outcome(ss_and_futa, filings, statements, CommandResult { stdout: expected })
}

test "an employee who was left off Q1's filing is corrected in Q1" with scenarios {
  filings = """
    employer,employee,quarter,regular,car,ss,futa
    acme,bo,Q2,9000,,9000,0
    acme,bo,Q3,9000,,9000,0
    acme,bo,Q4,9000,,9000,0
    """
  statements = """
    employer,employee,regular,car,ss,futa
    acme,bo,36000,,36000,7000
    """
  expected = """
    acme / bo / ss
      filings 27,000.00, statement 36,000.00, gap -9,000.00 (explained -9,000.00, unexplained 0.00)
      Q1  0.00  ->  9,000.00  +9,000.00  statement's adjustment (regular +9,000.00) left out in Q1
      note: the statement's pay differs from the filings', so a quarter is assumed: regular +9,000.00 in Q1

    acme / bo / futa
      filings 0.00, statement 7,000.00, gap -7,000.00 (explained -7,000.00, unexplained 0.00)
      Q1  0.00  ->  7,000.00  +7,000.00  statement's adjustment (regular +9,000.00) left out in Q1
      note: the statement's pay differs from the filings', so a quarter is assumed: regular +9,000.00 in Q1

    Totals for acme / ss
      gap -9,000.00 (explained -9,000.00, unexplained 0.00)
      Q1  0.00  ->  9,000.00  +9,000.00

    Totals for acme / futa
      gap -7,000.00 (explained -7,000.00, unexplained 0.00)
      Q1  0.00  ->  7,000.00  +7,000.00

    1 employee checked, 2 corrections, 0 unexplained.

    """
  expect_outcome(ss_and_futa, filings, statements, CommandResult { exit_code: 1, stdout: expected })
}

test "extra pay moves with its deductions, and only to mend an earlier quarter" with scenarios {
  tax_rows = "tax,ceiling,regular,car,k401\nfit,,yes,yes,yes\nfuta,7000,yes,yes,no\n"
  filings = """
    employer,employee,quarter,regular,car,k401,fit,futa
    acme,cy,Q3,9000,,,9000,7000
    acme,cy,Q4,9000,,,9000,0
    acme,di,Q3,9000,50,,9000,7000
    acme,di,Q4,9000,,,9000,0
    acme,eve,Q3,9000,,-450,8550,0
    acme,eve,Q4,9000,,-450,8550,0
    """
  statements = """
    employer,employee,regular,car,k401,fit,futa
    acme,cy,18000,300,,18300,7000
    acme,di,18000,350,,18350,7000
    acme,eve,27000,,-1350,25650,7000
    """
  expected = """
    acme / cy / fit
      filings 18,000.00, statement 18,300.00, gap -300.00 (explained -300.00, unexplained 0.00)
      Q4  9,000.00  ->  9,300.00  +300.00  statement's adjustment (car +300.00) left out in Q4
      note: the statement's pay differs from the filings', so a quarter is assumed: car +300.00 in Q4

    acme / di / fit
      filings 18,000.00, statement 18,350.00, gap -350.00 (explained -350.00, unexplained 0.00)
      Q3  9,000.00  ->  9,050.00   +50.00  car of 50.00 left out in Q3
      Q4  9,000.00  ->  9,300.00  +300.00  statement's adjustment (car +300.00) left out in Q4
      note: the statement's pay differs from the filings', so a quarter is assumed: car +300.00 in Q4

    acme / eve / fit
      filings 17,100.00, statement 25,650.00, gap -8,550.00 (explained -8,550.00, unexplained 0.00)
      Q2  0.00  ->  8,550.00  +8,550.00  statement's adjustment (regular +9,000.00, k401 -450.00) left out in Q2
      note: the statement's pay differs from the filings', so a quarter is assumed: regular +9,000.00 in Q2, k401 -450.00 in Q2

    acme / eve / futa
      filings 0.00, statement 7,000.00, gap -7,000.00 (explained -7,000.00, unexplained 0.00)
      Q2  0.00  ->  7,000.00  +7,000.00  statement's adjustment (regular +9,000.00, k401 -450.00) left out in Q2
      note: the statement's pay differs from the filings', so a quarter is assumed: regular +9,000.00 in Q2

    Totals for acme / fit
      gap -9,200.00 (explained -9,200.00, unexplained 0.00)
      Q2       0.00  ->   8,550.00  +8,550.00
      Q3  26,550.00  ->  26,600.00     +50.00
      Q4  26,550.00  ->  27,150.00    +600.00

    Totals for acme / futa
      gap -7,000.00 (explained -7,000.00, unexplained 0.00)
      Q2  0.00  ->  7,000.00  +7,000.00

    3 employees checked, 5 corrections, 0 unexplained.

    """
  expect_outcome(tax_rows, filings, statements, CommandResult { exit_code: 1, stdout: expected })
}

test "a unit's lost statement is reported, and its filings stand" with scenarios {
  filings = """
    employer,employee,quarter,unit,voids,regular,car,ss,futa
    acme,ed,Q1,west,,9000,,9000,7000
    acme,ed,Q2,east,,8000,,8000,0
    acme,flo,Q1,west,,9000,,9000,7000
    acme,flo,Q2,east,,8000,,8000,0
    """
  statements = """
    employer,employee,unit,regular,car,ss,futa
    acme,ed,east,8000,,8000,0
    acme,flo,east,17000,,17000,7000
    """
  expected = """
    acme / ed / ss
      filings 17,000.00, statement 8,000.00, gap +9,000.00 (explained 0.00, unexplained +9,000.00)
      statement  8,000.00  ->  17,000.00  +9,000.00  UNEXPLAINED
      note: no statement from west

    acme / ed / futa
      filings 7,000.00, statement 0.00, gap +7,000.00 (explained 0.00, unexplained +7,000.00)
      statement  0.00  ->  7,000.00  +7,000.00  UNEXPLAINED
      note: no statement from west

    Totals for acme / ss
      gap +9,000.00 (explained 0.00, unexplained +9,000.00)
      statement  25,000.00  ->  34,000.00  +9,000.00

    Totals for acme / futa
      gap +7,000.00 (explained 0.00, unexplained +7,000.00)
      statement  7,000.00  ->  14,000.00  +7,000.00

    2 employees checked, 2 corrections, 2 unexplained.

    """
  expect_outcome(ss_and_futa, filings, statements, CommandResult { exit_code: 1, stdout: expected })
}

test "a total beside the units' statements is refused" with scenarios {
  filings = """
    employer,employee,quarter,unit,voids,regular,car,ss,futa
    acme,ed,Q1,west,,9000,,9000,7000
    acme,ed,Q2,east,,8000,,8000,0
    """
  statements = """
    employer,employee,unit,regular,car,ss,futa
    acme,ed,,17000,,17000,7000
    acme,ed,west,9000,,9000,7000
    acme,ed,east,8000,,8000,0
    """
  message = "statements:2: this statement has no unit, but line 3 has one for the same employee"
  expect_outcome(ss_and_futa, filings, statements, CommandResult {
    exit_code: 2,
    stderr: "reconcile: {message}\n",
  })
}

test "a void that's larger than its quarter's pay is refused" with scenarios {
  filings = """
    employer,employee,quarter,unit,voids,regular,car,ss,futa
    acme,al,Q1,,,1000,,0,0
    acme,al,Q2,,Q1,-1000,,0,0
    acme,fay,Q1,,,1000,,1000,1000
    acme,fay,Q2,,,9000,,9000,6000
    acme,fay,Q3,,,2000,,2000,0
    acme,fay,Q3,,Q1,-5000,,-5000,0
    """
  statements = """
    employer,employee,unit,regular,car,ss,futa
    acme,al,,,,,
    acme,fay,,7000,,7000,7000
    """
  message = "filings:7: the voids of Q1 take off 5,000.00 of regular, but line 4 paid 1,000.00"
  expect_outcome(ss_and_futa, filings, statements, CommandResult {
    exit_code: 2,
    stderr: "reconcile: {message}\n",
  })
}

test "opposite slips are only called a void from a dollar up" with scenarios {
  filings = """
    employer,employee,quarter,regular,car,ss,futa
    acme,gil,Q1,9000,,9000.01,7000
    acme,gil,Q2,9000,,8999.99,0
    acme,hal,Q1,9000,,9001,7000
    acme,hal,Q2,9000,,8999,0
    """
  statements = """
    employer,employee,regular,car,ss,futa
    acme,gil,18000,,18000,7000
    acme,hal,18000,,18000,7000
    """
  expected = """
    acme / gil / ss
      filings 18,000.00, statement 18,000.00, gap 0.00 (explained 0.00, unexplained 0.00)
      Q1  9,000.01  ->  9,000.00  -0.01  UNEXPLAINED
      Q2  8,999.99  ->  9,000.00  +0.01  UNEXPLAINED

    acme / hal / ss
      filings 18,000.00, statement 18,000.00, gap 0.00 (explained 0.00, unexplained 0.00)
      Q1  9,001.00  ->  9,000.00  -1.00  Q1 check of 1.00 voided in Q2, with no void on record
      Q2  8,999.00  ->  9,000.00  +1.00  Q1 check of 1.00 voided in Q2, with no void on record

    Totals for acme / ss
      gap 0.00 (explained 0.00, unexplained 0.00)
      Q1  18,001.01  ->  18,000.00  -1.01
      Q2  17,998.99  ->  18,000.00  +1.01

    2 employees checked, 4 corrections, 2 unexplained.

    """
  expect_outcome(ss_and_futa, filings, statements, CommandResult { exit_code: 1, stdout: expected })
}

test "an excess that mileage accounts for isn't blamed on a void as well" with scenarios {
  tax_rows = "tax,ceiling,regular,mileage\nfuta,7000,yes,no\n"
  filings = """
    employer,employee,quarter,regular,mileage,futa
    acme,ivy,Q1,2000,100,2100
    acme,ivy,Q2,2000,,1900
    acme,ivy,Q3,2000,,2000
    acme,ivy,Q4,2000,,900
    """
  statements = """
    employer,employee,regular,mileage,futa
    acme,ivy,8000,100,7000
    """
  expected = """
    acme / ivy / futa
      filings 6,900.00, statement 7,000.00, gap -100.00 (explained 0.00, unexplained -100.00)
      Q1  2,100.00  ->  2,000.00  -100.00  mileage of 100.00 wrongly counted in Q1
      Q2  1,900.00  ->  2,000.00  +100.00  UNEXPLAINED
      Q4    900.00  ->  1,000.00  +100.00  mileage of 100.00 wrongly counted in Q1

    Totals for acme / futa
      gap -100.00 (explained 0.00, unexplained -100.00)
      Q1  2,100.00  ->  2,000.00  -100.00
      Q2  1,900.00  ->  2,000.00  +100.00
      Q4    900.00  ->  1,000.00  +100.00

    1 employee checked, 3 corrections, 1 unexplained.

    """
  expect_outcome(tax_rows, filings, statements, CommandResult { exit_code: 1, stdout: expected })
}
