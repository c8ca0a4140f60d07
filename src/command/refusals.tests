// Runs the command on files that it has to refuse.
import server/scenarios { CommandResult }
import ../main {
  Files, ann_and_bo, damaged, filings_csv, fit_only, ss_and_futa, statements_csv, taxes_csv,
}

table Input  | text: Str {
  taxes      | taxes_csv
  filings    | filings_csv
  statements | statements_csv
}

fn Input.replaced_by(self, contents: [u8]) -> Files {
  match self {
    :taxes => Files { ..ann_and_bo, taxes: contents }
    :filings => Files { ..ann_and_bo, filings: contents }
    :statements => Files { ..ann_and_bo, statements: contents }
  }
}

test "a refusal names the file that has the mistake, and nothing else is printed" with scenarios {
  input = each(Input.all)
  line = input.text.count("\n") + 2
  expect input.replaced_by("{input.text}\n\"").run("--format csv") == CommandResult {
    exit_code: 2,
    stderr: "reconcile: {input.name}:{line}: a quote isn't closed\n",
  }
}

test "a damaged file gives a whole report or none" (input: Input, position: u16, new_byte: u8?)
    with scenarios {
  outcome = input.replaced_by(damaged(input.text, position, new_byte)).run()
  if outcome.exit_code == 2 {
    expect outcome.stdout == "" and outcome.stderr.starts_with("reconcile: ")
  } else {
    expect outcome.exit_code is 0 | 1 and outcome.stdout.contains(" checked, ")
  }
}

test "a total beside the units' statements is refused" with scenarios {
  filings = """
    employer,employee,quarter,unit,voids,regular,car,ss,futa
    acme,ed,Q1,west,,9000,,9000,7000
    acme,ed,Q2,east,,8000,,8000,0
    """
  statements = """
    employer,employee,unit,regular,car,ss,futa
    acme,ed,,17000,,17000,7000
    acme,ed,west,9000,,9000,7000
    acme,ed,east,8000,,8000,0
    """
  message = "statements:2: this statement has no unit, but line 3 has one for the same employee"
  expect Files { taxes: ss_and_futa, filings, statements }.run()
    == CommandResult { exit_code: 2, stderr: "reconcile: {message}\n" }
}

test "a void that's larger than its quarter's pay is refused" with scenarios {
  filings = """
    employer,employee,quarter,unit,voids,regular,car,ss,futa
    acme,al,Q1,,,1000,,0,0
    acme,al,Q2,,Q1,-1000,,0,0
    acme,fay,Q1,,,1000,,1000,1000
    acme,fay,Q2,,,9000,,9000,6000
    acme,fay,Q3,,,2000,,2000,0
    acme,fay,Q3,,Q1,-5000,,-5000,0
    """
  statements = """
    employer,employee,unit,regular,car,ss,futa
    acme,al,,,,,
    acme,fay,,7000,,7000,7000
    """
  message = "filings:7: the voids of Q1 take off 5,000.00 of regular, but line 4 paid 1,000.00"
  expect Files { taxes: ss_and_futa, filings, statements }.run()
    == CommandResult { exit_code: 2, stderr: "reconcile: {message}\n" }
}

test "a fraction of a cent is refused before any row of the CSV is printed" with scenarios {
  filings = """
    employer,employee,quarter,regular,bonus,k401,fit
    acme,ann,Q1,5000,100,,5000
    acme,bo,Q1,3000,,,3000
    """
  statements = """
    employer,employee,regular,bonus,k401,fit
    acme,ann,5000,100,,5100
    acme,bo,3000.005,,,3000
    """
  problem = "regular: expected dollars and whole cents, such as 1200.50, but found \"3000.005\""
  expect Files { taxes: fit_only, filings, statements }.run("--format csv")
    == CommandResult { exit_code: 2, stderr: "reconcile: statements:3: {problem}\n" }
}
