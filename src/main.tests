// Runs the real main on a simulated machine. The tests in command/ do so through `Files.run`.
import server/scenarios { CommandResult, run_command, start_command, write_file }

pub const taxes_csv: Str = "tax,ceiling,regular,life\nincome,,yes,no\nstate,1000,yes,yes\n"
pub const filings_csv: Str = """
  employer,employee,quarter,regular,life,income,state
  acme,ann,1,600,10,600,600
  acme,ann,2,100,0,100,100
  acme,bo,1,1200,0,1200,1000
  """
pub const statements_csv: Str = """
  employer,employee,regular,life,income,state
  acme,ann,700,10,700,710
  acme,bo,1200,0,1200.01,1000
  """

pub const ann_and_bo: Files = Files {
  taxes: taxes_csv,
  filings: filings_csv,
  statements: statements_csv,
}

pub const ss_and_futa: Str = "tax,ceiling,regular,car\nss,184500,yes,yes\nfuta,7000,yes,yes\n"
pub const fit_only: Str = "tax,ceiling,regular,bonus,k401\nfit,,yes,yes,yes\n"

pub data Files { taxes: [u8], filings: [u8], statements: [u8], rates: [u8]? = none }

// Runs the command on these files. If there are rates, it asks for the amended returns.
pub fn Files.run(self, options: Str = "") -> CommandResult {
  returns_option = if @rates is none { "" } else { "--returns rates.csv" }
  var outcome = CommandResult {}
  @on_machine(() => {
    outcome = run_command("taxes filings statements {returns_option} {options}")
  })

  outcome
}

fn Files.on_machine(self, scene: fn()) {
  scenarios.run(main, autostart: false, () => {
    write_file("taxes", @taxes)
    write_file("filings", @filings)
    write_file("statements", @statements)
    if @rates is some(contents) { write_file("rates.csv", contents) }
    scene()
  })
}

// Changes one byte of a file, or cuts the file off there.
pub fn damaged(text: Str, position: Int, new_byte: u8?) -> List<u8> {
  var bytes = copy text.bytes
  index = position % bytes.size
  if new_byte is some(byte) { bytes[index] = byte } else { bytes.truncate(index) }
  bytes
}

test "bad input is refused with its file and line" with scenarios {
  ann_and_bo.on_machine(() => {
    expect run_command("taxes filings x")
      == CommandResult { exit_code: 2, stderr: "reconcile: x: no such file or folder\n" }
    expect run_command("taxes statements filings") == CommandResult {
      exit_code: 2,
      stderr: "reconcile: statements:1: the column \"quarter\" is missing\n",
    }

    expect run_command("taxes").exit_code == 2
    expect run_command("--help").stdout.contains("usage")
  })
}

test "a reader that goes away ends the tool with 141" with scenarios {
  ann_and_bo.on_machine(() => {
    process = start_command("taxes filings statements")
    process.close_output()
    expect process.wait_for_exit(1m) == 141
  })
}

const readme: [u8] = embed "../README.md"
const example_taxes: [u8] = embed "../example/taxes.csv"
const example_filings: [u8] = embed "../example/filings.csv"
const example_statements: [u8] = embed "../example/statements.csv"
const example_rates: [u8] = embed "../example/rates.csv"

pub const example: Files = Files {
  taxes: example_taxes,
  filings: example_filings,
  statements: example_statements,
  rates: example_rates,
}

test "the README shows what its example prints, with rates and without" with scenarios {
  outcome = each(example, Files { ..example, rates: none }).run()
  expect outcome.exit_code == 1 and readme.contains("```\n{outcome.stdout}```")
}
