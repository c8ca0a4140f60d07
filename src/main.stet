// The command: reads the files, and prints the corrections.
import cli
import io
import system
import ./returns_report
import ./payroll { Employee, Payroll }
import ./rates { RateTable }
import ./report
import ./sheet
import ./taxes { Table }
import ./tolerance { Tolerance }

// Reconciles a year's quarterly wage filings with the annual employee statements, and prints
// corrections by employee and quarter. It exits with 0 if there are none, and with 1 if there are.
data Options {
  taxes: cli.File,                // CSV of each tax's yearly ceiling and taxable pay categories
  filings: cli.File,              // CSV of pay and taxable wages, by employee and quarter
  statements: cli.File,           // CSV of pay and taxable wages for the year, by employee
  format: report.Format = :text,  // a report to read, or a row for each correction
  returns: cli.File?,             // print amended returns, with their tax at the rates in this CSV
  tolerance: Text?,               // let unexplained slips of up to this much stand, as in 0.05
}

Options is cli.Cli {
  taxes as "TAXES",
  filings as "FILINGS",
  statements as "STATEMENTS",
  format as "--format",
  returns as "--returns RATES",
  tolerance as "--tolerance AMOUNT"
}

type Failure = bad_input(Text) | lost_output(Text)

fn read(file: cli.File) -> Text {
  io.read_text(file.path()) catch e { fail Failure.bad_input("{e.unquoted()}") }
}

fn mistake_in(file: cli.File, mistake: sheet.Mistake) -> Failure {
  :bad_input("{file.text()}:{mistake.line}: {mistake.message}")
}

fn read_rates(file: cli.File, tax_table: Table, employees: [Employee]) -> RateTable {
  rate_table = rates.read_table(read(file), tax_table) catch sheet.Mistake(mistake) {
    fail mistake_in(file, mistake)
  }

  rate_table.check_covers(employees, tax_table) catch missing {
    fail Failure.bad_input("{file.text()}: {missing.employer} has no rate for {missing.tax}")
  }

  rate_table
}

fn read_tolerance(text: Str) -> Tolerance {
  expected = "dollars and whole cents from zero up, such as 0.05"
  tolerance.parse(text)
    else fail Failure.bad_input("--tolerance: expected {expected}, but found \"{text}\"")
}

// Returns whether anything needs correcting. Nothing is printed until all the input is accepted.
fn run(options: Options) -> Bool {
  max_slip = options.tolerance.map(text => read_tolerance(text))
  tax_table = taxes.read_table(read(options.taxes)) catch sheet.Mistake(mistake) {
    fail mistake_in(options.taxes, mistake)
  }

  var payroll = Payroll.new()
  payroll.read_filings(read(options.filings), tax_table) catch sheet.Mistake(mistake) {
    fail mistake_in(options.filings, mistake)
  }

  payroll.read_statements(read(options.statements), tax_table) catch sheet.Mistake(mistake) {
    fail mistake_in(options.statements, mistake)
  }

  employees = payroll.sorted_employees()
  rate_table = options.returns.map(file => read_rates(file, tax_table, employees))
  var needs_correction = false
  io.with_stdout(add => {
    needs_correction = match rate_table {
      some(all_rates) =>
        returns_report.write(employees, tax_table, all_rates, max_slip, options.format, add)
      none => report.write(employees, tax_table, max_slip, options.format, add)
    }
  }) catch e {
    fail Failure.lost_output("the output is incomplete: {e.text()}")
  }

  needs_correction
}

fn report_error(exit_code: u8, message: Str) -> u8 {
  io.report(exit_code, "reconcile: {system.unquoted_line(message)}")
}

fn main() -> u8 {
  options = cli.read<Options>("reconcile") catch e { return cli.report(e) }
  needs_correction = run(options) catch failure {
    return match failure {
      :bad_input(message) => report_error(2, message)
      :lost_output(message) => report_error(101, message)
    }
  }

  if needs_correction { 1 } else { 0 }
}
