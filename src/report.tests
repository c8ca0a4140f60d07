// Runs whole payrolls from the model, and compares all that's printed with the model's figures.
import csv
import ./ledger { Form }
import ./model { Case, Tax }
import ./payroll { Payroll }

// Two employers can use the same id.
type Employer = acme | zinc
type Id = ann | bo | cy

// `slip` is typed into the statement under every tax, so that some figures have no explanation.
data Person { case: Case, slip: Slip }
type Slip = Int where -2 <= it <= 2  // In cents.
type Staff = [[Person?; 3]; 2]

const forms: List<Form> = [:filing(0), :filing(1), :filing(2), :filing(3), :statement]
const titles: List<Text> = ["Q1", "Q2", "Q3", "Q4", "statement"]

data Figure { title: Text, filed: Int, right: Int, reasons: List<Text> }
data Year { employer: Employer, id: Id, tax: Tax, figures: List<Figure>, note: Text? }

// The amounts are the model's. The words are those that the program has for this employee alone,
// whose causes are checked in model.tests.
fn year_of(person: Person, employer: Employer, id: Id, tax: Tax) -> Year {
  tax_table = taxes.read_table(model.taxes_csv)
  var alone = person.case.ledger(tax_table, tax)
  alone.stated += person.slip
  lines = reconcile.reconcile(alone).lines()
  figures = List.filled_by(5, index => Figure {
    title: titles[index],
    filed: person.case.reported(tax, forms[index]) * 100 + if index == 4 { person.slip } else { 0 },
    right: person.case.right(tax, forms[index]) * 100,
    reasons: lines[index].explanations.map(causes => wording.explanation(causes, alone)),
  })

  Year { employer, id, tax, figures, note: wording.note(alone) }
}

fn years_of(staff: Staff) -> List<Year> {
  var years = List<Year>()
  for employer in Employer.all {
    for id in Id.all {
      person = staff[Int(employer)][Int(id)] else continue
      years.append(Tax.all.map(tax => year_of(person, employer, id, tax)))
    }
  }

  years
}

fn Year.wrong(self) -> List<Figure> { @figures.filter(figure => figure.filed != figure.right) }

// Returns what the program prints, and whether it says that anything needs correcting.
fn run(staff: Staff, format: Format) -> (Text, Bool) {
  var filings = List<Text>(), statements = "unit,{model.statement_headings}"
  for id in reverse Id.all {
    for employer in reverse Employer.all {
      person = staff[Int(employer)][Int(id)] else continue
      who = "{employer},{id}"
      filings.append(person.case.filing_rows(who))
      statements.add("east,{person.case.statement_row(who)}")
      statements.add("west,{who},,,,,{",{money.plain(person.slip)}".repeat(3)}\n")
    }
  }

  filings.sort_by(row => row.size)  // This mixes the employees' rows together.
  tax_table = taxes.read_table(model.taxes_csv)
  var read = Payroll.new(), output = ""
  read.read_filings(model.filing_headings + filings.join(""), tax_table)
  read.read_statements(statements, tax_table)
  needs_correction =
    write(read.sorted_employees(), tax_table, format, bytes => output.add(bytes.utf8_lossy()))
  (output, needs_correction)
}

test "the CSV has just the wrong figures of every employee and tax" (staff: Staff) {
  expected = years_of(staff).flat_map(year => year.wrong().map(figure => csv_row(year, figure)))
  (output, needs_correction) = run(staff, :csv)
  expect csv.rows(output, ',')[1..] == expected
  expect needs_correction == not expected.is_empty()
}

fn csv_row(year: Year, figure: Figure) -> List<Text> {
  [
    year.employer.name,
    year.id.name,
    year.tax.name,
    figure.title,
    money.plain(figure.filed),
    money.plain(figure.right),
    money.plain(figure.right - figure.filed),
    figure.cause("; or "),
    year.note else "",
  ]
}

fn Figure.cause(self, separator: Str) -> Text {
  if @reasons.is_empty() { "UNEXPLAINED" } else { @reasons.join(separator) }
}

test "the report has the same, with each employer's totals" (staff: Staff) {
  years = years_of(staff)
  var expected = years.flat_map(year => employee_lines(year))
  for employer in Employer.all {
    for tax in Tax.all {
      expected.append(
        total_lines(years.filter(year => year.employer == employer and year.tax == tax))
      )
    }
  }

  wrong = years.flat_map(year => year.wrong())
  employees = (years.size / 3).with_noun("employee", "employees")
  corrections = wrong.size.with_noun("correction", "corrections")
  unexplained = wrong.count(figure => figure.reasons.is_empty())
  expected.push("{employees} checked, {corrections}, {unexplained} unexplained.")

  // The examples in main.tests check how the columns line up.
  (output, needs_correction) = run(staff, :text)
  expect output.lines().map(line => line.words().list().join(" ")) == expected
  expect needs_correction == not wrong.is_empty()
}

fn employee_lines(year: Year) -> List<Text> {
  if year.wrong().is_empty() { return [] }
  filings = grouped(year.figures[..4].sum(figure => figure.filed))
  var lines: List<Text> = [
    "{year.employer} / {year.id} / {year.tax}",
    "filings {filings}, statement {grouped(year.figures[4].filed)}, {gap_of(year.figures)}",
  ]
  for figure in year.wrong() {
    rows = "{correction(figure.title, figure.filed, figure.right)} {figure.cause("\nor ")}"
    for row in rows.lines() { lines.push(row) }
  }

  if year.note is some(note) { lines.push("note: {note}") }
  lines + [""]
}

fn total_lines(years: [Year]) -> List<Text> {
  var changes = List<Text>()
  for index, title in titles {
    filed = years.sum(year => year.figures[index].filed)
    right = years.sum(year => year.figures[index].right)
    if filed != right { changes.push(correction(title, filed, right)) }
  }

  if changes.is_empty() { return [] }
  heading: List<Text> = [
    "Totals for {years[0].employer} / {years[0].tax}",
    gap_of(years.flat_map(year => year.figures)),
  ]
  heading + changes + [""]
}

fn correction(title: Str, filed: Int, right: Int) -> Text {
  "{title} {grouped(filed)} -> {grouped(right)} {money.signed(right - filed)}"
}

// Whatever part of the gap isn't explained is unexplained.
fn gap_of(figures: [Figure]) -> Text {
  var gap = 0, explained = 0
  for figure in figures {
    sign = if figure.title == "statement" { -1 } else { 1 }
    gap += sign * figure.filed
    if not figure.reasons.is_empty() { explained += sign * (figure.filed - figure.right) }
  }

  parts = "explained {money.signed(explained)}, unexplained {money.signed(gap - explained)}"
  "gap {money.signed(gap)} ({parts})"
}
