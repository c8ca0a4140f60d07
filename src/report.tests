// Runs whole payrolls from the model, and compares all that's printed with the model's figures.
import csv
import ./returns_report
import ./fixtures
import ./ledger { Form }
import ./model { Case, Tax }
import ./money { plain, signed }
import ./rates

// Two employers can use the same id.
type Employer = acme | zinc
type Id = ann | bo | cy

// `slip` is typed into the statement under every tax, so that some figures have no explanation.
// It may be in a filing as well, and then it leaves no gap.
data Person { case: Case, slip: Slip, is_slip_filed: Bool }
type Slip = Int where -2 <= it <= 2  // In cents.
type Staff = [[Person?; 3]; 2]
type MaxSlip = Int where 0 <= it <= 100_000  // A tolerance, in cents.

// A slip in a filing would move extra pay back to Q4, and the model's cases know nothing of slips.
fn Person.filed_slip(self) -> Slip {
  if @is_slip_filed and @case.extra_in() == 3 { @slip } else { 0 }
}

fn Person.slip_on(self, form: Form) -> Slip {
  match form {
    :filing(quarter) => if quarter == @case.transfer() { @filed_slip() } else { 0 }
    :statement => @slip
  }
}

const forms: List<Form> = [:filing(0), :filing(1), :filing(2), :filing(3), :statement]
const titles: List<Text> = ["Q1", "Q2", "Q3", "Q4", "statement"]

data Figure { title: Text, filed: Int, right: Int, reasons: List<Text> }

data Year {
  employer: Employer,
  id: Id,
  tax: Tax,
  figures: List<Figure>,
  note: Text?,
  stands: Bool = false,
}

// The amounts are the model's. The words are those that the program has for this employee alone,
// whose causes are checked in model.tests.
fn year_of(person: Person, employer: Employer, id: Id, tax: Tax) -> Year {
  tax_table = taxes.read_table(model.taxes_csv)
  var alone = person.case.ledger(tax_table, tax)
  alone.stated += person.slip
  alone.filed[person.case.transfer()] += person.filed_slip()
  lines = reconcile.reconcile(alone).lines()
  figures = List.filled_by(5, index => Figure {
    title: titles[index],
    filed: person.case.reported(tax, forms[index]) * 100 + person.slip_on(forms[index]),
    right: person.case.right(tax, forms[index]) * 100,
    reasons: lines[index].explanations.map(causes => wording.explanation(causes, alone)),
  })

  Year { employer, id, tax, figures, note: wording.note(alone) }
}

fn Year.may_stand(self, max_slip: MaxSlip) -> Bool {
  if @wrong().is_empty() or @note is not none { return false }
  var so_far = 0
  for figure in @figures[..4] {
    so_far += figure.filed
    if max(so_far, figure.filed) > @tax.ceiling * 100 { return false }
  }

  so_far == @figures[4].filed
    and @wrong().all(
      figure => figure.reasons.is_empty() and -max_slip <= figure.right - figure.filed <= max_slip
    )
}

fn Year.within(self, max_slip: MaxSlip?) -> Year {
  if not (max_slip is some(cents) and @may_stand(cents)) { return self }
  as_filed = @figures.map(figure => Figure { ..figure, right: figure.filed })
  Year { ..self, figures: as_filed, stands: true }
}

fn years_of(staff: Staff, max_slip: MaxSlip?) -> List<Year> {
  var years = List<Year>()
  for employer in Employer.all {
    for id in Id.all {
      person = staff[Int(employer)][Int(id)] else continue
      years.append(Tax.all.map(tax => year_of(person, employer, id, tax).within(max_slip)))
    }
  }

  years
}

fn Year.wrong(self) -> List<Figure> { @figures.filter(figure => figure.filed != figure.right) }

// Returns what the program prints, and whether it says that anything needs correcting. With rates,
// it prints amended returns.
fn run(staff: Staff, max_slip: MaxSlip?, format: Format, prices: Prices? = none) -> (Text, Bool) {
  var filings = List<Text>(), statements = "unit,{model.statement_headings}"
  for id in reverse Id.all {
    for employer in reverse Employer.all {
      person = staff[Int(employer)][Int(id)] else continue
      who = "{employer},{id}"
      filings.append(person.case.filing_rows(who, plain(person.filed_slip())))
      statements.add("east,{person.case.statement_row(who)}")
      statements.add("west,{who},,,,,{",{money.plain(person.slip)}".repeat(3)}\n")
    }
  }

  filings.sort_by(row => row.size)  // This mixes the employees' rows together.
  tax_table = taxes.read_table(model.taxes_csv)
  employees = fixtures.employees(tax_table, model.filing_headings + filings.join(""), statements)
  var output = ""
  allowed = max_slip.map(cents => Tolerance(cents))
  needs_correction = if prices is some(priced) {
    rate_table = rates.read_table(priced.csv(), tax_table)
    returns_report.write(
      employees,
      tax_table,
      rate_table,
      allowed,
      format,
      bytes => output.add(bytes.utf8_lossy()),
    )
  } else {
    write(employees, tax_table, allowed, format, bytes => output.add(bytes.utf8_lossy()))
  }

  (output, needs_correction)
}

test "the CSV has just the wrong figures of every employee and tax" (
  staff: Staff,
  max_slip: MaxSlip?,
) {
  expected =
    years_of(staff, max_slip).flat_map(year => year.wrong().map(figure => csv_row(year, figure)))
  (output, needs_correction) = run(staff, max_slip, :csv)
  expect csv.rows(output, ',')[1..] == expected
  expect needs_correction == not expected.is_empty()
}

fn csv_row(year: Year, figure: Figure) -> List<Text> {
  [
    year.employer.name,
    year.id.name,
    year.tax.name,
    figure.title,
    money.plain(figure.filed),
    money.plain(figure.right),
    money.plain(figure.right - figure.filed),
    figure.cause("; or "),
    year.note else "",
  ]
}

fn Figure.cause(self, separator: Str) -> Text {
  if @reasons.is_empty() { "UNEXPLAINED" } else { @reasons.join(separator) }
}

test "the text report has just the wrong figures, with each employer's totals" (
  staff: Staff,
  max_slip: MaxSlip?,
) {
  years = years_of(staff, max_slip)
  var expected = years.flat_map(year => employee_lines(year))
  for employer in Employer.all {
    for tax in Tax.all {
      expected.append(
        total_lines(years.filter(year => year.employer == employer and year.tax == tax))
      )
    }
  }

  expected.push(last_line(years, max_slip))

  // The examples in command/ check how the columns line up.
  (output, needs_correction) = run(staff, max_slip, :text)
  expect output.lines().map(line => line.words().list().join(" ")) == expected
  expect needs_correction == years.any(year => not year.wrong().is_empty())
}

fn last_line(years: [Year], max_slip: MaxSlip?) -> Text {
  wrong = years.flat_map(year => year.wrong())
  employees = (years.size / 3).with_noun("employee", "employees")
  corrections = wrong.size.with_noun("correction", "corrections")
  unexplained = wrong.count(figure => figure.reasons.is_empty())
  counts = "{employees} checked, {corrections}, {unexplained} unexplained"
  if max_slip is none { return "{counts}." }
  "{counts}, {years.count(year => year.stands)} within tolerance."
}

fn employee_lines(year: Year) -> List<Text> {
  if year.wrong().is_empty() { return [] }
  filings = grouped(year.figures[..4].sum(figure => figure.filed))
  var lines: List<Text> = [
    "{year.employer} / {year.id} / {year.tax}",
    "filings {filings}, statement {grouped(year.figures[4].filed)}, {gap_of(year.figures)}",
  ]
  for figure in year.wrong() {
    rows = "{correction(figure.title, figure.filed, figure.right)} {figure.cause("\nor ")}"
    for row in rows.lines() { lines.push(row) }
  }

  if year.note is some(note) { lines.push("note: {note}") }
  lines + [""]
}

fn total_lines(years: [Year]) -> List<Text> {
  var changes = List<Text>()
  for index, title in titles {
    filed = years.sum(year => year.figures[index].filed)
    right = years.sum(year => year.figures[index].right)
    if filed != right { changes.push(correction(title, filed, right)) }
  }

  if changes.is_empty() { return [] }
  heading: List<Text> = [
    "Totals for {years[0].employer} / {years[0].tax}",
    gap_of(years.flat_map(year => year.figures)),
  ]
  heading + changes + [""]
}

fn correction(title: Str, filed: Int, right: Int) -> Text {
  "{title} {grouped(filed)} -> {grouped(right)} {money.signed(right - filed)}"
}

// Whatever part of the gap isn't explained is unexplained.
fn gap_of(figures: [Figure]) -> Text {
  var gap = 0, explained = 0
  for figure in figures {
    sign = if figure.title == "statement" { -1 } else { 1 }
    gap += sign * figure.filed
    if not figure.reasons.is_empty() { explained += sign * (figure.filed - figure.right) }
  }

  parts = "explained {money.signed(explained)}, unexplained {money.signed(gap - explained)}"
  "gap {money.signed(gap)} ({parts})"
}

// The rest is a plain model of the amended returns. Its rates are in millionths.
type Millionths = Int where 0 <= it <= 1_000_000
data Price { employer: Millionths, employee: Millionths }

// By tax. Only zinc may have rates of its own.
data Prices { shared: [Price; 3], zinc: [Price?; 3] }

fn Prices.of_year(self, year: Year) -> Price {
  own = if year.employer is :zinc { @zinc[Int(year.tax)] } else { none }
  own else @shared[Int(year.tax)]
}

fn Prices.csv(self) -> Text {
  var text = "employer,tax,employer_rate,employee_rate\n"
  for tax in Tax.all {
    if @zinc[Int(tax)] is some(own) { text.add("zinc,{tax},{own.cells(",")}\n") }
    text.add(",{tax},{@shared[Int(tax)].cells(",")}\n")
  }

  text
}

fn Price.cells(self, separator: Str) -> Text {
  [@employer, @employee]
    .map(rate => (F64(rate) / 10_000).to_fixed(4).without_trailing_zeros())
    .join(separator)
}

// The rounded tax on these years' changes through a quarter, less that on the changes before it.
fn tax_in(quarter: Int, years: [Year], rate: Int) -> Int {
  through = [quarter, quarter + 1].map(count => {
    change = years.sum(year => year.figures[..count].sum(figure => figure.right - figure.filed))
    change.mul_div(rate, 1_000_000, :half_up) else panic("the model's amounts are small")
  })

  through[1] - through[0]
}

// `years` are those of all of one employer's employees under one tax. `form` is 4 for statements.
data Section { form: Int, years: List<Year>, price: Price }

fn sections_of(years: [Year], employer: Employer, prices: Prices) -> List<Section> {
  var sections = List<Section>()
  for form in 0..5 {
    for tax in Tax.all {
      own = years.filter(year => year.employer == employer and year.tax == tax)
      first = own.first() else continue
      sections.push(Section { form, years: own, price: prices.of_year(first) })
    }
  }

  sections.filter(section => not section.corrected().is_empty())
}

fn Section.corrected(self) -> List<Year> {
  @years.filter(year => year.figures[@form].filed != year.figures[@form].right)
}

fn Section.filed(self) -> Int { @years.sum(year => year.figures[@form].filed) }

fn Section.right(self) -> Int { @years.sum(year => year.figures[@form].right) }

fn Section.tax(self) -> Int { tax_in(@form, @years, @price.employer + @price.employee) }

fn Section.share(self, year: Year) -> Int { tax_in(@form, [year], @price.employee) }

fn Section.shares(self) -> Int { @years.sum(year => @share(year)) }

fn Section.csv_rows(self) -> List<List<Text>> {
  key: List<Text> = [@years[0].employer.name, titles[@form], @years[0].tax.name]
  var totals =
    key + ["", plain(@filed()), plain(@right()), plain(@right() - @filed()), "", "", "", ""]
  if @form < 4 {
    totals[7] = plain(@tax())
    totals[8] = plain(@shares())
  }

  var rows: List<List<Text>> = [totals]
  for year in @corrected() {
    ordinary = csv_row(year, year.figures[@form])
    share = if @form < 4 { plain(@share(year)) } else { "" }
    rows.push(key + ordinary[1..2] + ordinary[4..7] + ["", share] + ordinary[7..])
  }

  rows
}

test "the returns' CSV has each correction once, with the model's tax" (
  staff: Staff,
  max_slip: MaxSlip?,
  prices: Prices,
) {
  years = years_of(staff, max_slip)
  sections = Employer.all.flat_map(employer => sections_of(years, employer, prices))
  (output, needs_correction) = run(staff, max_slip, :csv, prices)
  expect csv.rows(output, ',')[1..] == sections.flat_map(section => section.csv_rows())
  expect needs_correction == not sections.is_empty()
}

fn Section.lines(self) -> List<Text> {
  var heading = "{@years[0].employer} / {titles[@form]} / {@years[0].tax}"
  var figures = "wages {grouped(@filed())} -> {grouped(@right())}"
  if @form < 4 {
    heading.add(" at {@price.cells("% + ")}%")
    figures.add(", tax {signed(@tax())} (employer {signed(@tax() - @shares())},")
    figures.add(" employees {signed(@shares())})")
  }

  doubtful =
    @corrected().count(year => year.figures[@form].reasons.is_empty() or year.note is not none)
  var lines: List<Text> = [heading, "{figures}, {doubtful} to check"]
  for year in @corrected() {
    figure = year.figures[@form]
    share = if @form < 4 { " {signed(@share(year))}" } else { "" }
    rows = "{correction(year.id.name, figure.filed, figure.right)}{share} {figure.cause("\nor ")}"
    for row in rows.lines() { lines.push(row) }
    if year.note is some(note) { lines.push("note: {note}") }
  }

  lines + [""]
}

// What an employee comes to is worked out from the whole year, with no regard to its quarters.
fn settlement_lines(years: [Year], sections: [Section], prices: Prices) -> List<Text> {
  changes = sections.filter(section => section.form < 4).map(section => section.tax())
  owed = changes.filter(change => change > 0).sum()
  var lines: List<Text> = [
    "Totals for {years[0].employer}",
    "owed {grouped(owed)}, overpaid {grouped(owed - changes.sum())}",
  ]
  for id in Id.all {
    net = years.filter(year => year.id == id).sum(year => {
      change = year.figures[4].right - year.figures[..4].sum(figure => figure.filed)
      change.mul_div(prices.of_year(year).employee, 1_000_000, :half_up) else panic("it's small")
    })

    if net > 0 { lines.push("collect from {id} {grouped(net)}") }
    if net < 0 { lines.push("repay {id} {grouped(-net)}") }
  }

  lines + [""]
}

test "the returns' text has each correction once, with what each employer settles" (
  staff: Staff,
  max_slip: MaxSlip?,
  prices: Prices,
) {
  years = years_of(staff, max_slip)
  var expected = List<Text>()
  for employer in Employer.all {
    sections = sections_of(years, employer, prices)
    if sections.is_empty() { continue }
    expected.append(sections.flat_map(section => section.lines()))
    own = years.filter(year => year.employer == employer)
    expected.append(settlement_lines(own, sections, prices))
  }

  expected.push(last_line(years, max_slip))
  (output, _) = run(staff, max_slip, :text, prices)
  expect output.lines().map(line => line.words().list().join(" ")) == expected
}
