// Sorts an employer's corrections into amended returns, and works out the tax on each.
import ./ledger { Form, Ledger }
import ./levy { rounded_tax }
import ./money { Cents }
import ./rates { Rates }
import ./reconcile { Line, Reconciliation }
import ./wages { Quarterly }
import ./wording

// One correction, with the employee's share of its tax. `reasons` are the line's explanations.
pub data Row { employee: Text, line: Line, share: Cents, reasons: List<Text>, note: Text? }

pub fn Row.needs_checking(self) -> Bool { not @line.is_explained() or @note is not none }

// One form under one tax. The wages are those of all the employees, with a correction or not.
pub type Section {
  pub readonly filed: Cents = 0,
  pub readonly corrected: Cents = 0,
  shares: Cents = 0,
  pub readonly rows: List<Row> = [],
}
  claim @corrected - @filed == @rows.sum(row => row.line.corrected - row.line.filed)
  claim @shares == @rows.sum(row => row.share)

pub fn Section.change(self) -> Cents { @corrected - @filed }

// The wages have grown by the line's. It has one new row if it's a correction, and none otherwise.
spec fn is_added(before: Section, employee: Str, line: Line, after: Section) -> Bool {
  after.filed == before.filed + line.filed
    and after.corrected == before.corrected + line.corrected
    and after.rows.size == before.rows.size + (if line.filed == line.corrected { 0 } else { 1 })
    and after.rows[..before.rows.size] == before.rows[..]
    and every row in after.rows[before.rows.size..] {
      row.employee == employee and row.line == line
    }
}

fn Section.add(edit self, employee: Str, year: Ledger, line: Line, share: Cents) {
  claim is_added(old self, employee, line, self)
  claim @shares == (old self).shares + if line.filed == line.corrected { 0 } else { share }

  @filed += line.filed
  @corrected += line.corrected
  if not line.needs_correction() { return }
  @shares += share
  reasons = wording.reasons(line, year)
  @rows.push(Row { employee, line, share, reasons, note: wording.note(year) })
}

// One employer's year under one tax.
pub type Amendment {
  tax: Text,
  rates: Rates,
  quarters: [Section; 4] = [Section {}, Section {}, Section {}, Section {}],
  statement: Section = Section {},
}

pub fn Amendment.new(tax: Str, rates: Rates) -> Amendment { Amendment { tax, rates } }

pub fn Amendment.add(edit self, employee: Str, year: Ledger, reconciled: Reconciliation) {
  // Each correction gets exactly one row, on its own form, with the same figures and causes.
  claim every quarter in 0..4 {
    is_added((old @quarters)[quarter], employee, reconciled.quarters[quarter], @quarters[quarter])
  }

  claim is_added(old @statement, employee, reconciled.statement, @statement)

  // The employee's shares so far, to any quarter's end, are the rounded tax on their changes so
  // far.
  claim every quarter in 0..4 {
    @quarters[..quarter + 1].sum(section => section.shares)
      == (old @quarters)[..quarter + 1].sum(section => section.shares) + rounded_tax(
        reconciled.quarters[..quarter + 1].sum(line => line.corrected - line.filed),
        @rates.employee,
      )
  }

  claim @rates == old @rates and @tax == old @tax

  var changes: Quarterly = [0; 4]
  for quarter, line in reconciled.quarters { changes[quarter] = line.change() }
  shares = levy.by_quarter(changes, @rates.employee)
  for quarter, line in reconciled.quarters {
    @quarters[quarter].add(employee, year, line, shares[quarter])
  }

  @statement.add(employee, year, reconciled.statement, 0)
}

// The change in a return's tax, and who bears it.
pub data Charge { total: Cents, employer: Cents, employees: Cents }

fn Amendment.charges(self) -> [Charge; 4] {
  // The tax so far, to any quarter's end, is the rounded tax on the employer's changes so far.
  claim every quarter in 0..4 {
    result[..quarter + 1].sum(charge => charge.total) == rounded_tax(
      @quarters[..quarter + 1].sum(section => section.corrected - section.filed),
      @rates.employer + @rates.employee,
    )
  }

  // A quarter with no correction has no return, so it mustn't have any of that tax.
  claim every quarter in 0..4 {
    if @quarters[quarter].rows.is_empty() { result[quarter].total == 0 }
  }

  // The employer's share and those on the rows add up to the tax.
  claim every quarter, charge in result {
    charge.employees == @quarters[quarter].rows.sum(row => row.share)
      and charge.employer + charge.employees == charge.total
  }

  var changes: Quarterly = [0; 4]
  for quarter, section in @quarters { changes[quarter] = section.change() }
  totals = levy.by_quarter(changes, @rates.employer + @rates.employee)
  [
    @quarters[0].split(totals[0]),
    @quarters[1].split(totals[1]),
    @quarters[2].split(totals[2]),
    @quarters[3].split(totals[3]),
  ]
}

// The employer bears the odd cents.
fn Section.split(self, total: Cents) -> Charge {
  Charge { total, employer: total - @shares, employees: @shares }
}

// Corrected statements are listed like a return, but have no charge.
pub data Return { form: Form, tax: Str, rates: Rates, section: read Section, charge: Charge? }

pub spec fn Return.tax_change(self) -> Int { @charge?.total else 0 }

fn Amendment.section(self, form: Form) -> read Section {
  if form is :filing(quarter) { @quarters[quarter] } else { @statement }
}

fn Amendment.returns(self) -> List<Return> {
  from self

  // A form is listed once if it has a correction, and otherwise not at all.
  claim every amended in result { amended.section == @section(amended.form) }
  claim every form: Form {
    result.count(amended => amended.form == form)
      == if @section(form).rows.is_empty() { 0 } else { 1 }
  }

  // Each return has its own quarter's tax, and the statements have none.
  claim every amended in result {
    if amended.form is :filing(quarter) {
      amended.charge == @charges()[quarter]
    } else {
      amended.charge is none
    }
  }

  // Those that are listed add up to the tax on the year's whole change in wages, rounded once.
  claim result.sum(amended => amended.tax_change()) == rounded_tax(
    @quarters.sum(section => section.corrected - section.filed),
    @rates.employer + @rates.employee,
  )

  charges = @charges()
  all = [
    @on_form(:filing(0), charges[0]),
    @on_form(:filing(1), charges[1]),
    @on_form(:filing(2), charges[2]),
    @on_form(:filing(3), charges[3]),
    @on_form(:statement, none),
  ]
  all.filter(amended => not amended.section.rows.is_empty())
}

fn Amendment.on_form(self, form: Form, charge: Charge?) -> Return {
  from self

  Return { form, tax: @tax, rates: @rates, section: @section(form), charge }
}

// Returns those that have a correction, by form and then in the order of `amendments`.
pub fn in_order(amendments: [Amendment]) -> List<Return> {
  from amendments

  var all = amendments.flat_map(amendment => amendment.returns())
  all.sort_by(amended => if amended.form is :filing(quarter) { Int(quarter) } else { 4 })
  all
}
