// A plain model of a payroll system that can be told to make mistakes. It calls none of the
// program's arithmetic, and its amounts are whole dollars.
import ./causes { Cause }
import ./fixtures
import ./ledger { Form, Ledger }
import ./payroll { VoidDates }
import ./statement_pay/placement
import ./reconcile
import ./taxes { Table }
import ./wages { Quarter }

pub const taxes_csv = """
  tax,ceiling,prior_ceiling,regular,bonus,life,meals,pension
  state,1000,950,yes,yes,yes,no,no
  futa,700,,yes,yes,no,yes,no
  income,,,yes,yes,yes,no,yes
  """
const amount_headings = "regular,bonus,life,meals,pension,state,futa,income"
pub const filing_headings: Text = "employer,employee,quarter,unit,voids,{amount_headings}\n"
pub const statement_headings: Text = "employer,employee,{amount_headings}\n"

const out_of_reach = 1_000_000

pub table Tax | ceiling: Int | is_taxable: [Bool; 5] {
  state       | 1000         | [true, true, true, false, false]
  futa        | 700          | [true, true, false, true, false]
  income      | out_of_reach | [true, true, true, false, true]
}

type Salary = Int where 0 <= it <= 500
type Extra = Int where 0 <= it <= 60
type Benefit = Int where 1 <= it <= 4  // Any category but regular pay.

data Pay { raise: Salary, bonus: Extra, life: Extra, meals: Extra, pension: Extra }

// A voided check of regular pay. In the quarter of the transfer, either unit may have paid it.
data Check { dates: VoidDates, is_after_transfer: Bool }
type CheckIndex = Int where 0 <= it <= 2

const check_amounts = [100, 30, 7]

// How the statement's pay differs from the filings'.
type Drift =
  | same
  | extra(Benefit, Extra)
  | missing(Benefit, Extra)
  | bonus_as_regular(Extra)
  | one_check_kept(CheckIndex)
  | all_checks_kept

// The employee moves from the west unit to the east during one quarter, so there are five stints.
data World { pay: [Pay; 5], transfer: Quarter, checks: [Check?; 3], drift: Drift }
data Stint { quarter: Quarter, unit: Text, pay: [Int; 5] }

fn World.stints(self) -> List<Stint> {
  List.filled_by(5, index => {
    Pay { raise, bonus, life, meals, pension } = @pay[index]
    is_west = index <= @transfer
    Stint {
      quarter: if is_west { index } else { index - 1 },
      unit: if is_west { "west" } else { "east" },
      pay: [150 + raise, bonus, life, meals, -pension],
    }
  })
}

// A void, with the stint that paid its check and that unit's last stint by the time it was voided.
data Void { dates: VoidDates, amount: Int, paid_in: Int, voided_in: Int }

fn World.void(self, check: Check, amount: Int) -> Void {
  dates = check.dates
  if dates.paid > @transfer or (dates.paid == @transfer and check.is_after_transfer) {
    Void { dates, amount, paid_in: dates.paid + 1, voided_in: dates.voided + 1 }
  } else {
    Void { dates, amount, paid_in: dates.paid, voided_in: min(dates.voided, @transfer) }
  }
}

fn World.voids(self) -> List<Void> {
  [0, 1, 2].filter_map(index => @checks[index].map(check => @void(check, check_amounts[index])))
}

// Returns the pay that the statement rightly adds to the filings', by category.
fn World.year_end_pay(self) -> [Int; 5] {
  var pay = [0; 5]
  match @drift {
    :extra(category, amount) => pay[category] = amount
    :missing(category, amount) => pay[category] = -amount
    :bonus_as_regular(amount) => pay = [amount, -amount, 0, 0, 0]
    :same | :one_check_kept(_) | :all_checks_kept => {}
  }

  pay
}

// Returns that pay by stint. It's all in the last stint of the quarter `extra_in`, except for
// taxable pay that's missing. A category that falls below zero is a deduction, and isn't missing.
fn World.adjustments(self, tax: Tax, extra_in: Quarter) -> [[Int; 5]; 5] {
  extra_stint = if extra_in < @transfer { extra_in } else { extra_in + 1 }
  var by_stint = [[0; 5]; 5]
  by_stint[extra_stint] = @year_end_pay()
  if @drift is :missing(category, amount)
      and tax.is_taxable[category]
      and amount <= @stints().sum(stint => stint.pay[category]) {
    var left = @stints().map(stint => stint.pay[category])
    exact = left.find_last_where(paid => paid == amount)
    for _dollar in 0..amount {
      stint = exact else left.find_last_where(paid => paid > 0) else extra_stint
      left[stint] -= 1
      by_stint[stint][category] -= 1
      by_stint[extra_stint][category] += 1
    }
  }

  by_stint
}

// A void with no row has no category, since only its taxable wages are known.
data Booking { stint: Int, quarter: Quarter, category: Size? = 0, amount: Int }

// Returns the pay that's on the books of a system that makes these mistakes.
fn World.books(self, tax: Tax, extra_in: Quarter, mistakes: [Cause]) -> List<Booking> {
  var books = List<Booking>()
  adjustments = @adjustments(tax, extra_in)
  for stint, Stint { quarter, pay, .. } in @stints() {
    for category, paid in pay {
      added = if mistakes.has(:year_end_missed(quarter)) { 0 } else { adjustments[stint][category] }
      books.push(Booking { stint, quarter, category, amount: paid + added })
    }
  }

  for void in @voids() {
    if not mistakes.has(:void_kept(void.dates)) { books.push(void.when_paid(-void.amount)) }
    if mistakes.has(:void_deducted_late(void.dates)) { books.push(void.when_voided()) }
  }

  for mistake in mistakes {
    :unrecorded_void(dates, cents) = mistake else continue
    void = @void(Check { dates, is_after_transfer: true }, Int(cents / 100))
    books.push(Booking { ..void.when_paid(void.amount), category: none })
    books.push(Booking { ..void.when_voided(), category: none })
  }

  books
}

fn Void.when_paid(self, amount: Int) -> Booking {
  Booking { stint: @paid_in, quarter: @dates.paid, amount }
}

fn Void.when_voided(self) -> Booking {
  Booking { stint: @voided_in, quarter: @dates.voided, amount: -@amount }
}

// Returns the taxable wages from the start of the year to the end of quarter `through`.
fn World.to_date(self, tax: Tax, extra_in: Quarter, mistakes: [Cause], through: Int) -> Int {
  var ceiling = tax.ceiling
  for mistake in mistakes {
    :wrong_ceiling(applied) = mistake else continue
    ceiling = applied.map(cents => Int(cents / 100)) else out_of_reach
  }

  counted = @books(tax, extra_in, mistakes).filter(booking => {
    if booking.quarter > through { return false }
    category = booking.category else return true
    is_wrong = mistakes.has(:miscounted(category, :filing(booking.quarter)))
      or mistakes.has(:miscounted(category, :statement))
    tax.is_taxable[category] != is_wrong
  })

  var closed = 0, running = 0
  for stint in 0..5 {
    is_new_unit = stint == @transfer + 1
    if mistakes.has(:ceiling_restarted(stint))
        or (is_new_unit and mistakes.has(:ceiling_per_unit)) {
      closed += running.clamp(0, ceiling)
      running = 0
    }

    running += counted.filter(booking => booking.stint == stint).sum(booking => booking.amount)
  }

  closed + running.clamp(0, ceiling)
}

fn World.figure(self, tax: Tax, extra_in: Quarter, mistakes: [Cause], form: Form) -> Int {
  match form {
    :filing(quarter) =>
      @to_date(tax, extra_in, mistakes, quarter) - @to_date(tax, extra_in, mistakes, quarter - 1)
    :statement => @to_date(tax, extra_in, mistakes, 3)
  }
}

type Fault =
  | no_fault
  | life_miscounted
  | bonus_left_out(Quarter)
  | meals_miscounted(Quarter)
  | pension_miscounted(Quarter)
  | no_ceiling
  | other_ceiling
  | restart
  | restart_and_life
  | voids_ignored
  | voids_booked_late

// One employee's year, and what the system did wrong in it.
pub data Case { world: World, fault: Fault, is_on_statement: Bool }

// Income tax has no ceiling to restart.
fn Case.planted(self, tax: Tax) -> List<Cause> {
  restart: List<Cause> = if tax is :income { [] } else { [:ceiling_restarted(@world.transfer + 1)] }
  kept = @world.voids().map(void => Cause.void_kept(void.dates))
  match @fault {
    :no_fault => []
    :life_miscounted => [:miscounted(2, :statement)]
    :bonus_left_out(quarter) => [:miscounted(1, :filing(quarter))]
    :meals_miscounted(quarter) => [:miscounted(3, :filing(quarter))]
    :pension_miscounted(quarter) => [:miscounted(4, :filing(quarter))]
    :no_ceiling => [:wrong_ceiling(none)]
    :other_ceiling => [:wrong_ceiling(if tax is :state { 950_00 } else { 1000_00 })]
    :restart => restart
    :restart_and_life => restart + [:miscounted(2, :statement)]
    :voids_ignored => kept
    :voids_booked_late => kept + @world.voids().map(void => Cause.void_deducted_late(void.dates))
  }
}

// The filings also lack whatever pay the statement adds or takes away.
fn Case.mistakes(self, tax: Tax, form: Form) -> List<Cause> {
  if form is :statement {
    return if @is_on_statement { @planted(tax) } else { [] }
  }

  var all = @planted(tax)
  for index, stint in @world.stints() {
    if @world.adjustments(tax, 3)[index] != [0; 5] {
      all.push_unique(:year_end_missed(stint.quarter))
    }
  }

  all
}

pub fn Case.reported(self, tax: Tax, form: Form) -> Int {
  extra_in = if form is :statement { @extra_in() } else { 3 }
  @world.figure(tax, extra_in, @mistakes(tax, form), form)
}

pub fn Case.right(self, tax: Tax, form: Form) -> Int { @world.figure(tax, @extra_in(), [], form) }

// Extra pay is in Q4, unless a fault happens to look just as if an earlier quarter had it. Every
// quarter has a row, so that one has to make them all right.
pub fn Case.extra_in(self) -> Quarter {
  if @world.year_end_pay() == [0; 5] { return 3 }
  wages.quarters.last_where(extra_in => Tax.all.all(tax => wages.quarters.all(quarter => {
    @world.figure(tax, extra_in, [], :filing(quarter)) == @reported(tax, :filing(quarter))
  }))) else 3
}

pub fn Case.transfer(self) -> Quarter { @world.transfer }

// `who` is the employer's and the employee's cells. `slip` is typed into the quarter of the
// transfer, under every tax.
pub fn Case.filing_rows(self, who: Str, slip: Str = "") -> List<Text> {
  stints = @world.stints()
  var rows = @world.voids().map(void => {
    VoidDates { paid, voided } = void.dates
    "{who},{voided + 1},{stints[void.paid_in].unit},{paid + 1},{-void.amount},,,,,,,\n"
  })

  for index, stint in stints {
    // The quarter of the transfer has its whole figure on its second row.
    figures = if index == @world.transfer {
      "{slip},{slip},{slip}"
    } else {
      @figure_cells(:filing(stint.quarter))
    }

    rows.push("{who},{stint.quarter + 1},{stint.unit},,{cells(stint.pay)},{figures}\n")
  }

  rows
}

pub fn Case.statement_row(self, who: Str) -> Text {
  var pay = @world.year_end_pay()
  for stint in @world.stints() {
    for category, amount in stint.pay { pay[category] += amount }
  }

  for index, check in @world.checks {
    is_kept = @world.drift is :all_checks_kept or @world.drift == :one_check_kept(index)
    if check is not none and not is_kept { pay[0] -= check_amounts[index] }
  }

  "{who},{cells(pay)},{@figure_cells(:statement)}\n"
}

fn Case.figure_cells(self, form: Form) -> Text { cells(Tax.all.map(tax => @reported(tax, form))) }

fn cells(amounts: [Int]) -> Text { amounts.map(amount => "{amount}").join(",") }

// Returns what the program reads from files that have only this employee.
pub fn Case.ledger(self, tax_table: Table, tax: Tax) -> Ledger {
  from tax_table

  filings = filing_headings + @filing_rows("acme,ann").join("")
  statements = statement_headings + @statement_row("acme,ann")
  placement.ledgers(fixtures.employees(tax_table, filings, statements)[0], tax_table)[Int(tax)]
}

// The search combines at most three causes. It also builds on the simplest explanation of each
// earlier quarter, which can be the wrong one if a fault and a year-end adjustment are for the same
// amount. So where a year has both, only the first filing that either one changes has to be
// explained.
fn Case.is_within_search(self, tax: Tax, form: Form) -> Bool {
  if @mistakes(tax, form).size > 3 { return false }
  if @planted(tax).is_empty() or @world.year_end_pay() == [0; 5] { return true }
  :filing(quarter) = form else return false
  every earlier in 0..quarter {
    right = @right(tax, :filing(earlier))
    @reported(tax, :filing(earlier)) == right
      and @world.figure(tax, @extra_in(), @planted(tax), :filing(earlier)) == right
  }
}

test "a planted fault is corrected and explained, as the model confirms" (case: Case) {
  tax_table = taxes.read_table(taxes_csv)
  for tax in Tax.all {
    for line in reconcile.reconcile(case.ledger(tax_table, tax)).lines() {
      expect line.filed == case.reported(tax, line.form) * 100
      expect line.corrected == case.right(tax, line.form) * 100
      for explanation in line.explanations {
        expect case.world.figure(tax, case.extra_in(), explanation, line.form) * 100 == line.filed
      }

      if case.is_within_search(tax, line.form) {
        expect line.is_explained() == (line.filed != line.corrected)
      }
    }
  }
}

type Position = Int where 0 <= it <= 4  // A category or a stint.

// A Cause with only the values that the model has.
pub type Mistake =
  | miscounted(Position, Form)
  | wrong_ceiling(Salary?)
  | ceiling_restarted(Position)
  | ceiling_per_unit
  | void_kept(VoidDates)
  | void_deducted_late(VoidDates)
  | unrecorded_void(VoidDates, Salary)
  | year_end_missed(Quarter)

pub fn Mistake.cause(self) -> Cause {
  match self {
    :miscounted(category, form) => :miscounted(category, form)
    :wrong_ceiling(none) => :wrong_ceiling(none)
    :wrong_ceiling(some(dollars)) => :wrong_ceiling(dollars * 100)
    :ceiling_restarted(stint) => :ceiling_restarted(stint)
    :ceiling_per_unit => :ceiling_per_unit
    :void_kept(dates) => :void_kept(dates)
    :void_deducted_late(dates) => :void_deducted_late(dates)
    :unrecorded_void(dates, dollars) => :unrecorded_void(dates, dollars * 100)
    :year_end_missed(quarter) => :year_end_missed(quarter)
  }
}

// That a named cause reproduces its figure is only worth as much as `recompute` is.
test "any mistakes together are recomputed as the model makes them" (
  world: World,
  mistakes: List<Mistake>,
  tax: Tax,
) {
  tax_table = taxes.read_table(taxes_csv)
  case = Case { world, fault: :no_fault, is_on_statement: false }
  year = case.ledger(tax_table, tax)
  made = mistakes.map(mistake => mistake.cause())
  for quarter, figure in causes.recompute(year, made) {
    expect figure == world.figure(tax, case.extra_in(), made, :filing(quarter)) * 100
  }
}
