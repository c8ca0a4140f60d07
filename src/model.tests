// A plain model of a payroll system that can be told to make mistakes. It calls none of the
// program's arithmetic. Its amounts are whole dollars, under the table in fixtures.tests.
import ./causes { Cause }
import ./fixtures
import ./ledger { Form, Ledger }
import ./payroll { VoidDates }
import ./reconcile
import ./wages { Quarter }

type Salary = Int where 0 <= it <= 500
type Extra = Int where 0 <= it <= 60

data Pay { raise: Salary, bonus: Extra, life: Extra, meals: Extra }

// The employee moves from the west unit to the east during one quarter, so there are five stints.
// A check of 100 from the first one is voided in Q3.
data World { pay: [Pay; 5], transfer: Quarter }
data Stint { quarter: Quarter, unit: Text, pay: [Int; 4] }

const void_dates = VoidDates { paid: 0, voided: 2 }

fn World.stints(self) -> List<Stint> {
  List.filled_by(5, index => {
    Pay { raise, bonus, life, meals } = @pay[index]
    is_west = index <= @transfer
    Stint {
      quarter: if is_west { index } else { index - 1 },
      unit: if is_west { "west" } else { "east" },
      pay: [150 + raise, bonus, life, meals],
    }
  })
}

// Returns the taxable wages from the start of the year to the end of quarter `through`.
fn World.to_date(self, mistakes: [Cause], through: Int) -> Int {
  var ceiling = 1000
  for mistake in mistakes {
    if mistake is :wrong_ceiling(cents) { ceiling = Int((cents else 1_000_000_00) / 100) }
  }

  var closed = 0, running = 0
  for index, stint in @stints() {
    if stint.quarter > through { break }
    if mistakes.has(:ceiling_restarted(index)) {
      closed += running.clamp(0, ceiling)
      running = 0
    }

    for category, amount in stint.pay {
      if counts(mistakes, category, stint.quarter) { running += amount }
    }

    is_amended = index == 0 and not mistakes.has(:void_kept(void_dates))
    if is_amended and counts(mistakes, 0, 0) { running -= 100 }
    is_deducted = index == min(@transfer, 2) and mistakes.has(:void_deducted_late(void_dates))
    if is_deducted and through >= 2 and counts(mistakes, 0, 2) { running -= 100 }
    for mistake in mistakes {
      :unrecorded_void(dates, cents) = mistake else continue
      is_west = dates.paid < @transfer
      paid_in = if is_west { dates.paid } else { dates.paid + 1 }
      voided_in = if is_west { min(dates.voided, @transfer) } else { dates.voided + 1 }
      if index == paid_in { running += Int(cents / 100) }
      if index == voided_in and through >= dates.voided { running -= Int(cents / 100) }
    }
  }

  closed + running.clamp(0, ceiling)
}

fn counts(mistakes: [Cause], category: Size, quarter: Quarter) -> Bool {
  is_wrong = mistakes.has(:miscounted(category, :filing(quarter)))
    or mistakes.has(:miscounted(category, :statement))
  if category == 3 { is_wrong } else { not is_wrong }
}

fn World.figure(self, mistakes: [Cause], form: Form) -> Int {
  match form {
    :filing(quarter) => @to_date(mistakes, quarter) - @to_date(mistakes, quarter - 1)
    :statement => @to_date(mistakes, 3)
  }
}

fn World.file(self, in_filings: [Cause], on_statement: [Cause]) -> Ledger {
  var filings = "quarter,unit,voids,regular,bonus,life,meals,state 3,west,1,-100,0,0,0,0"
  var total = [-100, 0, 0, 0]
  for index, stint in @stints() {
    // The quarter of the transfer has its whole figure on its second row.
    figure = if index == @transfer { 0 } else { @figure(in_filings, :filing(stint.quarter)) }
    filings.add(" {stint.quarter + 1},{stint.unit},,{cells(stint.pay)},{figure}")
    for category, amount in stint.pay { total[category] += amount }
  }

  stated = @figure(on_statement, :statement)
  fixtures.year(filings, "regular,bonus,life,meals,state {cells(total)},{stated}")
}

fn cells(amounts: [Int]) -> Text { amounts.map(amount => "{amount}").join(",") }

type Fault =
  | no_fault
  | life_never_counted
  | bonus_left_out(Quarter)
  | meals_counted(Quarter)
  | no_ceiling
  | last_years_ceiling
  | restart
  | restart_without_life
  | void_ignored
  | void_booked_late

fn Fault.mistakes(self, world: World) -> List<Cause> {
  match self {
    :no_fault => []
    :life_never_counted => [:miscounted(2, :statement)]
    :bonus_left_out(quarter) => [:miscounted(1, :filing(quarter))]
    :meals_counted(quarter) => [:miscounted(3, :filing(quarter))]
    :no_ceiling => [:wrong_ceiling(none)]
    :last_years_ceiling => [:wrong_ceiling(950_00)]
    :restart => [:ceiling_restarted(world.transfer + 1)]
    :restart_without_life => [:ceiling_restarted(world.transfer + 1), :miscounted(2, :statement)]
    :void_ignored => [:void_kept(void_dates)]
    :void_booked_late => [:void_kept(void_dates), :void_deducted_late(void_dates)]
  }
}

test "a planted fault is corrected and explained, as the model confirms" (
  world: World,
  fault: Fault,
  is_on_statement: Bool,
) {
  mistakes = fault.mistakes(world)
  year = world.file(mistakes, if is_on_statement { mistakes } else { [] })
  for line in reconcile.reconcile(year).lines() {
    expect line.corrected == world.figure([], line.form) * 100
    expect line.is_explained() == (line.filed != line.corrected)
    for explanation in line.explanations {
      expect world.figure(explanation, line.form) * 100 == line.filed
    }
  }
}
