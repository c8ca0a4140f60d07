// Draws years in which the statement has extra pay. The model's amounts are whole dollars.
import csv
import ../fixtures { findings }
import ../report
import ../taxes
import ../wages { Quarter }
import ../wording

const taxes_csv = "tax,ceiling,regular,car,pension\nfit,,yes,yes,yes\nfuta,700,yes,yes,no"
const amount_headings = "regular,car,pension,fit,futa"

table Tax | ceiling: Int | deducts_pension: Bool {
  fit     | 1_000_000    | true
  futa    | 700          | false
}

// Round amounts make it likely that several quarters fit, and that the ceiling is met exactly.
type Few = Int where 0 <= it <= 3
data Pay { hundreds: Few, car_tens: Few, pension_tens: Few }

fn Pay.amounts(self) -> [Int; 3] { [@hundreds * 100, @car_tens * 10, -@pension_tens * 10] }

fn Pay.taxable(self, tax: Tax) -> Int {
  [regular, car, pension] = @amounts()
  regular + car + if tax.deducts_pension { pension } else { 0 }
}

fn pay_cells(all: [Pay]) -> Text {
  [0, 1, 2].map(category => "{all.sum(pay => pay.amounts()[category])}").join(",")
}

type Unit = west | east
data Row { quarter: Quarter, unit: Unit, pay: Pay }
data World { rows: List<Row>, extra: Pay }

fn World.has_row(self, quarter: Int) -> Bool { @rows.any(row => row.quarter == quarter) }

// Returns a quarter's taxable wages, if the extra pay was in `extra_in` or in no quarter.
fn World.figure(self, tax: Tax, extra_in: Int?, quarter: Int) -> Int {
  @to_date(tax, extra_in, quarter) - @to_date(tax, extra_in, quarter - 1)
}

fn World.to_date(self, tax: Tax, extra_in: Int?, through: Int) -> Int {
  extra = if extra_in is some(quarter) and quarter <= through { @extra.taxable(tax) } else { 0 }
  paid = @rows.filter(row => row.quarter <= through).sum(row => row.pay.taxable(tax))
  (paid + extra).clamp(0, tax.ceiling)
}

// Returns the corrections to the filings, each as its tax, its quarter and the corrected figure.
fn World.corrections(self, statements: Str, filed: fn(Tax, Int) -> Int) -> List<Text> {
  var filings = "employer,employee,quarter,unit,{amount_headings}\n"
  for index, row in @rows {
    is_first = not @rows[..index].any(other => other.quarter == row.quarter)
    figures = Tax.all.map(tax => "{if is_first { filed(tax, row.quarter) } else { 0 }}").join(",")
    filings.add("acme,ann,{row.quarter + 1},{row.unit},{pay_cells([row.pay])},{figures}\n")
  }

  tax_table = taxes.read_table(taxes_csv)
  employees =
    fixtures.employees(tax_table, filings, "employer,employee,unit,{amount_headings}\n{statements}")
  var output = ""
  _ = report.write(employees, tax_table, none, :csv, bytes => output.add(bytes.utf8_lossy()))
  csv.rows(output, ',')[1..]
    .filter(row => row[3] != "statement")
    .map(row => "{row[2]} {row[3]} {row[5]}")
}

fn World.one_statement(self) -> Text {
  "acme,ann,,{pay_cells(@rows.map(row => row.pay) + [@extra])},0,0"
}

fn World.statements_by_unit(self, with_extra: Unit) -> Text {
  Unit.all
    .map(unit => {
      var pay = @rows.filter(row => row.unit == unit).map(row => row.pay)
      if unit == with_extra { pay.push(@extra) }
      "acme,ann,{unit},{pay_cells(pay)},0,0\n"
    })
    .join("")
}

fn rows_of(unit: Unit, pay: [Pay?]) -> List<Row> {
  wages.quarters.filter_map(quarter => pay[quarter].map(paid => Row { quarter, unit, pay: paid }))
}

test "no filing is corrected if the extra pay was taxed in any quarter that has a row" (
  west: [Pay?; 4],
  east: [Pay?; 4],
  extra: Pay,
  stated_by: Unit?,
) {
  world = World { rows: rows_of(:west, west) + rows_of(:east, east), extra }
  statements = stated_by.map(unit => world.statements_by_unit(unit)) else world.one_statement()
  for taxed_in in wages.quarters.filter(quarter => world.has_row(quarter)) {
    expect world.corrections(statements, (tax, quarter) => world.figure(tax, taxed_in, quarter))
      == []
  }
}

// The system may have taxed the extra pay in another quarter under each tax, or in none.
test "extra pay leaves the last quarter only for the latest that makes every row right" (
  pay: [Pay?; 4],
  extra: Pay,
  taxed_in: Quarter?,
  futa_taxed_in: Quarter?,
) {
  world = World { rows: rows_of(:west, pay), extra }
  last = world.rows.last()?.quarter else 3
  futa_in = each(taxed_in, futa_taxed_in)
  filed = Tax.all.map(tax => wages.quarters.map(quarter => {
    extra_in = if tax is :futa { futa_in } else { taxed_in }
    if world.has_row(quarter) { world.figure(tax, extra_in, quarter) } else { 0 }
  }))

  wrong = wages.quarters.map(extra_in => wages.quarters.filter(quarter => {
    Tax.all.any(tax => world.figure(tax, extra_in, quarter) != filed[Int(tax)][quarter])
  }))

  fitting = wrong.find_last_where(quarters => not quarters.any(quarter => world.has_row(quarter)))
  chosen = if wrong[last].any(quarter => quarter < last) { fitting else last } else { last }
  var expected = List<Text>()
  for tax in Tax.all {
    for quarter, figure in filed[Int(tax)] {
      right = world.figure(tax, chosen, quarter)
      if right != figure { expected.push("{tax} Q{quarter + 1} {right}.00") }
    }
  }

  expect world.corrections(world.one_statement(), (tax, quarter) => filed[Int(tax)][quarter])
    == expected
}

test "the note names the quarter that extra pay was moved to" {
  year = fixtures.year(
    "quarter,regular,state,futa 1,100,140,140 4,100,100,100",
    "regular,life 200,40",
    :futa,
  )
  expect wording.note(year)
    == "the statement's pay differs from the filings', so a quarter is assumed: life +40.00 in Q1"
}

test "pay that only changed category doesn't keep extra pay from its quarter" {
  filings = "quarter,regular,bonus,state,futa 1,100,0,140,140 2,100,7,107,107 4,100,0,100,100"
  expect findings(filings, "regular,life,futa 307,40,347", :futa) == []
}

test "missing pay isn't moved to a quarter that it would fit" {
  filings = "quarter,regular,state,futa 1,100,60,60 4,100,100,100"
  expect fixtures.year(filings, "regular 160", :futa).corrected() == [100_00, 0, 0, 60_00]
}

test "a quarter with only a void has a row, which has to be right too" {
  filings = "quarter,voids,regular,state,futa 1,,110,100,100 3,,600,500,200 4,,10,0,0"
  expect fixtures.year("{filings} 3,1,-10,0,0", "regular 1110", :futa).corrected()
    == [100_00, 400_00, 200_00, 0]
  expect fixtures.year("{filings} 2,1,-10,0,0", "regular 1110", :futa).corrected()
    == [100_00, 0, 600_00, 0]
}

test "a row with the pay and no taxable wages settles the quarter" {
  year = fixtures.year("quarter,regular,life,state 1,0,40,0 4,100,0,100", "regular,life 100,40")
  expect year.corrected() == [40_00, 0, 0, 100_00] and wording.note(year) is none
}

const two_deductions = """
  tax,ceiling,regular,car,health,pension
  fit,,yes,yes,yes,yes
  futa,700,yes,yes,yes,no
  """

type Deducted = Int where -2 <= it <= 2  // In tens. Less than none is a refund.
type Moved = Int where -3 <= it <= 3     // In tens, from car to regular pay or back.
data Stub { hundreds: Few, car_tens: Few, deducted: [Deducted; 2] }

fn Stub.amounts(self) -> [Int; 4] {
  [100 + @hundreds * 100, @car_tens * 10, -@deducted[0] * 10, -@deducted[1] * 10]
}

fn wages_of(pay: [[Int; 4]], tax: Tax) -> Int {
  pay.sum(row => row[..if tax.deducts_pension { 4 } else { 3 }].sum()).clamp(0, tax.ceiling)
}

fn cells(amounts: [Int]) -> Text { amounts.map(amount => "{amount}").join(",") }

// Q1 paid a check of `voided` tens besides, which Q4 voided. The statement doesn't have it.
test "refunds and pay that changed category make no difference to filings that were right" (
  stubs: [Stub; 4],
  added: [Few; 4],
  moved: Moved,
  voided: Few,
  taxed_in: Quarter,
) {
  var pay = stubs.map(stub => stub.amounts())
  for category in 0..2 { pay[taxed_in][category] += added[category] * 10 }

  // A deduction is a category with negative amounts, so one that shows none can't have more.
  for category in 2..4 {
    further = added[category] * 10
    if pay.any(row => row[category] < 0) or pay.sum(row => row[category]) < further {
      pay[taxed_in][category] -= further
    }
  }

  var stated = List.filled_by(4, category => pay.sum(row => row[category]))
  change = min(moved, stubs.sum(stub => stub.car_tens))
  stated[0] += change * 10
  stated[1] -= change * 10

  // The one exception: it's over by exactly the check, and no other pay of the year fell.
  if voided > 0 and added[0] + change == voided and added[1] >= change { return }

  headings = "regular,car,health,pension,fit,futa"
  var filings = "employer,employee,quarter,voids,{headings}\n"
  for quarter, stub in stubs {
    var listed = stub.amounts()
    if quarter == 0 { listed[0] += voided * 10 }
    filed = Tax.all.map(tax => wages_of(pay[..quarter + 1], tax) - wages_of(pay[..quarter], tax))
    filings.add("acme,ann,{quarter + 1},,{cells(listed)},{cells(filed)}\n")
  }

  if voided > 0 { filings.add("acme,ann,4,1,{-voided * 10},,,,,\n") }
  tax_table = taxes.read_table(two_deductions)
  statement = "employer,employee,{headings}\nacme,ann,{cells(stated)},,"
  for year in ledgers(fixtures.employees(tax_table, filings, statement)[0], tax_table) {
    expect year.corrected() == year.filed
  }
}
