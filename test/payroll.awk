# Writes the files taxes, filings and statements for a payroll in which everyone is paid alike, in
# categories that are all taxable. The scripts run it through `write_payroll`, with these
# settings. Amounts are in cents, and the items of a list have spaces between them.
#
#   staff       the number of employees
#   id_prefix   what comes before each one's number
#   employers   the number of employers, if there's more than one
#   taxes       each tax, as NAME or NAME:CEILING
#   gross       a quarter's pay
#   benefits    each category but regular pay, which is the rest of `gross`, as NAME:AMOUNT
#   errors      how far each figure is off, as Q1,Q2,Q3,Q4,STATEMENT. The employees take turns.

function dollars(cents) { return sprintf("%.2f", cents / 100) }

function taxable_to_date(tax, quarters) {
  return ceiling[tax] != "" && gross * quarters > ceiling[tax] ? ceiling[tax] : gross * quarters
}

# Returns the cells of the taxable wages after quarter `first`, through quarter `last`.
function figures(first, last, error,    tax, cells) {
  for (tax = 1; tax <= tax_count; tax++) {
    cells = cells "," dollars(taxable_to_date(tax, last) - taxable_to_date(tax, first) + error)
  }
  return cells
}

END {
  regular = gross
  benefit_count = split(benefits, benefit, " ")
  for (n = 1; n <= benefit_count; n++) {
    split(benefit[n], part, ":")
    categories = categories "," part[1]
    flags = flags ",yes"
    quarterly = quarterly "," dollars(part[2])
    yearly = yearly "," dollars(4 * part[2])
    regular -= part[2]
  }

  print "tax,ceiling,regular" categories > "taxes"
  tax_count = split(taxes, tax_list, " ")
  for (n = 1; n <= tax_count; n++) {
    has_ceiling = split(tax_list[n], part, ":") == 2
    ceiling[n] = has_ceiling ? part[2] + 0 : ""
    tax_names = tax_names "," part[1]
    print part[1] "," (has_ceiling ? dollars(part[2]) : "") ",yes" flags > "taxes"
  }

  print "employer,employee,quarter,regular" categories tax_names > "filings"
  print "employer,employee,regular" categories tax_names > "statements"

  # The rows of each turn, apart from whose they are.
  turn_count = split(errors, turn_errors, " ")
  for (turn = 1; turn <= turn_count; turn++) {
    split(turn_errors[turn], off_by, ",")
    for (quarter = 1; quarter <= 4; quarter++) {
      filed = figures(quarter - 1, quarter, off_by[quarter])
      filing[turn, quarter] = quarter "," dollars(regular) quarterly filed
    }
    statement[turn] = dollars(4 * regular) yearly figures(0, 4, off_by[5])
  }

  for (id = 0; id < staff; id++) {
    who = "firm" (employers ? id % employers : "") "," id_prefix id
    turn = id % turn_count + 1
    for (quarter = 1; quarter <= 4; quarter++) print who "," filing[turn, quarter] > "filings"
    print who "," statement[turn] > "statements"
  }
}
