// The provider's table of taxable categories and yearly ceilings.
import ./sheet { Sheet }
import ./wages { Ceiling }

// A position in `Table.categories`.
pub type Category = Size

pub data Tax {
  name: Text,
  ceiling: Ceiling?,
  prior_ceiling: Ceiling?,  // Last year's, which is only used to explain a difference.
  is_taxable: List<Bool>,   // By category.
}

pub data Table { categories: List<Text>, taxes: List<Tax> }

// Categories and taxes become headings in the filings and the statements, beside these.
pub const key_headings: List<Text> = ["employer", "employee", "unit", "quarter", "voids"]

const own_headings: List<Text> = ["tax", "ceiling", "prior_ceiling"]

pub fn read_table(text: Str) -> Table {
  var rows = Sheet.new(text), taxes = List<Tax>()
  name_column = rows.column("tax")
  ceiling_column = rows.column("ceiling")
  prior_column = rows.optional_column("prior_ceiling")
  categories = read_categories(rows)

  while rows.next() {
    name = sheet.heading(rows.name(name_column))
    if key_headings.has(name) or categories.has(name) or taxes.any(tax => tax.name == name) {
      fail rows.mistake("the name \"{name}\" is already in use")
    }

    taxes.push(Tax {
      name,
      ceiling: read_ceiling(rows, ceiling_column),
      prior_ceiling: if prior_column is some(column) { read_ceiling(rows, column) } else { none },
      is_taxable: categories.map(category => read_yes_or_no(rows, rows.column(category))),
    })
  }

  if taxes.is_empty() { fail rows.mistake("the table has no taxes") }
  Table { categories, taxes }
}

fn read_categories(rows: Sheet) -> List<Text> {
  categories = rows.headings().filter(heading => not own_headings.has(heading))
  if categories.is_empty() { fail rows.mistake("the table has no pay categories") }
  for category in categories {
    if key_headings.has(category) or category.chars.any(char => char.is_unsafe_to_print()) {
      fail rows.mistake("a pay category can't be called \"{category}\"")
    }
  }

  categories
}

fn read_ceiling(rows: Sheet, column: Int) -> Ceiling? {
  if rows.cell(column).is_empty() { return none }
  ceiling = Ceiling.of(rows.amount(column)) else fail rows.bad_cell(column, "zero or more")
  ceiling
}

// An empty cell is refused, since a category that was forgotten would look exempt.
fn read_yes_or_no(rows: Sheet, column: Int) -> Bool {
  match rows.cell(column).lower_ascii() {
    "yes" => true
    "no" => false
    else => fail rows.bad_cell(column, "yes or no")
  }
}
