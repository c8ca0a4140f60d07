// Reads a CSV file a row at a time, with errors that say where the mistake is.
import csv
import unicode
import ./money { Cents }

pub data Mistake { line: Int, message: Text }

pub type Sheet { reader: csv.Reader }

// Headings are compared without regard to case or to the spaces around them.
pub fn heading(text: Str) -> Text { unicode.lower(unicode.trim(text)) }

fn malformed(error: csv.ParseError) -> Mistake {
  Mistake { line: error.line, message: "{error.kind.message()}" }
}

pub fn Sheet.new(text: Str) -> Sheet {
  var reader = csv.named_reader(text, ',') catch e { fail malformed(e) }
  reader.rename_columns(heading) catch e { fail malformed(e) }
  sheet = Sheet { reader }
  if sheet.headings().has("") { fail sheet.mistake("a column has no heading") }
  sheet
}

pub fn Sheet.headings(self) -> [Text] { @reader.names }

pub fn Sheet.line(self) -> Int { @reader.line }

pub fn Sheet.mistake(self, message: Str) -> Mistake { Mistake { line: @line(), message } }

pub fn Sheet.optional_column(self, name: Str) -> Int? {
  @headings().find_where(heading => heading == name)
}

pub fn Sheet.column(self, name: Str) -> Int {
  @optional_column(name) else fail @mistake("the column \"{name}\" is missing")
}

// Moves to the next row that isn't blank, or returns false if there's none.
pub fn Sheet.next(edit self) -> Bool {
  loop {
    has_row = @reader.next() catch e { fail malformed(e) }
    if not has_row { return false }
    if not @reader.row.all(cell => cell.is_blank()) { return true }
  }
}

pub fn Sheet.cell(self, column: Int) -> Str { unicode.trim(@reader.row[column]) }

pub fn Sheet.bad_cell(self, column: Int, expected: Str) -> Mistake {
  @mistake("{@headings()[column]}: expected {expected}, but found \"{@cell(column)}\"")
}

// Names end up in the report, so one that could disturb a terminal is refused.
pub fn Sheet.name(self, column: Int) -> Str {
  name = @cell(column)
  if name.is_empty() or name.chars.any(char => char.is_unsafe_to_print()) {
    fail @bad_cell(column, "a printable name")
  }

  name
}

// The name is empty if the cell is, or if there's no such column.
pub fn Sheet.optional_name(self, column: Int?) -> Text {
  if column is some(index) and not @cell(index).is_empty() { @name(index) } else { "" }
}

// An empty cell is zero.
pub fn Sheet.amount(self, column: Int) -> Cents {
  cell = @cell(column)
  if cell.is_empty() { return 0 }
  money.parse(cell) else fail @bad_cell(column, "dollars and whole cents, such as 1200.50")
}
