// The layout that an employee's corrections and an employer's totals share.
import unicode
import ./ledger { Form }
import ./money { Cents, grouped, signed }

pub fn gap(whole: Cents, explained: Cents, unexplained: Cents) -> Text {
  "gap {signed(whole)} (explained {signed(explained)}, unexplained {signed(unexplained)})"
}

pub fn row(form: Form, filed: Cents, corrected: Cents) -> List<Text> {
  ["  {form.title()}", grouped(filed), "->", grouped(corrected), signed(corrected - filed)]
}

// A row that only continues the remark on the one above.
pub fn continuation(remark: Str) -> List<Text> { ["", "", "", "", "", remark] }

pub fn aligned(rows: [List<Text>]) -> Text {
  unicode.format_table(rows, [:left, :right, :left, :right, :right])
}
