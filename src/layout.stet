// The layout that an employee's corrections and an employer's totals share.
import unicode
import ./money { Cents, grouped, signed }

pub fn gap(whole: Cents, explained: Cents, unexplained: Cents) -> Text {
  "gap {signed(whole)} (explained {signed(explained)}, unexplained {signed(unexplained)})"
}

pub fn row(label: Str, filed: Cents, corrected: Cents) -> List<Text> {
  ["  {label}", grouped(filed), "->", grouped(corrected), signed(corrected - filed)]
}

// The first remark goes beside the figures, and the others beneath it.
pub fn with_remarks(figures: [Text], remarks: [Text]) -> List<List<Text>> {
  var rows: List<List<Text>> = [figures + [remarks[0]]]
  for remark in remarks[1..] { rows.push(List.filled(figures.size, Text("")) + [remark]) }
  rows
}

pub fn aligned(rows: [List<Text>]) -> Text {
  unicode.format_table(rows, [:left, :right, :left, :right, :right])
}
