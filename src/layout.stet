// The parts of the text that the ordinary report and the amended returns are built from.
import unicode
import ./audit { Counts }
import ./money { Cents, grouped, signed }

pub fn gap(whole: Cents, explained: Cents, unexplained: Cents) -> Text {
  "gap {signed(whole)} (explained {signed(explained)}, unexplained {signed(unexplained)})"
}

// In a return, a row ends with the employee's share of the tax.
pub fn row(label: Str, filed: Cents, corrected: Cents, share: Cents? = none) -> List<Text> {
  var cells: List<Text> = [
    "  {label}",
    grouped(filed),
    "->",
    grouped(corrected),
    signed(corrected - filed),
  ]
  if share is some(amount) { cells.push(signed(amount)) }
  cells
}

// The first remark goes beside the figures, and the others beneath it.
pub fn with_remarks(figures: [Text], remarks: [Text]) -> List<List<Text>> {
  var rows: List<List<Text>> = [figures + [remarks[0]]]
  for remark in remarks[1..] { rows.push(List.filled(figures.size, Text("")) + [remark]) }
  rows
}

pub fn aligned(rows: [List<Text>], has_shares: Bool = false) -> Text {
  var alignments: List<unicode.Align> = [:left, :right, :left, :right, :right]
  if has_shares { alignments.push(:right) }
  unicode.format_table(rows, alignments)
}

pub fn last_line(employee_count: Int, counts: Counts, has_tolerance: Bool) -> Text {
  employees = employee_count.with_noun("employee", "employees")
  corrections = counts.corrections.with_noun("correction", "corrections")
  standing = if has_tolerance { ", {counts.standing.with_commas()} within tolerance" } else { "" }
  "{employees} checked, {corrections}, {counts.unexplained.with_commas()} unexplained{standing}.\n"
}
