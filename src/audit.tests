import ./fixtures
import ./layout

test "slips that cancel out are still counted" {
  var counts = Counts {}
  for figure in ["110.01", "109.99"] {
    year = fixtures.year("quarter,regular,state 1,110,{figure}", "regular,state 110,110")
    counts.add(reconcile.reconcile(year))
  }

  expect layout.last_line(2, counts, has_tolerance: false)
    == "2 employees checked, 2 corrections, 2 unexplained.\n"
}
