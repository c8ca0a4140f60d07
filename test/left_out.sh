#!/bin/sh
# Runs the built program on 10,000 employees with 30 pay categories and three taxes. Benefits were
# left out of some quarters, and the statements are the sums of the filings.
set -eu

# In seconds of CPU, for each run. One takes about 3.
ulimit -t 30

# Leaves the first $1 of two benefits out of the quarters that $2 lists.
check() {
  awk -v count="$1" -v quarters="$2" 'BEGIN {
    for (n = 1; n <= 27; n++) {
      names = names ",benefit" n; flags = flags ",yes"
      quarterly = quarterly "," 10 * n; yearly = yearly "," 40 * n
    }
    names = "regular,life,car" names; flags = "yes,yes,yes" flags
    print "tax,ceiling," names "\nincome,," flags "\nss,184500," flags "\nmedicare,," flags > "taxes"
    print "employer,employee,quarter," names ",income,ss,medicare" > "filings"
    print "employer,employee," names ",income,ss,medicare" > "statements"
    for (id = 0; id < 10000; id++) {
      year = 0
      for (quarter = 1; quarter <= 4; quarter++) {
        filed = 10069.12 - (index(quarters, quarter) == 0 ? 0 : count == 1 ? 12.34 : 69.12)
        year += filed
        printf "firm,%d,%d,6220,12.34,56.78%s,%.2f,%.2f,%.2f\n", id, quarter, quarterly,
          filed, filed, filed > "filings"
      }
      printf "firm,%d,24880,49.36,227.12%s,%.2f,%.2f,%.2f\n", id, yearly,
        year, year, year > "statements"
    }
  }'

  code=0
  "$PROGRAM" taxes filings statements > out || code=$?
  test "$code" = 1 || { echo "$1 left out of quarters $2: exit code $code"; exit 1; }
  tail -n 1 out |
    grep -qxF "10,000 employees checked, $((30 * (${#2} + 1))),000 corrections, 0 unexplained."
}

check 1 12
test "$(grep -c 'life of 12.34 left out in Q1 and life of 12.34 left out in Q2$' out)" = 30000
check 1 123
check 2 24
