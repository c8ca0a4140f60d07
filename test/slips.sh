#!/bin/sh
# Runs the built program on 2,000 employees with 30 pay categories and three taxes. Every figure has
# a slip that no search can explain, and the statements agree, so all 6,000 years stand.
set -eu

# In seconds of CPU, for each run. One takes about 3.
ulimit -t 30

# Each quarter is off by $1 cents. Benefit number n is $2 cents, and the second tax's ceiling is $3.
check() {
  awk -v slip="$1" -v ceiling="$3" 'BEGIN {
    regular = 1000000
    for (n = 1; n <= 29; n++) {
      cents = '"$2"'
      names = names ",benefit" n; flags = flags ",yes"; regular -= cents
      quarterly = quarterly sprintf(",%.2f", cents / 100)
      yearly = yearly sprintf(",%.2f", cents / 25)
    }
    print "tax,ceiling,regular" names "\nincome,,yes" flags > "taxes"
    print "ss," ceiling ",yes" flags "\nmedicare,,yes" flags > "taxes"
    print "employer,employee,quarter,regular" names ",income,ss,medicare" > "filings"
    print "employer,employee,regular" names ",income,ss,medicare" > "statements"
    filed = 10000 + slip / 100
    for (id = 0; id < 2000; id++) {
      year = 0
      for (quarter = 1; quarter <= 4; quarter++) {
        over = 10000 * quarter - ceiling
        capped = filed - (over > 0 ? over : 0)
        year += capped
        printf "firm,%d,%d,%.2f%s,%.2f,%.2f,%.2f\n", id, quarter, regular / 100, quarterly,
          filed, capped, filed > "filings"
      }
      printf "firm,%d,%.2f%s,%.2f,%.2f,%.2f\n", id, regular / 25, yearly,
        4 * filed, year, 4 * filed > "statements"
    }
  }'

  "$PROGRAM" taxes filings statements --tolerance 0.05 > out || { echo "$*: exit code $?"; exit 1; }
  grep -qxF '2,000 employees checked, 0 corrections, 0 unexplained, 6,000 within tolerance.' out
}

check 1 '100 * n' 184500
check -1 '100 * n' 184500
check -1 '101 * n + n * n' 184500                       # Odd cents.
check 1 '(n % 3 ? 1 : -1) * (707 * n + 14)' 184500      # Deductions too.
check -1 '(n % 3 ? 1 : -1) * (707 * n + 14)' 35000      # And a ceiling that's reached.
