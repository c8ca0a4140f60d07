#!/bin/sh
# Runs the built program on 10,000 employees with 30 pay categories and three taxes. Benefits were
# left out of some quarters, and the statements are the sums of the filings.
set -eu
. "$(dirname "$0")/helpers.sh"

# In seconds of CPU, for each run. One takes about 3.
ulimit -t 30

life=1234
car=5678

# Takes the cents that each quarter and the statement are off by, and the number of corrections.
check() {
  errors=$1 corrections=$2
  write_payroll staff=10000 taxes='income ss:18450000 medicare' gross=1006912 errors="$errors" \
    benefits="life:$life car:$car $(numbered_benefits 27 '1000 * n')"

  code=0
  "$PROGRAM" taxes filings statements > out || code=$?
  test "$code" = 1 || { echo "$errors: exit code $code"; exit 1; }
  tail -n 1 out | grep -qxF "10,000 employees checked, $corrections corrections, 0 unexplained."
}

check "-$life,-$life,0,0,-$((2 * life))" 90,000
test "$(grep -c 'life of 12.34 left out in Q1 and life of 12.34 left out in Q2$' out)" = 30000
check "-$life,-$life,-$life,0,-$((3 * life))" 120,000

both=$((life + car))
check "0,-$both,0,-$both,-$((2 * both))" 90,000
