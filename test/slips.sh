#!/bin/sh
# Runs the built program on 2,000 employees with 30 pay categories and three taxes. Every figure has
# a slip that no search can explain, and the statements agree, so all 6,000 years stand.
set -eu
. "$(dirname "$0")/helpers.sh"

# In seconds of CPU, for each run. One takes about 3.
ulimit -t 30

# Takes the cents that each quarter is off by, a formula for the cents of benefit number n, and the
# second tax's ceiling in dollars.
check() {
  slip=$1 benefit=$2 ceiling=$3
  write_payroll staff=2000 taxes="income ss:$((100 * ceiling)) medicare" gross=1000000 \
    benefits="$(numbered_benefits 29 "$benefit")" errors="$slip,$slip,$slip,$slip,$((4 * slip))"

  "$PROGRAM" taxes filings statements --tolerance 0.05 > out || { echo "$*: exit code $?"; exit 1; }
  grep -qxF '2,000 employees checked, 0 corrections, 0 unexplained, 6,000 within tolerance.' out
}

check 1 '100 * n' 184500
check -1 '100 * n' 184500
check -1 '101 * n + n * n' 184500                       # Odd cents.
check 1 '(n % 3 ? 1 : -1) * (707 * n + 14)' 184500      # Deductions too.
check -1 '(n % 3 ? 1 : -1) * (707 * n + 14)' 35000      # And a ceiling that's reached.
