#!/bin/sh
# Runs the built program on 50,000 employees with twelve pay categories. A tenth of them have a
# benefit left out of Q1, and another tenth have a slip in Q2 that no search can explain.
set -eu
. "$(dirname "$0")/helpers.sh"

right=0,0,0,0,0
left_out=-700,0,0,0,0
slipped=0,25,0,0,0

write_staff() {
  write_payroll staff=50000 id_prefix=person taxes='income state:2500000' gross=1000000 \
    benefits="$(numbered_benefits 11 '100 * n')" \
    errors="$right $left_out $slipped $right $right $right $right $right $right $right" "$@"
}

write_staff employers=97
code=0
"$PROGRAM" taxes filings statements > out || code=$?
test "$code" = 1
test "$(grep -c 'benefit7 of 7.00 left out in Q1$' out)" = 10000
tail -n 1 out | grep -qxF '50,000 employees checked, 20,000 corrections, 10,000 unexplained.'

# With one employer, all the corrections are held until its returns are printed.
write_staff
printf 'tax,employer_rate,employee_rate\nincome,1.45,1.45\nstate,2.7,0.07\n' > rates
code=0
"$PROGRAM" taxes filings statements --returns rates > out || code=$?
test "$code" = 1
test "$(grep -c 'benefit7 of 7.00 left out in Q1$' out)" = 10000
test "$(grep -c '^  collect from person[0-9]* 0.10$' out)" = 5000
grep -qF 'tax -34.62 (employer -34.62, employees 0.00), 5,000 to check' out
grep -qxF '  owed 1,984.50, overpaid 70.87' out
tail -n 1 out | grep -qxF '50,000 employees checked, 20,000 corrections, 10,000 unexplained.'

# Once the statements have the same slips, those years stand, and only the benefits are corrected.
# The state's slip is turned downward, since one that's over the ceiling never stands.
sed '/person[0-9]*2,2,/s/10000.25$/9999.75/' filings > slipped_filings
sed '/person[0-9]*2,/s/,40000.00,25000.00$/,40000.25,24999.75/' statements > slipped_statements
code=0
"$PROGRAM" taxes slipped_filings slipped_statements --returns rates --tolerance 0.25 > out || code=$?
test "$code" = 1
test "$(grep -c 'benefit7 of 7.00 left out in Q1$' out)" = 10000
grep -qxF '  owed 1,984.50, overpaid 0.00' out
tail -n 1 out |
  grep -qxF '50,000 employees checked, 10,000 corrections, 0 unexplained, 10,000 within tolerance.'
