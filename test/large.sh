#!/bin/sh
# Runs the built program on 50,000 employees with twelve pay categories. A tenth of them have a
# benefit left out of Q1, and another tenth have a slip in Q2 that no search can explain.
set -eu

awk 'BEGIN {
  for (n = 1; n <= 11; n++) {
    names = names ",benefit" n; flags = flags ",yes"
    quarterly = quarterly "," n; yearly = yearly "," 4 * n
  }
  print "tax,ceiling,regular" names "\nincome,,yes" flags "\nstate,25000,yes" flags > "taxes"
  print "employer,employee,quarter,regular" names ",income,state" > "filings"
  print "employer,employee,regular" names ",income,state" > "statements"
  split("10000 10000 5000 0", state, " ")
  for (id = 0; id < 50000; id++) {
    who = "firm" id % 97 ",person" id
    for (quarter = 1; quarter <= 4; quarter++) {
      error = (id % 10 == 1 && quarter == 1) ? -7 : (id % 10 == 2 && quarter == 2) ? 0.25 : 0
      printf "%s,%d,9934%s,%.2f,%.2f\n", who, quarter, quarterly,
        10000 + error, state[quarter] + error > "filings"
    }
    print who ",39736" yearly ",40000,25000" > "statements"
  }
}'

code=0
"$PROGRAM" taxes filings statements > out || code=$?
test "$code" = 1
test "$(grep -c 'benefit7 of 7.00 left out in Q1$' out)" = 10000
tail -n 1 out | grep -qxF '50,000 employees checked, 20,000 corrections, 10,000 unexplained.'

# With one employer, all the corrections are held until its returns are printed.
for file in filings statements; do sed 's/^firm[0-9]*/firm/' $file > one_$file; done
printf 'tax,employer_rate,employee_rate\nincome,1.45,1.45\nstate,2.7,0.07\n' > rates
code=0
"$PROGRAM" taxes one_filings one_statements --returns rates > out || code=$?
test "$code" = 1
test "$(grep -c 'benefit7 of 7.00 left out in Q1$' out)" = 10000
test "$(grep -c '^  collect from person[0-9]* 0.10$' out)" = 5000
grep -qF 'tax -34.62 (employer -34.62, employees 0.00), 5,000 to check' out
grep -qxF '  owed 1,984.50, overpaid 70.87' out
tail -n 1 out | grep -qxF '50,000 employees checked, 20,000 corrections, 10,000 unexplained.'

# Once the statements have the same slips, those years stand, and only the benefits are corrected.
# The state's slip is turned downward, since one that's over the ceiling never stands.
sed '/person[0-9]*2,2,/s/10000.25$/9999.75/' one_filings > slipped_filings
sed '/person[0-9]*2,/s/,40000,25000$/,40000.25,24999.75/' one_statements > slipped_statements
code=0
"$PROGRAM" taxes slipped_filings slipped_statements --returns rates --tolerance 0.25 > out || code=$?
test "$code" = 1
test "$(grep -c 'benefit7 of 7.00 left out in Q1$' out)" = 10000
grep -qxF '  owed 1,984.50, overpaid 0.00' out
tail -n 1 out |
  grep -qxF '50,000 employees checked, 10,000 corrections, 0 unexplained, 10,000 within tolerance.'
