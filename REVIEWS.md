# Reviews

## 2027-01-08, of 1ebe24d
Two bugs, and eight gaps for the owner to decide.

### What I tried
- 9,000 generated employees with planted faults, transfers, voids and slips, against a model of my own. Every corrected figure, year that stands, tax and share agreed.
- About 36,000 more with odd pay, extra pay on the statement or a lost statement. Nothing crashed, and the order of the rows never mattered. These found bug 1 and gap 1.
- By hand: the edges of the tolerance and the ceiling, odd amounts and names, a byte order mark, files that were cut short, doubled or empty, a pipe as input, and a full disk.

Unless it says otherwise, each case has this TAXES, and rates of 6.2% + 6.2%.

    tax,ceiling,regular,bonus,k401
    fit,,yes,yes,yes

### Bugs
**1. Filings that were right are corrected, if the statement has a further deduction and another quarter refunded some of that deduction.**

    employer,employee,quarter,regular,bonus,k401,fit
    a,b,Q1,5000,,40,5040
    a,b,Q4,5000,,-100,4800

    employer,employee,regular,bonus,k401,fit
    a,b,10000,100,-260,9840

Q1 refunded 40.00 of the deduction. The statement adds a bonus of 100.00 and a further deduction of 200.00, and Q4's taxable wages already include both.

The right answer is no corrections, and exit code 0. Putting both in Q4 makes every figure right, so rule 7 in NOTES.md applies, and NOTES.md also says that "a further deduction is placed like extra pay". The program exits with 1, and blames a check that never existed:

    Q1  5,040.00  ->  5,000.00  -40.00  Q1 check of 40.00 voided in Q4, with no void on record
    Q4  4,800.00  ->  4,840.00  +40.00  Q1 check of 40.00 voided in Q4, with no void on record
    note: the statement's pay differs from the filings', so a quarter is assumed: bonus +100.00 in Q4, k401 -40.00 in Q1, k401 -160.00 in Q4

It does the same without the bonus. If Q1 deducts 40.00 instead of refunding it, the answer is right.

**2. The payroll that `--tolerance` was made for takes minutes.** A system that rounds a benefit differently does so for everyone who has it. This writes 2,000 employees with 30 categories and three taxes, each a cent over in every quarter:

    awk -v staff=2000 -v benefits=29 'BEGIN {
      pay = 10000
      for (n = 1; n <= benefits; n++) { h = h ",b" n; y = y ",yes"; q = q "," n; a = a "," 4 * n; pay -= n }
      print "tax,ceiling,regular" h "\nincome,,yes" y "\nss,184500,yes" y "\nmedicare,,yes" y > "T"
      print "employer,employee,quarter,regular" h ",income,ss,medicare" > "F"
      print "employer,employee,regular" h ",income,ss,medicare" > "S"
      for (i = 0; i < staff; i++) {
        for (k = 1; k <= 4; k++) print "a," i "," k "," pay q ",10000.01,10000.01,10000.01" > "F"
        print "a," i "," 4 * pay a ",40000.04,40000.04,40000.04" > "S"
      }
    }'
    tmp/main T F S --tolerance 0.05

It should take seconds: there are only 10,000 rows, and no sum of whole dollars can explain a cent. The one line that it prints is right, but takes 178 s, against 0.02 s without the slips. With `staff=50000` and `benefits=11`, the size that README.md gives as "about 8 seconds", it takes 125 s, against 0.5 s. README.md does warn that unexplained figures are slow.

### For the owner to decide
These look deliberate, but each could hurt a user. The worst come first.

1. **A check that's voided and then reissued can be taken off for good, with no note.** Q1 and Q2 each pay 5,000. A Q1 check of 1,000 is voided in Q2 and reissued, and only the statement lists the reissue as pay. The filings have 4,000 and 6,000 and the statement 10,000, so all is right. The program lowers Q2 and the statement by 1,000, and says to repay 62.00. A reissue of 999 gets no correction. Rule 7 forbids this, but the rule for an out-of-date statement requires it. Which wins, and should there be a note?
2. **A void can take off more than its quarter paid.** Q1 pays `regular` 1,000, and its void has `regular` -1,000 and `bonus` -900. Only the largest category is checked, so it's accepted as a "check of 1,900.00". The 900 comes off Q2's wages, with no note and "0 to check". README.md says that voids that take off more than the row paid are refused.
3. **A misspelled employer in RATES silently gets the general rate.** With 5.4% for `A` and 2.7% for all, employer `a` owes 2.70 on 100.00 instead of 5.40. Should a row that matches no employer get a warning?
4. **A lost statement still changes filings if the other unit's differs at all.** East paid 5,000 in Q1 and has no statement. West paid 6,000 in Q2. If west's statement only calls 1,000 of that a bonus, east's Q1 goes to zero, and 620.00 is "overpaid". If it's a cent over, west's own Q2 goes to 1,000.01. There's a note, but it doesn't say that east has no statement. The owner has accepted the exact limit, though rule 8 doesn't mention it.
5. **A cent of extra pay undoes a void.** A statement that still has a voided check of 1,000, and is a cent over besides, adds 1,000.01 to the last quarter, and 124.00 is "owed". There's a note.
6. **Rows that are missing or don't match become tax that's owed.** If FILINGS is cut short after Q2, the second half's pay is added to Q2. If a spreadsheet turns `007` into `7` in one file, the whole year is taxed again in Q4. Both have notes, but "owed" and "collect from" include them without a mark.
7. **Three ordinary mistakes stay UNEXPLAINED,** although their corrections are right, and README.md's list of causes seems to cover them:
   - The statement alone leaves out one quarter's bonus: 250 of the year's 350.
   - Two units pay a bonus in one quarter, and only one of them leaves it out.
   - A void's row takes 1,000 off Q2's filing, after Q1's pay of 9,000 passed a ceiling of 7,000.
8. **Opposite slips of 1.00 or more needn't stand, whatever the tolerance.** At `--tolerance 5`, a Q1 that's 1.00 over and a Q2 that's 1.00 under are corrected as a "check of 1.00 voided", since they have a cause.
