# Reviews
All five bugs below have been fixed. The owner has decided that the gaps stay as they are.

## 2027-01-08, of 1ebe24d
Two bugs, and eight gaps for the owner to decide.

### What I tried
- 9,000 generated employees with planted faults, transfers, voids and slips, against a model of my own. Every corrected figure, year that stands, tax and share agreed.
- About 36,000 more with odd pay, extra pay on the statement or a lost statement. Nothing crashed, and the order of the rows never mattered. These found bug 1 and gap 1.
- By hand: the edges of the tolerance and the ceiling, odd amounts and names, a byte order mark, files that were cut short, doubled or empty, a pipe as input, and a full disk.

Unless it says otherwise, each case has this TAXES, and rates of 6.2% + 6.2%.

    tax,ceiling,regular,bonus,k401
    fit,,yes,yes,yes

### Bugs
**1. Filings that were right are corrected, if the statement has a further deduction and another quarter refunded some of that deduction.**

    employer,employee,quarter,regular,bonus,k401,fit
    a,b,Q1,5000,,40,5040
    a,b,Q4,5000,,-100,4800

    employer,employee,regular,bonus,k401,fit
    a,b,10000,100,-260,9840

Q1 refunded 40.00 of the deduction. The statement adds a bonus of 100.00 and a further deduction of 200.00, and Q4's taxable wages already include both.

The right answer is no corrections, and exit code 0. Putting both in Q4 makes every figure right, so rule 7 in NOTES.md applies, and NOTES.md also says that "a further deduction is placed like extra pay". The program exits with 1, and blames a check that never existed:

    Q1  5,040.00  ->  5,000.00  -40.00  Q1 check of 40.00 voided in Q4, with no void on record
    Q4  4,800.00  ->  4,840.00  +40.00  Q1 check of 40.00 voided in Q4, with no void on record
    note: the statement's pay differs from the filings', so a quarter is assumed: bonus +100.00 in Q4, k401 -40.00 in Q1, k401 -160.00 in Q4

It does the same without the bonus. If Q1 deducts 40.00 instead of refunding it, the answer is right.

**2. The payroll that `--tolerance` was made for takes minutes.** A system that rounds a benefit differently does so for everyone who has it. This writes 2,000 employees with 30 categories and three taxes, each a cent over in every quarter:

    awk -v staff=2000 -v benefits=29 'BEGIN {
      pay = 10000
      for (n = 1; n <= benefits; n++) { h = h ",b" n; y = y ",yes"; q = q "," n; a = a "," 4 * n; pay -= n }
      print "tax,ceiling,regular" h "\nincome,,yes" y "\nss,184500,yes" y "\nmedicare,,yes" y > "T"
      print "employer,employee,quarter,regular" h ",income,ss,medicare" > "F"
      print "employer,employee,regular" h ",income,ss,medicare" > "S"
      for (i = 0; i < staff; i++) {
        for (k = 1; k <= 4; k++) print "a," i "," k "," pay q ",10000.01,10000.01,10000.01" > "F"
        print "a," i "," 4 * pay a ",40000.04,40000.04,40000.04" > "S"
      }
    }'
    tmp/main T F S --tolerance 0.05

It should take seconds: there are only 10,000 rows, and no sum of whole dollars can explain a cent. The one line that it prints is right, but takes 178 s, against 0.02 s without the slips. With `staff=50000` and `benefits=11`, the size that README.md gives as "about 8 seconds", it takes 125 s, against 0.5 s. README.md does warn that unexplained figures are slow.

### For the owner to decide
These look deliberate, but each could hurt a user. The worst come first.

1. **A check that's voided and then reissued can be taken off for good, with no note.** Q1 and Q2 each pay 5,000. A Q1 check of 1,000 is voided in Q2 and reissued, and only the statement lists the reissue as pay. The filings have 4,000 and 6,000 and the statement 10,000, so all is right. The program lowers Q2 and the statement by 1,000, and says to repay 62.00. A reissue of 999 gets no correction. Rule 7 forbids this, but the rule for an out-of-date statement requires it. Which wins, and should there be a note?
2. **A void can take off more than its quarter paid.** Q1 pays `regular` 1,000, and its void has `regular` -1,000 and `bonus` -900. Only the largest category is checked, so it's accepted as a "check of 1,900.00". The 900 comes off Q2's wages, with no note and "0 to check". README.md says that voids that take off more than the row paid are refused.
3. **A misspelled employer in RATES silently gets the general rate.** With 5.4% for `A` and 2.7% for all, employer `a` owes 2.70 on 100.00 instead of 5.40. Should a row that matches no employer get a warning?
4. **A lost statement still changes filings if the other unit's differs at all.** East paid 5,000 in Q1 and has no statement. West paid 6,000 in Q2. If west's statement only calls 1,000 of that a bonus, east's Q1 goes to zero, and 620.00 is "overpaid". If it's a cent over, west's own Q2 goes to 1,000.01. There's a note, but it doesn't say that east has no statement. The owner has accepted the exact limit, though rule 8 doesn't mention it.
5. **A cent of extra pay undoes a void.** A statement that still has a voided check of 1,000, and is a cent over besides, adds 1,000.01 to the last quarter, and 124.00 is "owed". There's a note.
6. **Rows that are missing or don't match become tax that's owed.** If FILINGS is cut short after Q2, the second half's pay is added to Q2. If a spreadsheet turns `007` into `7` in one file, the whole year is taxed again in Q4. Both have notes, but "owed" and "collect from" include them without a mark.
7. **Three ordinary mistakes stay UNEXPLAINED,** although their corrections are right, and README.md's list of causes seems to cover them:
   - The statement alone leaves out one quarter's bonus: 250 of the year's 350.
   - Two units pay a bonus in one quarter, and only one of them leaves it out.
   - A void's row takes 1,000 off Q2's filing, after Q1's pay of 9,000 passed a ceiling of 7,000.
8. **Opposite slips of 1.00 or more needn't stand, whatever the tolerance.** At `--tolerance 5`, a Q1 that's 1.00 over and a Q2 that's 1.00 under are corrected as a "check of 1.00 voided", since they have a cause.

## 2027-01-08, second review, of 0fe6ecf
Three more bugs, and five more gaps. The program hasn't changed since the review above, so its findings are still open.

### What I tried
- The causes, which the review above didn't check. For about 97,000 generated employees with one to three planted faults under each tax, I recomputed the causes from their printed words, with a model of my own. Every one gave the filed figure, and every corrected figure agreed. I skipped the causes that name a transfer where the rows don't show which unit came first. Where they do show it, a single fault was named for all but 2 of 168,000 figures, and another cause fitted those.
- Rule 7, on 30,000 employees whose statements add pay and deductions, and move pay between categories. All 1,208 failures were bug 2.
- By hand: units whose statements differ in different ways, rows of zeros, blank amounts, names in other scripts, and formulas in the CSV.
- Size: 300,000 employers with `--returns` (18 s), 300 units or ten voids for an employee, 50 taxes, and many tied causes.

Unless it says otherwise, each case has the same TAXES and rates as above.

### Bugs
**1. One unit's voided check cancels pay on another unit's statement, with no note.**

    employer,employee,quarter,unit,voids,regular,bonus,k401,fit
    a,b,Q1,east,,5000,,,4000
    a,b,Q2,east,Q1,-1000,,,
    a,b,Q3,west,,5000,,,6000

    employer,employee,unit,regular,bonus,k401,fit
    a,b,east,4000,,,4000
    a,b,west,6000,,,6000

East voided a check of 1,000.00, and its Q1 and its statement are both without it. West's statement has 1,000.00 of extra pay, which its Q3 was taxed on.

The right answer is no corrections, by rule 7, and that's what 6,001 in place of each 6,000 gives. Unlike gap 1 above, no rules conflict here: the only statement that could have had the check plainly doesn't. The program says that 124.00 was overpaid, and to repay 62.00:

    Q3          6,000.00  ->  5,000.00  -1,000.00  UNEXPLAINED
    statement  10,000.00  ->  9,000.00  -1,000.00  Q1 check of 1,000.00 voided in Q2 but still counted in Q1

- If Q3 was filed as 5,000, it should rise to 6,000, with 124.00 owed. The program leaves it, lowers the statement that was right, and prints "0 to check" and "owed 0.00".
- It also fails the other way, and then the amounts needn't match. Give east's statement 5,000, so that it's over by exactly its void, and give west's statement and Q3's taxable wages 5,300. Only the statement should be corrected. The program raises west's Q3 by east's voided 1,000.00, and 124.00 is "owed". That one has a note.

**2. Filings that were right are corrected, if the statement adds pay and a larger deduction, and also moves pay between two taxable categories.**

    employer,employee,quarter,regular,bonus,k401,fit
    a,b,Q1,5000,500,,5500
    a,b,Q4,5000,,,4900

    employer,employee,regular,bonus,k401,fit
    a,b,10600,,-200,10400

The statement adds 100.00 of pay and a deduction of 200.00, and Q4's taxable wages already include both. It also lists Q1's bonus as `regular`.

The right answer is no corrections, and that's what it gives if the statement keeps the bonus apart, as `10100,500,-200,10400`. Rule 7 applies, and NOTES.md says that a move between two taxable categories causes no correction. The program blames a check that never existed:

    Q1  5,500.00  ->  5,400.00  -100.00  Q1 check of 100.00 voided in Q4, with no void on record
    Q4  4,900.00  ->  5,000.00  +100.00  Q1 check of 100.00 voided in Q4, with no void on record

There's a note. Two further deductions and a move fail too, with no extra pay. Unlike bug 1 above, no quarter has a refund, so README.md's two known failures of rule 7 don't cover it.

**3. A benefit that was left out for half the year takes minutes, though every figure is explained.** This writes 10,000 employees with 30 categories and three taxes. `life` was left out until the end of Q2, and the statements are the sums of the filings:

    awk -v staff=10000 -v benefits=28 -v until=2 'BEGIN {
      pay = 10000
      for (n = 1; n <= benefits; n++) { h = h ",b" n; y = y ",yes"; q = q "," 10 * n; a = a "," 40 * n; pay -= 10 * n }
      h = h ",life"; y = y ",yes"; q = q ",12.34"; a = a ",49.36"
      print "tax,ceiling,regular" h "\nincome,,yes" y "\nss,184500,yes" y "\nmedicare,,yes" y > "T"
      print "employer,employee,quarter,regular" h ",income,ss,medicare" > "F"
      print "employer,employee,regular" h ",income,ss,medicare" > "S"
      for (i = 0; i < staff; i++) {
        for (k = 1; k <= 4; k++) { w = k <= until ? ",10000" : ",10012.34"; print "a," i "," k "," pay q w w w > "F" }
        w = sprintf(",%.2f", 40049.36 - 12.34 * until); print "a," i "," 4 * pay a w w w > "S"
      }
    }'
    tmp/main T F S

It should take seconds, as it does with `until=1` (2 s) and `until=4` (9 s). The answer is right, with "0 unexplained", but takes 197 s. `until=3` is as slow. With `staff=50000` and `benefits=10`, it takes 35 s, against 3.5 s for `until=1`. This is the spec's first example of a fault, and README.md warns only of unexplained figures.

### For the owner to decide
The worst come first.

1. **Every tax applies to every employee.** With taxes `oh` and `tx`, an Ohio employee who's paid 5,000 has an empty `tx`. That's read as zero, so it's "regular of 5,000.00 left out in Q1", with 620.00 owed and "0 to check". With 50 such taxes, 100 employees hadn't finished after 100 s. Each state needs a run or pay categories of its own, and README.md doesn't say so. Should an empty taxable figure mean that the tax doesn't apply?
2. **Units' mistakes cancel, with no warning.** East and west each pay 5,000. If their statements' taxable wages are 9,000 and 1,000, there are "0 corrections", and the same goes for their rows in one quarter. Should a unit's own figures be checked?
3. **If two units' statements both differ, one unit's difference goes to the other's quarter.** East paid 5,000 in Q1 and its statement has 4,000. West paid 1,000 in Q3 and its statement has 1,010. Q1 stands, and west's Q3 goes to 10.00. Likewise, if each unit's statement adds a bonus that its own quarter was taxed on, both quarters are corrected for a void that never happened. There's a note.
4. **A cent under one tax brings large corrections under another, even with `--tolerance`.** Q1 and Q4 each pay 5,000. Under both `fit` and `ss`, Q1 was taxed on a bonus of 300 that only the statement lists, which needs no correction. Now put Q4's and the statement's `ss` a cent over, with `--tolerance 0.05`. Both taxes move 300.00 from Q1 to Q4, with a note, though every `fit` figure was right. Should a slip within the tolerance count when the quarter is chosen?
5. **A row of zeros counts as a unit that paid.** If Ohio pays in Q1 and Q3, and Utah has a row of zeros in Q2, a restart is blamed on "the Q2 transfer from ohio to utah". The correction itself is right.
