# reconcile

Reconciles a year's quarterly wage filings with the annual employee statements. It recomputes each employee's taxable wages from your own table, finds the pay category, ceiling or voided check that was treated differently, and prints corrections by employee and quarter.

    stet build -o tmp/reconcile
    tmp/reconcile example/taxes.csv example/filings.csv example/statements.csv

```
acme / ann / social_security
  filings 30,150.00, statement 30,300.00, gap -150.00 (explained -150.00, unexplained 0.00)
  Q1  15,000.00  ->  15,150.00  +150.00  group_life of 150.00 left out in Q1

acme / bo / futa
  filings 14,000.00, statement 7,000.00, gap +7,000.00 (explained +7,000.00, unexplained 0.00)
  Q2  7,000.00  ->  0.00  -7,000.00  ceiling restarted after the Q2 transfer from ohio to texas

acme / cy / social_security
  filings 24,000.00, statement 24,000.00, gap 0.00 (explained 0.00, unexplained 0.00)
  Q3  14,000.00  ->  12,000.00  -2,000.00  Q3 check of 2,000.00 voided in Q4 but still counted in Q3
  Q4  10,000.00  ->  12,000.00  +2,000.00  Q3 check of 2,000.00 voided in Q4 and taken off Q4

acme / dee / social_security
  filings 5,012.34, statement 5,000.00, gap +12.34 (explained 0.00, unexplained +12.34)
  Q4  5,012.34  ->  5,000.00  -12.34  UNEXPLAINED

Totals for acme / social_security
  gap -137.66 (explained -150.00, unexplained +12.34)
  Q1  24,000.00  ->  24,150.00    +150.00
  Q3  14,000.00  ->  12,000.00  -2,000.00
  Q4  15,012.34  ->  17,000.00  +1,987.66

Totals for acme / futa
  gap +7,000.00 (explained +7,000.00, unexplained 0.00)
  Q2  7,000.00  ->  0.00  -7,000.00

4 employees checked, 5 corrections, 1 unexplained.
```

Each correction reads *filed -> corrected*. The *gap* is the four filings' taxable wages less the statement's. Both sides are recomputed, so a statement can be corrected too, and so can a year with no gap. Check anything that's UNEXPLAINED or has a `note:` before you amend it, since the mistake may be in the pay that you supplied.

Add `--format csv` for a row for each correction. The exit code is 0 if there are no corrections, 1 if there are, 2 if the input is refused, 101 if output was lost, and 141 if its reader went away, as with `| head`.

## The three files
They're UTF-8 CSV with headings, and cover one year. Amounts are dollars and whole cents, such as `1200.50`, and an empty one is zero. See [example/](example).

| File | A row for each | Columns |
|-|-|-|
| TAXES | tax | `tax`, `ceiling` (empty for none), optionally last year's `prior_ceiling`, and one for each pay category, with `yes` if it's taxable or `no` |
| FILINGS | employee, quarter and unit | `employer`, `employee`, `quarter` (`Q1` or `1`), optionally `unit` and `voids`, one for each category with the pay, and one for each tax with the taxable wages as filed |
| STATEMENTS | employee, or employee and unit | the same, without `quarter` and `voids` |

- **Transfers.** A `unit` is the part of the employer that paid, such as a division. It's a transfer when one unit stops paying and another starts. An employee has one ceiling across all of an employer's units.
- **Statements by unit** are added up. If they lack exactly the pay of the units that have none, those are reported as missing, and the filings' pay stands. The shortfall has to be exact: if another unit's statement is off by a cent, or still has a voided check, the lost unit's pay comes off the filings as missing pay, with a note. A statement with no unit is refused beside one that has a unit, unless the employee's filings mix the two as well.
- **Voided checks.** Give a void its own row, in the quarter when it was voided. Put the quarter that paid the check in `voids`, the pay as negative amounts, and under each tax the change that it made to this filing, if any. Leave the check in the pay of the quarter that paid it, even if that filing was amended, since the correction takes it off there. Voids that take off more than that row paid are refused.
- **Pre-tax deductions** are a category with negative amounts, marked `yes` for the taxes that they reduce.

## The causes that it tries
- A taxable category was left out, or an exempt one was counted, in a quarter or for the year.
- The ceiling restarted after a transfer or at a quarter's start, or each unit kept its own.
- No ceiling was applied, or last year's was, or another tax's.
- A voided check stayed in the quarter that paid it, or came off the quarter that voided it. A void with no row is only found if two quarters are off by exactly opposite amounts of at least 1.00, below the ceiling.
- The statement adds or removes pay that the filings never did. Its quarter is assumed, and a note says so.

Extra pay is assumed for the last filed quarter. If that would correct an earlier quarter, and putting all of it in one other quarter makes every quarter that has a row right under every tax, it goes there. Otherwise the quarter is a guess. To settle it, give the filings a row with the pay and no taxable wages, or add the pay to the row that its quarter and unit already have.

For each figure it tries up to three causes together, on top of those found in earlier quarters, and names the fewest that fit to the cent. Explanations that fit equally well are listed with "or". A fit shows that a cause could have produced the figure, not that it did.

50,000 employees with twelve categories and 10,000 unexplained figures take about 8 seconds and 100 MB. Unexplained figures are the slow ones: about 60 ms each for an employee who's paid in 40 categories, and 8 seconds in 150.

## What's proved, and what's tested
Amounts are integers of cents throughout. The proofs start at an employee's rows once they've been read, and stop at the figures before they're printed. They don't rule out a crash.

Proved, for each employee and tax:
- The filed figures are the sums of the employee's rows.
- At each quarter's end, the corrected wages so far are the taxable pay so far, held between zero and the ceiling. Recomputing with no cause gives the same figures.
- If the statement has the same taxable pay as the filings less their voids, or there's no statement, or a unit's is found to be lost, a quarter's taxable pay is that of its own rows, less its checks that were voided later.
- The same holds if the statement's pay is over, in every category, by exactly one whole voided check, or by all of them.
- If there's a statement and no void, the year's taxable pay is the statement's, unless a unit's statement is found to be lost. None is if each unit has one, or if the filings all name units and the statement doesn't.
- A figure that already equals the corrected one gets no correction and no cause. Every other figure gets exactly one correction.
- Corrected taxable wages never exceed the yearly ceiling: in a quarter, in the year so far, or on the statement.
- The corrected quarters add up to the corrected statement.
- The explained and unexplained differences add up to the original gap, and only figures with a named cause count as explained.

Proved, for an employee whose statement adjusts the pay: if recomputing with the extra pay in any one quarter makes every filing right under every tax, no filing is corrected.

Proved, for the totals:
- Adding an employee under an employer and a tax adds each of their figures to those totals, and changes no other employer's or tax's.
- Each employer's explained and unexplained differences add up to its gap, under each tax.

Checked on every run: a cause is named only after recomputing with it has reproduced the filed figure. It's proved that no cause skips that check.

Only tested:
- Reading the files, which includes refusing a fraction of a cent, a void that's too large and a total beside the units' statements.
- Finding that a unit's statement is lost, and so that losing one changes no filing.
- Where the statement's taxable pay differs, noticing that, which part is extra pay, putting it in the quarter that's tried, and the rest of choosing a unit and a quarter. If there are voids too, which voided checks the statement still has when it's over by anything but one whole check or all, and so the year's pay.
- What each cause does to the recomputation, and finding the transfers.
- That the search finds a cause, stops at three new ones and names the likeliest. It can miss one: if an earlier quarter fits a wrong cause by coincidence, a later figure may stay UNEXPLAINED. A void with no row takes its amount from the figures, so its only evidence is the other quarter, and that it's at least 1.00 and no quarter is used twice is only tested.
- That every employee is reconciled once under each tax and added to their own employer's totals, the printing, and the exit codes.

The tests use examples, generated payrolls, and a separate model of a payroll system with planted faults. The model has three taxes, a transfer, a pre-tax deduction, up to three voids, and statements whose pay differs from the filings'. Both output formats are compared with its figures, for up to six employees of two employers. A second model has extra pay in any quarter, and quarters with no row.
