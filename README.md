# reconcile

Reconciles a year's quarterly wage filings with the annual employee statements. It recomputes each employee's taxable wages from your own table, finds the pay category, ceiling or voided check that was treated differently, and prints corrections by employee and quarter.

    stet build -o tmp/reconcile
    tmp/reconcile example/taxes.csv example/filings.csv example/statements.csv

```
acme / ann / social_security
  filings 30,150.00, statement 30,300.00, gap -150.00 (explained -150.00, unexplained 0.00)
  Q1  15,000.00  ->  15,150.00  +150.00  group_life of 150.00 left out in Q1

acme / bo / futa
  filings 14,000.00, statement 7,000.00, gap +7,000.00 (explained +7,000.00, unexplained 0.00)
  Q2  7,000.00  ->  0.00  -7,000.00  ceiling restarted after the Q2 transfer from ohio to texas

acme / cy / social_security
  filings 24,000.00, statement 24,000.00, gap 0.00 (explained 0.00, unexplained 0.00)
  Q3  14,000.00  ->  12,000.00  -2,000.00  Q3 check of 2,000.00 voided in Q4 but still counted in Q3
  Q4  10,000.00  ->  12,000.00  +2,000.00  Q3 check of 2,000.00 voided in Q4 and taken off Q4

acme / dee / social_security
  filings 5,012.34, statement 5,000.00, gap +12.34 (explained 0.00, unexplained +12.34)
  Q4  5,012.34  ->  5,000.00  -12.34  UNEXPLAINED

Totals for acme / social_security
  gap -137.66 (explained -150.00, unexplained +12.34)
  Q1  24,000.00  ->  24,150.00    +150.00
  Q3  14,000.00  ->  12,000.00  -2,000.00
  Q4  15,012.34  ->  17,000.00  +1,987.66

Totals for acme / futa
  gap +7,000.00 (explained +7,000.00, unexplained 0.00)
  Q2  7,000.00  ->  0.00  -7,000.00

4 employees checked, 5 corrections, 1 unexplained.
```

Each correction reads *filed -> corrected*. The *gap* is the four filings' taxable wages less the statement's. Both sides are recomputed, so a statement can be corrected too, and so can a year with no gap. Check anything that's UNEXPLAINED or has a `note:` before you amend it, since the mistake may be in the pay that you supplied.

Add `--format csv` for a row for each correction. The exit code is 0 if there are no corrections, 1 if there are, 2 if the input is refused, 101 if output was lost, and 141 if its reader went away, as with `| head`.

## The three files
They're UTF-8 CSV with headings, and cover one year. Amounts are dollars and whole cents, such as `1200.50`, and an empty one is zero. See [example/](example).

| File | A row for each | Columns |
|-|-|-|
| TAXES | tax | `tax`, `ceiling` (empty for none), optionally last year's `prior_ceiling`, and one for each pay category, with `yes` if it's taxable or `no` |
| FILINGS | employee, quarter and unit | `employer`, `employee`, `quarter` (`Q1` or `1`), optionally `unit` and `voids`, one for each category with the pay, and one for each tax with the taxable wages as filed |
| STATEMENTS | employee, or employee and unit | the same, without `quarter` and `voids` |

- **Transfers.** A `unit` is the part of the employer that paid, such as a division. It's a transfer when one unit stops paying and another starts. An employee has one ceiling across all of an employer's units.
- **Statements by unit** are added up. If they lack exactly the pay of the units that have none, those are reported as missing, and the filings' pay stands. The shortfall has to be exact: if another unit's statement is off by a cent, or still has a voided check, the lost unit's pay comes off the filings as missing pay, with a note. A statement with no unit is refused beside one that has a unit, unless the employee's filings mix the two as well.
- **Voided checks.** Give a void its own row, in the quarter when it was voided. Put the quarter that paid the check in `voids`, the pay as negative amounts, and under each tax the change that it made to this filing, if any. Leave the check in the pay of the quarter that paid it, even if that filing was amended, since the correction takes it off there. Voids that take off more than that row paid are refused.
- **A reissued check belongs in the filings' pay,** in the quarter that paid it again. If only the statement has it, the statement is over by exactly the voided check, so it's taken to be out of date, and lowered. A unit's own statement decides that for its checks. One that covers the whole year's pay can have any unit's.
- **Pre-tax deductions** are a category with negative amounts, marked `yes` for the taxes that they reduce. A refund is a positive amount. If an employee has no negative amount in the category in either file, it's taken for pay.

## Amended returns
`--returns RATES` prints the same corrections as amended returns, with the tax that's owed or overpaid. The exit codes are the same.

    tmp/reconcile example/taxes.csv example/filings.csv example/statements.csv --returns example/rates.csv

```
acme / Q1 / social_security at 6.2% + 6.2%
  wages 24,000.00 -> 24,150.00, tax +18.60 (employer +9.30, employees +9.30), 0 to check
  ann  15,000.00  ->  15,150.00  +150.00  +9.30  group_life of 150.00 left out in Q1

acme / Q2 / futa at 0.6% + 0%
  wages 7,000.00 -> 0.00, tax -42.00 (employer -42.00, employees 0.00), 0 to check
  bo  7,000.00  ->  0.00  -7,000.00  0.00  ceiling restarted after the Q2 transfer from ohio to texas

acme / Q3 / social_security at 6.2% + 6.2%
  wages 14,000.00 -> 12,000.00, tax -248.00 (employer -124.00, employees -124.00), 0 to check
  cy  14,000.00  ->  12,000.00  -2,000.00  -124.00  Q3 check of 2,000.00 voided in Q4 but still counted in Q3

acme / Q4 / social_security at 6.2% + 6.2%
  wages 15,012.34 -> 17,000.00, tax +246.47 (employer +123.24, employees +123.23), 1 to check
  cy   10,000.00  ->  12,000.00  +2,000.00  +124.00  Q3 check of 2,000.00 voided in Q4 and taken off Q4
  dee   5,012.34  ->   5,000.00     -12.34    -0.77  UNEXPLAINED

Totals for acme
  owed 265.07, overpaid 290.00
  collect from ann 9.30
  repay dee 0.77

4 employees checked, 5 corrections, 1 unexplained.
```

RATES is CSV like the other files, with `tax`, `employer_rate`, `employee_rate` and optionally `employer`. Rates are percentages from 0 to 100 with up to four decimals, and can't be empty. An employer's own row beats the one that names none. Every employer in the filings or statements needs a rate for every tax.

- **A return** is one employer, quarter and tax with a correction. Its heading has the employer's rate first, and its wages cover all the employer's employees. A row's last amount is the employee's share. Corrected statements are listed too, but carry no tax.
- **Every correction counts,** explained or not. "To check" counts the rows that are UNEXPLAINED or have a note.
- **Tax is rounded to the cent,** with halves away from zero, on the year so far: a quarter's amount is the rounded tax on the changes through that quarter, less the rounded tax on those before it. A return's tax uses the employer's total changes and both rates, and an employee's share uses their own changes and the employee rate. The employer's share is the rest, so it bears the odd cents.
- **Owed and overpaid** add up the returns whose tax rises and falls, and are never netted. An employee's shares are netted over all quarters and taxes.

With `--format csv`, the columns are `employer,form,tax,employee,filed,corrected,change,tax_change,employee_share,cause,note`. Each return has a row of totals with no employee, and then its corrections, so filter on `employee` before you add up a column.

An employer's corrections are held until its returns are printed. 350,000 of them for one employer take about 270 MB.

## Letting slips stand
`--tolerance AMOUNT`, such as `--tolerance 0.05`, lets small slips stand as filed. It works in both formats, with or without `--returns`. An amount that's empty, negative or malformed is refused.

An employee's year under one tax stands if:
- its gap is zero, and it has no note,
- each of its corrections, the statement's included, is UNEXPLAINED and changes its figure by AMOUNT or less, up or down, and
- it wasn't filed over the ceiling, in a quarter, in the year so far or on the statement. Corrected wages never exceed the ceiling, so 7,000.02 under a ceiling of 7,000 is corrected at any tolerance.

Each tax is judged alone, and a year stands whole or not at all. One that stands has no corrections, so it has no rows or tax, and doesn't affect the exit code. In an employer's totals and returns, its wages count as filed on both sides of the arrow. The text report's last line counts the years that stood, leaving out those that were right anyway. The CSV has no count.

    2 employees checked, 0 corrections, 0 unexplained, 1 within tolerance.

## The causes that it tries
- A taxable category was left out, or an exempt one was counted, in a quarter or for the year.
- The ceiling restarted after a transfer or at a quarter's start, or each unit kept its own.
- No ceiling was applied, or last year's was, or another tax's.
- A voided check stayed in the quarter that paid it, or came off the quarter that voided it. A void with no row is only found if two quarters are off by exactly opposite amounts of at least 1.00, below the ceiling.
- The statement adds or removes pay that the filings never did. Its quarter is assumed, and a note says so.

Extra pay, with any further deductions, is assumed for the last filed quarter. If that would correct an earlier quarter, and putting all of it in one other quarter makes every quarter that has a row right under every tax, it goes there. Otherwise the quarter is a guess. To settle it, give the filings a row with the pay and no taxable wages, or add the pay to the row that its quarter and unit already have.

For each figure it tries up to three causes together, on top of those found in earlier quarters, and names the fewest that fit to the cent. Explanations that fit equally well are listed with "or". A fit shows that a cause could have produced the figure, not that it did.

50,000 employees with twelve categories and 10,000 unexplained figures take about a second and 100 MB. With 30 categories and three taxes, 10,000 employees whose benefit was left out for half the year take about 2 seconds, and so do 2,000 with a slip in every figure. Unexplained figures are the slow ones: about 0.1 ms each for an employee who's paid in 40 categories, and 4 ms in 150.

## What's proved, and what's tested
Amounts are integers of cents throughout. The proofs start at an employee's rows once they've been read, and stop at the figures before they're printed. They don't rule out a crash.

Where a statement's taxable pay differs from the filings', the program has to guess which quarter the difference belongs to. The proofs don't say that the guess is right, so a filing that was right can be corrected. [REVIEWS.md](REVIEWS.md) has examples.

Proved, for each employee and tax, before any tolerance is applied:
- The filed figures are the sums of the employee's rows.
- At each quarter's end, the corrected wages so far are the taxable pay so far, held between zero and the ceiling. Recomputing with no cause gives the same figures.
- A quarter's taxable pay is that of its own rows, less its checks that were voided later, in each of these cases:
  - There's no statement, or a unit's is found to be lost.
  - There's one statement or no void, and the statements have the same taxable pay as the filings, after their voids.
  - There's one statement, and its pay is over by exactly one whole voided check, or by all of them, in every category. That's so even if the check was really reissued.
- If there's a statement, no void and no lost statement, the year's taxable pay is the statement's.
- No statement is called lost if each unit has one, or if every filing names a unit and the statement is for all of them.
- A figure that already equals the corrected one gets no correction and no cause. Every other figure gets exactly one correction.
- Corrected taxable wages never exceed the yearly ceiling: in a quarter, in the year so far, or on the statement.
- The corrected quarters add up to the corrected statement.
- The explained and unexplained differences add up to the original gap, and only figures with a named cause count as explained.

No filing should be corrected if the statement's extra pay and further deductions, put in one quarter that has a row, make every filing right under every tax. The exception is a statement that's out of date. Only the last step of that is proved: if one of the placements that the program tries makes every filing right, no filing is corrected. Telling extra pay and further deductions from pay that's missing or has changed category, and putting them in the quarter that's tried, is only tested.

Proved, for each employee and tax, at any tolerance:
- A year stands exactly when it has something to correct and meets the conditions under "Letting slips stand". It then keeps every figure as filed. Any other year is just what it would be with no tolerance.
- A correction that's larger than the tolerance, or has a cause or a note, is never left out. A year never stands if the employee is missing from either file, or a unit's statement is found to be lost.
- Corrected taxable wages still never exceed the ceiling, and the corrected quarters still add up to the corrected statement.
- The ordinary report's totals and the amended returns both use this one rule. That the same years stand in both is only tested.

Proved, for the totals:
- Adding an employee adds each of their figures to the totals for that employer and tax, and changes no other totals.
- Each employer's explained and unexplained differences add up to its gap, under each tax.

Proved, for an employer's amended returns under one tax:
- Adding an employee adds their wages to each form's. Each of their corrections gets exactly one row, on its own form, with the same figures and causes, and no other row changes.
- At each quarter's end, the returns so far add up to the tax on the employer's changes so far, rounded once, and so do each employee's shares on theirs. So the year's tax and shares don't depend on which quarters the changes are in.
- The employer's share and those on the rows add up exactly to each return's tax.
- A form is listed once if it has a correction, and otherwise not at all. Those that are listed carry all of the year's tax, and the statements none.

Proved, once an employer's returns have been gathered: "owed" is the sum of those whose tax rises, and "overpaid" of those whose tax falls.

Checked on every run: a cause is named only after recomputing with it has reproduced the filed figure. It's proved that no cause skips that check.

Only tested:
- Reading the files, which includes refusing a fraction of a cent, a void that's too large in its largest category, and a total beside the units' statements.
- Finding that a unit's statement is lost. It's only found if the other units' statements match their pay exactly. Otherwise the lost pay comes off the filings.
- Choosing the unit and the quarter for pay that the statement adds or lacks.
- Deciding which voided checks a statement still has, apart from the exact cases above, and that a unit's own statement decides for its checks. The year's taxable pay depends on that.
- What each cause does to the recomputation, and finding the transfers.
- That the search finds a cause, stops at three new ones and names the likeliest. It can miss one. For example, if an earlier quarter fits a wrong cause by coincidence, a later figure may stay UNEXPLAINED.
- That the search's shortcuts change no answer. Its combinations are compared with those of a plain search that recomputes every one.
- That a void with no row is at least 1.00, and that no quarter is the evidence for two of them. Such a void takes its amount from the figures, so its only evidence is the other quarter.
- Reading the rates, choosing an employer's, and refusing a missing one.
- Gathering and sorting the returns of all taxes, the words for their causes and notes, the count to check, and whom to collect from or repay.
- Reading the tolerance, counting the years that stood, and giving a year a note when its statement's pay differs.
- That every employee is reconciled once under each tax and added to their own employer's totals and returns, the printing, and the exit codes.

The tests use examples, generated payrolls, and a separate model of a payroll system with planted faults. The model has three taxes, a transfer, a pre-tax deduction, up to three voids, and statements whose pay differs from the filings'. Both output formats are compared with its figures, for up to six employees of two employers, and so are the amended returns, at any rates. All four are compared with and without a tolerance, so the same years have to stand in each. A second model has extra pay in any quarter, and quarters with no row. A third has refunds, two further deductions and pay that changed category.
