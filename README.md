# reconcile

Before tax season, a payroll provider has to make each employer's four quarterly wage filings agree with its employees' annual statements. This command does the comparison. It recomputes each employee's taxable wages from your own table of taxes, finds the pay category, ceiling or voided check that was treated differently, and prints corrections by employee and quarter.

## Running it
From this folder, build the command and run it on the example:

    stet build -o tmp/reconcile
    tmp/reconcile example/taxes.csv example/filings.csv example/statements.csv

```
acme / ann / social_security
  filings 30,150.00, statement 30,300.00, gap -150.00 (explained -150.00, unexplained 0.00)
  Q1  15,000.00  ->  15,150.00  +150.00  group_life of 150.00 left out in Q1

acme / bo / futa
  filings 14,000.00, statement 7,000.00, gap +7,000.00 (explained +7,000.00, unexplained 0.00)
  Q2  7,000.00  ->  0.00  -7,000.00  ceiling restarted after the Q2 transfer from ohio to texas

acme / cy / social_security
  filings 24,000.00, statement 24,000.00, gap 0.00 (explained 0.00, unexplained 0.00)
  Q3  14,000.00  ->  12,000.00  -2,000.00  Q3 check of 2,000.00 voided in Q4 but still counted in Q3
  Q4  10,000.00  ->  12,000.00  +2,000.00  Q3 check of 2,000.00 voided in Q4 and taken off Q4

acme / dee / social_security
  filings 5,012.34, statement 5,000.00, gap +12.34 (explained 0.00, unexplained +12.34)
  Q4  5,012.34  ->  5,000.00  -12.34  UNEXPLAINED

Totals for acme / social_security
  gap -137.66 (explained -150.00, unexplained +12.34)
  Q1  24,000.00  ->  24,150.00    +150.00
  Q3  14,000.00  ->  12,000.00  -2,000.00
  Q4  15,012.34  ->  17,000.00  +1,987.66

Totals for acme / futa
  gap +7,000.00 (explained +7,000.00, unexplained 0.00)
  Q2  7,000.00  ->  0.00  -7,000.00

4 employees checked, 5 corrections, 1 unexplained.
```

Each correction reads *filed -> corrected*. The *gap* is the four filings' taxable wages less the statement's. Both sides are recomputed, so a statement can be corrected too, and so can a year with no gap. Check anything that's UNEXPLAINED or has a `note:` before you amend it, since the mistake may be in the pay that you supplied.

Add `--format csv` to get a row for each correction. The exit code is 0 if there are no corrections, 1 if there are, 2 if the input is refused, 101 if output was lost, and 141 if its reader went away, as with `| head`.

## The three files
The files are UTF-8 CSV with headings, and cover one year. Amounts are dollars and whole cents, such as `1200.50`, and an empty one is zero. The folder [example/](example) has one of each.

| File | A row for each | Columns |
|-|-|-|
| TAXES | tax | `tax`, `ceiling` (empty for none), optionally last year's `prior_ceiling`, and one for each pay category, with `yes` if it's taxable or `no` |
| FILINGS | employee, quarter and unit | `employer`, `employee`, `quarter` (`Q1` or `1`), optionally `unit` and `voids`, one for each category with the pay, and one for each tax with the taxable wages as filed |
| STATEMENTS | employee, or employee and unit | the same, without `quarter` and `voids` |

- A `unit` is the part of the employer that paid, such as a division. It's a transfer when one unit stops paying and another starts. An employee has one ceiling for each tax, across all of an employer's units.
- Statements by unit are added up. If they lack exactly the pay of the units that have none, those units' statements are reported as lost, and the filings' pay stands. A statement with no unit is refused beside one that has a unit, unless the employee's filings mix the two as well.
- A voided check gets its own row, in the quarter when it was voided. Put the quarter that paid the check in `voids`, the pay as negative amounts, and under each tax the change that it made to this filing, if any. Leave the check in the pay of the quarter that paid it, even if that filing was amended, since the correction takes it off there. Voids that take off more than that row paid, in their largest category, are refused.
- A reissued check belongs in the filings' pay, in the quarter that paid it again. If only the statement has it, the statement is over by exactly the voided check, so it's taken to be out of date, and lowered.
- A pre-tax deduction is a category with negative amounts, marked `yes` for the taxes that it reduces. A refund is a positive amount. If an employee has no negative amount in the category, it's taken for pay.

## Amended returns
`--returns RATES` prints the same corrections as amended returns, with the tax that's owed or overpaid. The exit codes are the same.

    tmp/reconcile example/taxes.csv example/filings.csv example/statements.csv --returns example/rates.csv

```
acme / Q1 / social_security at 6.2% + 6.2%
  wages 24,000.00 -> 24,150.00, tax +18.60 (employer +9.30, employees +9.30), 0 to check
  ann  15,000.00  ->  15,150.00  +150.00  +9.30  group_life of 150.00 left out in Q1

acme / Q2 / futa at 0.6% + 0%
  wages 7,000.00 -> 0.00, tax -42.00 (employer -42.00, employees 0.00), 0 to check
  bo  7,000.00  ->  0.00  -7,000.00  0.00  ceiling restarted after the Q2 transfer from ohio to texas

acme / Q3 / social_security at 6.2% + 6.2%
  wages 14,000.00 -> 12,000.00, tax -248.00 (employer -124.00, employees -124.00), 0 to check
  cy  14,000.00  ->  12,000.00  -2,000.00  -124.00  Q3 check of 2,000.00 voided in Q4 but still counted in Q3

acme / Q4 / social_security at 6.2% + 6.2%
  wages 15,012.34 -> 17,000.00, tax +246.47 (employer +123.24, employees +123.23), 1 to check
  cy   10,000.00  ->  12,000.00  +2,000.00  +124.00  Q3 check of 2,000.00 voided in Q4 and taken off Q4
  dee   5,012.34  ->   5,000.00     -12.34    -0.77  UNEXPLAINED

Totals for acme
  owed 265.07, overpaid 290.00
  collect from ann 9.30
  repay dee 0.77

4 employees checked, 5 corrections, 1 unexplained.
```

RATES is CSV like the other files, with `tax`, `employer_rate`, `employee_rate` and optionally `employer`. Rates are percentages from 0 to 100 with up to four decimals, and can't be empty. An employer's own row beats the one that names none. Every employer in the filings or statements needs a rate for every tax.

- A return is one employer, quarter and tax with a correction. Its heading has the employer's rate first, and its wages cover all the employer's employees. A row's last amount is the employee's share. Corrected statements are listed too, but carry no tax.
- "To check" counts the rows that are UNEXPLAINED or have a note.
- Tax is rounded to the cent on the year so far, with halves away from zero. A quarter's amount is the rounded tax on the changes through that quarter, less the rounded tax on those before it. A return's tax uses the employer's total changes and both rates, and an employee's share uses their own changes and the employee rate. The employer's share is the rest, so it bears the odd cents.
- "Owed" and "overpaid" add up the returns whose tax rises and falls, and are never netted. An employee's shares are netted over all quarters and taxes.

With `--format csv`, the columns are `employer,form,tax,employee,filed,corrected,change,tax_change,employee_share,cause,note`. Each return has a row of totals with no employee, and then its corrections, so filter on `employee` before you add up a column.

## Letting slips stand
`--tolerance AMOUNT`, such as `--tolerance 0.05`, lets small slips stand as filed. It works in both formats, with or without `--returns`. An amount that's empty, negative or malformed is refused.

An employee's year under one tax stands if:
- its gap is zero, and it has no note,
- each of its corrections, the statement's included, is UNEXPLAINED and changes its figure by AMOUNT or less, up or down, and
- it wasn't filed over the ceiling, in a quarter, in the year so far or on the statement. Corrected wages never exceed the ceiling, so 7,000.02 under a ceiling of 7,000 is corrected at any tolerance.

Each tax is judged alone, and a year stands whole or not at all. One that stands has no corrections, so it has no rows or tax, and doesn't affect the exit code. In an employer's totals and returns, its wages count as filed on both sides of the arrow. The text report's last line counts the years that stood, leaving out those that were right anyway. The CSV has no count.

    2 employees checked, 0 corrections, 0 unexplained, 1 within tolerance.

## The causes that it tries
- A taxable category was left out, or an exempt one was counted, in a quarter or for the year.
- The ceiling restarted after a transfer or at a quarter's start, or each unit kept its own.
- No ceiling was applied, or last year's was, or another tax's.
- A voided check stayed in the quarter that paid it, or came off the quarter that voided it. A void with no row is only found if two quarters are off by exactly opposite amounts of at least 1.00, below the ceiling.
- The statement adds or removes pay that the filings never did. Its quarter is assumed, and a note says so.

Extra pay, with any further deductions, is assumed for the last filed quarter. If that would correct an earlier quarter, and putting all of it in one other quarter makes every quarter that has a row right under every tax, it goes there. Otherwise the quarter is a guess. To settle it, give the filings a row with the pay and no taxable wages, or add the pay to the row that its quarter and unit already have.

For each figure it tries up to three causes together, on top of those found in earlier quarters, and names the fewest that fit to the cent. Explanations that fit equally well are listed with "or". A fit shows that a cause could have produced the figure, not that it did.

## Limits
- Every tax applies to every employee, and an empty figure is zero. So each state needs its own run, or its own pay categories.
- Units' figures are added up, so opposite mistakes cancel. If two units' statements both differ from their filings, the difference can go in the wrong unit's quarter.
- A void's size is checked only in its largest category.
- An employer that's misspelled in RATES gets the general rate.
- A lost or out-of-date statement is only found if it's exact. Otherwise the lost pay comes off the filings, or the voided check is added to them, with a note. The quarter of extra pay is only found if every figure fits to the cent.
- With many categories, a cause can fit by chance. That year then doesn't stand under a tolerance.
- "Owed" and "collect from" include corrections that have a note or are UNEXPLAINED.

## Speed
A run of 50,000 employees with twelve categories takes about a second and 100 MB. Unexplained figures are the slow ones: each takes about 0.1 ms for an employee who's paid in 40 categories, and 4 ms in 150. With `--returns`, an employer's corrections are held until its returns are printed, and 350,000 of them take about 270 MB.

## What's proved, and what's only tested
The proofs start at an employee's rows once they've been read, and stop at the figures before they're printed. They don't rule out a crash.

These are proved for each employee and tax:
- Corrected taxable wages never exceed the ceiling, and the corrected quarters add up to the corrected statement.
- With no tolerance, a figure is corrected just when it differs from what the pay and the table give.
- The explained and unexplained differences add up to the original gap. They do in each employer's totals too.
- No quarter's taxable pay changes if there's no statement, if one is found to be lost, or if each unit has its own, with that unit's taxable pay after voids. Nor does it if the only statement has the filings' taxable pay after voids, or is over in every category by exactly one voided check or all of them.
- A year with something to correct stands just when it meets the conditions under "Letting slips stand". Any other year is what it would be with no tolerance.
- When an employee is added to the returns, each of their corrections gets exactly one row. Tax is rounded once on the year so far, and the shares add up to it exactly.

It's checked on every run that recomputing with a cause reproduces the filed figure, and it's proved that no cause is named without that check.

The rest is only tested, on examples, on generated payrolls and against separate models of a payroll system with planted faults:
- Reading the files and the options, gathering the results and printing them are only tested.
- So is how any other statement is read: which units and voided checks it has, what's a deduction, and which quarter its extra or missing pay belongs to. That's a guess, so a filing that was right can be corrected.
- So are what each cause does to the figures, and that the search finds the likeliest one. It can miss one.

## Changing the program
`stet test --scripts` runs the tests, and `stet prove` checks the proofs. [NOTES.md](NOTES.md) has the rules that must always hold, and the finer ones that this page leaves out.

The code in src/ follows the job in order:
1. `taxes`, `payroll` and `rates` read the files.
2. `ledger` holds an employee's year under one tax, and statement_pay/ brings its pay into line with the statement's. Start there at `steps`.
3. `reconcile` sets each filed figure beside the right one, `search` looks for its causes, and `tolerance` lets slips stand.
4. `audit` does that for every employee, and `report` or `returns_report` prints the result.

The claims about an employee's rows use the terms that `given` defines, apart from the code that they check. The tests in src/command/ run the whole command, and the scripts in test/ run the built one on large payrolls.
