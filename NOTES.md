# Notes

## Rules that must always hold
1. Every amount is a whole number of cents. Wages are never rounded. Tax is, to the cent, with halves away from zero.
2. The explained and unexplained differences add up to the original gap.
3. A cause is named only if recomputing with it reproduces the filed figure.
4. Corrected taxable wages never exceed an employee's yearly ceiling.
5. After the corrections, the four quarters add up to the statement.
6. A figure that was right is left alone.
7. If putting all of the statement's extra pay and further deductions in one quarter that has a row makes every filed figure right under every tax, no filing is corrected.
   - A deduction is a category in which the employee has a negative amount, on a statement or on a filing's row that isn't a void. A fall in any other category is pay that's missing or has moved, even if it was a refund.
   - Refunds make no difference to this. Nor does pay that only moved between two categories that are taxed alike and aren't deductions.
   - The one exception is a statement that's over by exactly some checks that it could still have, in the largest category of each. It's out of date, whatever else it adds. But it's a move if other pay fell, both on it and in the statements' total, and reading the excess as pay that moved makes every filing right. It's never read so under a tax whose taxable pay it has exactly, once those checks are taken off.
8. A statement that's merely missing never changes a filing.
9. Under each tax, the year's returns add up to the tax on the employer's whole change in wages, rounded once, and so do each employee's shares on theirs. Moving wages between quarters never costs anyone a cent.
10. The employer's and employees' shares add up exactly to each return's tax.
11. The ordinary report and the returns agree: the same years stand in both, and every correction in the report appears exactly once in the returns, with the same figures and causes.
12. A correction that's larger than the tolerance, or has a cause or a note, is never left out.
13. The causes that are named, and their order, are those that recomputing every combination gives.
14. If the unit that paid a voided check has its own statement, no other statement can have the check, and no other unit's extra or missing pay is set against it.
    - Rule 7 comes first, so the filings can show that what looks like the check is pay that moved.
    - So does rule 8. If the units that have no statement paid just as much as the check, the statement has their pay and not the check, unless another statement covers them.
    - If one statement has all the pay, the empty statement of another unit that has taxable pay counts as none.

## Other rules

### Wages and ceilings
- Where the pay itself differs, the statement's pay by category is the year's pay.
- An employee's ceiling doesn't follow them to another employer. Companies that share a ceiling, such as a successor and its predecessor, have to be given as units of one employer.
- A quarter's taxable wages are what it adds to the year so far, which is held between zero and the ceiling. So negative pay that isn't marked as a void can make a quarter negative.

### Which units a statement is for
- An employee who's missing from one file is corrected from the other, with a note, and the missing figure is unexplained.
- Filings with no unit count as a unit, "an unnamed unit", and a statement with no unit is then theirs.
- Statements are lost if the others fall short in every category by exactly what the units without one paid, after voids. A correction to the statement is then UNEXPLAINED, and the note is `no statement from east, west`, in order of name. Nothing is lost if the statements cover all the pay.
- An employee's only statement is compared with the whole year first. Otherwise each is compared with its own unit's rows. It covers the units with no statement too, and can have their checks, if it matches once their pay is added: in taxable pay, or in the voided checks' largest categories, with some of the checks or none. If it matches without their pay as well, it only covers them if no other statement does.
- The checks of a unit that no statement covers are looked for in what's left of the statements' total.

### Pay that a statement adds or lacks
- If a statement is out of date, its voids stand, benefits included. With more than ten voids, only each one alone and all of them are tried. But if its taxable pay adds up to the filings', after their voids, the pay has only moved between categories. This is decided for each tax, so another tax may read the same statement as out of date.
- Differences in pay that change no taxable wages, such as a move between two taxable categories, cause no correction, though they can show in another's cause or note.
- At first, a further deduction is a fall, on the whole, in the categories whose total is negative on the statements or in the filings. But a refund that the statement lacks exactly is missing from its quarter, and so is pay that fell by just what the year did.
- If no quarter then makes every filing right, three other readings are tried, and the first is taken that does so with a quarter that has a row: every fall in a category with any negative amount is a further deduction; none is; and as the first, but what looks like a voided check is pay that moved, if other pay on its statement fell.
- Only what a tax's pay lacks on the whole, before any further deductions, is missing. It's missing from a category that lost exactly that much, or else from those that lost any, in the table's order. It comes off a quarter in which one unit paid exactly that much in the category, or else off the latest that paid any.
- When extra pay leaves the last filed quarter, it moves for all taxes, with its deductions and any pay that only changed category. It goes to the latest quarter that fits, which needs no row. A void's row counts as a row of the quarter that voided it.
- A unit whose own statement has the same taxable pay as its filings is passed over for extra and missing pay, unless every unit's has. So the assumed quarter can be the last that another unit filed. Extra pay still moves to a quarter of the unit that agrees, if that quarter fits.

### Causes
- A figure is explained in full or not at all. Unexplained figures can cancel out in the gap, so the last line counts them too.
- Quarters are explained one at a time, and later ones build on the earlier ones' causes. If two mistakes happen to equal one other, that one is named, and a later figure may stay UNEXPLAINED.
- A new cause is rejected if it would change an earlier quarter to a figure that wasn't filed. Between equally small explanations, the one that fits more later quarters, together with the earlier ones' causes, wins, and then the one that supposes fewer unrecorded events. If they still tie, later figures build on the first.
- Within a quarter, a unit that paid in the employee's previous filed quarter comes first, and one that pays in the next comes last. If neither tells two units apart, they go by name, and there's no transfer between them, though one of them may be named in a transfer with a third. A row of zeros counts as a unit that paid.
- Identical void rows are separate checks, and each comes off the pay. As a cause, voids with the same two quarters are tried and named together, with their total before deductions.
- A void with no row is taken to be from the last unit that paid in its check's quarter. A quarter is the evidence for one void at most: a recorded one if it fits, or else the one with the closest other quarter. It's named for its later quarter only if it's named for its earlier one, even as an alternative.

### Input
- A mistake in a file is refused with the file and line, and nothing else is printed. That includes a repeated row that isn't a void, an unknown or missing column, and a void whose unit has no row in the quarter that paid it.
- The voids of one paying quarter and unit are added up when their size is checked, and may take off exactly what that row paid. Of a void's equal categories, the table's first is the largest.
- In RATES, a bad rate, an unknown tax and a repeated row are refused even in a row for an employer that isn't in the payroll. A rate is written like an amount, so zeros after its fourth decimal are fine, and `%` or an exponent isn't.
- An employer that lacks a rate is refused, even with nothing to correct. Only the first such employer and tax are named.
- A tolerance is read like an amount in a file. Zero is accepted, and lets nothing stand.
- Headings and tax names ignore case. Employers, employees and units have to match exactly, apart from the spaces around them.

### Output
- The ordinary report is sorted by employer and employee as text, and then by the table's order of taxes. Its totals show only the figures that change.
- Returns are sorted by employer, then Q1 to Q4 and statement, then the table's order of taxes, then employee. A return whose corrections cancel is still listed, and an employer whose only corrections are to statements still has totals, of zero.
- A note is about an employee's year under one tax, so in the returns it's repeated on each of those rows, and each counts as one to check.
- In CSV output, a name that a spreadsheet would run as a formula gets a leading `'`.
