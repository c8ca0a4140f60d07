# Notes

## Open questions
- **Which side is right when the pay itself differs?** The spec has the filings made to agree with the statements, so the statement's pay by category is taken as the year's pay. Its taxable wages are recomputed like any other figure, and may be corrected too.
- **Does a ceiling follow an employee to another employer?** Here it doesn't: an employee has one ceiling for each tax and employer, and a transfer is a move between units of one employer. Companies that share a ceiling, such as a successor and its predecessor, have to be given as units of one employer.

## Rules that must always hold
1. Every amount is a whole number of cents. Nothing is ever rounded.
2. The explained and unexplained differences add up to the original gap.
3. A cause is named only if recomputing with it reproduces the filed figure.
4. Corrected taxable wages never exceed an employee's yearly ceiling.
5. After the corrections, the four quarters add up to the statement.
6. A figure that was right is left alone.
