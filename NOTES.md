# Notes

## Open questions about the spec
None.

## Rules that must always hold
1. Our two shares of an expense add up to it exactly, in cents, and neither is negative.
2. A gift is never reopened: whoever received it never owes a cent for it. Nothing that's entered later takes it back, or lessens the stake that it gave.
3. A month becomes final only with the entries and shares that both of us marked. Those then never change, whatever we enter afterward. Its row in a plan may.
4. The balance is what one of us has paid, settle-ups included, beyond their own shares. No cent is lost or counted twice.
5. Our stakes in a lasting purchase add up to what it cost.
6. Following a forecast or a plan never costs more than the limit extra in a month, whatever we spend and whoever pays. No month's Extra is above the limit set for it or above what its payer owes, even after missed months or a resplit.
7. Following a forecast or a plan leaves us exactly where it said, whatever we spend in its months and whoever pays: even in the month that it said would clear the debt, or else owing just what it said would remain. If we add the line that's offered and follow that, we're even in the current month. To follow a plan is to make the settle-up that we're told at the end of each month, and change nothing else.
8. Adopting, changing or pausing a plan never changes a share, a stake or the balance.
9. Each cancelling takes back exactly one expense, and every figure is then what it would be had that expense never been entered. One that's refused changes nothing. Rule 3 comes first: a final month's expense can't be cancelled, and a mark doesn't cover a month that has since lost an expense that it had.

## Other rules
These are the ones that neither SPEC.md nor README.md gives.

### Amounts and names
- There's one currency, and amounts can't be negative, so enter a partly refunded expense at what it finally cost. A ledger refuses an entry that would take its total past 2^63 - 1 cents.
- An amount, in a journal or after `--limit`, has at most two decimal places, and no exponent, thousands separator or currency sign.
- In a journal, a category can't be just a number or a currency sign, or have a no-break or other unusual space inside it.
- A journal's lines may end with LF, CR LF, CR or any other of Unicode's line breaks.
- Where the report prints a name that has a control character, it shows U+FFFD, so that the name can't control the terminal. The `plan` line that's offered leaves out any invisible characters of its payer's name instead. If that would leave nothing, or a lone `#`, it adds a zero-width space, so that a journal accepts it.

### Incomes and stakes
- A month's earnings are rounded to the nearest cent.
- An income that wasn't entered isn't zero. If an open month needs one that isn't known from its first day, there's no statement, and the month can't become final.
- Under a rule by income, a partner who earned nothing bears nothing. If neither earned anything, the month is split evenly.
- Stakes are counted at cost. There's no depreciation or resale.

### Marks and cancelling
- A mark can't be withdrawn.
- If a month can't be split at its second mark, the refusal asks for the missing income. But if the month has also changed since the first mark, it asks for that mark again.
- A mark covers a month's expenses as they were written. So if a marked expense is cancelled and entered again, the mark holds only if its note is spelled the same.
- What's unpaid for a final month stays owed. Date a forgotten entry in an open month.
- Cancelling a gift is refused as just that, even if nothing matches, its month is final or the line follows `resplit`.
- In the library, a purchase can have a note apart from its name. To cancel it, both have to match.

### Forecasts
- A forecast expects the monthly average of each category, rounded down, over the twelve months that end with the latest everyday expense, or over all of them if there are fewer. Gifts and lasting purchases are left out.
- It supposes that the partner who is owed pays the bills, and so bears any odd cent.
- By default it starts in the month after the current one.
- A forecast whose first month is final is refused as final. Otherwise, the refusal for a month that has moved the balance comes before any other. A month's entries are taken together, so it hasn't moved the balance if they cancel out.
- It pauses while the other partner's usual share is nothing, and is refused if it wouldn't end by the year 9999.

### Plans
- A plan needs no everyday spending, and the other partner's share doesn't cap its Extra. Its first month may already have entries.
- A current month that has no row counts as it really went. So spending before a plan begins can move its end.
- A paused month has a row up to the current month, unless its line is over. While it's current and open, we're told the settle-up that keeps the debt as it was.
- A plan "leaves" an amount unpaid if its last line isn't over by 9999-12, and that line's payer would still owe afterward. That's no error. Otherwise it "ends with" its last row, or has "nothing to repay" if it has no row. Only those two are followed by what would still be owed.
