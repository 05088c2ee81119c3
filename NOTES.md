# Notes

## Open questions about the spec
- Which refusal should a forecast get if its first month is final, and has also moved the balance? For now it's told that the month is final, and not that it's already part of the balance. Either way it's refused.

## Rules that must always hold
1. Our two shares of an expense add up to it exactly, in cents, and neither is negative.
2. A gift is never reopened: whoever received it never owes a cent for it. Nothing that's entered later takes it back, or lessens the stake that it gave.
3. A month becomes final only with the entries and shares that both of us marked. Those then never change, whatever we enter afterward. Its row in an adopted plan may.
4. The balance is what one of us has paid, settle-ups included, beyond their own shares. No cent is lost or counted twice.
5. Our stakes in a lasting purchase add up to what it cost.
6. Following a plan never costs more than the limit extra in a month, whatever we spend and whoever pays.
7. Following a plan leaves us exactly even in the month that it said would clear the debt, whatever we spend in its months and whoever pays: not a cent short, a cent over or a month late. To follow an adopted plan is to make the settle-up that we're told at the end of each month, and change nothing else.
8. Adopting, changing or pausing a plan never changes a share, a stake or the balance.
9. No month's Extra is above the limit set for it or above what its payer owes, even after missed months or a resplit.
10. Once an expense is cancelled, every figure is what it would be had that expense never been entered. Rule 3 comes first: a final month's expense can't be cancelled, and a mark doesn't cover a month that has since lost an expense that it had.
11. Each cancelling takes back exactly one expense, and one that's refused changes nothing.
12. If we do as an adopted plan says, we end exactly even, or owing exactly what it said would remain.
13. If we add the line that's offered, and make any settle-up that we're then told, we're exactly even in that month.

## Other rules
- Until an agreement covers an expense, it's split evenly. Where agreements overlap, the one entered last wins.
- Each expense is rounded by itself to the nearest cent. At exactly half a cent, its payer bears the odd one.
- An income is a monthly rate, which holds from its date until that partner's next one.
- An income that changes during a month counts by its days, and the month's earnings are rounded to the nearest cent.
- An income that wasn't entered isn't zero. If an open month needs one that isn't known from its first day, there's no statement, and the month can't become final.
- Under a rule by income, a partner who earned nothing bears nothing. If neither earned anything, the month is split evenly.
- One partner's mark doesn't stop the month from changing, and can't be withdrawn.
- If a month can't be split at its second mark, the refusal asks for the missing income. But if an entry was added since the first mark, or another expense's shares have changed, it asks for that mark again.
- What's unpaid for a final month stays owed.
- A final month refuses new expenses, settle-ups and cancellings. Date a forgotten entry in an open month.
- Cancelling a gift is refused as just that, even if nothing matches, its month is final or the line follows `resplit`.
- A mark covers a month's expenses as they were written, and in their order. So if a marked expense is cancelled and entered again, the mark holds only if the note is spelled the same and the order comes out the same.
- A month whose last entry is cancelled is still listed if one of us has marked it, like any marked month with no entry.
- In the library, a purchase can have a note apart from its name. To cancel it, both have to match.
- The giver bears a gift toward a lasting purchase, and the other partner owns that stake.
- A new rule moves the stakes in a purchase whose category and month it covers: whoever bears more of the cost gets that much more stake. To keep the stakes, leave the category out.
- Stakes are counted at cost. There's no depreciation or resale.
- Names of partners, categories and assets, and notes, are compared without regard to case, spacing or invisible characters. Every control character is invisible, except tabs and line breaks, which are spacing. Where the report prints a name that has one, it shows U+FFFD, so that it can't control the terminal. In a journal, a category with a no-break or other unusual space inside it is refused.
- A journal's lines may end with LF, CR LF, CR or any other of Unicode's line breaks.
- An amount, in a journal or after `--limit`, has at most two decimal places, and no exponent, thousands separator or currency sign. A category can't be just a number or a currency sign.
- There's one currency, and amounts can't be negative, so enter a partly refunded expense at what it finally cost. A ledger refuses an entry that would take its total past 2^63 - 1 cents.
- A plan's limit caps the extra, on top of the debtor's own share.
- A `--limit` plan expects the monthly average of each category, rounded down, over the twelve months that end with the latest everyday expense, or over all of them if there are fewer. Gifts and lasting purchases are left out.
- A `--limit` plan's forecast supposes that the partner who is owed pays the bills, and so bears any odd cent.
- A `--limit` plan starts by default in the month after the last that has an expense, a settle-up or both marks. It's refused if it would include a final month, or if the entries of its first month or any later one, taken together for that month, have moved the balance. That refusal names the earliest such month, and comes before any other, except that a first month which is final is refused as final.
- A month of a `--limit` plan repays no more than the other partner's usual share, so it pauses while that's nothing. It's refused if it wouldn't end by the year 9999.
- An adopted plan needs no everyday spending, and the other partner's share doesn't cap its Extra. Its first month may already have entries.
- The month in which a `plan` line is over has no row. That holds for a paused line too, and for one whose payer owes nothing when it begins.
- A `plan` line doesn't outdate a mark.
- Only the current month is given a settle-up. If an earlier one falls short, the plan may end later than it said.
- The `plan` line that's offered leaves out any invisible characters of its payer's name. If that would leave nothing, or a lone `#`, it adds a zero-width space, so that a journal accepts it.
- A current month that has no row counts as it really went. So spending before a plan begins can move its end.
- A paused month has a row up to the current month, and none after it. While it's current and open, we're told the settle-up that keeps the debt as it was.
- An adopted plan "leaves" an amount unpaid if its last line isn't over by 9999-12, and that line's payer would still owe afterward. That's no error. Otherwise it "ends with" its last row, or has "nothing to repay" if it has no row. Only those two are followed by what would still be owed.
