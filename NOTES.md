# Notes

## Open questions about the spec
None.

## Rules that must always hold
1. Our two shares of an expense add up to it exactly, in cents, and neither is negative.
2. A gift is never reopened: whoever received it never owes a cent for it.
3. A month becomes final only with the entries and shares that both of us marked. It then never changes, whatever we enter afterward.
4. The balance is what one of us has paid, settle-ups included, beyond their own shares. No cent is lost or counted twice.
5. Our stakes in a lasting purchase add up to what it cost.
6. Following a plan never costs more than the limit extra in a month, whatever we spend and whoever pays.
7. Following a plan leaves us exactly even at its end, whatever we spend and whoever pays: not a cent short, a cent over or a month late.

## Other rules
- Until an agreement covers an expense, it's split evenly. Where agreements overlap, the one entered last wins.
- Each expense is rounded by itself to the nearest cent. At exactly half a cent, its payer bears the odd one.
- An income is a monthly rate, which holds from its date until that partner's next one.
- An income that changes during a month counts by its days, and the month's earnings are rounded to the nearest cent.
- An income that wasn't entered isn't zero. If an open month needs one that isn't known from its first day, there's no statement, and the month can't become final.
- Under a rule by income, a partner who earned nothing bears nothing. If neither earned anything, the month is split evenly.
- One partner's mark doesn't stop the month from changing, and can't be withdrawn.
- If a month can't be split at its second mark, the refusal asks for the missing income. But if an entry was added since the first mark, or another expense's shares have changed, it asks for that mark again.
- What's unpaid for a final month stays owed.
- A final month refuses new expenses and settle-ups. Date a forgotten one in an open month.
- The giver bears a gift toward a lasting purchase, and the other partner owns that stake.
- A new rule moves the stakes in a purchase whose category and month it covers: whoever bears more of the cost gets that much more stake. To keep the stakes, leave the category out.
- Stakes are counted at cost. There's no depreciation or resale.
- Names of partners, categories and assets are compared without regard to case, spacing or invisible characters. In a journal, a category with a no-break or other unusual space inside it is refused.
- A journal's lines may end with LF, CR LF, CR or any other of Unicode's line breaks.
- An amount, in a journal or after `--limit`, has at most two decimal places, and no exponent, thousands separator or currency sign. A category can't be just a number or a currency sign.
- There's one currency, and amounts can't be negative, so enter a partly refunded expense at what it finally cost. A ledger refuses an entry that would take its total past 2^63 - 1 cents.
- A plan's limit caps the extra, on top of the debtor's own share.
- A plan expects the monthly average of each category, rounded down, over the twelve months that end with the latest everyday expense, or over all of them if there are fewer. Gifts and lasting purchases are left out.
- A plan's forecast supposes that the partner who is owed pays the bills, and so bears any odd cent.
- A plan starts by default in the month after the last that has an expense, a settle-up or both marks. It can't start partway through a month, so it's refused if it would include a final month, or one whose entries have already moved the balance.
- A month of a plan repays no more than the other partner's usual share, so a plan pauses while that's nothing. It's refused if it wouldn't end by the year 9999.
