# resplit

A library that reworks a couple's past shared spending when they change their splitting rule or correct an income. It gives each month's shares, their stakes in lasting purchases, the balance between them, and a temporary split that clears it. Once they adopt a plan, it says who hands over what each month. A small command drives it from a text file.

## Run it

    stet build
    tmp/main demo/ann-and-ben.txt --limit 400

After a table of the months, that prints:

    Stakes in lasting purchases
    Purchase       Cost       Ann       Ben  Change for Ann
    car       13,000.00  7,200.00  5,800.00       +1,200.00
    sofa         900.00    450.00    450.00               -

    What Ann owes Ben
    For                Before      After     Change
    Money consumed  -6,325.03  -3,377.83  +2,947.20
    Stakes             450.00   1,650.00  +1,200.00
    Settle-ups       5,875.03   5,875.03          -
    Balance              0.00   4,147.20  +4,147.20

    Ann owes Ben 4,147.20.

    Catch-up plan: Ann pays extra for 11 months
    Month    Expected       Ann     Ben   Extra  Still owed
    2026-01  2,545.83  1,961.60  584.23  400.00    3,747.20
    ...
    2026-11  2,545.83  1,708.80  837.03  147.20        0.00

    Each month, Ann pays the Extra on top of their share of what's really spent. The split shown is a forecast.

`--limit` asks for this forecast of a plan, and is the most that whoever owes will pay in a month beyond their usual share. `--from 2026-03` chooses its first month, and `--expenses` lists each expense's shares. A forecast is refused if the entries of its first month or any later one have moved the balance, and the refusal names the earliest such month. The command changes no file. It exits with 1 for a mistake in the journal or a forecast that can't work, 2 for a bad option or an unreadable file, and 3 if output was lost.

## The journal

| Line | Meaning |
|-|-|
| `partners Ann Ben` | Comes first. A name is one word, and so is a category. |
| `income 2025-01-01 Ann 6000` | Ann earns this each month from that day. A later line with the same date corrects it. |
| `spend 2025-01-05 Ann 82.40 groceries any note` | Ann paid for something that they consumed. |
| `buy 2025-03-10 Ben 6000 transport blue car` | Ben paid toward a lasting thing. Payments with the same name add up. |
| `gift spend …`, `gift buy …` | The same, as a gift from the payer to their partner. |
| `cancel spend …`, `cancel buy …` | Takes back an expense that was entered by mistake, but never a gift. See "Cancelling an expense". |
| `settle 2025-06-30 Ben 3500` | Ben handed Ann this much. |
| `agree 2025-01 by-income rent groceries` | A rule from that month on, or for a range such as `2025-01..2025-06`. It's `evenly`, `by-income` or a ratio such as `60:40`, in the order of the partners. With no categories, it covers all. |
| `final 2025-01 Ann` | Ann marks the month final. |
| `plan 2026-01 Ann 400` | From that month Ann repays what she owes, with at most 400 extra a month. See "Following an adopted plan". |
| `resplit` | Only `agree` and `income` lines can follow. The report compares before and after them. Delete this line once you've both accepted them, and carry on. |
| `# a remark` | A comment, on its own line or at the end of one, where the `#` needs a space on each side. A purchase's name can have a `#` only before a digit, as in `flat #2`. |

Case, spacing and invisible characters don't matter in names, categories and notes. That includes every control character, such as a stray DEL, but for tabs and line breaks.

Lines take effect in the order written. A month is fixed by the lines above its second `final`, so **add corrections at the end**: editing an earlier line describes a different past.

A mark covers the month as it stood then. The second partner's mark is refused if, since the first partner's latest, the month has gained or lost an expense or had a new settle-up, or one of its expenses has come to have other shares. That includes shares that couldn't be worked out then, for want of an income. An agreement or income that leaves the shares as they were, or was undone, doesn't count, and nor does an expense that was entered after the mark and then cancelled. To go on, the first partner marks the month again, above the refused line. In the library, that refusal is `StaleMark { month, partner }`.

A category that an agreement names and no expense has may be misspelled, so the report has a note for it, in the order and spelling of its first mention. It isn't an error.

Take care with these, which give no warning:
- The word after an amount is always the category, even `kr`, `800kr` or `+`. So `1 800kr rent` is 1.00 in the category `800kr`.
- Punctuation counts in names: `rent.` isn't `rent`, and `Ann's bike` isn't `Ann’s bike`.
- A month that you both mark above a new rule becomes final under the old one. That includes a rule below `resplit`, so accept it first, and mark the month below it.
- An agreement on all categories overrides those entered earlier, even ones for later months. Enter again any that should still hold.

To follow a `--limit` forecast, whoever owes bears their real share of each month plus that month's Extra, by paying bills or by settling up. Record who paid what as usual, dated in that month, and the balance falls by just the Extra. The split's two amounts are only a forecast, which can be off, even by an odd cent. Don't pay by them, or enter them as an agreement.

## Cancelling an expense

Write `cancel` before a copy of the expense's line. If you meant something else, then enter that as usual. Here it was really Ben who paid:

    spend 2025-01-05 Ann 100 food market
    cancel spend 2025-01-05 Ann 100 food market
    spend 2025-01-05 Ben 100 food market

It takes back one expense above it that has the same kind (`spend` or `buy`, and not a gift), date, payer, amount and category, and the same note or purchase name. Case and spacing don't matter, and `100` is the same as `100.00`. If several match, the last one entered goes.

The report is then as if that expense had never been entered, and doesn't mention the cancelling. A purchase that's left with nothing is no longer listed, and nor is such a month, unless one of you has marked it. The current month may move back.

A `cancel` line is a mistake if nothing matches, if the expense's month is final, or if it follows `resplit`. If one partner had marked the month with that expense in it, they have to mark it again.

Only expenses can be cancelled, and **a gift can't be**: `cancel gift` is always a mistake. To mend a mistyped gift, or an income or a settle-up with the wrong date, edit its own line, once you both agree.

## Following an adopted plan

Ann owes Ben 1,000 for January, and they agree that she'll repay up to 400 a month. They add a `plan` line, and enter February's spending as usual:

    partners Ann Ben
    spend 2025-01-01 Ben 2000 rent
    plan 2025-02 Ann 400
    spend 2025-02-01 Ann 1800 rent
    gift spend 2025-02-14 Ann 60 flowers
    spend 2025-02-20 Ben 1200.01 food

At the end of February they run the command, with no option. The report ends:

    Ann owes Ben 700.00.

    Adopted plan
    Month    Payer      Owed   Extra  Repaid
    2025-02  Ann    1,000.00  400.00  300.00
    2025-03  Ann      600.00  400.00       -
    2025-04  Ann      200.00  200.00       -

    To finish 2025-02, Ann hands Ben 100.00.
    The plan ends with 2025-04.

- **Owed** is what the payer owes for all earlier months, after any resplit. So a correction lengthens or shortens the plan, and can alter even a final month's row.
- **Extra** is what they should repay in that month: the smaller of Owed and the limit.
- **Repaid** is how far that month's bills, lasting purchases and settle-ups lowered their debt. It can be negative. Here Ann paid 900 of Ben's rent, and he paid 600 of her food.

So Ann hands Ben 100, and they add `settle 2025-02-28 Ann 100`, **dated in the month that it finishes** even if it's paid later. The report now says "2025-02 is on plan.", and they can both mark February final. Had Ann repaid more than 400, Ben would have been told to hand the rest back. If they do the same in March and April, they're exactly even.

That sentence is for the *current month*, which is the last that has an expense, a settle-up or both marks, and no other month is given one. To finish an earlier month that's still open, as when rent was entered ahead, the payer hands over its row's Extra less its Repaid, **dated in that month**. If that's negative, it goes the other way. In a month with no entry at all, the payer hands over just its Extra. **Run the report again after finishing each earlier month**, since the rows after it change. Earlier months count as they really went, so a shortfall is simply still owed. The later rows suppose that each month from the current one repays just its Extra, unless it's already final.

Nothing shows whether a payer meant to pass their limit. So if the current month is open and has repaid all of its Owed, while its Extra is less, they're still told how to keep to the plan, and are also offered a way out. Here Ann has handed over the whole 1,000 in February:

    To finish 2025-02, Ben hands Ann 600.00.
    The plan ends with 2025-04.
    To end the plan now instead, add the line: plan 2025-02 Ann 1000.00

If they add that line (above any `resplit`), run the report again and make any settle-up that it then gives, they're even in that month.

To change the limit or the payer, add another `plan` line, which replaces all earlier ones from its month on. A limit of 0 pauses. A line is refused if its month or a later one is final. It's over for good at the first of its months that its payer begins owing nothing, so a new debt needs a new line. `--limit` and `--from` ignore an adopted plan, and print their forecast last.

**A correction can end a plan, or bring a finished one back**, since it changes what was owed when each month began. And a plan can be over while someone still owes. If they wouldn't be even after the settle-up that they're told and each later row's Extra, the report says what would remain, whoever owes it. A new `plan` line can take that on.

    The plan has nothing to repay.
    Ann would still owe Ben 600.00, which the plan doesn't cover.

## The library

It's in src/resplit, and does no input or output. [demo/library.stet](demo/library.stet) is a whole program to start from (`stet run demo/library.stet`). To use the library in another project, run `stet add PATH/src/resplit couple/resplit` there, and import its modules as in `import couple/resplit/ledger`.

| To | Call |
|-|-|
| Record the past | `Ledger()`, and its `add_expense`, `add_settle_up` and `mark_final` |
| Take back an expense | `ledger.cancel_expense(expense)`, which fails with `:cancels_gift`, `:month_is_final`, or `NoSuchExpense` if none matches |
| Agree on a rule, or enter or correct an income | `ledger.apply(change)` |
| Limit an agreement to some categories | `scope: :only([Mention("rent")])` |
| Compare before and after, without changing the ledger | `Preview(ledger, changes)` |
| List the categories that may be misspelled | A preview's `unused_categories`, with or without changes |
| Get the shares and the balance | `ledger.statement()`, and its `months`, `owed_by(partner)` and `debt()` |
| Get the stakes | `stakes.assets(statement)` |
| Forecast a catch-up | `catch_up.plan(ledger, debt, limit, start, budget)`, with your own budget or `budget.typical_month(statement)` |
| Adopt, change or pause a plan | `ledger.adopt(PlanLine { from, payer, limit })` |
| Follow the adopted plan | `adopted.progress(ledger.plan_lines, statement)`, with the ledger's statement or a preview's `after`. It gives the `rows`, the `ending`, in `finish` any settle-up to pass to `add_settle_up`, in `remainder` any debt that the plan doesn't cover, and in `payoff` any line to pass to `adopt` to end it now |

## What's proved, and what's tested

Proved of the library, for every call that doesn't panic:
- **Entries.** An expense or a settle-up is recorded once, in the month of its date, and is never altered. Nothing drops it, except cancelling an expense. It's refused only if that month is final or the ledger's total wouldn't fit, and then nothing changes.
- **Cancelling.** It takes back just one expense, the last that matches. Every other entry, agreement, income, plan line and mark stays, and the statement is as if that expense had never been entered, given the same marks and final months. An exact copy always matches, and a match can differ only in its note or its purchase's name. A cancelling is refused just if it's of a gift, the month is final or nothing matches, and then nothing changes.
- **Shares.** The two shares of each expense add up to it exactly. Unless it's a gift, each is within half a cent of its part, and the payer bears the odd cent of a tie.
- **Agreements and incomes.** In an open month, an expense follows the last agreement that covers its month and category, or else is split evenly. A month's earnings are the mean of its days' rates. An agreement leaves alone whatever it doesn't cover, and an income leaves alone earlier months and whatever isn't split by income.
- **Gifts.** A gift is borne wholly by its giver, and adds nothing to what either owes. Nothing that's done to a ledger later drops or alters it, and its receiver's stake in a purchase is never less than the gift.
- **Final months.** A month becomes final at the second partner's mark, with just the entries and shares that it had at both that mark and the first partner's latest. The second mark is refused only if the month has changed between them or lacks an income, and then nothing changes. If the month has changed, the refusal names it and the first partner. Nothing that's entered later changes a final month's entries or shares.
- **Statements.** A ledger's statement has each of its entries once, and lists just the months that have an entry or a mark, in order. It fails only if an income that it needs is missing.
- **The balance** is a partner's shares, less the bills that they paid and the settle-ups that they handed over, plus the settle-ups that they were handed. Consumption, stakes and settle-ups each count in their own part of it. What one owes, the other is owed.
- **Stakes.** Everything that was bought is listed once. A partner's stake is their shares of the payments toward it, except that a gift counts wholly for its receiver. The two stakes add up to its cost.
- **Previews.** `before` is the statement of the ledger, `changed` is that ledger with each change applied in order, and `after` is the statement of `changed`. Only shares differ between the two statements, and not those of a gift, of a final month, or of an expense that no change covers. `shifts` gives how much a partner's shares change in each month.
- **A forecast's limit.** Each month's budget is split by the agreements and incomes, and just the Extra is moved from the other partner's share to the debtor's. No Extra is above the limit. Whichever partner pays that budget, the debtor is never given more than the limit beyond their share of it.
- **A forecast's end.** Its Extras add up to exactly the debt that it was given, each month says rightly what's still owed, and none follows once that's cleared. If the debtor bears their real share plus the Extra in each month, that clears the debt exactly, whatever is spent and whoever pays. It includes no final month, and neither its first month nor any later one has moved the balance. A refusal for that names the earliest that has.
- **A forecast's length.** A month can repay up to the limit or the other partner's share of the budget, whichever is less. If that can clear the debt, a forecast is found, and takes as few months as it can. For that, each of its months has to be open and have the incomes that it needs, and every month from its first on has to be known to have nothing owed for it.
- **Adopting.** A plan line is refused just if its month or a later one is final. The refusal names the earliest, and then nothing changes. Adopting one changes no entry, share or mark, and so no stake or balance.
- **An adopted plan's rows.** Each row has the payer of the `plan` line that covers its month, and its Extra is the smaller of that line's limit and its Owed. Owed is the payer's debt for all earlier months, as they really went. But a row for the current month while it's open, or for a later one, counts as repaying just its Extra. Repaid is what the month's entries took off that debt. A line's rows run unbroken from its month, and stop only when it's replaced, when its payer begins a month owing nothing, or for a pause after the current month.
- **Finishing a month.** If the current month is open and has a row, the settle-up that's given is dated in it and makes Repaid equal Extra, or else they're equal already. Otherwise none is given.
- **Paying off early.** A line is offered just if the current month is open, and has a row whose Repaid is at least its Owed and whose Extra is less. It has that row's month, payer and Owed. With it added, the plan ends with that month, and finishing the month leaves them exactly even.
- **An adopted plan's end.** A plan "ends with" the month of its last row. Repaying each Extra from now on leaves the couple exactly even in that month, if two things hold: the last `plan` line covers it and isn't a pause, and it's either the current month and still open, or a later one. If a plan "leaves" an amount unpaid, that's what the last line's payer would owe after 9999-12. Otherwise its remainder is exactly what would be owed, and by whom, once the current month (if it's open and has a row) and each later row have repaid their Extra. There's none just if they'd be even.

Proved of the command:
- If a line is refused, so is the whole journal.
- An adopted plan is always worked out, from the figures after the resplit.
- A forecast is for the debt after the resplit, and uses the new agreements and incomes, and the `--limit` and `--from` that were given. With `--limit`, it makes one or fails, unless they're even.

Where the proofs stop:
- The rest of reading the journal and printing the answers is only tested. That includes that no line is missed, and that a plan which was worked out is printed.
- Which names, categories and notes count as the same is only tested. So is that a `cancel` line leaves alone an expense with another note or purchase name.
- A limit caps only the Extra. The settle-up that finishes a month also covers the payer's own share of its bills and purchases, so it can be far more.
- A forecast's split is proved against its budget, with one bill for each category. Real spending and its rounding can differ from that.
- The proofs trust Stet's libraries for dates.
- That no share is negative and no sum overflows is checked at run time, wherever the compiler hasn't ruled it out. A ledger's total is proved to fit, but a `Statement` that you build by hand has no such limit.

Only tested:
- Against independent models, on generated histories: the typical month's budget, a plan's default start, the notes about unused categories, an adopted plan's printed rows and sentences, including which last sentence it gets, and the whole way from a journal's text to the printed balance and stakes.
- On generated inputs: that all that's printed is as if each cancelled expense had never been entered, that following the printed forecast leaves the couple even and keeps within the limit, that an adopted plan keeps naming the same last month and ends even in it as they make each settle-up that's printed, that doing as any printed plan says leaves just what it said would remain, that adding the printed `plan` line ends even, and that neither the summary nor an adopted plan overflows at the largest total.
- On many combinations: how amounts, remarks, line breaks and invisible characters are read.
- By examples: use from another project, mistakes in a journal, finishing an earlier month by hand, the budget and default start that the command gives a plan, the exit codes, and the rest of the report, also on sixty years of spending and on a plan that runs to the calendar's end.
