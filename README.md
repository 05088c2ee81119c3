# resplit

This program is for a couple who share their spending, and then change how they split it or correct an income. It works out each past month again, and says who now owes whom and how they could catch up. It's a library, with a small command that reads a text file called a *journal*.

## A first resplit

Ann and Ben have split everything evenly for two months, and they're even. Now they agree that it should have followed their incomes. They write the new rule below the word `resplit`, and save this as ours.txt:

    partners Ann Ben
    income 2025-01-01 Ann 6000
    income 2025-01-01 Ben 4000
    spend 2025-01-01 Ann 2000 rent
    spend 2025-02-01 Ann 2000 rent
    buy 2025-02-10 Ben 5000 transport car
    settle 2025-02-28 Ann 500

    resplit
    agree 2025-01 by-income

Whoever turns out to owe can pay up to 400 extra a month. So they run this, in the project's folder:

    stet build
    tmp/main ours.txt --limit 400

The second command prints:

    Shares of each month
    Month       Spent       Ann       Ben  Change for Ann
    2025-01  2,000.00  1,200.00    800.00         +200.00
    2025-02  7,000.00  4,200.00  2,800.00         +700.00

    Stakes in lasting purchases
    Purchase      Cost       Ann       Ben  Change for Ann
    car       5,000.00  3,000.00  2,000.00         +500.00

    What Ann owes Ben
    For                Before      After   Change
    Money consumed  -2,000.00  -1,600.00  +400.00
    Stakes           2,500.00   3,000.00  +500.00
    Settle-ups        -500.00    -500.00        -
    Balance              0.00     900.00  +900.00

    Ann owes Ben 900.00.

    Catch-up plan: Ann pays extra for 3 months
    Month    Expected       Ann     Ben   Extra  Still owed
    2025-03  2,000.00  1,600.00  400.00  400.00      500.00
    2025-04  2,000.00  1,600.00  400.00  400.00      100.00
    2025-05  2,000.00  1,300.00  700.00  100.00        0.00

    Each month, Ann pays the Extra on top of their share of what's really spent. The split shown is a forecast.

Ann earns three fifths of their income, so she now bears three fifths of each expense. That's 400 more of the rent. It's also 500 more of the car, which lasts, so her *stake* in it grows by as much. She owes Ben 900, and the last table forecasts that she'd repay it in three months.

The command changes no file. Once you've both accepted a new rule, delete the `resplit` line, and carry on adding to the journal. [demo/ann-and-ben.txt](demo/ann-and-ben.txt) is a longer one to try.

| Option | What it does |
|-|-|
| `--limit 400` | Adds a forecast, in which whoever owes pays at most this much a month beyond their usual share. |
| `--from 2026-03` | Chooses the forecast's first month. |
| `--expenses` | Lists each expense with its two shares. |

The command exits with 1 for a mistake in the journal or a forecast that can't work, 2 for a bad option or an unreadable file, and 3 if output was lost.

## The journal

| Line | Meaning |
|-|-|
| `partners Ann Ben` | Comes first. A name is one word, and so is a category. |
| `income 2025-01-01 Ann 6000` | Ann earns this each month, from that day until her next income. A later line with the same date corrects it. |
| `spend 2025-01-05 Ann 82.40 groceries any note` | Ann paid for something that they consumed. |
| `buy 2025-03-10 Ben 6000 transport blue car` | Ben paid toward a lasting thing. Payments with the same name add up. |
| `gift spend …`, `gift buy …` | The same, as a gift from the payer to their partner. |
| `cancel spend …`, `cancel buy …` | Takes back an expense that was entered by mistake, but never a gift. See "Cancelling an expense". |
| `settle 2025-06-30 Ben 3500` | Ben handed Ann this much. |
| `agree 2025-01 by-income rent groceries` | A rule from that month on, or for a range such as `2025-01..2025-06`. It's `evenly`, `by-income` or a ratio such as `60:40`, in the order of the partners. With no categories, it covers all. |
| `resplit` | The lines below it are a proposal, and the report compares before and after them. Only `agree` and `income` lines can follow. |
| `final 2025-01 Ann` | Ann marks the month final. See "Making a month final". |
| `plan 2026-01 Ann 400` | From that month Ann repays what she owes, with at most 400 extra a month. See "Following an adopted plan". |
| `# a remark` | A comment, on its own line or at the end of one, where the `#` needs a space on each side. A purchase's name can have a `#` only before a digit, as in `flat #2`. |

Lines take effect in the order written. A month is fixed by the lines above its second `final`, so **add corrections at the end**: editing an earlier line describes a different past.

Case, spacing and invisible characters don't matter in names, categories and notes. Every control character counts as invisible, such as a stray DEL, except for tabs and line breaks, which are spacing.

If an agreement names a category that no expense has, it may be misspelled. That isn't an error, but the report has a note for each, in the order and spelling of its first mention.

Take care with these, which aren't refused and may give no warning:
- The word after an amount is always the category, even `kr`, `800kr` or `+`. So `1 800kr rent` is 1.00 in the category `800kr`.
- Punctuation counts in names: `rent.` isn't `rent`, and `Ann's bike` isn't `Ann’s bike`.
- A month that you both mark above a new rule becomes final under the old one. That includes a rule below `resplit`, so accept it first, and mark the month below it.
- An agreement on all categories overrides those entered earlier, even ones for later months. Enter again any that should still hold.

## How an expense is split

An expense follows the last agreement entered that covers its month and category. If none does, it's split evenly. Each expense is rounded by itself to the nearest cent, and at exactly half a cent its payer bears the odd one. An income that changes during a month counts by its days.

Your stake in a lasting purchase is the part of its cost that you bear, so a new rule moves the stakes too. To keep them as they are, leave the purchase's category out of the agreement.

The giver bears the whole of a gift, whatever you agree later. If it's toward a lasting purchase, the other partner owns that stake.

## Making a month final

A month is final once you've both marked it. Its shares then never change, and it takes no more expenses, settle-ups or cancellings.

One mark doesn't stop the month from changing, and covers it only as it stood then. So the second partner's mark is refused if, since the first partner's latest:
- the month has gained or lost an expense, or had a new settle-up, or
- one of its expenses has come to have other shares. That includes shares that couldn't be worked out then, for want of an income.

To go on, the first partner marks the month again, above the refused line. They needn't for a `plan` line, for an agreement or income that was undone or left the shares as they were, or for an expense that was entered after their mark and then cancelled.

## Cancelling an expense

Write `cancel` before a copy of the expense's line. If you meant something else, then enter that as usual. Here it was really Ben who paid:

    spend 2025-01-05 Ann 100 food market
    cancel spend 2025-01-05 Ann 100 food market
    spend 2025-01-05 Ben 100 food market

It takes back one expense above it that has the same kind (`spend` or `buy`, and not a gift), date, payer, amount and category, and the same note or purchase name. Case and spacing don't matter, and `100` is the same as `100.00`. If several match, the last one entered goes.

The report is then as if that expense had never been entered, and doesn't mention the cancelling. A purchase that's left with nothing is no longer listed, and nor is such a month, unless one of you has marked it. The current month may move back.

A `cancel` line is a mistake if nothing matches, if the expense's month is final, or if it follows `resplit`. If one partner had marked the month with that expense in it, they have to mark it again, unless the month's expenses end up just as they were, in the same order.

Only expenses can be cancelled, and **a gift can't be**: `cancel gift` is always a mistake. To mend a mistyped gift, or an income or a settle-up with the wrong date, edit its own line, once you both agree.

## Following a forecast

A *forecast* is the table that `--limit` asks for, headed "Catch-up plan". It ignores any adopted plan, and is printed last. Each month's Extra is at most the limit, and at most the other partner's usual share.

To follow it, whoever owes bears their real share of each month plus that month's Extra, by paying bills or by settling up. Record who paid what as usual, dated in that month, and the balance falls by just the Extra. The split's two amounts are only an estimate, which can be off, even by an odd cent. **Don't pay by them, or enter them as an agreement.**

A forecast is refused if it would include a final month. It's also refused if the entries of its first month or any later one have moved the balance, and that refusal names the earliest such month.

## Following an adopted plan

A forecast only shows what could happen. A *plan* is one that you've adopted, by adding a `plan` line to the journal. The report then follows it on your real spending, and says who hands over what each month.

Ann owes Ben 1,000 for January, and they agree that she'll repay up to 400 a month. They add a `plan` line, and enter February's spending as usual:

    partners Ann Ben
    spend 2025-01-01 Ben 2000 rent
    plan 2025-02 Ann 400
    spend 2025-02-01 Ann 1800 rent
    gift spend 2025-02-14 Ann 60 flowers
    spend 2025-02-20 Ben 1200.01 food

At the end of February they run the command, with no option. The report ends:

    Ann owes Ben 700.00.

    Adopted plan
    Month    Payer      Owed   Extra  Repaid
    2025-02  Ann    1,000.00  400.00  300.00
    2025-03  Ann      600.00  400.00       -
    2025-04  Ann      200.00  200.00       -

    To finish 2025-02, Ann hands Ben 100.00.
    The plan ends with 2025-04.

- **Owed** is what the payer owes for all earlier months, after any resplit. So a correction lengthens or shortens the plan, and can alter even a final month's row.
- **Extra** is what they should repay in that month: the smaller of Owed and the limit.
- **Repaid** is how far that month's bills, lasting purchases and settle-ups lowered their debt. It can be negative. Here Ann paid 900 of Ben's rent, and he paid 600 of her food.

So Ann hands Ben 100, and they add `settle 2025-02-28 Ann 100`, **dated in the month that it finishes** even if it's paid later. The report now says "2025-02 is on plan.", and they can both mark February final. Had Ann repaid more than 400, Ben would have been told to hand the rest back. If they do the same in March and April, they're exactly even.

### Finishing an earlier month

The report gives a settle-up only for the *current month*, which is the last that has an expense, a settle-up or both marks. To finish an earlier month that's still open, as when rent was entered ahead, the payer hands over its row's Extra less its Repaid, **dated in that month**. If that's negative, it goes the other way. In a month with no entry at all, the payer hands over just its Extra. **Run the report again after finishing each earlier month**, since the rows after it change. Earlier months count as they really went, so a shortfall is simply still owed, and the plan may end later than it said. The later rows suppose that each month from the current one repays just its Extra, unless it's already final.

### Paying off early

Nothing shows whether a payer meant to pass their limit. So if the current month is open and has repaid all of its Owed, while its Extra is less, they're still told how to keep to the plan, and are also offered a way out. Here Ann has handed over the whole 1,000 in February:

    To finish 2025-02, Ben hands Ann 600.00.
    The plan ends with 2025-04.
    To end the plan now instead, add the line: plan 2025-02 Ann 1000.00

If they add that line (above any `resplit`), run the report again and make any settle-up that it then gives, they're even in that month.

### Changing or ending a plan

To change the limit or the payer, add another `plan` line, which replaces all earlier ones from its month on. A limit of 0 pauses the plan, and a paused month after the current one has no row. A line is refused if its month or a later one is final.

A line is over for good at the first of its months that its payer begins owing nothing, and that month has no row. So a new debt needs a new line.

**A correction can end a plan, or bring a finished one back**, since it changes what was owed when each month began. And a plan can be over while someone still owes. If they wouldn't be even after the settle-up that they're told and each later row's Extra, the report says what would remain, whoever owes it. A new `plan` line can take that on.

    The plan has nothing to repay.
    Ann would still owe Ben 600.00, which the plan doesn't cover.

## The library

The library is in src/resplit, and does no input or output. [demo/library.stet](demo/library.stet) is a whole program to start from (`stet run demo/library.stet`). To use the library in another project, run `stet add PATH/src/resplit couple/resplit` there, and import its modules as in `import couple/resplit/ledger`.

| To | Call |
|-|-|
| Record the past | `Ledger()`, and its `add_expense` and `add_settle_up` |
| Mark a month final | `ledger.mark_final(month, partner)`, which fails with `StaleMark { month, partner }` if that partner has to mark it again |
| Take back an expense | `ledger.cancel_expense(expense)`, which fails with `:cancels_gift`, `:month_is_final`, or `NoSuchExpense` if none matches |
| Agree on a rule, or enter or correct an income | `ledger.apply(change)` |
| Limit an agreement to some categories | `scope: :only([Mention("rent")])` |
| Compare before and after, without changing the ledger | `Preview(ledger, changes)` |
| List the categories that may be misspelled | A preview's `unused_categories`, with or without changes |
| Get the shares and the balance | `ledger.statement()`, and its `months`, `owed_by(partner)` and `debt()` |
| Get the stakes | `stakes.assets(statement)` |
| Forecast a catch-up | `catch_up.plan(ledger, debt, limit, start, budget)`, with your own budget or `budget.typical_month(statement)` |
| Adopt, change or pause a plan | `ledger.adopt(PlanLine { from, payer, limit })` |
| Follow the adopted plan | `adopted.progress(ledger.plan_lines, statement)`, with the ledger's statement or a preview's `after`. It gives the `rows`, the `ending`, in `finish` any settle-up to pass to `add_settle_up`, in `remainder` any debt that the plan doesn't cover, and in `payoff` any line to pass to `adopt` to end it now |

## What's proved

The compiler proves these for every call that doesn't panic. All but the last group are about the library.

**Entries and statements**
- An expense or a settle-up is recorded once, in the month of its date. It's never altered, and never dropped unless it's an expense that's cancelled.
- It's refused only if its month is final or the ledger's total wouldn't fit, and then nothing changes.
- A statement has each entry once. It lists just the months that have an entry or a mark, in order, and fails only if an income that it needs is missing.

**Shares, stakes and the balance**
- An expense's two shares add up to it exactly. Unless it's a gift, each is within half a cent of its part, and the payer bears the odd cent of a tie.
- In an open month, an expense follows the last agreement that covers it, or else is split evenly. A month's earnings are the mean of its days' rates.
- An agreement leaves alone whatever it doesn't cover. An income leaves alone earlier months, and whatever isn't split by income.
- A gift is borne wholly by its giver, and adds nothing to what either owes. Nothing later drops or alters it, and its receiver's stake in a purchase is never less than the gift.
- Each purchase is listed once, and its two stakes add up to its cost. A partner's stake is their shares of the payments, except that a gift counts wholly for its receiver.
- A partner owes their shares, less the bills that they paid and the settle-ups that they made, plus those that they received. What one owes, the other is owed.
- Consumption, stakes and settle-ups each count in their own part of the balance.

**Resplits**
- A preview's `before` is the ledger's statement. `changed` is that ledger with each change applied in order, and `after` is its statement.
- Only shares differ between the two statements, and not those of a gift, a final month or an expense that no change covers. `shifts` gives each month's difference.

**Final months**
- A month becomes final at the second partner's mark, with just the entries and shares that it had at both that mark and the first partner's latest. Nothing later changes them.
- That mark is refused only if the month lacks an income or has changed, and then nothing changes. If the month has changed, the refusal names it and the first partner.

**Cancelling**
- It takes back just one expense, the last that matches. Every other entry, agreement, income, plan line and mark stays.
- The statement is then as if that expense had never been entered, given the same marks and final months.
- An exact copy always matches, and a match can differ only in its note or its purchase's name.
- It's refused just if it's of a gift, the month is final or nothing matches, and then nothing changes.

**Forecasts**
- Each month's budget is split by the agreements and incomes, and just the Extra moves to the debtor's share.
- No Extra is above the limit. Whoever pays the budget, the debtor is never given more than the limit beyond their share of it.
- The Extras add up to exactly the debt that was given. Each month says rightly what's still owed, and none follows once that's cleared.
- Bearing the real share plus the Extra in each month clears the debt exactly, whatever is spent and whoever pays.
- A forecast includes no final month. If its first month is final, it's refused as that.
- No month from its first on has moved the balance. A refusal for that names the earliest that has.
- A month can repay the smaller of the limit and the other partner's share of the budget. If that can clear the debt, a forecast is found, and takes as few months as it can. That supposes that its months are open and have their incomes, and that every month from its first on is known to have nothing owed for it.

**Plans**
- A `plan` line is refused just if its month or a later one is final. The refusal names the earliest, and nothing changes.
- Adopting a line changes no entry, share or mark, and so no stake or balance.
- Each row has the payer of the line that covers its month. Its Extra is the smaller of that line's limit and its Owed, and its Repaid is what the month's entries took off the debt.
- Owed is the payer's debt for all earlier months, as they really went. But a row for the open current month, or a later one, counts as repaying just its Extra.
- A line's rows run unbroken from its month. They stop only when it's replaced, when its payer begins a month owing nothing, or for a pause after the current month.
- If the current month is open and has a row, it's either on plan or given a settle-up, dated in it, that makes Repaid equal Extra. Otherwise no settle-up is given.
- A line is offered just if that row's Repaid is at least its Owed, and its Extra is less. The line has the row's month, payer and Owed. With it added, the plan ends with that month, and finishing the month leaves the couple even.
- A plan "ends with" the month of its last row. Repaying each Extra from now on leaves the couple even in that month, provided that it's the open current month or a later one, and the last line covers it and isn't a pause.
- What a plan "leaves" unpaid is what the last line's payer would owe after 9999-12. For any other plan, the remainder is exactly who would owe what once the open current month's row and each later one have repaid their Extra. There's none just if they'd be even.

**The command**
- If a line is refused, so is the whole journal.
- An adopted plan is always worked out, from the figures after the resplit.
- A forecast is for the debt after the resplit, under the new agreements and incomes, with the `--limit` and `--from` that were given. With `--limit`, the command makes one or fails, unless the couple is even.

### Where the proofs stop
- A limit caps only the Extra. The settle-up that finishes a month also covers the payer's own share of its bills and purchases, so it can be far more.
- A forecast's split is proved against its budget, with one bill for each category. Real spending and its rounding can differ from that.
- That no share is negative and no sum overflows is checked at run time, wherever the compiler hasn't ruled it out. A ledger's total is proved to fit, but a `Statement` that you build by hand has no such limit.
- The proofs trust Stet's libraries for dates.

## What's only tested

The rest of reading the journal and printing the answers is only tested. That includes that no line is missed, and that a plan which was worked out is printed. So is which names, categories and notes count as the same, and that a `cancel` line leaves alone an expense with another note or purchase name.

These are compared with independent models, on generated histories:
- The balance and stakes that are printed for a journal's text.
- A forecast's budget, and the month in which it starts by default.
- A plan's printed rows and sentences, including which last sentence it gets.
- The notes about unused categories.

These are tried on generated inputs:
- All that's printed is as if each cancelled expense had never been entered.
- Following a printed forecast keeps within the limit, and leaves the couple even.
- As they make each settle-up that's printed, a plan keeps naming the same last month, and they end even in it.
- Doing as any printed plan says leaves just what it said would remain, and adding the line that it offers ends even.
- Neither the summary nor a plan overflows at the largest total.

These are tried on examples:
- How amounts, remarks, line breaks and invisible characters are read, in many combinations.
- Mistakes in a journal, and the exit codes.
- Finishing an earlier month of a plan by hand.
- The budget and default start that the command gives a forecast.
- The rest of the report, also on sixty years of spending and on a plan that runs to the calendar's end.
- Using the library from another project.

`stet prove` checks the proofs, and `stet test --scripts` runs the tests. [NOTES.md](NOTES.md) has the rules that must always hold, and the finer ones that this page leaves out.
