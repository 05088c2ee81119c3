# Reviews

## 2027-01-08, at e67ad84

**No bug found.**

### What was tried
- 6,000 random journals, against a separate model in exact fractions. They mixed every kind of line, with duplicates, cancellings, half-cent ties, mid-month incomes, marks and pauses. Shares, stakes, balances, refused lines and adopted plans all agreed, as did the 3,473 forecasts that were compared.
- Odd amounts, dates, ratios and names, the largest total, and the years 0000 and 9999.
- A journal that was doubled, cut short, empty, in UTF-16 or reached by a link, the report piped back in, and a full disk.
- The library from a small caller: 10,000 ties, cancelling by note and by name, and changing a ledger after previewing it.
- Sixty years, with 216,000 expenses, 21,600 cancellings, and new incomes, an agreement and a plan line each month. That took 3 s, or 5 s with `--limit 400`. Refusing `--limit 0` took 34 s.

### For the owner to decide
Each of these follows a rule in README.md or NOTES.md, or could fairly be wanted, but could hurt a user. The likeliest to cost money come first. Each journal begins with `partners Ann Ben`, a semicolon separates lines, and RENT is `spend 2025-01-01 Ben 2000 rent`.

1. **Should a small correction bring a finished plan back, over later debts?** RENT`; plan 2025-02 Ann 1000; settle 2025-02-28 Ann 1000; buy 2025-06-01 Ben 20000 transport car` ends the plan with 2025-02. Add a forgotten `spend 2025-01-09 Ben 2 food`, and it says "To finish 2025-06, Ann hands Ben 10,001.00." The limit of 1,000 caps only the Extra, and not her share of the car. A small correction of an income does the same. If July has an entry, the old line repays the car instead, until 2026-05.
2. **Should the report warn when a plan ends with the debt unpaid?** RENT`; plan 2025-02 Ann 400; spend 2025-02-01 Ann 2000 rent; spend 2025-03-01 Ben 2000 rent` says "The plan ends with 2025-02.", while Ann owes 1,000.00. It goes on to April only once February is finished by hand. A pause in the wrong name, RENT`; plan 2025-02 Ann 400; plan 2025-03 Ben 0`, prints the same sentence and leaves 600.00. RENT`; plan 2025-01 Ann 400` "has nothing to repay".
3. **Should it warn against finishing several months from one report?** RENT`; plan 2025-02 Ann 600; spend 2025-04-01 Ben 2000 rent` shows an Extra of 600.00 for each of February, March and April, on a debt of 1,000.00. If Ann pays the first two as README.md says, and the 1,600.00 that she's told for April, Ben owes her 800.00. They have to run it again after each.
4. **Should a settle-up or a final month in the wrong year be permanent?** After RENT`; plan 2025-02 Ann 400; settle 2052-02-28 Ann 400`, an opposite settle-up mends the balance, but the report still says "To finish 2052-02". If both mark 2052-01, `plan 2025-02 Ann 400` is refused. Only editing the earlier line helps, and a library caller has to build the ledger again.
5. **Should these slips be read without a warning?**
   - `spend 2025-01-01 Ben 1 800kr rent` is 1.00 in the category `800kr`. `1 800.- rent` is also 1.00.
   - With `agree 2025-01 60:40 rent`, `spend 2025-02-01 Ben 2000 EUR rent` is in the category `EUR`, and is split evenly. There's no note if another expense is rent.
   - A line that's appended to a file with no last line break becomes a note. `spend 2025-01-01 Ben 2000 rentspend 2025-01-02 Ann 500 food` loses Ann's 500.
   - Purchases named `flat # 3` and `flat # 4` are one purchase, `flat`.
   - Turkish capitals don't match: `İnternet` isn't covered by an agreement on `internet`.
6. **Can a giver take a gift back alone?** This is the open question in NOTES.md. `gift buy 2025-01-01 Ann 1000 t car; cancel gift buy 2025-01-01 Ann 1000 t car; buy 2025-01-01 Ann 1000 t car` leaves Ben with half of the stake that he was given, and owing 500.00. The report doesn't say why. SPEC.md says that gifts are never reopened.
7. **Should the report warn that a month became final under the old rule?** RENT`; plan 2025-02 Ann 400; spend 2025-02-01 Ben 2000 rent; resplit; agree 2025-01 70:30` tells Ann to hand over 1,800.00, by the new shares. Her settle-up and both marks can only go above `resplit`. If they leave that line in, February is fixed at 50:50, and she has repaid 800.00 under a limit of 400.
8. **Is it right that a duplicate in a final month stays for good?** RENT; RENT`; final 2025-01 Ann; final 2025-01 Ben; cancel` RENT is refused, so Ann still owes for both.
9. **Should a forecast start before its debt?** RENT with `--limit 400 --from 2024-01` repays it in January to March 2024.

## 2027-01-08, at df5e936

**One bug, which needs rare input.** It looked where the review above didn't.

### The bug
**An invisible control character takes an expense out of its agreement, without a warning.** The last line here ends with a DEL, which a terminal doesn't show:

    printf 'partners Ann Ben\nagree 2025-01 9:1 rent\nspend 2025-01-01 Ben 2000 rent\nspend 2025-02-01 Ben 2000 rent\177\n' | tmp/main -

- **The right answer** is "Ann owes Ben 3,600.00.", or else a refusal of line 4. NOTES.md says that categories are compared without regard to invisible characters, and a zero-width space in the same place does give 3,600.00.
- **The program** splits February evenly, says "Ann owes Ben 2,800.00." and exits with 0. There's no note, and only `--expenses` shows the stray character.
- Every control character does this, except the tab and the line breaks. That includes a backspace, a NUL, and the Ctrl-Z with which some Windows tools end a file. A DEL after `car` likewise makes a second purchase.

### What was tried
- 2,000 random journals, each against altered copies of itself: with the partners swapped, 2,000 years later, without the word `resplit`, and without what follows it. The Before and Change columns, the totals and `--expenses` all agreed.
- 1,500 random couples, of whom 1,335 had a debt and followed a plan by its printed settle-ups, through corrections, pauses, new limits, cancellings and marks, until the debt was cleared or a correction reversed it. Every month repaid just its Extra, except in one plan that a correction ended early (question 10).
- Accents, ligatures, emoji and wide letters in names, all 65 control characters, other ways to write dates, ranges and ratios, bad options, and both demos.
- The library from another project: empty names and scopes, accepting a preview, and following a plan to its end.
- 100,000 purchases, 5,000 marks of one month, 2,000 cancellings that differ only by note, and twenty years of a forecast that can't clear. None took 2 s.

### For the owner to decide
These go on from the nine above, and are written the same way.

10. **Should a correction end a plan while its payer still owes?** RENT`; plan 2025-02 Ann 400; settle 2025-02-28 Ann 400; cancel` RENT`; spend 2025-02-01 Ben 2000 rent` only mends the rent's date. It says "Ann owes Ben 600.00." and "The plan has nothing to repay." A corrected income or a new agreement can do the same, if it clears the debt at the start of any past month of the plan. One random couple's plan went from ending 19 months ahead to having ended 3 months before, with the debt unpaid.
11. **Should paying off early be undone?** RENT`; plan 2025-02 Ann 400; settle 2025-02-10 Ann 1000` says "Ann and Ben are even.", and then "To finish 2025-02, Ben hands Ann 600.00." That follows README.md, but SPEC.md says that a plan stops when the balance is cleared.
12. **Should there be a way to take back an income with the wrong date?** Take `agree 2025-01 by-income; income 2025-01-01 Ann 3000; income 2025-01-01 Ben 3000; spend 2025-06-01 Ben 2000 rent`. A stray `income 2025-03-01 Ben 9000` can only be overwritten, by `income 2025-03-01 Ben 3000`. A later correction, `income 2025-01-01 Ben 1000`, then stops at March, so Ann owes 1,000.00 and not 1,500.00. The report shows no incomes.
13. **Should a backdated general rule replace a later one for a single category?** In `agree 2025-06 0:1 rent; spend 2025-06-01 Ben 2000 rent; resplit; agree 2025-01 60:40`, Ann comes to owe 1,200.00 of the rent that Ben had agreed to bear.
14. **Should a forecast be capped by everyday spending, when an adopted plan isn't?** `buy 2025-01-01 Ben 12000 transport car` with `--limit 400` is refused. Add `spend 2025-01-02 Ben 4 coffee`, and it repays 2.00 a month until 2275. Neither answer mentions a `plan` line, which would take 16 months.
15. **Should these slips be read without a warning too?**
    - `buy 2025-01-01 Ben 100 blue car; buy 2025-01-02 Ann 200 red car` leaves out the categories, and is one purchase, `car`.
    - `Ann's bike` and `Ann’s bike`, with a phone's apostrophe, are two purchases.
    - An expense in `rent:` or `rent.` isn't covered by an agreement on `rent`. There's no note if another expense is rent.
    - RENT`; agree 2052-01 9:1 rent` has the wrong year, covers nothing, and gets no note.
    - `spend 2025-01-01 Ben 12 + 5 rent` is 12.00 in the category `+`, and `2 x 30 rent` is 2.00 in `x`.

## 2027-01-08, the owner's answers

The bug is fixed. A gift can't be cancelled (question 6), a plan says what it doesn't cover (2 and 10), paying off early offers a line that ends the plan (11), and a forecast can't start before its debt (9). All else stays as it is, which settles the other questions, and README.md warns of several.
