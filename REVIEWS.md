# Reviews

## 2027-01-08, at e67ad84

**No bug found.**

### What was tried
- 6,000 random journals, against a separate model in exact fractions. They mixed every kind of line, with duplicates, cancellings, half-cent ties, mid-month incomes, marks and pauses. Shares, stakes, balances, refused lines and adopted plans all agreed, as did the 3,473 forecasts that were compared.
- Odd amounts, dates, ratios and names, the largest total, and the years 0000 and 9999.
- A journal that was doubled, cut short, empty, in UTF-16 or reached by a link, the report piped back in, and a full disk.
- The library from a small caller: 10,000 ties, cancelling by note and by name, and changing a ledger after previewing it.
- Sixty years, with 216,000 expenses, 21,600 cancellings, and new incomes, an agreement and a plan line each month. That took 3 s, or 5 s with `--limit 400`. Refusing `--limit 0` took 34 s.

### For the owner to decide
Each of these follows a rule in README.md or NOTES.md, or could fairly be wanted, but could hurt a user. The likeliest to cost money come first. Each journal begins with `partners Ann Ben`, a semicolon separates lines, and RENT is `spend 2025-01-01 Ben 2000 rent`.

1. **Should a small correction bring a finished plan back, over later debts?** RENT`; plan 2025-02 Ann 1000; settle 2025-02-28 Ann 1000; buy 2025-06-01 Ben 20000 transport car` ends the plan with 2025-02. Add a forgotten `spend 2025-01-09 Ben 2 food`, and it says "To finish 2025-06, Ann hands Ben 10,001.00." The limit of 1,000 caps only the Extra, and not her share of the car. A small correction of an income does the same. If July has an entry, the old line repays the car instead, until 2026-05.
2. **Should the report warn when a plan ends with the debt unpaid?** RENT`; plan 2025-02 Ann 400; spend 2025-02-01 Ann 2000 rent; spend 2025-03-01 Ben 2000 rent` says "The plan ends with 2025-02.", while Ann owes 1,000.00. It goes on to April only once February is finished by hand. A pause in the wrong name, RENT`; plan 2025-02 Ann 400; plan 2025-03 Ben 0`, prints the same sentence and leaves 600.00. RENT`; plan 2025-01 Ann 400` "has nothing to repay".
3. **Should it warn against finishing several months from one report?** RENT`; plan 2025-02 Ann 600; spend 2025-04-01 Ben 2000 rent` shows an Extra of 600.00 for each of February, March and April, on a debt of 1,000.00. If Ann pays the first two as README.md says, and the 1,600.00 that she's told for April, Ben owes her 800.00. They have to run it again after each.
4. **Should a settle-up or a final month in the wrong year be permanent?** After RENT`; plan 2025-02 Ann 400; settle 2052-02-28 Ann 400`, an opposite settle-up mends the balance, but the report still says "To finish 2052-02". If both mark 2052-01, `plan 2025-02 Ann 400` is refused. Only editing the earlier line helps, and a library caller has to build the ledger again.
5. **Should these slips be read without a warning?**
   - `spend 2025-01-01 Ben 1 800kr rent` is 1.00 in the category `800kr`. `1 800.- rent` is also 1.00.
   - With `agree 2025-01 60:40 rent`, `spend 2025-02-01 Ben 2000 EUR rent` is in the category `EUR`, and is split evenly. There's no note if another expense is rent.
   - A line that's appended to a file with no last line break becomes a note. `spend 2025-01-01 Ben 2000 rentspend 2025-01-02 Ann 500 food` loses Ann's 500.
   - Purchases named `flat # 3` and `flat # 4` are one purchase, `flat`.
   - Turkish capitals don't match: `İnternet` isn't covered by an agreement on `internet`.
6. **Can a giver take a gift back alone?** This is the open question in NOTES.md. `gift buy 2025-01-01 Ann 1000 t car; cancel gift buy 2025-01-01 Ann 1000 t car; buy 2025-01-01 Ann 1000 t car` leaves Ben with half of the stake that he was given, and owing 500.00. The report doesn't say why. SPEC.md says that gifts are never reopened.
7. **Should the report warn that a month became final under the old rule?** RENT`; plan 2025-02 Ann 400; spend 2025-02-01 Ben 2000 rent; resplit; agree 2025-01 70:30` tells Ann to hand over 1,800.00, by the new shares. Her settle-up and both marks can only go above `resplit`. If they leave that line in, February is fixed at 50:50, and she has repaid 800.00 under a limit of 400.
8. **Is it right that a duplicate in a final month stays for good?** RENT; RENT`; final 2025-01 Ann; final 2025-01 Ben; cancel` RENT is refused, so Ann still owes for both.
9. **Should a forecast start before its debt?** RENT with `--limit 400 --from 2024-01` repays it in January to March 2024.
