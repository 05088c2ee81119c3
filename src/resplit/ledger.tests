import ./expenses { Category }
import ./incomes { NoIncome }
import ./samples { as_gift, bought, by_income, day, earns, even_year, month_of, repays, spent }
import ./shares { Ratio }
import ./statement { Debt }
import ./terms { Agreement, Mention, Rule }

test "a new agreement resplits the past, and earlier settle-ups still count" {
  var ledger = even_year()
  expect ledger.statement().debt() is none
  ledger.apply(by_income("2025-01"))
  expect ledger.statement().debt() == Debt { debtor: :first, amount: 2400 }
}

test "a corrected income resplits the months that it's for" {
  var ledger = even_year()
  ledger.apply(by_income("2025-01"))
  ledger.apply(earns(:second, "2025-10-01", 6000))
  expect ledger.statement().debt() == Debt { debtor: :first, amount: 1800 }
}

test "a gift stays the giver's cost under a new agreement" {
  var ledger = even_year()
  ledger.add_expense(as_gift(spent("2025-02-14", :second, 300, "rent")))
  ledger.apply(by_income("2025-01"))
  expect ledger.statement().debt() == Debt { debtor: :first, amount: 2400 }
}

test "months are in order, however they were entered" {
  var ledger = Ledger()
  for date in ["2025-03-01", "2024-12-31"] { ledger.add_expense(spent(date, :first, 1, "tea")) }
  expect ledger.statement().months.map(month => "{month.month}") == ["2024-12", "2025-03"]
}

test "there's no statement while an income that it needs is missing" {
  var ledger = even_year()
  ledger.add_expense(spent("2024-12-31", :first, 10, "rent"))
  ledger.apply(by_income("2024-01"))
  expect ledger.statement() fails NoIncome { month: YearMonth { year: 2024, month: 12 }, .. }
}

test "an entry is refused if the total wouldn't fit" {
  var ledger = Ledger()
  ledger.add_expense(spent("2025-01-01", :first, Money.units(Int.max_value()), "rent"))
  expect ledger.add_expense(spent("2025-01-01", :first, 0.01, "rent")) fails :total_too_large
  expect ledger.add_settle_up(SettleUp {
    date: day("2025-01-01"),
    payer: :first,
    amount: 0.01,
  }) fails :total_too_large

  expect ledger.statement().debt()?.amount == Money.units(Int.max_value() / 2)
}

fn Ledger.both_mark(edit self, month: Str) {
  for partner in Partner.all { @mark_final(month_of(month), partner) }
}

test "a month that both marked final keeps its shares under a new agreement" {
  var ledger = even_year()
  ledger.both_mark("2025-01")
  ledger.apply(by_income("2025-01"))
  ledger.both_mark("2025-01")  // Marking it again doesn't split it again.
  expect ledger.statement().debt() == Debt { debtor: :first, amount: 2200 }
}

test "a final month keeps the incomes that it was split by, and what's owed for it" {
  var ledger = even_year()
  ledger.apply(by_income("2025-01"))
  ledger.both_mark("2025-01")
  ledger.apply(earns(:second, "2025-01-01", 6000))
  expect ledger.statement().debt() == Debt { debtor: :first, amount: 200 }
}

test "one partner can't make a month final alone" {
  var ledger = even_year()
  partner = each(Partner.all)
  for _ in 0..2 { ledger.mark_final(month_of("2025-01"), partner) }
  ledger.apply(by_income("2025-01"))
  expect ledger.statement().debt() == Debt { debtor: :first, amount: 2400 }
}

test "a final month takes no more entries, even if it had none" {
  var ledger = even_year()
  month = each("2025-01", "2030-01")
  ledger.both_mark(month)
  expect ledger.add_expense(spent("{month}-31", :first, 5, "tea")) fails :month_is_final(_)
  late = SettleUp { date: day("{month}-01"), payer: :first, amount: 5 }
  expect ledger.add_settle_up(late) fails :month_is_final(_)
}

test "a month can't become final while an income that it needs is missing" {
  var ledger = Ledger()
  ledger.apply(by_income("2025-01"))
  ledger.add_expense(spent("2025-01-01", :first, 5, "tea"))
  expect ledger.both_mark("2025-01") fails NoIncome { .. }
  expect not ledger.is_final(month_of("2025-01"))
}

test "a refused mark leaves the month open, until both have marked it as it now stands" {
  february = month_of("2025-02")
  var ledger = Ledger()
  ledger.apply(earns(:first, "2025-01-01", 3000))
  ledger.apply(by_income("2025-01"))
  ledger.add_expense(spent("2025-02-01", :first, 100, "rent"))
  ledger.mark_final(february, :second)
  ledger.apply(earns(:second, "2025-01-01", 1000))
  for _ in 0..2 {
    expect ledger.mark_final(february, :first) fails StaleMark {
      month: YearMonth { year: 2025, month: 2 },
      partner: :second,
    }

    expect not ledger.is_final(february)
  }

  ledger.mark_final(february, :second)
  ledger.mark_final(february, :first)
  expect ledger.is_final(february)
  expect ledger.month(february).lines[0].shares == Shares { first: 75, second: 25 }
}

test "a mark is stale if two expenses swap shares, though the month's totals are the same" {
  from = month_of("2025-01")
  var ledger = Ledger()
  for category in ["rent", "food"] { ledger.add_expense(spent("2025-01-01", :first, 8, category)) }
  ledger.mark_final(from, :first)
  for (category, first, second) in [("rent", 3, 1), ("food", 1, 3)] {
    rule: Rule = :fixed(Ratio { first, second })
    ledger.apply(:agreement(Agreement { rule, from, scope: :only([Mention(category)]) }))
  }

  expect ledger.mark_final(from, :second) fails StaleMark { partner: :first, .. }
}

test "while an income is missing, only a new entry makes a mark stale" {
  january = month_of("2025-01")
  var ledger = Ledger()
  ledger.add_expense(spent("2025-01-01", :first, 8, "tea"))
  ledger.mark_final(january, :first)
  ledger.apply(by_income("2025-01"))
  expect ledger.mark_final(january, :second) fails NoIncome { .. }
  ledger.add_expense(spent("2025-01-02", :first, 8, "tea"))
  expect ledger.mark_final(january, :second) fails StaleMark { .. }
}

test "a plan line is refused by the earliest final month that it would cover" {
  var ledger = even_year()
  for month in ["2025-09", "2025-02", "2025-05"] { ledger.both_mark(month) }
  from = each("2025-03", "2025-05")
  expect ledger.adopt(repays(:first, from, 400)) fails :month_is_final(YearMonth {
    year: 2025,
    month: 5,
  })

  expect ledger.plan_lines.is_empty()

  ledger.adopt(repays(:first, "2025-10", 400))
  expect ledger.plan_lines == [repays(:first, "2025-10", 400)]
}

test "a plan line changes no figure, and doesn't outdate a mark" {
  june = month_of("2025-06")
  var ledger = even_year()
  ledger.apply(by_income("2025-01"))
  ledger.mark_final(june, :first)
  before = ledger.statement()
  ledger.adopt(repays(each(Partner.all), "2025-06", each(0, 400)))
  expect ledger.statement() == before

  ledger.mark_final(june, :second)
  expect ledger.is_final(june)
}

fn ledger_of(expenses: [Expense]) -> Ledger {
  var ledger = Ledger()
  for expense in expenses { ledger.add_expense(expense) }
  ledger
}

fn tea(note: Str = "") -> Expense { Expense { ..spent("2025-01-05", :first, 8, "tea"), note } }

test "each cancelling takes back the last expense that matches, until none is left" {
  var ledger = ledger_of([tea("green tea"), tea("black"), tea("Green Tea")])
  ledger.cancel_expense(tea(" GREEN\u{a0} tea\u{200e}"))
  expect ledger.statement() == ledger_of([tea("green tea"), tea("black")]).statement()
  ledger.cancel_expense(tea("Green Tea"))
  expect ledger.statement() == ledger_of([tea("black")]).statement()
  expect ledger.cancel_expense(tea("green tea")) fails NoSuchExpense {}
  ledger.cancel_expense(tea("black"))
  expect ledger.statement().months.is_empty()
}

test "an expense that differs in any one way isn't cancelled" {
  car = bought("2025-01-05", :first, 900, "car")
  other = each(
    Expense { ..car, date: day(each("2025-01-06", "2025-02-05")) },
    Expense { ..car, payer: :second },
    Expense { ..car, amount: 900.01 },
    Expense { ..car, category: Category("fun") },
    Expense { ..car, asset: "van" },
    Expense { ..car, asset: none },
    Expense { ..car, note: "deposit" },
  )
  var ledger = ledger_of([car])
  expect ledger.cancel_expense(other) fails NoSuchExpense {}
  expect ledger.statement() == ledger_of([car]).statement()
}

test "cancelling a gift is refused, whatever was entered, and changes nothing" {
  car = bought("2025-03-10", :first, 6000, "car")
  entered = each(car, as_gift(car))
  var ledger = ledger_of([entered])
  expect ledger.cancel_expense(as_gift(each(car, tea()))) fails :cancels_gift
  expect ledger.statement() == ledger_of([entered]).statement()
}

test "a cancelled expense no longer counts toward the total" {
  most = spent("2025-01-01", :first, Money.units(Int.max_value()), "rent")
  var ledger = ledger_of([most])
  ledger.cancel_expense(most)
  ledger.add_expense(most)
  expect ledger.add_expense(tea()) fails :total_too_large
}

test "a month keeps its settle-up or its mark when its last expense is cancelled" {
  var with_tea = ledger_of([tea()]), without = Ledger()
  if each(true, false) {
    settle_up = SettleUp { date: day("2025-01-31"), payer: :second, amount: 4 }
    with_tea.add_settle_up(settle_up)
    without.add_settle_up(settle_up)
  } else {
    with_tea.mark_final(month_of("2025-01"), :second)
    without.mark_final(month_of("2025-01"), :second)
  }

  with_tea.cancel_expense(tea())
  expect with_tea.statement() == without.statement()
  expect with_tea.marked_by(month_of("2025-01")) == without.marked_by(month_of("2025-01"))
}

test "an expense in a final month can't be cancelled" {
  var ledger = ledger_of([tea()])
  ledger.both_mark("2025-01")
  before = ledger.statement()
  expect ledger.cancel_expense(tea()) fails :month_is_final(YearMonth { year: 2025, month: 1 })
  expect ledger.statement() == before
}

test "a mark doesn't cover the loss of an expense, even if another takes its place and shares" {
  january = month_of("2025-01")
  var ledger = ledger_of([tea()])
  ledger.mark_final(january, :first)
  ledger.cancel_expense(tea())
  expect ledger.mark_final(january, :second) fails StaleMark { partner: :first, .. }
  ledger.add_expense(each(Expense { ..tea(), payer: :second }, tea("for Ben")))
  expect ledger.mark_final(january, :second) fails StaleMark { partner: :first, .. }
  ledger.both_mark("2025-01")
  expect ledger.is_final(january)
}

test "a mark outlasts a cancelling that leaves its month as it was" {
  january = month_of("2025-01")
  var ledger = ledger_of([tea()])
  ledger.mark_final(january, :first)
  if each(true, false) {
    slip = each(tea(), tea("twice"))
    ledger.add_expense(slip)
    ledger.cancel_expense(slip)
  } else {
    ledger.cancel_expense(tea())
    ledger.add_expense(tea())
  }

  ledger.mark_final(january, :second)
  expect ledger.is_final(january)
}

test "a forecast splits each category by its own rule" {
  var ledger = even_year()
  from = month_of("2026-01")
  ledger.apply(:agreement(Agreement { rule: :by_income, from, scope: :only([Mention("rent")]) }))
  var budget = Map<Category, Amount>()
  budget[Category("rent")] = 2000
  budget[Category("food")] = 500
  expect ledger.forecast(from, budget, :first) == Shares { first: 1450, second: 1050 }

  budget[Category("yachts")] = Money.units(Int.max_value())
  expect ledger.forecast(from, budget, :first) fails :total_too_large
}

// These all bear on one month, so that changes often fall between its two marks.
type Act =
  | mark(Partner)
  | spend(Partner, is_gift: Bool)
  | cancel(Partner, is_gift: Bool)
  | settle(Partner)
  | earn(Partner, Bool)
  | agree(Bool)

test "a month becomes final only as both partners last saw it" (acts: List<Act>) {
  (february, date) = (month_of("2025-02"), "2025-02-01")
  var ledger = Ledger(), seen = Map<Partner, Month?>()
  for act in acts {
    match act {
      :spend(payer, is_gift) => {
        ledger.add_expense(Expense { ..spent(date, payer, 100, "rent"), is_gift })
      }
      :cancel(payer, is_gift) => {
        slip = Expense { ..spent(date, payer, 100, "rent"), is_gift }
        if is_gift {
          expect ledger.cancel_expense(slip) fails :cancels_gift
        } else {
          ledger.cancel_expense(slip) catch NoSuchExpense(_) {}
        }
      }
      :settle(payer) => ledger.add_settle_up(SettleUp { date: day(date), payer, amount: 0 })
      :earn(earner, is_high) => ledger.apply(earns(earner, date, if is_high { 3000 } else { 1000 }))
      :agree(is_even) => {
        rule: Rule = if is_even { :evenly } else { :by_income }
        ledger.apply(:agreement(Agreement { rule, from: february }))
      }
      :mark(partner) => {
        now: Month? = ledger.month(february) catch NoIncome(_) { none }
        if seen.get(partner.other()) is some(theirs) {
          _ = ledger.mark_final(february, partner) catch _ {}
          expect ledger.is_final(february) == (now is not none and now == theirs)
          if theirs is some(agreed) and ledger.is_final(february) {
            expect ledger.month(february) == Month { ..agreed, is_final: true }
            return
          }

          expect ledger.marked_by(february) == partner.other()
        } else {
          ledger.mark_final(february, partner)
          seen[partner] = now
        }
      }
    }
  }
}
