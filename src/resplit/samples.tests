// Short ways for tests to write their data.
import time { Date, YearMonth }
import ./adopted { PlanLine }
import ./expenses { Category, Expense }
import ./incomes { Income }
import ./ledger { Ledger }
import ./shares { Amount, Partner }
import ./statement { SettleUp }
import ./terms { Agreement, Change }

pub fn day(text: Str) -> Date { Date.read(text) else panic("that isn't a date") }
pub fn month_of(text: Str) -> YearMonth { YearMonth.read(text) else panic("that isn't a month") }

pub fn spent(date: Str, payer: Partner, amount: Amount, category: Str) -> Expense {
  Expense { date: day(date), payer, amount, category: Category(category) }
}

pub fn bought(date: Str, payer: Partner, amount: Amount, asset: Str) -> Expense {
  Expense { ..spent(date, payer, amount, "transport"), asset }
}

pub fn as_gift(expense: Expense) -> Expense { Expense { ..expense, is_gift: true } }

pub fn earns(partner: Partner, from: Str, monthly: Amount) -> Change {
  :income(Income { partner, from: day(from), monthly })
}

pub fn by_income(from: Str) -> Change {
  :agreement(Agreement { rule: :by_income, from: month_of(from) })
}

pub fn repays(payer: Partner, from: Str, limit: Amount) -> PlanLine {
  PlanLine { from: month_of(from), payer, limit }
}

// They earn 6,000 and 4,000. Through 2025 the first paid a rent of 2,000, and was handed half of
// it.
pub fn even_year() -> Ledger {
  var year = Ledger()
  year.apply(earns(:first, "2025-01-01", 6000))
  year.apply(earns(:second, "2025-01-01", 4000))
  for month in month_of("2025-01").through(month_of("2025-12")) {
    year.add_expense(spent("{month}-01", :first, 2000, "rent"))
    year.add_settle_up(SettleUp { date: month.last_day(), payer: :second, amount: 1000 })
  }

  year
}
