// Short ways for tests to write their data.
import time { Date, YearMonth }
import ./expenses { Category, Expense }
import ./shares { Amount, Partner }

pub fn day(text: Str) -> Date { Date.read(text) else panic("that isn't a date") }
pub fn month_of(text: Str) -> YearMonth { YearMonth.read(text) else panic("that isn't a month") }

pub fn spent(date: Str, payer: Partner, amount: Amount, category: Str) -> Expense {
  Expense { date: day(date), payer, amount, category: Category(category) }
}

pub fn bought(date: Str, payer: Partner, amount: Amount, asset: Str) -> Expense {
  Expense { ..spent(date, payer, amount, "transport"), asset }
}

pub fn as_gift(expense: Expense) -> Expense { Expense { ..expense, is_gift: true } }
