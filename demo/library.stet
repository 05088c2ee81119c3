// Uses the library directly: a year of rent was split evenly, and should have followed incomes.
import time { YearMonth }
import /src/resplit/budget { typical_month }
import /src/resplit/catch_up
import /src/resplit/expenses { Category, Expense }
import /src/resplit/incomes { Income }
import /src/resplit/ledger { Ledger }
import /src/resplit/statement { SettleUp }
import /src/resplit/terms { Agreement }

fn main() {
  january = YearMonth { year: 2025, month: 1 }
  var book = Ledger()
  for month in january.through(YearMonth { year: 2025, month: 12 }) {
    date = month.first_day()
    book.add_expense(Expense { date, payer: :first, amount: 2000, category: Category("rent") })
    book.add_settle_up(SettleUp { date, payer: :second, amount: 1000 })
  }

  book.apply(:income(Income { partner: :first, from: january.first_day(), monthly: 6000 }))
  book.apply(:income(Income { partner: :second, from: january.first_day(), monthly: 4000 }))
  book.apply(:agreement(Agreement { rule: :by_income, from: january }))

  resplit = book.statement()
  debt = resplit.debt() else return Console.print("They're even.")
  Console.print("The {debt.debtor} partner owes {debt.amount}.")

  // This prints each month's forecast. The debtor pays `step.extra` on top of their real share.
  start = YearMonth { year: 2026, month: 1 }
  for step in catch_up.plan(book, debt, 700, start, typical_month(resplit)) {
    Console.print("{step.month}: {step.temporary.first} and {step.temporary.second}")
  }
}
