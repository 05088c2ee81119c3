#!/bin/sh
# Adds the library to another project, as its user would, and runs the demo there.
set -e

project=$(dirname "$0")/..
stet new user tool empty
cd user
stet add "$project/src/resplit" couple/resplit
sed 's#/src/resplit#couple/resplit#' "$project/demo/library.stet" > src/main.stet
stet run > out

diff - out <<END
The first partner owes 2400.00.
2026-01: 1900.00 and 100.00
2026-02: 1900.00 and 100.00
2026-03: 1900.00 and 100.00
2026-04: 1500.00 and 500.00
END

# The rest of what README.md offers can be called from there too, and its failures caught.
cat > src/main.tests <<'END'
import couple/resplit/adopted { PlanLine, Progress, Row }
import couple/resplit/catch_up { NeverClears }
import couple/resplit/ledger { NoSuchExpense, StaleMark }
import couple/resplit/preview { Preview }
import couple/resplit/shares { Partner, Ratio, Shares }
import couple/resplit/stakes
import couple/resplit/statement { Debt }
import couple/resplit/terms { Mention }

test "a car is resplit" {
  from = YearMonth { year: 9999, month: 11 }
  (date, category) = (from.first_day(), Category("transport"))
  car = Expense { date, payer: :first, amount: 100, category, asset: "car" }
  var book = Ledger()
  book.add_expense(car)

  agreement = Agreement { rule: :fixed(Ratio { first: 3, second: 1 }), from }
  shown = Preview(book, [:agreement(agreement)])
  expect stakes.assets(shown.after)[0].stakes == Shares { first: 75, second: 25 }
  expect shown.after.owed_by(:second).stakes == 25

  debt = shown.after.debt() else panic("someone owes")
  start = YearMonth { year: 9999, month: 12 }
  expect catch_up.plan(shown.changed, debt, 5, start, Map()) fails NeverClears {}

  book.mark_final(from, :second)
  named: List<Mention> = [Mention("transport"), Mention("Rnet")]
  book.apply(:agreement(Agreement { ..agreement, scope: :only(named) }))
  expect book.mark_final(from, :first) fails StaleMark { partner: :second, .. }
  expect Preview(book, []).unused_categories == [Mention("Rnet")]

  book.mark_final(from, :second)
  for partner in Partner.all { book.mark_final(from, partner) }
  expect book.add_expense(car) fails :month_is_final(_)
}

test "an adopted plan gives the figures that the command prints" {
  [january, february, march, april] = [1, 2, 3, 4].map(month => YearMonth { year: 2025, month })
    else panic("there are four")
  (date, category) = (february.first_day(), Category("home"))
  var book = Ledger()
  book.add_expense(Expense { date: january.first_day(), payer: :second, amount: 2000, category })
  book.adopt(PlanLine { from: february, payer: :first, limit: 400 })
  book.add_expense(Expense { date, payer: :first, amount: 1800, category })
  book.add_expense(Expense { date, payer: :first, amount: 60, category, is_gift: true })
  book.add_expense(Expense { date, payer: :second, amount: 1200.01, category })

  expect adopted.progress(book.plan_lines, book.statement()) == Progress {
    rows: [
      Row { month: february, payer: :first, owed: 1000, extra: 400, repaid: 300 },
      Row { month: march, payer: :first, owed: 600, extra: 400, repaid: none },
      Row { month: april, payer: :first, owed: 200, extra: 200, repaid: none },
    ],
    finish: :settle(SettleUp { date: february.last_day(), payer: :first, amount: 100 }),
    ending: :ends_with(april),
  }

  book.adopt(PlanLine { from: march, payer: :second, limit: 0 })
  expect adopted.progress(book.plan_lines, book.statement())?.remainder
    == Debt { debtor: :first, amount: 600 }

  book.add_settle_up(SettleUp { date, payer: :first, amount: 700 })
  expect adopted.progress(book.plan_lines, book.statement())?.payoff
    == PlanLine { from: february, payer: :first, limit: 1000 }
}

test "cancelling an expense gives the figures that the command prints" {
  from = YearMonth { year: 2025, month: 1 }
  food = Expense { date: from.first_day(), payer: :first, amount: 100, category: Category("food") }
  var book = Ledger()
  book.apply(:agreement(Agreement { rule: :fixed(Ratio { first: 60, second: 40 }), from }))
  book.add_expense(food)
  book.cancel_expense(Expense { ..food, amount: 100.00, category: Category("Food") })
  book.add_expense(Expense { ..food, payer: :second })
  expect book.cancel_expense(food) fails NoSuchExpense {}

  expect book.month(from).lines.sum(line => line.expense.amount) == 100
  expect book.statement().owed_by(:first).total() == 60
}
END
stet test
