import ./samples { as_gift, bought, day, month_of, spent }
import ./shares { even }

fn january(lines: [Line], settled_by_second: Amount) -> Statement {
  settle_up = SettleUp { date: day("2025-01-31"), payer: :second, amount: settled_by_second }
  Statement { months: [Month { month: month_of("2025-01"), lines, settle_ups: [settle_up] }] }
}

fn rent() -> Line {
  Line.divided(spent("2025-01-01", :first, 1000, "rent"), even)
}

test "the balance keeps what was consumed apart from stakes and settle-ups" {
  car = Line.divided(bought("2025-01-09", :second, 8000, "car"), even)
  statement = january([rent(), car], 200)
  expect statement.owed_by(:first) == Balance { consumed: -500, stakes: 4000, settled: 200 }
  expect statement.owed_by(:second) == Balance { consumed: 500, stakes: -4000, settled: -200 }
  expect statement.debt() == Debt { debtor: :first, amount: 3700 }
}

test "a settle-up can reduce, clear or reverse a debt" {
  expect january([rent()], 499.99).debt() == Debt { debtor: :second, amount: 0.01 }
  expect january([rent()], 500).debt() is none
  expect january([rent()], 500.01).debt() == Debt { debtor: :first, amount: 0.01 }
}

test "nothing is owed for a gift" {
  dinner = Line.gift(as_gift(spent("2025-01-09", each(Partner.all), 90, "dining")))
  expect january([dinner], 0).debt() is none
}
