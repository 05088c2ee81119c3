import ./budget { typical_month }
import ./samples { as_gift, by_income, day, earns, even_year, month_of, spent }
import ./statement { SettleUp }

// The first partner owes 2,400, and their usual shares of the rent are 1,200 and 800.
fn resplit_year() -> Ledger {
  var ledger = even_year()
  ledger.apply(by_income("2025-01"))
  ledger
}

fn forecast_for(ledger: Ledger, limit: Amount, start: Str = "2026-01") -> List<Step> {
  statement = ledger.statement()
  debt = statement.debt() else panic("someone owes")
  plan(ledger, debt, limit, month_of(start), typical_month(statement))
}

fn extras(steps: [Step]) -> Text { steps.map(step => "{step.extra}").join(" ") }

test "a forecast's last month takes only what's left" {
  expect extras(forecast_for(resplit_year(), 700)) == "700.00 700.00 700.00 300.00"
  expect extras(forecast_for(resplit_year(), 600)) == "600.00 600.00 600.00 600.00"
  expect extras(forecast_for(resplit_year(), 799.99)) == "799.99 799.99 799.99 0.03"
}

test "the debtor takes on no more than the whole of the other's share" {
  steps = forecast_for(resplit_year(), 5000)
  expect extras(steps) == "800.00 800.00 800.00"
  expect steps[0].temporary == Shares { first: 2000, second: 0 }
}

test "the forecast pauses while the other partner has no share to take on" {
  var ledger = resplit_year()
  ledger.apply(earns(:second, "2026-02-01", 0))
  ledger.apply(earns(:second, "2026-03-01", 6000))
  expect extras(forecast_for(ledger, 5000)) == "800.00 0.00 1000.00 600.00"
}

test "there's no forecast if the debt would never be cleared" {
  var ledger = resplit_year()
  expect forecast_for(ledger, 0, "9990-01") fails NeverClears {}
  expect forecast_for(ledger, 800, "9999-11") fails NeverClears {}
  expect forecast_for(ledger, 800, "9999-10").size == 3
  ledger.apply(earns(:second, "2026-01-01", 0))
  expect forecast_for(ledger, 800, "9990-01") fails NeverClears {}
}

test "a forecast can't reach into a final month" {
  var ledger = resplit_year()
  (start, final) = each(("2025-12", "2025-12"), ("2026-01", "2026-02"))
  for partner in Partner.all { ledger.mark_final(month_of(final), partner) }
  expect forecast_for(ledger, 800, start) fails :month_is_final(_)
}

test "a forecast can include a month that has entries, if they leave the balance alone" {
  var ledger = resplit_year()
  expect forecast_for(ledger, 800, "2025-11") fails AlreadyCounted { .. }

  ledger.add_expense(as_gift(spent("2026-01-09", :first, 50, "rent")))
  ledger.add_expense(spent("2026-01-01", :second, 2000, "rent"))
  ledger.add_settle_up(SettleUp { date: day("2026-01-02"), payer: :first, amount: 1200 })
  expect extras(forecast_for(ledger, 800)) == "800.00 800.00 800.00"

  ledger.add_settle_up(SettleUp { date: day("2026-03-01"), payer: each(Partner.all), amount: 0.01 })
  expect forecast_for(ledger, 800) fails AlreadyCounted {
    month: YearMonth { year: 2026, month: 3 },
  }
}

test "a forecast is refused by the earliest month from its start that has moved the balance" {
  var ledger = resplit_year()
  for date in ["2031-05-01", "2030-07-01", "2040-01-01"] {
    ledger.add_settle_up(SettleUp { date: day(date), payer: :first, amount: 0.01 })
  }

  // That it's final, or that an earlier month lacks an income, doesn't matter.
  for partner in Partner.all { ledger.mark_final(month_of("2030-07"), partner) }
  ledger.apply(by_income("2019-01"))
  (start, earliest) = each(("2019-01", "2025-01"), ("2026-01", "2030-07"), ("2030-08", "2031-05"))
  _ = forecast_for(ledger, each(0, 800), start) catch AlreadyCounted(counted) {
    expect counted.month == month_of(earliest)
    return
  }

  panic("the forecast wasn't refused")
}

test "a month after a forecast's end needs its incomes only once it has an expense" {
  var ledger = Ledger()
  ledger.add_expense(spent("2025-01-01", :second, 2000, "rent"))
  ledger.apply(by_income("2025-06"))
  (debt, budget) = (Debt { debtor: :first, amount: 1000 }, typical_month(ledger.statement()))
  expect plan(ledger, debt, 1000, month_of("2025-02"), budget).size == 1

  ledger.add_expense(spent("2025-06-01", :second, 100, "food"))
  expect plan(ledger, debt, 1000, month_of("2025-02"), budget) fails NoIncome {
    partner: :first,
    month: YearMonth { year: 2025, month: 6 },
  }
}

type Limit = Amount where it >= 50

test "the forecast is right if they spend just what was expected" (limit: Limit) {
  var ledger = resplit_year()
  steps = forecast_for(ledger, limit)
  for step in steps {
    ledger.add_expense(spent("{step.month}-01", :first, 2000, "rent"))
    date = step.month.last_day()
    ledger.add_settle_up(SettleUp { date, payer: :second, amount: step.temporary.second })
    expect ledger.statement().owed_by(:first).total() == step.still_owed
  }

  expect ledger.statement().debt() is none
}

test "the forecast can be off by an odd cent, but never asks too much of the debtor" {
  (debtor, payer) = (each(Partner.all), each(Partner.all))
  var ledger = Ledger()
  ledger.add_expense(spent("2025-12-01", debtor.other(), 1000.01, "rent"))
  ledger.add_settle_up(SettleUp { date: day("2025-12-31"), payer: debtor, amount: 400 })
  steps = forecast_for(ledger, 50)
  expect extras(steps) == "50.00 50.00"
  for step in steps {
    ledger.add_expense(spent("{step.month}-01", payer, 1000.01, "rent"))
    amount = step.temporary.of(payer.other())
    ledger.add_settle_up(SettleUp { date: step.month.last_day(), payer: payer.other(), amount })
  }

  // A debtor who pays the rent bears its odd cent, which the forecast gave to the other partner.
  left: Amount = if payer == debtor { 0.02 } else { 0 }
  expect ledger.statement().owed_by(debtor).total() == left
}

type Bill = Amount where it <= 5000

test "paying each extra on top of the real share clears the debt, whatever is spent" (
  limit: Limit,
  bills: List<(Partner, Bill)>,
) {
  var ledger = resplit_year()
  steps = forecast_for(ledger, limit)
  for at, (payer, amount) in bills {
    ledger.add_expense(spent("{steps[at % steps.size].month}-01", payer, amount, "food"))
  }

  for step in steps {
    due = ledger.month(step.month).owed_by(:first).total() + step.extra
    payer: Partner = if due > 0 { :first } else { :second }
    ledger.add_settle_up(SettleUp { date: step.month.last_day(), payer, amount: due.abs() })
  }

  expect ledger.statement().debt() is none
}
