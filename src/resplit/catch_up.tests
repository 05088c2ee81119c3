import ./budget { typical_month }
import ./samples { by_income, earns, even_year, month_of, spent }
import ./statement { SettleUp }

// The first partner owes 2,400, and their usual shares of the rent are 1,200 and 800.
fn resplit_year() -> Ledger {
  var ledger = even_year()
  ledger.apply(by_income("2025-01"))
  ledger
}

fn plan_for(ledger: Ledger, limit: Amount, start: Str = "2026-01") -> List<Step> {
  statement = ledger.statement()
  debt = statement.debt() else panic("someone owes")
  plan(ledger, debt, limit, month_of(start), typical_month(statement))
}

fn extras(steps: [Step]) -> Text { steps.map(step => "{step.extra}").join(" ") }

test "the last month takes only what's left" {
  expect extras(plan_for(resplit_year(), 700)) == "700.00 700.00 700.00 300.00"
  expect extras(plan_for(resplit_year(), 600)) == "600.00 600.00 600.00 600.00"
  expect extras(plan_for(resplit_year(), 799.99)) == "799.99 799.99 799.99 0.03"
}

test "the debtor takes on no more than the whole of the other's share" {
  steps = plan_for(resplit_year(), 5000)
  expect extras(steps) == "800.00 800.00 800.00"
  expect steps[0].temporary == Shares { first: 2000, second: 0 }
}

test "the plan pauses while the other partner has no share to take on" {
  var ledger = resplit_year()
  ledger.apply(earns(:second, "2026-02-01", 0))
  ledger.apply(earns(:second, "2026-03-01", 6000))
  expect extras(plan_for(ledger, 5000)) == "800.00 0.00 1000.00 600.00"
}

test "there's no plan if the debt would never be cleared" {
  var ledger = resplit_year()
  expect plan_for(ledger, 0, "9990-01") fails NeverClears {}
  expect plan_for(ledger, 800, "9999-11") fails NeverClears {}
  expect plan_for(ledger, 800, "9999-10").size == 3
  ledger.apply(earns(:second, "2026-01-01", 0))
  expect plan_for(ledger, 800, "9990-01") fails NeverClears {}
}

test "a plan can't reach into a final month" {
  var ledger = resplit_year()
  for partner in Partner.all { ledger.mark_final(month_of("2025-12"), partner) }
  expect plan_for(ledger, 800, "2025-11") fails :month_is_final(_)
}

type Limit = Amount where it >= 50

test "a couple who follow the plan end up even" (limit: Limit) {
  var ledger = resplit_year()
  steps = plan_for(ledger, limit)
  for step in steps {
    ledger.add_expense(spent("{step.month}-01", :first, 2000, "rent"))
    date = step.month.last_day()
    ledger.add_settle_up(SettleUp { date, payer: :second, amount: step.temporary.second })
    expect ledger.statement().owed_by(:first).total() == step.still_owed
  }

  expect ledger.statement().debt() is none
}
