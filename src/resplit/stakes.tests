import ./ledger { Ledger }
import ./samples { as_gift, bought, by_income, even_year }

fn holdings(ledger: Ledger) -> List<Text> {
  assets(ledger.statement()).map(each => "{each.name} {each.stakes.first} {each.stakes.second}")
}

test "money that was consumed buys no stake" { expect holdings(even_year()).is_empty() }

test "a resplit moves a stake by just what it adds to the debt" {
  var ledger = even_year()
  for payer in shares.Partner.all { ledger.add_expense(bought("2025-03-10", payer, 5000, "car")) }
  expect holdings(ledger) == ["car 5000.00 5000.00"]
  ledger.apply(by_income("2025-01"))
  expect holdings(ledger) == ["car 6000.00 4000.00"]
  expect ledger.statement().owed_by(:first).stakes == 1000
}

test "each instalment follows the rule of its own month" {
  var ledger = even_year()
  ledger.add_expense(bought("2025-03-10", :second, 100, "Car"))
  ledger.add_expense(bought("2025-03-11", :second, 10, "bike"))
  ledger.add_expense(bought("2025-04-10", :second, 100, "car"))
  ledger.apply(by_income("2025-04"))
  expect holdings(ledger) == ["Car 110.00 90.00", "bike 5.00 5.00"]
}

test "a stake that was given stays with whoever received it" {
  var ledger = even_year()
  ledger.add_expense(as_gift(bought("2025-03-10", :first, 2000, "car")))
  ledger.apply(by_income("2025-01"))
  expect holdings(ledger) == ["car 0.00 2000.00"]
  expect ledger.statement().owed_by(:second).stakes == 0
}

test "a giver can't take back the stake that they gave" {
  gift = as_gift(bought("2025-03-10", :first, 6000, "car"))
  var ledger = Ledger()
  ledger.add_expense(gift)
  expect ledger.cancel_expense(gift) fails :cancels_gift
  expect holdings(ledger) == ["car 0.00 6000.00"]
}
