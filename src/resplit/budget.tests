import ./expenses { Expense }
import ./ledger { Ledger }
import ./samples { as_gift, bought, spent }

fn budget_after(history: [Expense]) -> List<Text> {
  var ledger = Ledger()
  for expense in history { ledger.add_expense(expense) }
  typical_month(ledger.statement()).map((category, amount) => "{category.name} {amount}")
}

test "a month with no spending lowers the average" {
  history = [spent("2025-01-05", :first, 100, "food"), spent("2025-03-05", :second, 200, "food")]
  expect budget_after(history) == ["food 100.00"]
}

test "only the last twelve months count" {
  history = [
    spent("2024-12-31", :first, 999, "rent"),
    spent("2025-01-01", :first, 120, "food"),
    spent("2025-12-01", :first, 600, "insurance"),
  ]
  expect budget_after(history) == ["food 10.00", "insurance 50.00"]
}

test "gifts and lasting purchases aren't expected again" {
  history = [bought("2025-01-05", :first, 9, "car"), as_gift(spent("2025-01-05", :first, 9, "tea"))]
  expect budget_after(history).is_empty()
}
