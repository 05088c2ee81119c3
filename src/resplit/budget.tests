import ./expenses { Expense }
import ./ledger { Ledger }
import ./samples { as_gift, bought, month_of, spent }
import ./shares { Money }

fn budget_after(history: [Expense]) -> List<Text> {
  var ledger = Ledger()
  for expense in history { ledger.add_expense(expense) }
  typical_month(ledger.statement()).map((category, amount) => "{category.name} {amount}")
}

test "a month with no spending lowers the average" {
  history = [spent("2025-01-05", :first, 100, "food"), spent("2025-03-05", :second, 200, "food")]
  expect budget_after(history) == ["food 100.00"]
}

test "only the last twelve months count toward the budget" {
  history = [
    spent("2024-12-31", :first, 999, "rent"),
    spent("2025-01-01", :first, 120, "food"),
    spent("2025-12-01", :first, 600, "insurance"),
  ]
  expect budget_after(history) == ["food 10.00", "insurance 50.00"]
}

test "gifts and lasting purchases aren't expected again" {
  history = [bought("2025-01-05", :first, 9, "car"), as_gift(spent("2025-01-05", :first, 9, "tea"))]
  expect budget_after(history).is_empty()
}

type MonthNumber = Int where 0 <= it <= 15
type Cents = Int where 0 <= it <= 10_000_000
type Topic = rent | food
type Kind = everyday | gift | lasting

data Cost { month: MonthNumber, topic: Topic, kind: Kind, cents: Cents }

// The average, worked out in plain cents by the rule in NOTES.md.
fn model_average(costs: [Cost], topic: Topic) -> Int {
  everyday = costs.filter(cost => cost.kind is :everyday).sorted_by(cost => cost.month)
  last = everyday.last()?.month else return 0
  first = max(everyday[0].month, last - 11)
  counted = everyday.filter(cost => cost.topic == topic and cost.month >= first)
  counted.sum(cost => Int(cost.cents)) / (last - first + 1)
}

test "the budget agrees with a plain average" (costs: List<Cost>) {
  var ledger = Ledger()
  for cost in costs {
    month = month_of("2024-07").plus_months(cost.month) else panic("that's a month")
    ledger.add_expense(Expense {
      ..spent("{month}-01", :first, Money.units(cost.cents), cost.topic.name),
      asset: if cost.kind is :lasting { "car" } else { none },
      is_gift: cost.kind is :gift,
    })
  }

  budget = typical_month(ledger.statement())
  for topic in Topic.all {
    expect (budget.get(Category(topic.name))?.units else 0) == model_average(costs, topic)
  }
}
