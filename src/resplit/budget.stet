// What the couple expects to spend together each month.
pub module

import time { YearMonth }
import ./expenses { Category, Line }
import ./shares { Amount }
import ./statement { Statement }

pub type Budget = Map<Category, Amount>

// A whole year, so that a bill that comes once a year counts once.
const months_averaged = 12

// Gifts and lasting purchases can't be counted on to come again.
fn is_everyday(line: Line) -> Bool { line.expense.asset is none and not line.expense.is_gift }

// The monthly average of the last year of everyday spending, or of all of it if there's less.
pub fn typical_month(statement: Statement) -> Budget {
  var active = List<YearMonth>(), budget = Map<Category, Amount>()
  for month in statement.months {
    if month.lines.any(is_everyday) { active.push(month.month) }
  }

  (some(earliest), some(latest)) = (active.min(), active.max()) else return budget

  span = min(earliest.months_until(latest) + 1, months_averaged)
  for month in statement.months {
    if month.month.months_until(latest) >= span { continue }
    for line in month.lines {
      if is_everyday(line) {
        budget.get_or_insert(line.expense.category, 0) += line.expense.amount
      }
    }
  }

  Map.of_pairs(budget.map((category, total) => (category, Amount(total.div(span, :down)))))
}
