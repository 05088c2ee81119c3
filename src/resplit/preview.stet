// Shows what a set of changes would do to the past, before the couple takes them on.
import ./expenses { Category }
import ./ledger { Ledger }
import ./shares { Money, Partner }
import ./statement { Month, Statement }
import ./terms { Change }

pub type Preview {
  pub readonly before: Statement,
  pub readonly after: Statement,
  pub readonly changed: Ledger,  // The ledger to go on with, if they accept.
  // Categories that a new agreement names and no expense has, which may be misspelled.
  pub readonly unused_categories: List<Category>,
} where before.months.size == after.months.size

// Leaves `ledger` as it is. Fails with NoIncome if either statement does.
pub fn Preview.new(ledger: Ledger, changes: [Change]) -> Preview {
  before = ledger.statement()
  var changed = copy ledger
  for change in changes { changed.apply(change) }

  unused_categories = find_unused_categories(before, changes)
  Preview { before, after: changed.statement(), changed, unused_categories }
}

fn find_unused_categories(statement: Statement, changes: [Change]) -> List<Category> {
  var named = Set<Category>()
  for change in changes {
    if change is :agreement(agreement) and agreement.scope is :only(categories) {
      named.extend(categories)
    }
  }

  named.keys().filter(category => {
    not statement.months.any(month => month.lines.any(line => line.expense.category == category))
  })
}

// A month as it's now split, and how much more of it a partner bears than they did.
pub data Shift { month: read Month, more: Money }

pub fn Preview.shifts(self, partner: Partner) -> List<Shift> {
  var shifts = List<Shift>()
  for at, month in @after.months {
    more = month.owed_by(partner).total() - @before.months[at].owed_by(partner).total()
    shifts.push(Shift { month, more })
  }

  shifts
}
