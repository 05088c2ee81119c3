// Shows what a set of changes would do to the past, before the couple takes them on.
pub module

import time { YearMonth }
import ./expenses { Category }
import ./incomes { NoIncome }
import ./ledger { Ledger }
import ./shares { Money, Partner }
import ./statement { Month, Statement }
import ./terms { Change, Mention }

pub type Preview {
  pub readonly before: Statement,
  pub readonly after: Statement,
  pub readonly changed: Ledger,  // The ledger to go on with, if they accept.
  // The first mention of each category that any agreement names and no expense has, in order.
  pub readonly unused_categories: List<Mention>,
} where before.months.size == after.months.size
  claim @changed.matches(@after)
  claim every at, month in @after.months { is_resplit_of(month, @before.months[at]) }

// Whether only shares have moved, and none of those for a gift or in a final month.
pub spec fn is_resplit_of(after: Month, before: Month) -> Bool {
  if before.is_final { return after == before }
  after.month == before.month
    and not after.is_final
    and after.settle_ups == before.settle_ups
    and after.lines.size == before.lines.size
    and every at, line in before.lines {
      after.lines[at].expense == line.expense
        and if line.expense.is_gift { after.lines[at] == line }
    }
}

// Leaves `ledger` as it is. Fails with NoIncome if either statement does.
pub fn Preview.new(ledger: Ledger, changes: [Change]) -> Preview fails NoIncome {
  spec terms = ledger.current_terms()

  claim if fails { Ledger.statement failed _ }
  claim if succeeds {
    ledger.matches(result.before) and result.changed.follows_from(ledger, changes)
  }

  // An expense keeps its shares unless one of the changes covers its month and category.
  claim if succeeds {
    every at, month in result.before.months {
      every index, line in month.lines {
        result.after.months[at].lines.get(index) == line or any change in changes {
          terms.is_affected(change, month.month, line.expense.category)
        }
      }
    }
  }

  before = ledger.statement()
  var changed = copy ledger
  for at, change in changes {
    invariant changed.follows_from(ledger, changes[..at])
    invariant every month: YearMonth {
      every category: Category {
        (changed.current_terms().ratio_due(month, category) == terms.ratio_due(month, category)
            and changed.current_terms().rule(month, category) == terms.rule(month, category))
          or any done in changes[..at] { terms.is_affected(done, month, category) }
      }
    }

    changed.apply(change)
  }

  unused_categories = find_unused_categories(before, changed.mentions())
  Preview { before, after: changed.statement(), changed, unused_categories }
}

fn find_unused_categories(statement: Statement, mentions: [Mention]) -> List<Mention> {
  var seen = Set<Category>(), unused = List<Mention>()
  for month in statement.months {
    for line in month.lines { seen.add(line.expense.category) }
  }

  for mention in mentions {
    if seen.add(mention.category) { unused.push(mention) }
  }

  unused
}

// A month as it's now split, and how much more of it a partner bears than they did.
pub data Shift { month: read Month, more: Money }

pub spec fn borne(month: Month, partner: Partner) -> Int {
  month.lines.sum(line => line.shares.of(partner).units)
}

pub fn Preview.shifts(self, partner: Partner) -> List<Shift> {
  claim result.size == @after.months.size
  claim every at, shift in result {
    shift.month == @after.months[at]
      and shift.more.units == borne(@after.months[at], partner) - borne(@before.months[at], partner)
  }

  var shifts = List<Shift>()
  for at, month in @after.months {
    more = month.owed_by(partner).total() - @before.months[at].owed_by(partner).total()
    shifts.push(Shift { month, more })
  }

  shifts
}
