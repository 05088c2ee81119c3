// A couple's records. This is where a user of the library starts.
import time { YearMonth }
import ./expenses { Expense }
import ./shares { Amount, Money }
import ./statement { Month, SettleUp, Statement }
import ./terms { Change, Terms }

// Why an entry wasn't recorded. The ledger is then as it was.
pub type Refusal = total_too_large

// A month keeps no shares, so they can't be stale: it's split anew for each statement.
data Entries { expenses: List<Expense> = [], settle_ups: List<SettleUp> = [] }

pub type Ledger {
  terms: Terms,
  entries: Map<YearMonth, Entries>,
  turnover: Money,  // The total of all entries. While it fits, so does every sum in a statement.
}

pub fn Ledger.new() -> Ledger { Ledger { terms: Terms(), entries: Map(), turnover: 0 } }

pub fn Ledger.add_expense(edit self, expense: Expense) {
  claim if fails { identical(self, old self) }

  month = expense.date.year_month()
  @admit(expense.amount)
  @entries.get_or_insert(month, Entries {}).expenses.push(expense)
}

pub fn Ledger.add_settle_up(edit self, settle_up: SettleUp) {
  claim if fails { identical(self, old self) }

  month = settle_up.date.year_month()
  @admit(settle_up.amount)
  @entries.get_or_insert(month, Entries {}).settle_ups.push(settle_up)
}

fn Ledger.admit(edit self, amount: Amount) {
  @turnover = @turnover.checked_add(amount) else fail Refusal.total_too_large
}

// Records an agreement or an income. It applies to past months too.
pub fn Ledger.apply(edit self, change: Change) { @terms.apply(change) }

fn Entries.split(self, month: YearMonth, terms: Terms) -> Month {
  // Each entry is counted exactly once.
  claim if succeeds {
    result.lines.size == @expenses.size and result.settle_ups == @settle_ups
  }

  claim if succeeds {
    every at, line in result.lines { line.expense == @expenses[at] }
  }

  month_terms = terms.in_month(month)
  lines = @expenses.map(expense => month_terms.split(expense))
  Month { month, lines, settle_ups: @settle_ups }
}

// Fails with NoIncome if one of the month's expenses follows an income that isn't known.
pub fn Ledger.month(self, month: YearMonth) -> Month {
  (@entries.get(month) else Entries {}).split(month, @terms)
}

pub fn Ledger.statement(self) -> Statement {
  Statement { months: @entries.keys().sorted().map(month => @month(month)) }
}
