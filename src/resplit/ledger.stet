// A couple's records. This is where a user of the library starts.
import time { YearMonth }
import ./budget { Budget }
import ./expenses { Expense }
import ./shares { Amount, Money, Partner, Shares }
import ./statement { Month, SettleUp, Statement }
import ./terms { Change, Terms }

// Why a call was refused. The ledger is then as it was.
pub type Refusal = month_is_final(YearMonth) | total_too_large

pub Refusal is Shown {
  fn text(self) -> Text {
    match self {
      :month_is_final(month) => "both partners have marked {month} final"
      :total_too_large => "the amounts add up to more than {Money.units(Int.max_value())}"
    }
  }
}

// An open month keeps no shares, so they can't be stale: it's split anew for each statement. A
// final one keeps the shares that it had when it became final.
type Page = open(Entries) | final(Month)

data Entries {
  expenses: List<Expense> = [],
  settle_ups: List<SettleUp> = [],
  marked_by: Partner? = none,
}

fn Entries.split(self, month: YearMonth, terms: Terms) -> Month {
  // Each entry is counted exactly once.
  claim if succeeds {
    result.lines.size == @expenses.size and result.settle_ups == @settle_ups
  }

  claim if succeeds {
    every at, line in result.lines { line.expense == @expenses[at] }
  }

  month_terms = terms.in_month(month)
  lines = @expenses.map(expense => month_terms.split(expense))
  Month { month, lines, settle_ups: @settle_ups }
}

pub type Ledger {
  terms: Terms,
  pages: Map<YearMonth, Page>,
  turnover: Money,  // The total of all entries. While it fits, so does every sum in a statement.
}
  // No method, present or future, changes a final month.
  claim every method {
    every month: YearMonth {
      if (old self).final_month(month) is some(kept) { @final_month(month) == kept }
    }
  }

pub fn Ledger.new() -> Ledger { Ledger { terms: Terms(), pages: Map(), turnover: 0 } }

pub spec fn Ledger.final_month(self, month: YearMonth) -> Month? {
  if @pages.get(month) is some(:final(kept)) { kept } else { none }
}

// The partner who has marked `month`, while it waits for the other.
pub fn Ledger.marked_by(self, month: YearMonth) -> Partner? {
  if @pages.get(month) is some(:open(entries)) { entries.marked_by } else { none }
}

pub fn Ledger.is_final(self, month: YearMonth) -> Bool { @pages.get(month) is some(:final(_)) }

pub fn Ledger.add_expense(edit self, expense: Expense) {
  claim if fails { identical(self, old self) }

  month = expense.date.year_month()
  @admit(month, expense.amount)
  open_entries(edit @pages, month).expenses.push(expense)
}

pub fn Ledger.add_settle_up(edit self, settle_up: SettleUp) {
  claim if fails { identical(self, old self) }

  month = settle_up.date.year_month()
  @admit(month, settle_up.amount)
  open_entries(edit @pages, month).settle_ups.push(settle_up)
}

fn Ledger.admit(edit self, month: YearMonth, amount: Amount) {
  if @is_final(month) { fail Refusal.month_is_final(month) }
  @turnover = @turnover.checked_add(amount) else fail Refusal.total_too_large
}

fn open_entries(edit pages: Map<YearMonth, Page>, month: YearMonth) -> edit Entries {
  match edit pages.get_or_insert(month, :open(Entries {})) {
    :open(entries) => entries
    :final(_) => panic("the caller has checked that the month is open")
  }
}

// Records an agreement or an income. It applies to past months too, unless they're final.
pub fn Ledger.apply(edit self, change: Change) { @terms.apply(change) }

// Once both partners have marked a month, it's fixed as it stands at the second mark. That mark
// fails with NoIncome if the month can't be split yet.
pub fn Ledger.mark_final(edit self, month: YearMonth, partner: Partner) {
  spec is_second_mark = (old self).marked_by(month) == partner.other()

  claim if fails { identical(self, old self) }
  claim if succeeds {
    @is_final(month) == (is_second_mark or (old self).is_final(month))
  }

  claim if succeeds and not @is_final(month) { @marked_by(month) == partner }
  claim if succeeds and is_second_mark { @month(month).lines == (old self).month(month).lines }

  if @is_final(month) { return }
  if @marked_by(month) == partner.other() {
    @pages[month] = :final(Month { ..@month(month), is_final: true })
  } else {
    open_entries(edit @pages, month).marked_by = partner
  }
}

// Fails with NoIncome if one of the month's expenses follows an income that isn't known.
pub fn Ledger.month(self, month: YearMonth) -> Month {
  claim if @final_month(month) is some(kept) { succeeds and result == kept }

  match @pages.get(month) {
    some(:final(kept)) => kept
    some(:open(entries)) => entries.split(month, @terms)
    none => Month { month, lines: [], settle_ups: [] }
  }
}

pub fn Ledger.statement(self) -> Statement {
  // No month is left out or counted twice.
  claim if succeeds { result.months.size == @pages.size }
  claim if succeeds {
    every month, _ in @pages { result.months.has(@month(month)) }
  }

  claim if succeeds {
    every month: YearMonth {
      if @final_month(month) is some(kept) { result.months.has(kept) }
    }
  }

  Statement { months: @pages.keys().sorted().map(month => @month(month)) }
}

// How the terms would split `budget`, if `payer` spent it in `month`. Nothing is recorded.
pub fn Ledger.forecast(self, month: YearMonth, budget: Budget, payer: Partner) -> Shares {
  claim if @is_final(month) { fails }

  if @is_final(month) { fail Refusal.month_is_final(month) }
  month_terms = @terms.in_month(month)
  var total: Money = 0, first: Money = 0
  for category, amount in budget {
    total = total.checked_add(amount) else fail Refusal.total_too_large
    first += month_terms.ratio(category).divide(amount, payer).first
  }

  Shares { first, second: total - first }
}
