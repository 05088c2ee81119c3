// A couple's records. This is where a user of the library starts.
pub module

import time { Date, YearMonth }
import ./adopted { PlanLine }
import ./budget { Budget }
import ./expenses { Category, Expense }
import ./incomes { NoIncome }
import ./shares { Amount, Money, Partner, Shares }
import ./snapshot { Snapshot }
import ./statement { Month, SettleUp, Statement }
import ./terms { Change, Mention, Terms }

// Why a call was refused. The ledger is then as it was.
pub type Refusal = month_is_final(YearMonth) | total_too_large | cancels_gift

pub Refusal is Shown {
  fn text(self) -> Text {
    match self {
      :month_is_final(month) => "both partners have marked {month} final"
      :total_too_large => "the amounts add up to more than {Money.units(Int.max_value())}"
      :cancels_gift => "a gift can't be cancelled"
    }
  }
}

// A second mark was refused, since `month` has changed after `partner` marked it. They have to mark
// it again first. The ledger is as it was.
pub data StaleMark { month: YearMonth, partner: Partner }

// No expense matches the one that was to be cancelled. The ledger is as it was.
pub data NoSuchExpense {}

// An open month is split anew for each statement, so its shares are never out of date. A final one
// keeps the shares that it had when it became final.
type Page = open(Entries) | final(Month)

data Entries { expenses: List<Expense> = [], settle_ups: List<SettleUp> = [], mark: Mark? = none }

// A partner's mark, and the month as it stood then.
data Mark {
  partner: Partner,
  expenses: Snapshot,
  shares: List<Shares?>,  // Those of each expense, or none if an income was missing.
  settle_up_count: Int,   // Settle-ups are only ever added at the end.
}

// An expense that can't be split now doesn't count, since its shares may turn out the same.
fn Mark.is_outdated_by(self, later: Mark, expenses_now: [Expense]) -> Bool {
  if not @expenses.is_current(expenses_now) or later.settle_up_count != @settle_up_count {
    return true
  }

  any at, shares in later.shares { shares is not none and shares != @shares[at] }
}

spec fn Page.expenses(self) -> [Expense] {
  match self {
    :open(entries) => entries.expenses
    :final(kept) => kept.lines.map(line => line.expense)
  }
}

spec fn Page.settle_ups(self) -> [SettleUp] {
  match self {
    :open(entries) => entries.settle_ups
    :final(kept) => kept.settle_ups
  }
}

spec fn Page.cents(self) -> Int {
  @expenses().sum(expense => expense.amount.units)
    + @settle_ups().sum(settle_up => settle_up.amount.units)
}

fn Entries.split(self, month: YearMonth, terms: Terms) -> Month {
  // Each entry is counted exactly once.
  claim if succeeds {
    result.lines.size == @expenses.size and result.settle_ups == @settle_ups
  }

  claim if succeeds {
    every at, line in result.lines { line.expense == @expenses[at] }
  }

  claim succeeds == every expense in @expenses { terms.shares_due(month, expense) is not none }
  claim if succeeds {
    result.month == month
      and not result.is_final
      and every line in result.lines { line.shares == terms.shares_due(month, line.expense) }
  }

  month_terms = terms.in_month(month)
  lines = @expenses.map(expense => month_terms.split(expense))
  Month { month, lines, settle_ups: @settle_ups }
}

fn Entries.new_mark(self, partner: Partner, month: YearMonth, terms: Terms) -> Mark {
  claim result.partner == partner and result.settle_up_count == @settle_ups.size
  claim result.shares.size == @expenses.size and result.expenses.is_of(@expenses, @expenses)
  claim every at, shares in result.shares { shares == terms.shares_due(month, @expenses[at]) }

  month_terms = terms.in_month(month)
  shares = @expenses.map(expense => month_terms.shares(expense))
  Mark { partner, expenses: Snapshot(@expenses), shares, settle_up_count: @settle_ups.size }
}

fn Entries.remove_expense(edit self, at: Int) {
  if edit @mark is some(mark) { mark.expenses.detach(@expenses) }
  _ = @expenses.remove(at)
}

fn Entries.is_empty(self) -> Bool {
  @expenses.is_empty() and @settle_ups.is_empty() and @mark is none
}

pub type Ledger {
  terms: Terms,
  pages: Map<YearMonth, Page>,
  turnover: Money,  // The total of all entries. While it fits, so does every sum in a statement.
  pub readonly plan_lines: List<PlanLine>,  // In the order in which they were adopted.
}
  // No method, present or future, changes a final month.
  claim every method {
    every month: YearMonth {
      if (old self).final_month(month) is some(kept) { @final_month(month) == kept }
    }
  }
  // Nor does one drop or alter an entry, except that an expense can be cancelled.
  claim every method except [cancel_expense] {
    every month: YearMonth {
      (old self).expenses_in(month).is_prefix_of(@expenses_in(month))
    }
  }
  // No method takes back a gift, and that includes cancelling.
  claim every method {
    every month: YearMonth { (old self).gifts_in(month).is_prefix_of(@gifts_in(month)) }
  }
  claim every method {
    every month: YearMonth {
      (old self).settle_ups_in(month).is_prefix_of(@settle_ups_in(month))
    }
  }
  // Only `apply` changes the terms, only `adopt` the plan, and only `mark_final` marks a month.
  claim every method except [apply] { identical(@terms, old @terms) }
  claim every method except [adopt] { @plan_lines == old @plan_lines }
  claim every method except [mark_final, cancel_expense] {
    every month: YearMonth { @has_same_marks(old self, month) }
  }
  claim every month, page in @pages {
    if page is :final(kept) { kept.month == month and kept.is_final }
  }
  // A month is kept only while it has an entry or a mark, and a mark can find what it covered.
  claim every _, page in @pages {
    if page is :open(entries) {
      not entries.is_empty()
        and if entries.mark is some(mark) { mark.expenses.is_intact(entries.expenses) }
    }
  }
  claim @turnover.units == @pages.values().sum(page => page.cents())

pub fn Ledger.new() -> Ledger {
  claim result.pages.is_empty() and identical(result.terms, Terms())
  claim result.plan_lines.is_empty()

  Ledger { terms: Terms(), pages: Map(), turnover: 0, plan_lines: [] }
}

pub spec fn Ledger.expenses_in(self, month: YearMonth) -> [Expense] {
  if @pages.get(month) is some(page) { page.expenses() } else { [] }
}

pub spec fn Ledger.gifts_in(self, month: YearMonth) -> [Expense] {
  @expenses_in(month).filter(expense => expense.is_gift)
}

pub spec fn Ledger.settle_ups_in(self, month: YearMonth) -> [SettleUp] {
  if @pages.get(month) is some(page) { page.settle_ups() } else { [] }
}

pub spec fn Ledger.has_same_marks(self, other: Ledger, month: YearMonth) -> Bool {
  @first_mark(month) == other.first_mark(month) and @is_final(month) == other.is_final(month)
}

// There are just two reasons to refuse an entry.
pub spec fn Ledger.accepts(self, date: Date, amount: Amount) -> Bool {
  not @is_final(date.year_month()) and @turnover.units + amount.units <= Int.max_value()
}

pub spec fn Ledger.final_month(self, month: YearMonth) -> Month? {
  if @pages.get(month) is some(:final(kept)) { kept } else { none }
}

spec fn Ledger.first_mark(self, month: YearMonth) -> Mark? {
  if @pages.get(month) is some(:open(entries)) { entries.mark } else { none }
}

// Whether `month` waits for a second mark, and had its first when it stood as it does in `earlier`.
pub spec fn Ledger.was_marked_in(self, earlier: Ledger, month: YearMonth) -> Bool {
  mark = @first_mark(month) else return false
  (expenses, settle_ups) = (earlier.expenses_in(month), earlier.settle_ups_in(month))
  mark.expenses.is_of(expenses, @expenses_in(month))
    and settle_ups.is_prefix_of(@settle_ups_in(month))
    and mark.settle_up_count == settle_ups.size
    and mark.shares.size == expenses.size
    and every at, expense in expenses {
      mark.shares[at] == earlier.terms.shares_due(month, expense)
    }
}

// Whether `month` has other entries than in `earlier`, or an expense has come to have other shares.
pub spec fn Ledger.has_changed_since(self, earlier: Ledger, month: YearMonth) -> Bool {
  @expenses_in(month) != earlier.expenses_in(month)
    or @settle_ups_in(month) != earlier.settle_ups_in(month)
    or any expense in @expenses_in(month) {
      @terms.shares_due(month, expense) is some(due)
        and earlier.terms.shares_due(month, expense) != due
    }
}

// The partner who has marked `month`, while it waits for the other.
pub fn Ledger.marked_by(self, month: YearMonth) -> Partner? {
  if @pages.get(month) is some(:open(entries)) { entries.mark?.partner } else { none }
}

pub fn Ledger.is_final(self, month: YearMonth) -> Bool { @pages.get(month) is some(:final(_)) }

pub fn Ledger.add_expense(edit self, expense: Expense) fails Refusal {
  claim succeeds == (old self).accepts(expense.date, expense.amount)
  claim if fails { identical(self, old self) }

  // It's recorded once, in the month of its date, and nothing else is.
  claim every each: YearMonth {
    added = if succeeds and each == expense.date.year_month() { [expense] } else { [] }
    @expenses_in(each) == (old self).expenses_in(each) + added
      and @settle_ups_in(each) == (old self).settle_ups_in(each)
  }

  month = expense.date.year_month()
  @turnover = @turnover_with(month, expense.amount)
  open_entries(edit @pages, month).expenses.push(expense)
}

// Takes back the last expense entered that matches `expense`, as if it had never been entered. It's
// refused if that's a gift, or else if the month is final, or else if none matches.
pub fn Ledger.cancel_expense(edit self, expense: Expense) fails Refusal | NoSuchExpense {
  spec its_month = expense.date.year_month()

  claim succeeds
    == (not expense.is_gift
      and not (old self).is_final(its_month)
      and any entered in (old self).expenses_in(its_month) { entered.matches(expense) })
  claim fails Refusal.cancels_gift == expense.is_gift
  claim fails Refusal.month_is_final(_) == (not expense.is_gift and (old self).is_final(its_month))
  claim if fails { identical(self, old self) }

  // Just one expense goes, which is the last that matches.
  claim if succeeds {
    entered = (old self).expenses_in(its_month)
    entered.find_last_where(each => each.matches(expense)) is some(last)
      and @expenses_in(its_month) == entered.without(last)
  }

  claim every each: YearMonth {
    each == its_month
      or (@expenses_in(each) == (old self).expenses_in(each) and @has_same_marks(old self, each))
  }

  claim every each: YearMonth { @settle_ups_in(each) == (old self).settle_ups_in(each) }

  // A mark stays, and is still for the month as it stood then.
  claim @marked_by(its_month) == (old self).marked_by(its_month)
  claim @is_final(its_month) == (old self).is_final(its_month)
  claim every earlier: Ledger {
    if (old self).was_marked_in(earlier, its_month) { @was_marked_in(earlier, its_month) }
  }

  if expense.is_gift { fail Refusal.cancels_gift }
  month = expense.date.year_month()
  if @is_final(month) { fail Refusal.month_is_final(month) }
  if not @pages.has(month) { fail NoSuchExpense {} }
  edit entries = open_entries(edit @pages, month)
  at = entries.expenses.find_last_where(each => each.matches(expense)) else fail NoSuchExpense {}
  entries.remove_expense(at)
  if entries.is_empty() { @pages.swap_remove(month) }
  @turnover -= expense.amount
}

pub fn Ledger.add_settle_up(edit self, settle_up: SettleUp) fails Refusal {
  claim succeeds == (old self).accepts(settle_up.date, settle_up.amount)
  claim if fails { identical(self, old self) }

  // It's recorded once, in the month of its date, and nothing else is.
  claim every each: YearMonth {
    added = if succeeds and each == settle_up.date.year_month() { [settle_up] } else { [] }
    @settle_ups_in(each) == (old self).settle_ups_in(each) + added
      and @expenses_in(each) == (old self).expenses_in(each)
  }

  month = settle_up.date.year_month()
  @turnover = @turnover_with(month, settle_up.amount)
  open_entries(edit @pages, month).settle_ups.push(settle_up)
}

// What the turnover would be with one more entry. Fails if that entry has to be refused.
fn Ledger.turnover_with(self, month: YearMonth, amount: Amount) -> Money {
  if @is_final(month) { fail Refusal.month_is_final(month) }
  @turnover.checked_add(amount) else fail Refusal.total_too_large
}

fn open_entries(edit pages: Map<YearMonth, Page>, month: YearMonth) -> edit Entries {
  match edit pages.get_or_insert(month, :open(Entries {})) {
    :open(entries) => entries
    :final(_) => panic("the caller has checked that the month is open")
  }
}

// Whether this is the `earlier` ledger, with just `changes` applied to it in order.
pub spec fn Ledger.follows_from(self, earlier: Ledger, changes: [Change]) -> Bool {
  identical(@pages, earlier.pages)
    and @plan_lines == earlier.plan_lines
    and @terms.follows_from(earlier.terms, changes)
}

pub spec fn Ledger.current_terms(self) -> Terms { @terms }

internal fn Ledger.mentions(self) -> List<Mention> { @terms.mentions() }

// Records an agreement or an income. It applies to past months too, unless they're final.
pub fn Ledger.apply(edit self, change: Change) {
  claim @follows_from(old self, [change])

  // It leaves alone the months and categories that it doesn't cover.
  claim every month: YearMonth {
    every category: Category {
      (old @terms).is_affected(change, month, category)
        or @terms.ratio_due(month, category) == (old @terms).ratio_due(month, category)
    }
  }

  @terms.apply(change)
}

// Adopts, changes or pauses a plan. It's refused if the line's month or a later one is final, and
// the refusal names the earliest.
pub fn Ledger.adopt(edit self, line: PlanLine) fails Refusal {
  claim succeeds == every month, _ in @pages { month < line.from or not @is_final(month) }
  claim if fails {
    fails Refusal.month_is_final(_) and identical(self, old self)
  }

  claim if fails Refusal.month_is_final(named) {
    line.from <= named and @is_final(named) and every month: YearMonth {
      if line.from <= month < named { not @is_final(month) }
    }
  }

  claim if succeeds { @plan_lines == old @plan_lines + [line] }

  // No entry, share or mark changes, so neither does a stake or the balance.
  claim identical(@pages, old @pages)
  claim every stated: Statement { @matches(stated) == (old self).matches(stated) }

  final_months = @pages.keys().filter(month => month >= line.from and @is_final(month))
  if final_months.min() is some(earliest) { fail Refusal.month_is_final(earliest) }
  @plan_lines.push(line)
}

// Once both partners have marked a month, it's fixed. The second mark fails with StaleMark if the
// month has changed since the first partner's latest, or else with NoIncome if it can't be split
// yet.
pub fn Ledger.mark_final(edit self, month: YearMonth, partner: Partner) fails StaleMark | NoIncome {
  spec is_second_mark = (old self).marked_by(month) == partner.other()

  claim if not is_second_mark { succeeds }
  claim every earlier: Ledger {
    if is_second_mark and (old self).was_marked_in(earlier, month) {
      if (old self).has_changed_since(earlier, month) {
        fails StaleMark
      } else if (old self).can_split(month) {
        succeeds
      } else {
        fails NoIncome
      }
    }
  }

  claim if fails StaleMark { month: stale, partner: asked } {
    stale == month and asked == partner.other()
  }

  // Nobody is bound to an entry or a share that wasn't there when they marked the month.
  claim every earlier: Ledger {
    if succeeds and is_second_mark and (old self).was_marked_in(earlier, month) {
      @final_month(month) is some(kept)
        and kept.lines.map(line => line.expense) == earlier.expenses_in(month)
        and kept.settle_ups == earlier.settle_ups_in(month)
        and every line in kept.lines {
          line.shares == earlier.terms.shares_due(month, line.expense)
        }
    }
  }

  claim if fails { identical(self, old self) }
  claim if succeeds {
    @is_final(month) == (is_second_mark or (old self).is_final(month))
  }

  claim if succeeds and not @is_final(month) {
    @marked_by(month) == partner and @was_marked_in(old self, month)
  }

  claim if succeeds and is_second_mark {
    @month(month).lines == (old self).month(month).lines
      and @month(month).settle_ups == (old self).month(month).settle_ups
  }

  // No entry comes or goes, and no other month is marked.
  claim every each: YearMonth {
    @expenses_in(each) == (old self).expenses_in(each)
      and @settle_ups_in(each) == (old self).settle_ups_in(each)
      and (each == month or @has_same_marks(old self, each))
  }

  if @is_final(month) { return }
  edit entries = open_entries(edit @pages, month)
  mark = entries.new_mark(partner, month, @terms)
  if entries.mark is some(first) and first.partner != partner {
    if first.is_outdated_by(mark, entries.expenses) {
      fail StaleMark { month, partner: first.partner }
    }

    @pages[month] = :final(Month { ..@month(month), is_final: true })
  } else {
    entries.mark = mark
  }
}

// Whether every income that `month` needs is known.
pub spec fn Ledger.can_split(self, month: YearMonth) -> Bool {
  @is_final(month)
    or every expense in @expenses_in(month) { @terms.shares_due(month, expense) is not none }
}

// Whether `split` has just its month's entries, with the shares that they have now.
pub spec fn Ledger.matches_month(self, split: Month) -> Bool {
  month = split.month
  has_right_shares = if @final_month(month) is some(kept) {
    split == kept
  } else {
    every line in split.lines { line.shares == @terms.shares_due(month, line.expense) }
  }

  has_right_shares
    and split.lines.map(line => line.expense) == @expenses_in(month)
    and split.settle_ups == @settle_ups_in(month)
    and split.is_final == @is_final(month)
}

// Fails with NoIncome if one of the month's expenses follows an income that isn't known.
pub fn Ledger.month(self, month: YearMonth) -> Month fails NoIncome {
  claim if @final_month(month) is some(kept) { succeeds and result == kept }
  claim succeeds == @can_split(month)
  claim if succeeds { result.month == month and @matches_month(result) }

  match @pages.get(month) {
    some(:final(kept)) => kept
    some(:open(entries)) => entries.split(month, @terms)
    none => Month { month, lines: [], settle_ups: [] }
  }
}

// The months that have an entry or a mark, earliest first.
pub spec fn Ledger.months(self) -> [YearMonth] {
  claim every at in 1..result.size { result[at - 1] < result[at] }
  claim every month: YearMonth {
    result.has(month)
      == (not @expenses_in(month).is_empty()
        or not @settle_ups_in(month).is_empty()
        or @marked_by(month) is not none
        or @is_final(month))
  }

  @pages.keys().sorted()
}

// Those of them that aren't before `start`.
internal fn Ledger.months_from(self, start: YearMonth) -> List<YearMonth> {
  claim every at in 1..result.size { result[at - 1] < result[at] }
  claim every month in result { start <= month }
  claim every month: YearMonth {
    if start <= month and not result.has(month) {
      @expenses_in(month).is_empty() and @settle_ups_in(month).is_empty()
    }
  }

  @pages.keys().filter(month => month >= start).sorted()
}

pub spec fn Ledger.matches(self, stated: Statement) -> Bool {
  stated.months.map(split => split.month) == @months()
    and every split in stated.months { @matches_month(split) }
}

pub fn Ledger.statement(self) -> Statement fails NoIncome {
  claim succeeds == every month in @months() { @can_split(month) }
  claim if succeeds { @matches(result) }

  // No month is left out or counted twice.
  claim if succeeds { result.months.size == @pages.size }
  claim if succeeds {
    every month, _ in @pages { result.months.has(@month(month)) }
  }

  claim if succeeds {
    every month: YearMonth {
      if @final_month(month) is some(kept) { result.months.has(kept) }
    }
  }

  Statement { months: @pages.keys().sorted().map(month => @month(month)) }
}

// A statement depends only on the terms, the marks and the entries that are left. So a ledger in
// which an expense was cancelled has the statement of one in which it was never entered.
pub proof fn cancelling_leaves_no_trace(cancelled: Ledger, never_entered: Ledger) {
  require identical(cancelled.terms, never_entered.terms)
  require every month: YearMonth {
    cancelled.expenses_in(month) == never_entered.expenses_in(month)
      and cancelled.settle_ups_in(month) == never_entered.settle_ups_in(month)
      and cancelled.marked_by(month) == never_entered.marked_by(month)
      and cancelled.final_month(month) == never_entered.final_month(month)
  }

  claim cancelled.months() == never_entered.months()
  claim every month: YearMonth { cancelled.can_split(month) == never_entered.can_split(month) }
  claim every stated: Statement { cancelled.matches(stated) == never_entered.matches(stated) }

  same_members_sorted(cancelled.months(), never_entered.months(), (a, b) => a < b)
}

// The cents of `budget` that the terms would give `partner`, if `payer` spent it in `month`.
pub spec fn Ledger.expected_share(
  self,
  partner: Partner,
  month: YearMonth,
  budget: Budget,
  payer: Partner,
) -> Int {
  budget.entry_list().sum(entry => {
    if @terms.ratio_due(month, entry.key) is some(ratio) {
      ratio.divide(entry.value, payer).of(partner).units
    } else {
      0
    }
  })
}

pub proof fn paying_never_lowers_forecast(
  book: Ledger,
  partner: Partner,
  month: YearMonth,
  budget: Budget,
) {
  claim book.expected_share(partner, month, budget, partner.other())
    <= book.expected_share(partner, month, budget, partner)
}

pub spec fn Ledger.can_forecast(self, month: YearMonth, budget: Budget) -> Bool {
  not @is_final(month)
    and budget.entry_list().sum(entry => entry.value.units) <= Int.max_value()
    and every category, _ in budget { @terms.ratio_due(month, category) is not none }
}

// How the terms would split `budget`, if `payer` spent it in `month`. Nothing is recorded.
pub fn Ledger.forecast(self, month: YearMonth, budget: Budget, payer: Partner) -> Shares
    fails Refusal | NoIncome {
  claim if @is_final(month) { fails }
  claim succeeds == @can_forecast(month, budget)
  claim if succeeds {
    result.first.units == @expected_share(:first, month, budget, payer)
      and result.second.units == @expected_share(:second, month, budget, payer)
  }

  claim if succeeds {
    result.first.units + result.second.units == budget.entry_list().sum(entry => entry.value.units)
  }

  if @is_final(month) { fail Refusal.month_is_final(month) }
  month_terms = @terms.in_month(month)
  var total: Money = 0, first: Money = 0
  for category, amount in budget {
    total = total.checked_add(amount) else fail Refusal.total_too_large
    first += month_terms.ratio(category).divide(amount, payer).first
  }

  Shares { first, second: total - first }
}
