// The couple's agreements and incomes, which together say how each expense is split.
pub module

import time { Date, YearMonth }
import ./expenses { Category, Expense, Line }
import ./incomes { Income, Incomes, NoIncome }
import ./shares { Amount, Partner, Ratio, Shares, even }

pub type Rule = evenly | by_income | fixed(Ratio)
pub type Scope = everything | only(List<Mention>)

// A category as an agreement names it. The spelling is kept only to point out a mistake.
pub type Mention { pub readonly category: Category, pub readonly spelling: Text }

pub fn Mention.new(spelling: Str) -> Mention { Mention { category: Category(spelling), spelling } }

// A rule for the months from `from` to `through`, both included. With no `through` it has no end.
pub data Agreement {
  rule: Rule,
  from: YearMonth,
  through: YearMonth? = none,
  scope: Scope = :everything,
} where from <= (through else from)

pub fn Agreement.covers(self, month: YearMonth, category: Category) -> Bool {
  spec is_in_force =
    @from <= month and (@through is none or (@through is some(last) and month <= last))
  spec is_in_scope = @scope is :everything
    or (@scope is :only(named) and any mention in named { mention.category == category })

  claim result == (is_in_force and is_in_scope)

  if month < @from or month > (@through else month) { return false }
  match @scope {
    :everything => true
    :only(mentions) => mentions.any(mention => mention.category == category)
  }
}

// Something that can make past months split differently.
pub type Change = agreement(Agreement) | income(Income)

pub type Terms { agreements: List<Agreement>, incomes: Incomes }

// Until they agree on something else, a couple splits everything evenly.
pub fn Terms.new() -> Terms {
  claim every month: YearMonth {
    every category: Category { result.ratio_due(month, category) == even }
  }

  Terms { agreements: [], incomes: Incomes() }
}

// Whether `change` has any say over `category` in `month`.
pub spec fn Terms.is_affected(self, change: Change, month: YearMonth, category: Category) -> Bool {
  match change {
    :agreement(agreement) => agreement.covers(month, category)
    :income(income) => @rule(month, category) is :by_income and income.from.year_month() <= month
  }
}

// The ratio in which `category` is to be split in `month`. It's none if that needs an unknown
// income.
pub spec fn Terms.ratio_due(self, month: YearMonth, category: Category) -> Ratio? {
  match @rule(month, category) {
    :evenly => even
    :fixed(ratio) => ratio
    :by_income => {
      first = try @incomes.mean_rate(:first, month)
      second = try @incomes.mean_rate(:second, month)
      if first + second == 0 { even } else { Ratio { first, second } }
    }
  }
}

pub spec fn Terms.shares_due(self, month: YearMonth, expense: Expense) -> Shares? {
  if expense.is_gift { return Shares(expense.payer, expense.amount, 0) }
  (try @ratio_due(month, expense.category)).divide(expense.amount, expense.payer)
}

// Whether these are the `earlier` terms, with just `changes` entered after them in order.
pub spec fn Terms.follows_from(self, earlier: Terms, changes: [Change]) -> Bool {
  agreed =
    changes.filter_map(change => if change is :agreement(agreement) { agreement } else { none })
  @agreements == earlier.agreements + agreed and every partner: Partner {
    every from: Date {
      @incomes.entered(partner, from) == income_after(earlier.incomes, changes, partner, from)
    }
  }
}

spec fn income_after(incomes: Incomes, changes: [Change], partner: Partner, from: Date) -> Amount? {
  match changes.last() {
    none => incomes.entered(partner, from)
    some(:income(income)) if income.partner == partner and income.from == from => income.monthly
    else => income_after(incomes, changes[..changes.size - 1], partner, from)
  }
}

pub fn Terms.apply(edit self, change: Change) {
  claim @follows_from(old self, [change])

  // The newest agreement sets the rule for all that it covers, and nothing else changes a rule.
  claim every month: YearMonth {
    every category: Category {
      @rule(month, category) == match change {
        :agreement(agreement) if agreement.covers(month, category) => agreement.rule
        else => (old self).rule(month, category)
      }
    }
  }

  claim every month: YearMonth {
    every category: Category {
      (old self).is_affected(change, month, category)
        or @ratio_due(month, category) == (old self).ratio_due(month, category)
    }
  }

  match change {
    :agreement(agreement) => @agreements.push(agreement)
    :income(income) => @incomes.set(income)
  }
}

// Every category that an agreement names, in the order entered, and as often as it's named.
internal fn Terms.mentions(self) -> List<Mention> {
  var all = List<Mention>()
  for agreement in @agreements {
    if agreement.scope is :only(mentions) { all.extend(mentions) }
  }

  all
}

// Where agreements overlap, the one that was made last wins.
internal fn Terms.rule(self, month: YearMonth, category: Category) -> Rule {
  @agreements.last_where(agreement => agreement.covers(month, category))?.rule else :evenly
}

// The terms as they apply to one month, whose incomes are worked out just once.
pub type MonthTerms { terms: read Terms, month: YearMonth, by_income: IncomeRatio }
  claim @by_income == @terms.income_ratio(@month)

type IncomeRatio = known(Ratio) | unknown(Partner)

pub fn Terms.in_month(self, month: YearMonth) -> MonthTerms {
  MonthTerms { terms: self, month, by_income: @income_ratio(month) }
}

fn Terms.income_ratio(self, month: YearMonth) -> IncomeRatio {
  first = @incomes.earned(:first, month) else return :unknown(:first)
  second = @incomes.earned(:second, month) else return :unknown(:second)
  if first == 0 and second == 0 { return :known(even) }
  :known(Ratio { first: first.units, second: second.units })
}

// A missing income is a failure only for a category that follows incomes.
pub fn MonthTerms.ratio(self, category: Category) -> Ratio fails NoIncome {
  claim if @terms.ratio_due(@month, category) is some(due) {
    succeeds and result == due
  } else {
    fails
  }

  // It asks for an income that really is missing.
  claim if fails NoIncome { partner, month } {
    month == @month and @terms.incomes.mean_rate(partner, month) is none
  }

  match @terms.rule(@month, category) {
    :evenly => even
    :fixed(ratio) => ratio
    :by_income => match @by_income {
      :known(ratio) => ratio
      :unknown(partner) => fail NoIncome { partner, month: @month }
    }
  }
}

// A gift never consults the terms, so no change to them can reopen it.
pub fn MonthTerms.split(self, expense: Expense) -> Line fails NoIncome {
  claim if succeeds { result.expense == expense }
  claim succeeds == (expense.is_gift or @terms.ratio_due(@month, expense.category) is not none)
  claim if succeeds { result.shares == @terms.shares_due(@month, expense) }

  if expense.is_gift { Line.gift(expense) } else { Line.divided(expense, @ratio(expense.category)) }
}

// It's none if the expense follows an income that isn't known.
internal fn MonthTerms.shares(self, expense: Expense) -> Shares? {
  claim result == @terms.shares_due(@month, expense)

  line = @split(expense) catch NoIncome(_) { return none }
  line.shares
}
