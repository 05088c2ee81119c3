// The couple's agreements and incomes, which together say how each expense is split.
import time { YearMonth }
import ./expenses { Category, Expense, Line }
import ./incomes { Income, Incomes, NoIncome }
import ./shares { Partner, Ratio, even }

pub type Rule = evenly | by_income | fixed(Ratio)
pub type Scope = everything | only(List<Category>)

// A rule for the months from `from` to `through`, both included. With no `through` it has no end.
pub data Agreement {
  rule: Rule,
  from: YearMonth,
  through: YearMonth? = none,
  scope: Scope = :everything,
} where from <= (through else from)

pub fn Agreement.covers(self, month: YearMonth, category: Category) -> Bool {
  if month < @from or month > (@through else month) { return false }
  match @scope {
    :everything => true
    :only(categories) => categories.has(category)
  }
}

// Something that can make past months split differently.
pub type Change = agreement(Agreement) | income(Income)

pub type Terms { agreements: List<Agreement>, incomes: Incomes }

// Until they agree on something else, a couple splits everything evenly.
pub fn Terms.new() -> Terms { Terms { agreements: [], incomes: Incomes() } }

pub fn Terms.apply(edit self, change: Change) {
  match change {
    :agreement(agreement) => @agreements.push(agreement)
    :income(income) => @incomes.set(income)
  }
}

// Where agreements overlap, the one that was made last wins.
fn Terms.rule(self, month: YearMonth, category: Category) -> Rule {
  @agreements.last_where(agreement => agreement.covers(month, category))?.rule else :evenly
}

// The terms as they apply to one month, whose incomes are worked out just once.
pub type MonthTerms { terms: read Terms, month: YearMonth, by_income: IncomeRatio }

type IncomeRatio = known(Ratio) | unknown(Partner)

pub fn Terms.in_month(self, month: YearMonth) -> MonthTerms {
  MonthTerms { terms: self, month, by_income: @income_ratio(month) }
}

fn Terms.income_ratio(self, month: YearMonth) -> IncomeRatio {
  first = @incomes.earned(:first, month) else return :unknown(:first)
  second = @incomes.earned(:second, month) else return :unknown(:second)
  if first == 0 and second == 0 { return :known(even) }
  :known(Ratio { first: first.units, second: second.units })
}

// A missing income is a failure only for a category that follows incomes.
pub fn MonthTerms.ratio(self, category: Category) -> Ratio {
  match @terms.rule(@month, category) {
    :evenly => even
    :fixed(ratio) => ratio
    :by_income => match @by_income {
      :known(ratio) => ratio
      :unknown(partner) => fail NoIncome { partner, month: @month }
    }
  }
}

// A gift never consults the terms, so no change to them can reopen it.
pub fn MonthTerms.split(self, expense: Expense) -> Line {
  claim if succeeds { result.expense == expense }
  claim if expense.is_gift { succeeds }

  if expense.is_gift { Line.gift(expense) } else { Line.divided(expense, @ratio(expense.category)) }
}
