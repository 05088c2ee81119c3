// What the couple spent, and who bears each expense.
pub module

import time { Date }
import ./shares { Amount, Money, Partner, Ratio, Shares, is_proportional }
import ./spelling { name_key }

// Categories whose names have the same key are the same one.
pub type Category { pub readonly name: Text }

pub fn Category.new(name: Str) -> Category { Category { name: name_key(name) } }

pub data Expense {
  date: Date,
  payer: Partner,
  amount: Amount,
  category: Category,
  asset: Text? = none,    // The lasting thing that it paid for. With none, the money was consumed.
  is_gift: Bool = false,  // The payer declared it a gift to their partner.
  note: Text = "",
}

// Whether the two are the same, with their notes and the names of their assets compared as names.
pub fn Expense.matches(self, other: Expense) -> Bool {
  // An exact copy always matches, and nothing but those two spellings can differ.
  claim if self == other { result }
  claim if result { Expense { ..other, asset: @asset, note: @note } == self }
  claim if result { (@asset is none) == (other.asset is none) }

  @date == other.date
    and @payer == other.payer
    and @amount == other.amount
    and @category == other.category
    and @is_gift == other.is_gift
    and @asset.map(name => name_key(name)) == other.asset.map(name => name_key(name))
    and name_key(@note) == name_key(other.note)
}

// An expense, and how much of it each partner bears.
pub type Line { pub readonly expense: Expense, pub readonly shares: Shares }
  claim @shares.first + @shares.second == @expense.amount
  claim if @expense.is_gift { @shares.of(@expense.payer) == @expense.amount }

pub fn Line.gift(take expense: Expense) -> Line {
  claim result.expense == old expense

  shares = Shares(expense.payer, expense.amount, 0)
  Line { expense, shares }
}

pub fn Line.divided(take expense: Expense, ratio: Ratio) -> Line {
  proved require not expense.is_gift
  claim result.expense == old expense
  claim is_proportional(result.shares, result.expense.amount, ratio)
  claim result.shares == ratio.divide(result.expense.amount, result.expense.payer)

  shares = ratio.divide(expense.amount, expense.payer)
  Line { expense, shares }
}

// What `partner` owes the other for this expense. It's negative if they're the one who is owed.
pub fn Line.owed_by(self, partner: Partner) -> Money {
  claim result == @shares.of(partner) - if partner == @expense.payer { @expense.amount } else { 0 }
  claim if @expense.is_gift { result == 0 }

  if partner == @expense.payer { -@shares.of(partner.other()) } else { @shares.of(partner) }
}
