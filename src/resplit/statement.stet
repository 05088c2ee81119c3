// The couple's months as they were split, and the balance that comes of them.
pub module

import time { Date, YearMonth }
import ./expenses { Line }
import ./shares { Amount, Money, Partner }

// Money that `payer` handed to their partner.
pub data SettleUp { date: Date, payer: Partner, amount: Amount }

pub fn SettleUp.owed_by(self, partner: Partner) -> Money {
  if partner == @payer { -@amount } else { @amount }
}

pub data Month {
  month: YearMonth,
  lines: List<Line>,
  settle_ups: List<SettleUp>,
  is_final: Bool = false,
}

// What one partner owes the other, by where it came from. A negative part is owed to them.
pub data Balance { consumed: Money = 0, stakes: Money = 0, settled: Money = 0 }

pub fn Balance.total(self) -> Money { @consumed + @stakes + @settled }

// The cents of `line` that `partner` bears, less those that they paid.
pub spec fn unpaid(line: Line, partner: Partner) -> Int {
  paid = if line.expense.payer == partner { line.expense.amount.units } else { 0 }
  line.shares.of(partner).units - paid
}

pub spec fn unpaid_consumption(month: Month, partner: Partner) -> Int {
  month.lines.sum(line => if line.expense.asset is none { unpaid(line, partner) } else { 0 })
}

pub spec fn unpaid_stakes(month: Month, partner: Partner) -> Int {
  month.lines.sum(line => if line.expense.asset is none { 0 } else { unpaid(line, partner) })
}

// The cents that `partner` handed to the other, less those that they were handed.
pub spec fn handed_over(month: Month, partner: Partner) -> Int {
  month.settle_ups.sum(settle_up => {
    if settle_up.payer == partner { settle_up.amount.units } else { -settle_up.amount.units }
  })
}

// What `partner` should have paid, less what they did pay.
pub spec fn shortfall(month: Month, partner: Partner) -> Int {
  month.lines.sum(line => unpaid(line, partner)) - handed_over(month, partner)
}

// No cent appears or vanishes: what one partner is short, the other has overpaid.
pub proof fn shortfalls_cancel(month: Month) {
  claim shortfall(month, :first) + shortfall(month, :second) == 0
}

pub fn Month.owed_by(self, partner: Partner) -> Balance {
  claim (result.consumed + result.stakes + result.settled).units == shortfall(self, partner)
  claim result.consumed.units == unpaid_consumption(self, partner)
  claim result.stakes.units == unpaid_stakes(self, partner)
  claim result.settled.units == -handed_over(self, partner)

  var balance = Balance {}
  for line in @lines {
    owed = line.owed_by(partner)
    if line.expense.asset is none { balance.consumed += owed } else { balance.stakes += owed }
  }

  for settle_up in @settle_ups { balance.settled += settle_up.owed_by(partner) }
  balance
}

// Every month that has an entry or a mark, earliest first.
pub data Statement { months: List<Month> }

pub spec fn is_blank(month: Month) -> Bool {
  month.lines.size == 0 and month.settle_ups.size == 0 and not month.is_final
}

// The last month that has an expense, a settle-up or both marks.
pub fn Statement.current_month(self) -> read Month? {
  claim match result {
    none => every month in @months { is_blank(month) }
    some(current) => not is_blank(current) and any at, month in @months {
      month == current and every later in @months[at + 1..] { is_blank(later) }
    }
  }

  @months.last_where(month => {
    month.is_final or not month.lines.is_empty() or not month.settle_ups.is_empty()
  })
}

// The month after the current one. It's none if there's no such month, or the calendar ends there.
pub fn Statement.next_month(self) -> YearMonth? {
  current = try @current_month()
  current.month.plus_months(1)
}

pub fn Statement.owed_by(self, partner: Partner) -> Balance {
  claim (result.consumed + result.stakes + result.settled).units
    == @months.sum(month => shortfall(month, partner))

  // Money that was consumed, stakes and settle-ups are kept apart.
  claim result.consumed.units == @months.sum(month => unpaid_consumption(month, partner))
  claim result.stakes.units == @months.sum(month => unpaid_stakes(month, partner))
  claim result.settled.units == -@months.sum(month => handed_over(month, partner))

  var balance = Balance {}
  for month in @months {
    owed = month.owed_by(partner)
    balance.consumed += owed.consumed
    balance.stakes += owed.stakes
    balance.settled += owed.settled
  }

  balance
}

// What one partner owes over a whole statement, the other is owed.
pub proof fn balances_cancel(statement: Statement) {
  claim statement.owed_by(:first).total() == -statement.owed_by(:second).total()

  prove every month in statement.months {
    shortfall(month, :first) + shortfall(month, :second) == 0
  } by {
    shortfalls_cancel(month)
  }

  prove statement.months.sum(month => shortfall(month, :first) + shortfall(month, :second)) == 0
}

pub data Debt { debtor: Partner, amount: Amount } where amount > 0

// `first_owes` is negative if it's the second partner who owes. It's none if they're even.
internal fn as_debt(first_owes: Money) -> Debt? {
  if first_owes == 0 { return none }
  Debt { debtor: if first_owes > 0 { :first } else { :second }, amount: first_owes.abs() }
}

// Who owes the other how much. It's none if they're even.
pub fn Statement.debt(self) -> Debt? {
  claim @months.sum(month => shortfall(month, :first)) == match result {
    none => 0
    some(debt) => if debt.debtor is :first { debt.amount.units } else { -debt.amount.units }
  }

  as_debt(@owed_by(:first).total())
}
