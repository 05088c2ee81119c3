// The couple's months as they were split, and the balance that comes of them.
import time { Date, YearMonth }
import ./expenses { Line }
import ./shares { Amount, Money, Partner }

// Money that `payer` handed to their partner.
pub data SettleUp { date: Date, payer: Partner, amount: Amount }

pub fn SettleUp.owed_by(self, partner: Partner) -> Money {
  if partner == @payer { -@amount } else { @amount }
}

pub data Month {
  month: YearMonth,
  lines: List<Line>,
  settle_ups: List<SettleUp>,
  is_final: Bool = false,
}

// What one partner owes the other, by where it came from. A negative part is owed to them.
pub data Balance { consumed: Money = 0, stakes: Money = 0, settled: Money = 0 }

pub fn Balance.total(self) -> Money { @consumed + @stakes + @settled }

// What `partner` should have paid, less what they did pay.
pub spec fn shortfall(month: Month, partner: Partner) -> Int {
  for_expenses = month.lines.sum(line => {
    paid = if line.expense.payer == partner { line.expense.amount.units } else { 0 }
    line.shares.of(partner).units - paid
  })

  handed_over = month.settle_ups.sum(settle_up => {
    if settle_up.payer == partner { settle_up.amount.units } else { -settle_up.amount.units }
  })

  for_expenses - handed_over
}

// No cent appears or vanishes: what one partner is short, the other has overpaid.
pub proof fn shortfalls_cancel(month: Month) {
  claim shortfall(month, :first) + shortfall(month, :second) == 0
}

pub fn Month.owed_by(self, partner: Partner) -> Balance {
  claim (result.consumed + result.stakes + result.settled).units == shortfall(self, partner)

  var balance = Balance {}
  for line in @lines {
    owed = line.owed_by(partner)
    if line.expense.asset is none { balance.consumed += owed } else { balance.stakes += owed }
  }

  for settle_up in @settle_ups { balance.settled += settle_up.owed_by(partner) }
  balance
}

// Every month that has an entry, earliest first.
pub data Statement { months: List<Month> }

// The month after the last one. It's none if there are no months, or the calendar ends there.
pub fn Statement.next_month(self) -> YearMonth? { (try @months.last()).month.plus_months(1) }

pub fn Statement.owed_by(self, partner: Partner) -> Balance {
  claim (result.consumed + result.stakes + result.settled).units
    == @months.sum(month => shortfall(month, partner))

  var balance = Balance {}
  for month in @months {
    owed = month.owed_by(partner)
    balance.consumed += owed.consumed
    balance.stakes += owed.stakes
    balance.settled += owed.settled
  }

  balance
}

pub data Debt { debtor: Partner, amount: Amount } where amount > 0

// Who owes the other how much. It's none if they're even.
pub fn Statement.debt(self) -> Debt? {
  claim @months.sum(month => shortfall(month, :first)) == match result {
    none => 0
    some(debt) => if debt.debtor is :first { debt.amount.units } else { -debt.amount.units }
  }

  owed = @owed_by(:first).total()
  if owed == 0 { return none }
  Debt { debtor: if owed > 0 { :first } else { :second }, amount: owed.abs() }
}
