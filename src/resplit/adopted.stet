// A catch-up plan that the couple has adopted, and how it's going on their real spending.
pub module

import time { YearMonth }
import ./shares { Amount, Money, Partner }
import ./statement { Statement }

// From the month `from`, `payer` repays what they owe, with at most `limit` extra in a month. A
// limit of 0 pauses. A line replaces all earlier ones from its month on.
pub data PlanLine { from: YearMonth, payer: Partner, limit: Amount }

// One month of the plan.
pub data Row {
  month: YearMonth,
  payer: Partner,
  owed: Amount,    // What the payer owes for all earlier months.
  extra: Amount,   // What they should repay in this one.
  repaid: Money?,  // How far its entries lowered their debt. It's none after the current month.
}

pub data Progress { rows: List<Row> = [] }

const end_of_calendar: YearMonth = YearMonth { year: 9999, month: 12 }

// Turns an amount that the first partner owes into what `partner` owes, or back.
fn as_owed_by(partner: Partner, amount: Money) -> Money {
  if partner is :first { amount } else { -amount }
}

// What each month's entries add to the first partner's debt.
fn movements(statement: Statement) -> Map<YearMonth, Money> {
  var moved = Map<YearMonth, Money>()
  for split in statement.months {
    moved.get_or_insert(split.month, 0) += split.owed_by(:first).total()
  }

  moved
}

// How the plan stands, given a ledger's `plan_lines` and its statement. It's none if there's no
// line.
pub fn progress(lines: [PlanLine], statement: Statement) -> Progress? {
  last_line = try lines.last()
  current = statement.current_month() else return Progress {}
  start = lines.map(line => line.from).min() else panic("there's a line")
  moved = movements(statement)

  var rows = List<Row>(), first_owes: Money = 0, is_over = false
  for split in statement.months {
    if split.month < start { first_owes += split.owed_by(:first).total() }
  }

  for month in start.through(end_of_calendar) {
    line = lines.last_where(each => each.from <= month) else panic("a line begins at the start")
    owed = as_owed_by(line.payer, first_owes)
    is_over = owed <= 0 or (is_over and line.from < month)
    if is_over and last_line.from <= month { break }

    movement = moved.get(month) else 0
    is_ahead = month > current.month
    if is_over or (is_ahead and line.limit == 0) {
      first_owes += movement
      continue
    }

    extra = min(owed, line.limit)
    repaid = -as_owed_by(line.payer, movement)
    rows.push(Row {
      month,
      payer: line.payer,
      owed,
      extra,
      repaid: if is_ahead { none } else { repaid },
    })

    // A month that can still be finished is supposed to repay just its extra.
    is_supposed = is_ahead or (month == current.month and not current.is_final)
    first_owes -= as_owed_by(line.payer, if is_supposed { extra } else { repaid })
  }

  Progress { rows }
}
