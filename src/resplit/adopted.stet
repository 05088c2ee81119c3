// A catch-up plan that the couple has adopted, and how it's going on their real spending.
pub module

import time { YearMonth }
import ./shares { Amount, Money, Partner }
import ./statement { SettleUp, Statement }

// From the month `from`, `payer` repays what they owe, with at most `limit` extra in a month. A
// limit of 0 pauses. A line replaces all earlier ones from its month on.
pub data PlanLine { from: YearMonth, payer: Partner, limit: Amount }

// One month of the plan.
pub data Row {
  month: YearMonth,
  payer: Partner,
  owed: Amount,    // What the payer owes for all earlier months.
  extra: Amount,   // What they should repay in this one.
  repaid: Money?,  // How far its entries lowered their debt. It's none after the current month.
}

// What would make a month's `repaid` equal its `extra`. The settle-up is dated on its last day.
pub type Finish = on_plan(YearMonth) | settle(SettleUp)

pub type Ending =
  | unpaid(Amount)        // The last line isn't over when the calendar ends, and this is left.
  | ends_with(YearMonth)  // The month of the last row.
  | nothing_to_repay

pub data Progress {
  rows: List<Row> = [],
  finish: Finish? = none,  // For the current month, if it's open and has a row.
  ending: Ending = :nothing_to_repay,
}

const end_of_calendar: YearMonth = YearMonth { year: 9999, month: 12 }

// Turns an amount that the first partner owes into what `partner` owes, or back.
fn as_owed_by(partner: Partner, amount: Money) -> Money {
  if partner is :first { amount } else { -amount }
}

// What each month's entries add to the first partner's debt.
fn movements(statement: Statement) -> Map<YearMonth, Money> {
  var moved = Map<YearMonth, Money>()
  for split in statement.months {
    moved.get_or_insert(split.month, 0) += split.owed_by(:first).total()
  }

  moved
}

// `due` is how much more `payer` has to repay in `month`. It's negative if they've repaid too much.
fn finish_month(month: YearMonth, payer: Partner, due: Money) -> Finish {
  if due == 0 { return :on_plan(month) }
  settler = if due > 0 { payer } else { payer.other() }
  :settle(SettleUp { date: month.last_day(), payer: settler, amount: due.abs() })
}

fn ending(rows: [Row], left: Money) -> Ending {
  if left > 0 { return :unpaid(left) }
  if rows.last() is some(last) { :ends_with(last.month) } else { :nothing_to_repay }
}

// How the plan stands, given a ledger's `plan_lines` and its statement. It's none if there's no
// line.
pub fn progress(lines: [PlanLine], statement: Statement) -> Progress? {
  last_line = try lines.last()
  current = statement.current_month() else return Progress {}
  start = lines.map(line => line.from).min() else panic("there's a line")
  moved = movements(statement)

  var rows = List<Row>(), finish: Finish? = none, first_owes: Money = 0, is_over = false
  for split in statement.months {
    if split.month < start { first_owes += split.owed_by(:first).total() }
  }

  for month in start.through(end_of_calendar) {
    line = lines.last_where(each => each.from <= month) else panic("a line begins at the start")
    owed = as_owed_by(line.payer, first_owes)
    is_over = owed <= 0 or (is_over and line.from < month)
    if is_over and last_line.from <= month { break }

    movement = moved.get(month) else 0
    is_ahead = month > current.month
    if is_over or (is_ahead and line.limit == 0) {
      first_owes += movement
      continue
    }

    extra = min(owed, line.limit)
    repaid = -as_owed_by(line.payer, movement)
    rows.push(Row {
      month,
      payer: line.payer,
      owed,
      extra,
      repaid: if is_ahead { none } else { repaid },
    })

    is_under_way = month == current.month and not current.is_final
    if is_under_way { finish = finish_month(month, line.payer, extra - repaid) }

    // A month that can still be finished is supposed to repay just its extra.
    first_owes -= as_owed_by(line.payer, if is_under_way or is_ahead { extra } else { repaid })
  }

  left: Money = if is_over { 0 } else { as_owed_by(last_line.payer, first_owes) }
  Progress { ending: ending(rows, left), rows, finish }
}
