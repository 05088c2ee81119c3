// A plan that the couple has adopted, and how it's going on their real spending.
pub module

import time { YearMonth }
import ./shares { Amount, Money, Partner }
import ./statement { Debt, Month, SettleUp, Statement, as_debt, shortfall, shortfalls_cancel }

// From the month `from`, `payer` repays what they owe, with at most `limit` extra in a month. A
// limit of 0 pauses. A line replaces all earlier ones from its month on.
pub data PlanLine { from: YearMonth, payer: Partner, limit: Amount }

// One month of the plan.
pub data Row {
  month: YearMonth,
  payer: Partner,
  owed: Amount,    // What the payer owes for all earlier months.
  extra: Amount,   // What they should repay in this one.
  repaid: Money?,  // How far its entries lowered their debt. It's none after the current month.
}

// What would make a month's `repaid` equal its `extra`. The settle-up is dated on its last day.
pub type Finish = on_plan(YearMonth) | settle(SettleUp)

pub type Ending =
  | unpaid(Amount)        // The last line isn't over when the calendar ends, and this is left.
  | ends_with(YearMonth)  // The month of the last row.
  | nothing_to_repay

pub data Progress {
  rows: List<Row> = [],
  finish: Finish? = none,  // For the current month, if it's open and has a row.
  ending: Ending = :nothing_to_repay,
  // What would be owed after `finish` and each later row's extra, unless `ending` gives it.
  remainder: Debt? = none,
  // The line that would end the plan now, if the month to finish has repaid all that was owed and
  // its extra is less.
  payoff: PlanLine? = none,
}

const end_of_calendar: YearMonth = YearMonth { year: 9999, month: 12 }

// The line that has begun by `month`, and that no later one has replaced.
pub spec fn line_in(lines: [PlanLine], month: YearMonth) -> PlanLine? {
  lines.last_where(line => line.from <= month)
}

// The cents by which the entries for `month` lower what `partner` owes.
pub spec fn repaid_in(statement: Statement, month: YearMonth, partner: Partner) -> Int {
  -statement.months.sum(split => if split.month == month { shortfall(split, partner) } else { 0 })
}

// Numbers the months in order, so that a claim can name the one after the calendar's last.
pub spec fn number(month: YearMonth) -> Int { 12 * month.year + month.month }

// The cents that `partner` owes for the entries of all months before the one numbered `end`.
pub spec fn owed_before(statement: Statement, end: Int, partner: Partner) -> Int {
  statement.months.sum(split => if number(split.month) < end {
    shortfall(split, partner)
  } else {
    0
  })
}

// Whether `month` is after the current one, or is the current one and still open.
pub spec fn is_unfinished(statement: Statement, month: YearMonth) -> Bool {
  current = statement.current_month() else return true
  month > current.month or (month == current.month and not current.is_final)
}

// The cents that `partner` has yet to hand over, for the month of `row` to repay just its extra.
pub spec fn still_due(statement: Statement, row: Row, partner: Partner) -> Int {
  if not is_unfinished(statement, row.month) { return 0 }
  due = row.extra.units - repaid_in(statement, row.month, row.payer)
  if partner == row.payer { due } else { -due }
}

// The cents that `partner` would owe before the month numbered `end`, if the unfinished months
// among `rows` repaid just their extras.
pub spec fn would_owe(statement: Statement, rows: [Row], end: Int, partner: Partner) -> Int {
  owed_before(statement, end, partner) - rows.sum(row => still_due(statement, row, partner))
}

// Whether `line` gets as far as `month`, which is its first or else comes straight after `done`.
pub spec fn reaches(line: PlanLine, done: [Row], month: YearMonth) -> Bool {
  line.from == month or (done.last() is some(row) and number(row.month) + 1 == number(month))
}

// Whether `month` has no row, and falls just before `rows[at]`.
pub spec fn is_gap(rows: [Row], at: Int, month: YearMonth) -> Bool {
  0 <= at <= rows.size
    and (at == 0 or rows[at - 1].month < month)
    and (at == rows.size or month < rows[at].month)
}

// Whether `month` rightly has no row, after the rows in `done`.
pub spec fn may_skip(
  lines: [PlanLine],
  statement: Statement,
  done: [Row],
  month: YearMonth,
) -> Bool {
  line = line_in(lines, month) else return true
  current = statement.current_month() else return true
  not reaches(line, done, month)
    or (line.limit == 0 and month > current.month)
    or would_owe(statement, done, number(month), line.payer) <= 0
}

// Whether making the settle-up in `finish`, if any, has the month of `row` repay just its extra.
pub spec fn finishes(finish: Finish, row: Row) -> Bool {
  repaid = row.repaid else return false
  match finish {
    :on_plan(month) => month == row.month and repaid.units == row.extra.units
    :settle(due) => due.date.year_month() == row.month
      and due.amount > 0
      and repaid.units - due.owed_by(row.payer).units == row.extra.units
  }
}

// Whether the month of `row` can still be finished, and has repaid a debt that its extra wouldn't.
pub spec fn pays_off_early(statement: Statement, row: Row) -> Bool {
  is_unfinished(statement, row.month)
    and row.repaid is some(repaid)
    and repaid >= row.owed
    and row.extra < row.owed
}

// Whether `line` begins in the current month, while it's open, with its payer's whole debt as
// limit.
pub spec fn repays_all_now(statement: Statement, line: PlanLine) -> Bool {
  statement.current_month() is some(now)
    and now.month == line.from
    and not now.is_final
    and line.limit > 0
    and line.limit.units == owed_before(statement, number(line.from), line.payer)
}

proof fn month_adds_its_entries(statement: Statement, month: YearMonth, partner: Partner) {
  claim owed_before(statement, number(month) + 1, partner)
    == owed_before(statement, number(month), partner) - repaid_in(statement, month, partner)
}

// What one partner would owe, the other would be owed.
proof fn debts_cancel(statement: Statement, rows: [Row], end: Int) {
  about would_owe(statement, rows, end, :second)
  claim would_owe(statement, rows, end, :first) + would_owe(statement, rows, end, :second) == 0

  prove every split in statement.months {
    shortfall(split, :first) + shortfall(split, :second) == 0
  } by {
    shortfalls_cancel(split)  // It holds of each month, and so of their sum.
  }

  prove owed_before(statement, end, :first) + owed_before(statement, end, :second) == 0
}

// Turns an amount that the first partner owes into what `partner` owes, or back.
fn as_owed_by(partner: Partner, amount: Money) -> Money {
  if partner is :first { amount } else { -amount }
}

// What each month's entries add to the first partner's debt.
fn movements(statement: Statement) -> Map<YearMonth, Money> {
  claim every month: YearMonth {
    (result.get(month) else 0).units == -repaid_in(statement, month, :first)
  }

  claim result.values().sum(moved => moved.units)
    == owed_before(statement, number(end_of_calendar) + 1, :first)

  var moved = Map<YearMonth, Money>()
  for split in statement.months {
    moved.get_or_insert(split.month, 0) += split.owed_by(:first).total()
  }

  moved
}

// What the first partner owes when `start` begins.
fn opening_debt(statement: Statement, start: YearMonth) -> Money {
  claim result.units == owed_before(statement, number(start), :first)

  var owed: Money = 0
  for split in statement.months {
    if split.month < start { owed += split.owed_by(:first).total() }
  }

  owed
}

// A plan's rows, and what's needed to say how it ends.
data Schedule {
  rows: List<Row>,
  first_would_owe: Money,  // In the end, once each unfinished row has repaid just its extra.
  is_over: Bool,           // Whether the last line is over before the calendar is.
}

// Goes through the months from the earliest line's, until the last line is over.
fn schedule(lines: [PlanLine], statement: Statement, current: Month) -> Schedule {
  proved require not lines.is_empty() and statement.current_month() == current
  claim result.first_would_owe.units
    == would_owe(statement, result.rows, number(end_of_calendar) + 1, :first)

  claim if lines.last() is some(latest) and repays_all_now(statement, latest) {
    result.rows.last()?.month == latest.from and (result.is_over or result.first_would_owe == 0)
  }

  start = lines.map(line => line.from).min() else panic("there's a line")
  last_line = lines[lines.size - 1]
  moved = movements(statement)

  var rows = List<Row>(), is_over = false
  var first_owes = opening_debt(statement, start)  // For the earlier months, as they really went.
  var first_due: Money = 0  // Yet to be handed over, for the unfinished rows so far.
  for passed in 0..start.months_until(end_of_calendar) + 1 {
    invariant first_owes.units == owed_before(statement, number(start) + passed, :first)
    invariant first_due.units == rows.sum(row => still_due(statement, row, :first))
    invariant every at, row in rows {
      row.owed.units == would_owe(statement, rows[..at], number(row.month), row.payer)
    }

    invariant every row in rows {
      if row.repaid is some(repaid) { repaid.units == repaid_in(statement, row.month, row.payer) }
    }

    invariant every row in rows { number(row.month) < number(start) + passed }
    invariant if number(last_line.from) < number(start) + passed { not is_over }

    invariant every at, row in rows {
      line_in(lines, row.month) is some(its) and reaches(its, rows[..at], row.month)
    }

    invariant every at in 0..=rows.size {
      every earlier: YearMonth {
        if number(earlier) < number(start) + passed and is_gap(rows, at, earlier) {
          may_skip(lines, statement, rows[..at], earlier)
        }
      }
    }

    // The month before has a row unless its line was over, or it was left out as paused.
    invariant passed == 0
      or (start.plus_months(passed - 1) is some(previous)
        and line_in(lines, previous) is some(its)
        and (rows.last()?.month == previous)
          == (not is_over and not (its.limit == 0 and previous > current.month)))

    // Until the last line is over, each of its months has a row, and none repays too much.
    invariant if last_line.limit > 0 and number(last_line.from) < number(start) + passed {
      rows.last() is some(row)
        and number(row.month) + 1 == number(start) + passed
        and if is_unfinished(statement, row.month) {
          would_owe(statement, rows, number(start) + passed, last_line.payer) >= 0
        }
    }

    // Nothing is due before the current month, and a line that repays all then has just one row.
    invariant if number(start) + passed <= number(current.month) { first_due == 0 }
    invariant every row in rows {
      if row.month == current.month {
        row.owed.units == owed_before(statement, number(row.month), row.payer)
      }
    }

    invariant if repays_all_now(statement, last_line)
        and number(current.month) < number(start) + passed {
      first_owes == first_due
        and number(current.month) + 1 == number(start) + passed
        and rows.last()?.month == current.month
    }

    month = start.plus_months(passed) else panic("it's within the calendar")
    prove number(month) == number(start) + passed
    proof month_adds_its_entries(statement, month, :first)
    proof month_adds_its_entries(statement, month, :second)
    proof debts_cancel(statement, rows, number(month))
    proof debts_cancel(statement, [], number(month))
    proof debts_cancel(statement, [], number(month) + 1)

    line = lines.last_where(each => each.from <= month) else panic("a line begins at the start")
    owed = as_owed_by(line.payer, first_owes - first_due)

    // A line is over once its payer begins one of its months owing nothing. A later debt doesn't
    // revive it, so only a new line starts the plan again.
    if line.from == month { is_over = false }
    if owed <= 0 { is_over = true }
    if is_over and last_line.from <= month { break }

    movement = moved.get(month) else 0
    first_owes += movement
    is_ahead = month > current.month
    if is_over or (is_ahead and line.limit == 0) { continue }

    (extra, repaid) = (min(owed, line.limit), -as_owed_by(line.payer, movement))
    rows.push(Row {
      month,
      payer: line.payer,
      owed,
      extra,
      repaid: if is_ahead { none } else { repaid },
    })

    // A month that can still be finished is supposed to repay just its extra.
    if is_ahead or is_under_way(month, current) {
      first_due += as_owed_by(line.payer, extra - repaid)
    }
  }

  Schedule { rows, first_would_owe: moved.values().sum() - first_due, is_over }
}

fn is_under_way(month: YearMonth, current: Month) -> Bool {
  month == current.month and not current.is_final
}

// What would have the row's month repay just its extra. It's none after the current month.
fn Row.finish(self) -> Finish? {
  repaid = try @repaid
  due = @extra - repaid
  if due == 0 { return :on_plan(@month) }
  settler = if due > 0 { @payer } else { @payer.other() }
  :settle(SettleUp { date: @month.last_day(), payer: settler, amount: due.abs() })
}

// The line that would end the plan in the row's month, if that has paid off early.
fn Row.payoff(self) -> PlanLine? {
  repaid = try @repaid
  if @extra < @owed <= repaid {
    PlanLine { from: @month, payer: @payer, limit: @owed }
  } else {
    none
  }
}

fn Schedule.ending(self, last_payer: Partner) -> Ending {
  left = as_owed_by(last_payer, @first_would_owe)
  if left > 0 and not @is_over { return :unpaid(left) }
  if @rows.last() is some(last) { :ends_with(last.month) } else { :nothing_to_repay }
}

// How the plan stands, given a ledger's `plan_lines` and its statement. It's none if there's no
// line.
pub fn progress(lines: [PlanLine], statement: Statement) -> Progress? {
  spec rows_of = result?.rows else []

  claim (result is none) == lines.is_empty()

  // No extra is above the limit set for its month, or above what its payer owes.
  claim every row in rows_of { row.owed > 0 and row.extra <= row.owed }
  claim every row in rows_of {
    line_in(lines, row.month) is some(line)
      and row.payer == line.payer
      and row.extra == min(row.owed, line.limit)
  }

  claim every row in rows_of {
    if row.repaid is some(repaid) { repaid.units == repaid_in(statement, row.month, row.payer) }
  }

  claim every at, row in rows_of {
    row.owed.units == would_owe(statement, rows_of[..at], number(row.month), row.payer)
  }

  claim every at in 1..rows_of.size { rows_of[at - 1].month < rows_of[at].month }
  claim every row in rows_of {
    statement.current_month() is some(now) and (row.repaid is none) == (row.month > now.month)
  }

  // A line's rows run unbroken from its month, so one that's over is never revived.
  claim every at, row in rows_of {
    line_in(lines, row.month) is some(line) and reaches(line, rows_of[..at], row.month)
  }

  // They stop only for a pause after the current month, or once its payer owes nothing.
  claim every at in 0..=rows_of.size {
    every month: YearMonth {
      if is_gap(rows_of, at, month) { may_skip(lines, statement, rows_of[..at], month) }
    }
  }

  // A settle-up is named just if the current month is open and has a row, and it puts that on plan.
  claim every row in rows_of {
    if row.repaid is not none and is_unfinished(statement, row.month) {
      result?.finish is some(told) and finishes(told, row)
    }
  }

  claim if result?.finish is not none {
    any row in rows_of {
      row.repaid is not none and is_unfinished(statement, row.month)
    }
  }

  // A line is offered just if that month has paid off early, and it has that row's figures.
  claim (result?.payoff is not none) == any row in rows_of { pays_off_early(statement, row) }
  claim every row in rows_of {
    if pays_off_early(statement, row) {
      result?.payoff == PlanLine { from: row.month, payer: row.payer, limit: row.owed }
    }
  }

  // It's for the whole debt, and a plan whose last line is like that ends with that line's month.
  claim if result?.payoff is some(offered) { repays_all_now(statement, offered) }
  claim if lines.last() is some(latest) and repays_all_now(statement, latest) {
    result?.ending == :ends_with(latest.from)
  }

  claim if result is some(found) {
    match found.ending {
      :unpaid(left) => left > 0
        and left.units == would_owe(
          statement,
          found.rows,
          number(end_of_calendar) + 1,
          lines[lines.size - 1].payer,
        )
      :ends_with(month) => found.rows.last()?.month == month
      :nothing_to_repay => found.rows.is_empty()
    }
  }

  // Doing as the plan says leaves them even, or owing just what it says would remain.
  claim if result is some(found) {
    end = number(end_of_calendar) + 1
    if found.remainder is some(debt) {
      found.ending is not :unpaid(_)
        and debt.amount.units == would_owe(statement, found.rows, end, debt.debtor)
    } else {
      found.ending is :unpaid(_) or would_owe(statement, found.rows, end, :first) == 0
    }
  }

  // If the plan ends under its last line, in a month yet to be finished, following it ends even.
  claim if result?.ending is some(:ends_with(month)) {
    if lines.last() is some(latest)
        and latest.from <= month
        and latest.limit > 0
        and is_unfinished(statement, month) {
      every partner: Partner {
        would_owe(statement, rows_of, number(month) + 1, partner) == 0
      }
    }
  }

  last_line = try lines.last()
  current = statement.current_month() else return Progress {}
  scheduled = schedule(lines, statement, current)
  to_finish = scheduled.rows.first_where(row => is_under_way(row.month, current))
  (finish, payoff) = (to_finish?.finish(), to_finish?.payoff())

  ending = scheduled.ending(last_line.payer)
  remainder = if ending is :unpaid(_) { none } else { as_debt(scheduled.first_would_owe) }
  Progress { rows: take scheduled.rows, finish, ending, remainder, payoff }
}

// If they add the line that's offered and finish its month, the plan ends there with them even.
pub proof fn payoff_ends_even(lines: [PlanLine], statement: Statement, extended: [PlanLine]) {
  require progress(lines, statement)?.payoff is some(offered) and extended == lines + [offered]

  claim progress(extended, statement) is some(then)
    and then.ending == :ends_with(extended[lines.size].from)
    and would_owe(statement, then.rows, number(extended[lines.size].from) + 1, :first) == 0
}
