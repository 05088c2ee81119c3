// A temporary split, in which the debtor takes on part of the other's share until they're even.
import time { YearMonth }
import ./budget { Budget }
import ./ledger { Ledger }
import ./shares { Amount, Partner, Shares }
import ./statement { Debt }

// One month of a plan. The debtor pays `extra` more than usual, and the other that much less.
pub data Step {
  month: YearMonth,
  usual: Shares,
  temporary: Shares,
  extra: Amount,
  still_owed: Amount,
}

// The calendar would end first. Either the limit or the other partner's share is too small.
pub data NeverClears {}

// Whether `step` moves its extra from the other partner's share to `debtor`'s, and nothing else.
pub spec fn moves_extra(step: Step, debtor: Partner) -> Bool {
  step.temporary.of(debtor) == step.usual.of(debtor) + step.extra
    and step.temporary.of(debtor.other()) == step.usual.of(debtor.other()) - step.extra
}

// Whether `step` couldn't repay a cent more.
pub spec fn repays_all_it_can(step: Step, debtor: Partner, limit: Amount) -> Bool {
  step.extra == limit or step.temporary.of(debtor.other()) == 0 or step.still_owed == 0
}

fn next_step(month: YearMonth, usual: Shares, debt: Debt, limit: Amount) -> Step {
  others_share = usual.of(debt.debtor.other())
  extra = min(min(limit, debt.amount), others_share)
  temporary = Shares(debt.debtor, usual.of(debt.debtor) + extra, others_share - extra)
  Step { month, usual, temporary, extra, still_owed: debt.amount - extra }
}

// Plans one step for each month from `start`, supposing that the couple spends `budget` in each.
// `limit` is the most that the debtor will pay in a month beyond their usual share.
pub fn plan(
  ledger: Ledger,
  debt: Debt,
  limit: Amount,
  start: YearMonth,
  budget: Budget,
) -> List<Step> {
  claim if succeeds {
    every step in result { step.extra <= limit and moves_extra(step, debt.debtor) }
  }

  // It repays exactly the debt, and something is still owed at the start of each of its months.
  claim if succeeds { result.sum(step => step.extra.units) == debt.amount.units }
  claim if succeeds {
    every at in 0..result.size {
      result[..at].sum(step => step.extra.units) < debt.amount.units
    }
  }

  claim if succeeds {
    every step in result { repays_all_it_can(step, debt.debtor, limit) }
  }

  claim if succeeds {
    every at, step in result { start.months_until(step.month) == at }
  }

  var steps = List<Step>(), owed: Amount = debt.amount
  while owed > 0 {
    month = start.plus_months(steps.size) else fail NeverClears {}
    usual = ledger.forecast(month, budget, debt.debtor)
    step = next_step(month, usual, Debt { debtor: debt.debtor, amount: owed }, limit)
    owed = step.still_owed
    steps.push(step)
  }

  steps
}
