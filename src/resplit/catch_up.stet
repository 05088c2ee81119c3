// Forecasts a temporary split, in which the debtor takes on part of the other's share until
// they're even. A forecast records nothing. For a plan that the couple adopts, see adopted.stet.
pub module

import time { YearMonth }
import ./budget { Budget }
import ./incomes { NoIncome }
import ./ledger { Ledger, Refusal, paying_never_lowers_forecast }
import ./shares { Amount, Partner, Shares }
import ./statement { Debt, Month, shortfall }

// One month of a forecast. To follow it, the debtor bears their real share of the month plus
// `extra`. `usual` and `temporary` only estimate the shares without and with it, so don't pay by
// them.
pub data Step {
  month: YearMonth,
  usual: Shares,
  temporary: Shares,
  extra: Amount,
  still_owed: Amount,
}

// The calendar would end first. Either the limit or the other partner's share is too small.
pub data NeverClears {}

// The entries for `month` have moved the balance, so a forecast has to start after it. Otherwise it
// would count them again, or repay them before they were owed.
pub data AlreadyCounted { month: YearMonth }

// Whether `step` moves its extra from the other partner's share to `debtor`'s, and nothing else.
pub spec fn moves_extra(step: Step, debtor: Partner) -> Bool {
  step.temporary.of(debtor) == step.usual.of(debtor) + step.extra
    and step.temporary.of(debtor.other()) == step.usual.of(debtor.other()) - step.extra
}

// Whether `step` couldn't repay a cent more.
pub spec fn repays_all_it_can(step: Step, debtor: Partner, limit: Amount) -> Bool {
  step.extra == limit or step.temporary.of(debtor.other()) == 0 or step.still_owed == 0
}

// The cents that the ledger's entries for `month` add to what `partner` owes. It's none if they
// can't be split.
pub spec fn owed_for(ledger: Ledger, month: YearMonth, partner: Partner) -> Int? {
  split = ledger.month(month) catch _ { return none }
  shortfall(split, partner)
}

pub spec fn owes_nothing_from(ledger: Ledger, start: YearMonth, partner: Partner) -> Bool {
  every month: YearMonth {
    if start <= month { owed_for(ledger, month, partner) == 0 }
  }
}

// Whether `month` is the earliest from `start` whose entries have moved the balance.
pub spec fn is_first_moved(
  ledger: Ledger,
  start: YearMonth,
  month: YearMonth,
  partner: Partner,
) -> Bool {
  start <= month
    and owed_for(ledger, month, partner) is some(moved)
    and moved != 0
    and every earlier: YearMonth {
      if start <= earlier < month { owed_for(ledger, earlier, partner) == 0 }
    }
}

// Whether `lived` has a month for each step, in which `debtor` bore their real share and its extra.
pub spec fn is_followed(steps: [Step], lived: [Month], debtor: Partner) -> Bool {
  lived.size == steps.size
    and every at, month in lived { -shortfall(month, debtor) == steps[at].extra.units }
}

// Whether `months` follow one another from `start`, and each can be forecast.
pub spec fn is_open_run(
  months: [YearMonth],
  start: YearMonth,
  ledger: Ledger,
  budget: Budget,
) -> Bool {
  every at, month in months {
    start.months_until(month) == at and ledger.can_forecast(month, budget)
  }
}

// The most cents that any split within the limit could repay in `months`.
pub spec fn room_in(
  months: [YearMonth],
  ledger: Ledger,
  debtor: Partner,
  limit: Amount,
  budget: Budget,
) -> Int {
  months.sum(
    month => min(limit.units, ledger.expected_share(debtor.other(), month, budget, debtor.other()))
  )
}

fn next_step(month: YearMonth, usual: Shares, debt: Debt, limit: Amount) -> Step {
  others_share = usual.of(debt.debtor.other())
  extra = min(min(limit, debt.amount), others_share)
  temporary = Shares(debt.debtor, usual.of(debt.debtor) + extra, others_share - extra)
  Step { month, usual, temporary, extra, still_owed: debt.amount - extra }
}

fn first_moved(ledger: Ledger, start: YearMonth, partner: Partner) -> YearMonth? {
  claim (succeeds and result is none) == owes_nothing_from(ledger, start, partner)
  claim if succeeds and result is some(month) { is_first_moved(ledger, start, month, partner) }
  claim terminates

  months = ledger.months_from(start)
  for at, month in months {
    invariant every done in months[..at] { owed_for(ledger, done, partner) == 0 }

    if ledger.month(month).owed_by(partner).total() != 0 { return month }
  }

  none
}

// Forecasts one step for each month from `start`, supposing that the couple spends `budget` in
// each. `limit` is the most that the debtor will pay in a month beyond their usual share.
pub fn plan(
  ledger: Ledger,
  debt: Debt,
  limit: Amount,
  start: YearMonth,
  budget: Budget,
) -> List<Step> fails NeverClears | AlreadyCounted | Refusal | NoIncome {
  claim if succeeds {
    every step in result { step.extra <= limit and moves_extra(step, debt.debtor) }
  }

  // The usual shares, which the limit is measured from, are the ledger's own forecast.
  claim if succeeds {
    every step in result {
      step.usual == ledger.forecast(step.month, budget, debt.debtor.other())
    }
  }

  // Whoever pays the bills, the debtor isn't asked for more than the limit beyond their real share.
  claim if succeeds {
    every step in result {
      every payer: Partner {
        own = ledger.expected_share(debt.debtor, step.month, budget, payer)
        step.temporary.of(debt.debtor).units <= own + limit.units
      }
    }
  }

  claim if succeeds {
    every step in result { not ledger.is_final(step.month) }
  }

  // The whole balance comes from the months before `start`. So no debt is repaid before it exists,
  // and no step's month has anything recorded that would add to its extra or take from it.
  claim if succeeds { owes_nothing_from(ledger, start, debt.debtor) }

  // A refusal names the first month if that's final, or the earliest that has moved the balance.
  claim if ledger.is_final(start) { fails Refusal.month_is_final(named) and named == start }
  claim if fails AlreadyCounted { month } { is_first_moved(ledger, start, month, debt.debtor) }

  // Whatever is spent and whoever pays, following it keeps within the limit and leaves them even.
  claim every lived: List<Month> {
    if succeeds and is_followed(result, lived, debt.debtor) {
      debt.amount.units + lived.sum(month => shortfall(month, debt.debtor)) == 0
        and every month in lived { -shortfall(month, debt.debtor) <= limit.units }
    }
  }

  // It repays exactly the debt, and something is still owed at the start of each of its months.
  claim if succeeds { result.sum(step => step.extra.units) == debt.amount.units }
  claim if succeeds {
    every at in 0..result.size {
      result[..at].sum(step => step.extra.units) < debt.amount.units
    }
  }

  claim if succeeds {
    every at, step in result {
      step.still_owed.units == debt.amount.units - result[..at + 1].sum(done => done.extra.units)
    }
  }

  claim if succeeds {
    every step in result { repays_all_it_can(step, debt.debtor, limit) }
  }

  claim if succeeds {
    every at, step in result { start.months_until(step.month) == at }
  }

  // If some run of months has room for the debt, there's a forecast, and it takes no longer.
  claim every months: List<YearMonth> {
    if owes_nothing_from(ledger, start, debt.debtor)
        and is_open_run(months, start, ledger, budget)
        and room_in(months, ledger, debt.debtor, limit, budget) >= debt.amount.units {
      succeeds and result.size <= months.size
    }
  }

  claim terminates

  // The loop would refuse a final month too. But a first month that's final has often moved the
  // balance as well, and it's to be refused as final, so this has to come before the next test.
  if ledger.is_final(start) { fail Refusal.month_is_final(start) }
  if first_moved(ledger, start, debt.debtor) is some(month) { fail AlreadyCounted { month } }

  var steps = List<Step>(), owed: Amount = debt.amount
  while owed > 0 {
    decreases 10_000 * 12 - steps.size  // The calendar has this many months.
    invariant owed.units == debt.amount.units - steps.sum(done => done.extra.units)

    // Any run that had room for the whole debt still has room for what's left.
    invariant every months: List<YearMonth> {
      if is_open_run(months, start, ledger, budget)
          and room_in(months, ledger, debt.debtor, limit, budget) >= debt.amount.units {
        steps.size <= months.size
          and (owed == 0
            or (steps.size < months.size
              and room_in(months[steps.size..], ledger, debt.debtor, limit, budget) >= owed.units))
      }
    }

    prove every months: List<YearMonth> {
      if is_open_run(months, start, ledger, budget) and steps.size < months.size {
        start.plus_months(steps.size) == months[steps.size]
      }
    }

    month = start.plus_months(steps.size) else fail NeverClears {}
    prove start <= month

    // The payer bears an odd cent. Giving it to the debtor could take them over their limit.
    usual = ledger.forecast(month, budget, debt.debtor.other())
    proof paying_never_lowers_forecast(ledger, debt.debtor, month, budget)

    step = next_step(month, usual, Debt { debtor: debt.debtor, amount: owed }, limit)
    owed = step.still_owed
    steps.push(step)
  }

  steps
}
