// Compares the ledger with a slow model of the spec, which counts in plain cents and calls none of
// the library's code.
import time { Date, YearMonth }
import ./expenses { Category, Expense }
import ./incomes { Income }
import ./ledger { Ledger, NoSuchExpense, StaleMark }
import ./shares { Money, Partner, Ratio }
import ./stakes
import ./statement { SettleUp }
import ./terms { Agreement, Mention, Rule, Scope }

// There are few months and categories, so that events often meet.
pub type MonthNumber = Int where 1 <= it <= 3
pub type DayNumber = Int where 1 <= it <= 28
pub type Cents = Int where 0 <= it <= 10_000_000
pub type Topic = rent | food
pub type Deal = halves | incomes | one_to_two

pub data Cost {
  month: MonthNumber,
  payer: Partner,
  cents: Cents,
  topic: Topic,
  is_car: Bool,
  is_gift: Bool,
}

pub type Event =
  | spend(Cost)
  | cancel(Cost)
  | settle(MonthNumber, Partner, Cents)
  | earn(MonthNumber, DayNumber, Partner, Cents)
  | agree(Deal, from: MonthNumber, length: MonthNumber?, only: Topic?)
  | mark(MonthNumber, Partner)

// A generated cost would seldom match, so most cancellings are given one that was entered.
pub fn aimed(past: [Event], event: Event) -> Event {
  :cancel(cost) = event else return event
  entered = past.filter_map(done => if done is :spend(earlier) { earlier } else { none })
  :cancel(entered.get(cost.cents % (entered.size + 1)) else cost)
}

// The events as they'd be if no cancelled expense had ever been entered.
fn standing(events: [Event]) -> List<Event> {
  var left = List<Event>()
  for event in events {
    if event is :cancel(cost) {
      if left.find_last_where(done => done == :spend(cost)) is some(at) { _ = left.remove(at) }
    } else {
      left.push(event)
    }
  }

  left
}

fn costs_in(events: [Event], month: MonthNumber) -> List<Cost> {
  standing(events)
    .filter_map(event => if event is :spend(cost) and cost.month == month { cost } else { none })
}

pub fn cancels_gift(event: Event) -> Bool { event is :cancel(cost) and cost.is_gift }

// Whether `event` cancels an expense that isn't there, in a month that's still open.
pub fn cancels_nothing(past: [Event], event: Event) -> Bool {
  :cancel(cost) = event else return false
  is_final = past.has(:mark(cost.month, :first)) and past.has(:mark(cost.month, :second))
  not is_final and not costs_in(past, cost.month).has(cost)
}

// All that counts for a month is what happened until both had marked it.
fn until_final(events: [Event], month: MonthNumber) -> [Event] {
  for end in 0..events.size {
    past = events[..end]
    if past.has(:mark(month, :first)) and past.has(:mark(month, :second)) { return past }
  }

  events
}

fn model_income(events: [Event], who: Partner, month: MonthNumber) -> Int {
  days = if month == 2 { 28 } else { 31 }
  var total = 0
  for day in 1..=days {
    var since = (0, 0), rate = 0
    for event in events {
      :earn(from_month, from_day, earner, cents) = event else continue
      from: (Int, Int) = (from_month, from_day)
      if earner == who and since <= from and from <= (month, day) {
        since = from
        rate = cents
      }
    }

    total += rate
  }

  (2 * total + days) / (2 * days)
}

// The cents that the payer bears.
fn model_share(events: [Event], cost: Cost) -> Int {
  if cost.is_gift { return cost.cents }
  var deal = Deal.halves
  for event in events {
    :agree(agreed, from, length, only) = event else continue
    in_force = from <= cost.month < from + (length else 99)
    if in_force and (only is none or only == cost.topic) { deal = agreed }
  }

  earned = (model_income(events, :first, cost.month), model_income(events, :second, cost.month))
  (first, second) = match deal {
    :incomes if earned != (0, 0) => earned
    :one_to_two => (1, 2)
    else => (1, 1)
  }

  own = if cost.payer is :first { first } else { second }
  (2 * cost.cents * own + first + second) / (2 * (first + second))
}

// Whether `event` is a second mark, and its month has changed since the other partner's latest.
pub fn is_stale_mark(past: [Event], event: Event) -> Bool {
  :mark(month, partner) = event else return false
  if past.has(event) { return false }
  marked_at = past.find_last_where(done => done == :mark(month, partner.other())) else return false
  for at, done in past {
    if done is :settle(when, _, _) and when == month and at > marked_at { return true }
  }

  (then, costs) = (past[..marked_at], costs_in(past, month))
  costs != costs_in(then, month)
    or costs.any(cost => model_share(then, cost) != model_share(past, cost))
}

pub data Outcome { first_owes: Int = 0, first_stake: Int = 0, car_cost: Int = 0 }

pub fn model_outcome(all_events: [Event]) -> Outcome {
  var outcome = Outcome {}
  for month in 1..=3 {
    events = standing(until_final(all_events, month))
    for event in events {
      if event is :settle(when, payer, cents) and when == month {
        outcome.first_owes += if payer is :first { -cents } else { cents }
      }

      if event is :spend(cost) and cost.month == month {
        own = model_share(events, cost)
        (bears, paid) = if cost.payer is :first {
          (own, Int(cost.cents))
        } else {
          (cost.cents - own, 0)
        }

        outcome.first_owes += bears - paid
        if cost.is_car {
          outcome.car_cost += cost.cents
          outcome.first_stake += if cost.is_gift { cost.cents - paid } else { bears }
        }
      }
    }
  }

  outcome
}

// The month in which a forecast starts by default.
fn model_start(events: [Event]) -> Int? {
  used = standing(events).filter_map(event => match event {
    :spend(cost) => cost.month
    :settle(month, _, _) => month
    :mark(month, partner) if events.has(:mark(month, partner.other())) => month
    else => none
  })

  used.max().map(last => last + 1)
}

fn on(month: Int, day: Int = 1) -> Date { Date.of(2025, month, day) else panic("that's a date") }
fn in_2025(month: Int) -> YearMonth { on(month).year_month() }

fn expense_of(cost: Cost) -> Expense {
  Expense {
    date: on(cost.month),
    payer: cost.payer,
    amount: Money.units(cost.cents),
    category: Category(cost.topic.name),
    asset: if cost.is_car { "car" } else { none },
    is_gift: cost.is_gift,
  }
}

fn enter(edit book: Ledger, event: Event) {
  match event {
    :spend(cost) => book.add_expense(expense_of(cost))
    :cancel(cost) => book.cancel_expense(expense_of(cost))
    :settle(month, payer, cents) => {
      book.add_settle_up(SettleUp { date: on(month), payer, amount: Money.units(cents) })
    }
    :earn(month, day, partner, cents) => {
      book.apply(:income(Income { partner, from: on(month, day), monthly: Money.units(cents) }))
    }
    :agree(deal, from, length, only) => {
      rule: Rule = match deal {
        :halves => :evenly
        :incomes => :by_income
        :one_to_two => :fixed(Ratio { first: 1, second: 2 })
      }

      through = length.map(months => in_2025(from + months - 1))
      scope: Scope = if only is some(topic) { :only([Mention(topic.name)]) } else { :everything }
      book.apply(:agreement(Agreement { rule, from: in_2025(from), through, scope }))
    }
    :mark(month, partner) => book.mark_final(in_2025(month), partner)
  }
}

test "the ledger agrees with the model after every event" (generated: List<Event>) {
  incomes: List<Event> = [:earn(1, 1, :first, 0), :earn(1, 1, :second, 0)]
  var past = List<Event>(), book = Ledger()
  for drawn in incomes + generated {
    event = aimed(past, drawn)
    if is_stale_mark(past, event) {
      expect enter(edit book, event) fails StaleMark { .. }
    } else if cancels_gift(event) {
      expect enter(edit book, event) fails :cancels_gift
    } else if cancels_nothing(past, event) {
      expect enter(edit book, event) fails NoSuchExpense {}
    } else {
      // The model ignores an entry for a final month, and so notices any other that's refused.
      enter(edit book, event) catch :month_is_final(_) {}
      past.push(event)
    }

    now = book.statement()
    assets = stakes.assets(now)
    expect model_outcome(past) == Outcome {
      first_owes: now.owed_by(:first).total().units,
      first_stake: assets.sum(asset => asset.stakes.first.units),
      car_cost: assets.sum(asset => asset.cost.units),
    }

    expect now.owed_by(:second).total() == -now.owed_by(:first).total()
    expect now.next_month() == model_start(past).map(month => in_2025(month))
  }
}

test "nothing that's entered later lessens the stake that a gift gave" (generated: List<Event>) {
  incomes: List<Event> = [:earn(1, 1, :first, 0), :earn(1, 1, :second, 0)]
  var past = List<Event>(), book = Ledger(), received = Map<Partner, Int>()
  for drawn in incomes + generated {
    event = aimed(past, drawn)
    enter(edit book, event) catch _ { continue }
    past.push(event)
    if event is :spend(cost) and cost.is_gift and cost.is_car {
      received.get_or_insert(cost.payer.other(), 0) += cost.cents
    }

    assets = stakes.assets(book.statement())
    for partner, cents in received {
      expect assets.sum(asset => asset.stakes.of(partner).units) >= cents
    }
  }
}
