// What each partner earned, month by month.
pub module

import time { Date, YearMonth }
import ./shares { Amount, Money, Partner }

// From the day `from` until their next Income, `partner` earns `monthly` each month.
pub data Income { partner: Partner, from: Date, monthly: Amount }

// What `partner` earned isn't known for all of `month`.
pub data NoIncome { partner: Partner, month: YearMonth }

pub type Incomes { rates: Map<(Partner, Date), Amount> }

pub fn Incomes.new() -> Incomes {
  claim result.rates.is_empty()

  Incomes { rates: Map() }
}

pub spec fn Incomes.entered(self, partner: Partner, from: Date) -> Amount? {
  @rates.get((partner, from))
}

// The date of the income that `partner` is on by `day`: the latest of theirs that has begun.
pub spec fn Incomes.latest_start(self, partner: Partner, day: Date) -> Date? {
  opaque

  claim if result is some(start) { @rates.has((partner, start)) and start <= day }
  claim every from: Date {
    if @rates.has((partner, from)) and from <= day { result is some(start) and from <= start }
  }

  theirs = @rates.entry_list().filter(entry => entry.key.0 == partner and entry.key.1 <= day)
  theirs.map(entry => entry.key.1).max()
}

pub spec fn Incomes.rate_in_force(self, partner: Partner, day: Date) -> Amount? {
  @rates.get((partner, try @latest_start(partner, day)))
}

pub spec fn day_of(month: YearMonth, number: Int) -> Date {
  if 1 <= number <= 31 { month.first_day().with_day(number) } else { month.first_day() }
}

// The rates of the first `days` days of `month`, added up in cents.
pub spec fn Incomes.cent_days(self, partner: Partner, month: YearMonth, days: Int) -> Int {
  range_list(1, days + 1).sum(day => @rate_in_force(partner, day_of(month, day))?.units else 0)
}

// The mean of the rates of a month's days, to the nearest cent.
pub spec fn Incomes.mean_rate(self, partner: Partner, month: YearMonth) -> Int? {
  claim if result is some(cents) { 0 <= cents <= Int.max_value() }

  if @rate_in_force(partner, month.first_day()) is none { return none }
  days = month.last_day().day
  (2 * @cent_days(partner, month, days) + days) / (2 * days)
}

// Adds an income, or corrects the one that has the same partner and date.
pub fn Incomes.set(edit self, income: Income) {
  claim every partner: Partner {
    every from: Date {
      is_this_one = partner == income.partner and from == income.from
      @entered(partner, from)
        == if is_this_one { income.monthly } else { (old self).entered(partner, from) }
    }
  }

  // It doesn't touch what the other partner earned, or the months before it.
  claim every partner: Partner {
    every day: Date {
      if partner != income.partner or day < income.from {
        @rate_in_force(partner, day) == (old self).rate_in_force(partner, day)
      }
    }
  }

  claim every partner: Partner {
    every month: YearMonth {
      if partner != income.partner or month < income.from.year_month() {
        @mean_rate(partner, month) == (old self).mean_rate(partner, month)
      }
    }
  }

  @rates[(income.partner, income.from)] = income.monthly
}

// What `partner` earned in `month`. If their rate changed during it, each rate counts for its days.
pub fn Incomes.earned(self, partner: Partner, month: YearMonth) -> Amount? {
  claim result?.units == @mean_rate(partner, month)

  first_day = month.first_day()
  last_day = month.last_day()
  var rate = try @rate_on(partner, first_day), cent_days: i128 = 0
  for days_done in 0..last_day.day {
    invariant rate == @rate_in_force(partner, first_day.with_day(max(days_done, 1)))
    invariant cent_days == @cent_days(partner, month, days_done)

    day = first_day.with_day(days_done + 1)
    if @rates.get((partner, day)) is some(new_rate) { rate = new_rate }
    cent_days += i128(rate.units)
  }

  days = i128(last_day.day)
  Money.units(Int((cent_days + days / 2) / days))
}

fn Incomes.rate_on(self, partner: Partner, day: Date) -> Amount? {
  claim result == @rate_in_force(partner, day)

  started = @rates.keys().filter(((earner, from)) => earner == partner and from <= day)
  @rates.get(try started.max_by(((_, from)) => from))
}
