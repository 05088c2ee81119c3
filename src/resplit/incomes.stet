// What each partner earned, month by month.
import time { Date, YearMonth }
import ./shares { Amount, Money, Partner }

// From the day `from` until their next Income, `partner` earns `monthly` each month.
pub data Income { partner: Partner, from: Date, monthly: Amount }

// What `partner` earned isn't known for all of `month`.
pub data NoIncome { partner: Partner, month: YearMonth }

pub type Incomes { rates: Map<(Partner, Date), Amount> }

pub fn Incomes.new() -> Incomes { Incomes { rates: Map() } }

// Adds an income, or corrects the one that has the same partner and date.
pub fn Incomes.set(edit self, income: Income) {
  @rates[(income.partner, income.from)] = income.monthly
}

// What `partner` earned in `month`. If their rate changed during it, each rate counts for its days.
pub fn Incomes.earned(self, partner: Partner, month: YearMonth) -> Amount? {
  first_day = month.first_day()
  last_day = month.last_day()
  var rate = try @rate_on(partner, first_day), cent_days: i128 = 0
  for day in first_day.through(last_day) {
    if @rates.get((partner, day)) is some(new_rate) { rate = new_rate }
    cent_days += i128(rate.units)
  }

  days = i128(last_day.day)
  Money.units(Int((cent_days + days / 2) / days))
}

fn Incomes.rate_on(self, partner: Partner, day: Date) -> Amount? {
  started = @rates.keys().filter(((earner, from)) => earner == partner and from <= day)
  @rates.get(try started.max_by(((_, from)) => from))
}
