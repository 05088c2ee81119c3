import ./samples { day, month_of }

fn first_earns(rates: [(Str, Amount)]) -> Incomes {
  var incomes = Incomes()
  for (from, monthly) in rates {
    incomes.set(Income { partner: :first, from: day(from), monthly })
  }

  incomes
}

test "an income holds until the next, in whatever order they were entered" {
  incomes = first_earns([("2025-07-01", 5000), ("2025-01-01", 4000)])
  expect incomes.earned(:first, month_of("2025-06")) == 4000
  expect incomes.earned(:first, month_of("2025-07")) == 5000
  expect incomes.earned(:first, month_of("9999-12")) == 5000
}

test "a raise during a month counts for its days" {
  incomes = first_earns([("2024-01-01", 2900), ("2024-02-29", 5800)])
  expect incomes.earned(:first, month_of("2024-02")) == 3000
}

test "an income with the same date is a correction" {
  incomes = first_earns([("2025-01-01", 4000), ("2025-01-01", 4400)])
  expect incomes.earned(:first, month_of("2025-01")) == 4400
}

test "an income that wasn't entered is unknown, and not zero" {
  incomes = first_earns([("2025-01-02", 4000)])
  expect incomes.earned(:first, month_of(each("2024-12", "2025-01"))) is none
  expect incomes.earned(:second, month_of("2025-02")) is none
}

test "a steady income is earned in full" (monthly: Amount, month: YearMonth) {
  expect first_earns([("0000-01-01", monthly)]).earned(:first, month) == monthly
}
