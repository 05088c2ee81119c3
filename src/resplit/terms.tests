import ./samples { day, month_of }
import ./shares { Amount }

fn earning(first: Amount, second: Amount) -> Terms {
  var terms = Terms()
  terms.apply(:income(Income { partner: :first, from: day("2025-01-01"), monthly: first }))
  terms.apply(:income(Income { partner: :second, from: day("2025-01-01"), monthly: second }))
  terms
}

fn Terms.ratio_for(self, month: Str, category: Str) -> Ratio {
  @in_month(month_of(month)).ratio(Category(category))
}

fn rent_by_income(from: Str) -> Change {
  :agreement(Agreement { rule: :by_income, from: month_of(from), scope: :only([Mention("Rent")]) })
}

test "an agreement covers only its categories, from its first month" {
  var terms = earning(6, 4)
  terms.apply(rent_by_income("2025-03"))
  expect terms.ratio_for("2025-03", each("rent", "RENT")) == Ratio { first: 600, second: 400 }
  expect terms.ratio_for("2025-03", "dining") == even
  expect terms.ratio_for("2025-02", "rent") == even
}

test "the last agreement wins while it lasts, even if it starts earlier" {
  var terms = earning(6, 4)
  terms.apply(rent_by_income("2025-03"))
  fixed = Ratio { first: 1, second: 3 }
  (from, through) = (month_of("2025-02"), month_of("2025-04"))
  terms.apply(:agreement(Agreement { rule: :fixed(fixed), from, through }))
  expect terms.ratio_for(each("2025-02", "2025-04"), "rent") == fixed
  expect terms.ratio_for("2025-05", "rent") == Ratio { first: 600, second: 400 }
}

test "a month in which neither earned anything is split evenly" {
  var terms = earning(0, 0)
  terms.apply(rent_by_income("2025-01"))
  expect terms.ratio_for("2025-01", "rent") == even
}

test "a missing income fails only where it's needed" {
  var terms = earning(6, 4)
  terms.apply(rent_by_income("2024-01"))
  expect terms.ratio_for("2024-12", "rent") fails NoIncome { partner: :first, .. }
  expect terms.ratio_for("2024-12", "dining") == even
}
