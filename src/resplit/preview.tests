import ./samples { by_income, earns, even_year, month_of }
import ./terms { Agreement }

test "a preview shows what each month moves" {
  preview = Preview(even_year(), [by_income("2025-10"), earns(:second, "2025-12-01", 9000)])
  expect preview.before.debt() is none
  expect preview.after.debt()?.amount == 200
  expect "{preview.shifts(:first).map(shift => shift.more)[8..]}"
    == "[0.00, 200.00, 200.00, -200.00]"
}

test "a category that no expense has is pointed out" {
  categories: List<Category> = [Category("rent"), Category("rnet")]
  agreement = Agreement { rule: :by_income, from: month_of("2025-01"), scope: :only(categories) }
  expect Preview(even_year(), [:agreement(agreement)]).unused_categories == [Category("rnet")]
}
