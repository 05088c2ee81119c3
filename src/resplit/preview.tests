import ./samples { by_income, earns, even_year, month_of }
import ./terms { Agreement, Scope }

test "a preview shows what each month moves" {
  preview = Preview(even_year(), [by_income("2025-10"), earns(:second, "2025-12-01", 9000)])
  expect preview.before.debt() is none
  expect preview.after.debt()?.amount == 200
  expect "{preview.shifts(:first).map(shift => shift.more)[8..]}"
    == "[0.00, 200.00, 200.00, -200.00]"
}

fn covering(categories: [Str]) -> Change {
  scope: Scope = :only(categories.map(name => Mention(name)))
  :agreement(Agreement { rule: :by_income, from: month_of("2025-01"), scope })
}

test "a category that no expense has is pointed out" {
  expect Preview(even_year(), [covering(["rent", "rnet"])]).unused_categories == [Mention("rnet")]
}

test "an unused category in the ledger's own agreements is pointed out once, as first spelled" {
  var ledger = even_year()
  ledger.apply(covering(["Rnet", "RENT"]))
  expect Preview(ledger, []).unused_categories == [Mention("Rnet")]
  expect Preview(ledger, [covering(["fule", "RNET"])]).unused_categories
    == [Mention("Rnet"), Mention("fule")]
}
