import ./ledger { Ledger }
import ./samples { as_gift, bought, day, month_of, repays, spent }
import ./statement { SettleUp }

// The first partner owes 1,000 for January, and repays up to 400 a month from February.
fn started() -> Ledger {
  var book = Ledger()
  book.add_expense(spent("2025-01-01", :second, 2000, "rent"))
  book.adopt(repays(:first, "2025-02", 400))
  book
}

fn progress_of(book: Ledger) -> Progress {
  progress(book.plan_lines, book.statement()) else panic("there's a plan")
}

// Each row's month, Owed, Extra and Repaid.
fn figures(book: Ledger) -> List<Text> {
  progress_of(book).rows.map(row => {
    "{row.month} {row.owed} {row.extra} {row.repaid?.text() else "-"}".replace(".00", "")
  })
}

test "there's no progress without a plan line, and no row without a debt" {
  var book = Ledger()
  expect progress(book.plan_lines, book.statement()) is none
  book.adopt(repays(:first, "2025-02", 400))
  expect progress_of(book) == Progress {}
}

test "months that are still to come repay the limit, and the last what's left" {
  expect figures(started()) == ["2025-02 1000 400 -", "2025-03 600 400 -", "2025-04 200 200 -"]
}

test "bills, purchases and settle-ups count as repaid, and gifts don't" {
  var book = started()
  book.add_expense(spent("2025-02-01", :first, 1800, "rent"))
  book.add_expense(bought("2025-02-02", :second, 1000, "car"))
  book.add_expense(as_gift(spent("2025-02-14", :first, 60, "flowers")))
  book.add_settle_up(SettleUp { date: day("2025-02-20"), payer: :second, amount: 30 })
  expect figures(book) == ["2025-02 1000 400 370", "2025-03 600 400 -", "2025-04 200 200 -"]
}

test "a month that's past or final counts as it really went" {
  var book = started()
  for partner in Partner.all { book.mark_final(month_of("2025-03"), partner) }
  expect figures(book)[..3] == ["2025-02 1000 400 0", "2025-03 1000 400 0", "2025-04 1000 400 -"]
}

test "a lone mark doesn't make a month the current one" {
  var book = started()
  book.mark_final(month_of(each("2025-02", "2025-03", "2052-01")), :first)
  expect progress_of(book) == progress_of(started())
}

test "the current month counts as it really went if the plan hasn't begun" {
  var book = started()
  book.add_settle_up(SettleUp { date: day("2025-01-31"), payer: :first, amount: 700 })
  expect figures(book) == ["2025-02 300 300 -"]
}

test "a paused month has a row only until the current month" {
  var book = started()
  book.adopt(repays(:first, "2025-02", 0))
  book.adopt(repays(:first, "2025-06", 1000))
  book.add_expense(spent("2025-03-01", :second, 100, "food"))
  expect figures(book) == ["2025-02 1000 0 0", "2025-03 1000 0 -50", "2025-06 1000 1000 -"]
}

test "a later line can make the other partner the payer" {
  var book = started()
  book.add_settle_up(SettleUp { date: day("2025-02-10"), payer: :first, amount: 1300 })
  book.add_expense(spent("2025-03-01", :second, 100, "food"))
  book.adopt(repays(:second, "2025-03", 200))
  expect figures(book) == ["2025-02 1000 400 1300", "2025-03 300 200 50", "2025-04 100 100 -"]
  expect progress_of(book).rows.map(row => row.payer) == [:first, :second, :second]
}

test "the settle-up that finishes a month may go either way, and puts it on plan" {
  (rent_payer, settler, amount) = each(
    (Partner.second, Partner.first, Amount(1300)),
    (Partner.first, Partner.second, Amount(500)),
  )
  var book = started()
  book.add_expense(spent("2025-02-01", rent_payer, 1800, "rent"))
  settle_up = SettleUp { date: day("2025-02-28"), payer: settler, amount }
  expect progress_of(book).finish == :settle(settle_up)

  book.add_settle_up(settle_up)
  expect progress_of(book).finish == :on_plan(month_of("2025-02"))
  expect progress_of(book).ending == :ends_with(month_of("2025-04"))
}

test "there's no month to finish unless the current one is open and has a row" {
  var book = started()
  expect progress_of(book).finish is none
  for partner in Partner.all { book.mark_final(month_of("2025-02"), partner) }
  expect progress_of(book).finish is none
}

test "what the calendar has no room for is left unpaid" {
  var book = started()
  book.adopt(repays(:first, "2025-02", 0))
  expect progress_of(book) == Progress { ending: :unpaid(1000) }
  book.adopt(repays(:first, "9999-11", 499.99))
  expect progress_of(book).ending == :unpaid(0.02)
  book.adopt(repays(:first, "9999-11", 500))
  expect progress_of(book).ending == :ends_with(month_of("9999-12"))

  for partner in Partner.all { book.mark_final(month_of("9999-12"), partner) }
  expect progress_of(book).ending == :unpaid(1000)
}

test "a line that's over leaves nothing unpaid, whatever is owed later" {
  var book = started()
  book.add_settle_up(SettleUp { date: day("2025-02-10"), payer: :first, amount: 1000 })
  book.add_expense(spent("2025-03-01", :second, 2000, "rent"))
  expect progress_of(book).ending == :ends_with(month_of("2025-02"))
}

test "what's owed when the last line is over is the remainder" {
  var book = started()
  expect progress_of(book).remainder is none
  book.adopt(repays(:second, "2025-03", 0))
  expect progress_of(book).remainder == Debt { debtor: :first, amount: 600 }
}

test "too much repaid in the calendar's last month is a remainder for the other partner" {
  var book = started()
  book.adopt(repays(:first, "2025-02", 0))
  book.add_settle_up(SettleUp { date: day("9999-12-31"), payer: :first, amount: 1000.01 })
  for partner in Partner.all { book.mark_final(month_of("9999-12"), partner) }
  expect progress_of(book).ending == :ends_with(month_of("9999-12"))
  expect progress_of(book).remainder == Debt { debtor: :second, amount: 0.01 }
}

test "adopting the line that's offered ends the plan in the current month" {
  var book = started()
  book.add_settle_up(SettleUp { date: day("2025-02-10"), payer: :first, amount: 1000 })
  offered = progress_of(book).payoff else panic("no line is offered")
  expect offered == repays(:first, "2025-02", 1000)

  book.adopt(offered)
  expect figures(book) == ["2025-02 1000 1000 1000"]
  expect progress_of(book).payoff is none
}
