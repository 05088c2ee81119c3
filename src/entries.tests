import ./resplit/samples { as_gift, bought, by_income, day, earns, month_of, repays, spent }

fn entry(line: Str) -> Entry {
  read_entry(words_of(line), Names { first: "Ann", second: "Ben" })
}

fn mistake_in(line: Str) -> Text {
  _ = entry(line) catch e { return e.message }
  "no mistake"
}

test "expenses are read, with their notes" {
  tea = Expense { ..spent("2025-01-02", :second, 3.50, "tea"), note: "two cups" }
  expect entry("spend  2025-01-02\tBEN 3.5 Tea two cups # a remark") == :expense(tea)
  van = Expense { ..bought("2025-01-02", :first, 9, "van #2"), note: "van #2" }
  expect entry("buy 2025-01-02 Ann 9 transport van #2") == :expense(van)
  expect entry("gift buy 2025-01-02 Ann 9 transport van #2") == :expense(as_gift(van))
}

test "a cancel line is read as the expense that follows the word" {
  line = "{each("", "gift ")}{each("spend", "buy")} 2025-01-02 Ann 9 transport van #2"
  :expense(expense) = entry(line) else panic("that's an expense")
  expect entry("cancel {line}") == :cancel(expense)
  expect mistake_in("cancel cancel {line}").starts_with("only an expense can be cancelled")
  expect mistake_in("cancel gift") == "expected spend or buy after gift"
}

test "settle, income, final, plan and agree lines are read" {
  expect entry("settle 2025-01-02 Ben 5")
    == :settle_up(SettleUp { date: day("2025-01-02"), payer: :second, amount: 5 })
  expect entry("income 2025-01-02 Ann 0") == :change(earns(:first, "2025-01-02", 0))
  expect entry("final 2025-01 Ben") == :mark_final(month_of("2025-01"), :second)
  expect entry("plan 2025-02 ben 12.50") == :plan(repays(:second, "2025-02", 12.50))
  expect entry("agree 2025-01 by-income") == :change(by_income("2025-01"))
  expect entry("agree 2025-01..2025-06 70:30 rent food") == :change(:agreement(Agreement {
    rule: :fixed(Ratio { first: 70, second: 30 }),
    from: month_of("2025-01"),
    through: month_of("2025-06"),
    scope: :only([Mention("rent"), Mention("food")]),
  }))
}

test "an amount is never rounded or guessed at" {
  amount = each("1.005", "1,200", "$5", "92233720368547758.08")
  expect mistake_in("settle 2025-01-02 Ben {amount}").contains("isn't an amount")
  expect mistake_in("settle 2025-01-02 Ben 1.200") == "1.200 has more than two decimal places"
  expect mistake_in("settle 2025-01-02 Ben -1") == "an amount can't be negative"
  expect mistake_in("spend 2025-01-02 Ben 1 800 rent").starts_with("800 can't be a category")
}

test "a letter or a space in an amount doesn't make it another amount" {
  expect mistake_in("settle 2025-01-02 Ben {each("12e05", "1E2")}").contains("isn't an amount")
  expect mistake_in("spend 2025-01-02 Ben {each("1 800€", "18 €")} rent")
    .contains("can't be a category")
  expect mistake_in("spend 2025-01-02 Ben 5 {each("401k", "7-11", "🍕")}") == "no mistake"
}

test "a mistake says what's wrong" {
  expect mistake_in("settle 2025-02-30 Ben 1") == "2025-02-30 isn't a date like 2025-01-31"
  expect mistake_in("final 2025-01 Cat") == "Cat is neither Ann nor Ben"
  expect mistake_in("buy 2025-01-02 Ann 9 home") == "name what was bought, after its category"
  expect mistake_in("agree 2025-02..2025-01 evenly") == "the agreement ends before it begins"
  expect mistake_in("agree 2025-01 evenly rent, food").starts_with("rent, can't be a category")
  expect mistake_in("agree 2025-01 {each("0:0", "-1:2", "60")}").ends_with("a ratio like 60:40")
  expect read_names(["partners", "Ann", "ann"]) fails Mistake { .. }
}

test "a remark whose # lacks a space isn't taken for names" {
  expect mistake_in("agree 2025-01 9:1 rent# not food").starts_with("rent# can't be a category")
  expect mistake_in("buy 2025-01-02 Ann 9 transport car #second half")
    == "to begin a remark, put a space on each side of the #"
}

test "however a remark is spaced, its line means the same or is refused" {
  line = each(
    "spend 2025-01-02 Ann 9 rent",
    "spend 2025-01-02 Ann 9 rent for January",
    "buy 2025-01-02 Ann 9 transport car",
    "gift buy 2025-01-02 Ann 9 home flat #2",
    "cancel buy 2025-01-02 Ann 9 transport car",
    "settle 2025-01-02 Ben 5",
    "income 2025-01-02 Ann 5",
    "agree 2025-01 9:1",
    "agree 2025-01 9:1 rent",
    "final 2025-01 Ben",
    "plan 2025-02 Ann 400",
    "resplit",
  )
  mark = "{each(" ", "", "\u{a0}")}{each("#", "##")}{each(" ", "", "\u{a0}")}"
  remarked = entry("{line}{mark}{each("not food", "", "see #2")}") catch _ {
    expect mark != " # "
    return
  }

  expect without_note(remarked) == without_note(entry(line))
}

// A note is free text, which no figure depends on.
fn without_note(given: Entry) -> Entry {
  if given is :expense(expense) { :expense(Expense { ..expense, note: "" }) } else { given }
}
