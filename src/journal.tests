const history = "# Our flat\npartners Ann Ben\n\nspend 2025-01-01 Ann 100 rent\n"
const both_mark = "final 2025-01 Ann\nfinal 2025-01 Ben\n"

fn mistake_in(text: Str) -> Text {
  _ = parse(text) catch e { return e.message }
  "no mistake"
}

test "changes after resplit are only proposed" {
  journal = parse("{history}agree 2025-01 70:30\nresplit\nagree 2025-01 evenly\n")
  expect journal.ledger.statement().debt()?.amount == 30
  expect journal.proposed.size == 1
}

test "a month is fixed by the lines above its second mark" {
  journal = parse("{history}agree 2025-01 70:30\n{both_mark}agree 2025-01 90:10\n")
  expect journal.ledger.statement().debt()?.amount == 30
}

test "a file from Windows is read" {
  expect parse("\u{feff}" + history.replace("\n", "\r\n")).names.second == "Ben"
}

test "no entry is lost, however the line before it ends" {
  // These are all of Unicode's mandatory line breaks.
  end = each("\n", "\r\n", "\r", "\u{b}", "\u{c}", "\u{85}", "\u{2028}", "\u{2029}")
  text = "{history}spend 2025-01-02 Ann 10 tea{end}# paid back{end}settle 2025-01-03 Ben 5{end}"
  expect parse(text).ledger.statement().debt()?.amount == 50
  expect mistake_in("{text}resplit now") == "line 8: expected nothing after resplit"
}

test "a refused entry is reported with its line" {
  expect mistake_in("") == "the journal is empty"
  expect mistake_in("\nresplit") == "line 2: a journal begins with: partners NAME NAME"
  expect mistake_in("{history}{both_mark}spend 2025-01-09 Ben 1 tea")
    == "line 7: both partners have marked 2025-01 final"
  expect mistake_in("{history}resplit\n{both_mark}")
    == "line 6: only income and agree lines can follow resplit"
  expect mistake_in("{history}agree 2025-01 by-income\n{both_mark}")
    .starts_with("line 7: 2025-01 is split by income, so enter what Ann earned from 2025-01-01")
}

test "an entry after a word processor's line break is read" {
  text = "{history}spend 2025-01-02 Ann 10 tea for two\u{2028}settle 2025-01-03 Ben 5"
  expect parse(text).ledger.statement().debt()?.amount == 50
}

test "an unseen character doesn't take an expense out of its agreement" {
  agreed = "partners Ann Ben\nagree 2025-01 9:1 rent\nspend 2025-01-01 Ann 100"
  expect parse("{agreed} rent\u{200e}").ledger.statement().debt()?.amount == 10
  expect mistake_in("{agreed} rent\u{a0}January").ends_with("type a plain space in its place")
}
