// The command's summary, its exit codes, and how it reads amounts.
import server/scenarios { CommandResult, run_command, write_file }
import ./command { refused, resplit, two_months, with_tool }
import ./printed { cents_in, forecast_rows }

test "a resplit is reported by month, by stake and in total" with scenarios {
  expected = """
    Shares of each month
    Month       Spent       Ann       Ben  Change for Ann
    2025-01  2,000.00  1,000.00  1,000.00           final
    2025-02  7,090.00  4,200.00  2,890.00         +700.00

    Stakes in lasting purchases
    Purchase      Cost       Ann       Ben  Change for Ann
    car       5,000.00  3,000.00  2,000.00         +500.00

    What Ann owes Ben
    For                Before      After   Change
    Money consumed  -2,000.00  -1,800.00  +200.00
    Stakes           2,500.00   3,000.00  +500.00
    Settle-ups        -500.00    -500.00        -
    Balance              0.00     700.00  +700.00

    Ann owes Ben 700.00.

    """
  with_tool(() => {
    expect resplit("agree 2025-01 by-income") == CommandResult { stdout: expected }
  })
}

test "either partner may owe, or neither" with scenarios {
  with_tool(() => {
    expect resplit("agree 2025-01 1:3 rent").stdout.ends_with("\nBen owes Ann 500.00.\n")
    expect resplit("agree 2025-01 1:3 rnet").stdout
      .ends_with("covers rnet, which no expense has.\n\nAnn and Ben are even.\n")
  })
}

test "each expense can be listed" with scenarios {
  expected = """
    Shares of each expense
    Date        Payer  Kind      Category   Note    Amount       Ann       Ben
    2025-01-01  Ann    consumed  rent             2,000.00  1,000.00  1,000.00
    2025-02-01  Ann    consumed  rent             2,000.00  1,200.00    800.00
    2025-02-10  Ben    lasting   transport  car   5,000.00  2,500.00  2,500.00
    2025-02-14  Ben    gift      dining              90.00      0.00     90.00
    """
  with_tool(() => {
    expect resplit("agree 2025-01 by-income rent", "--expenses").stdout.starts_with(expected)
  })
}

test "a bad journal exits with 1, and one that can't be read with 2" with scenarios {
  with_tool(() => {
    expect resplit("agree soon evenly") == refused(12, "soon isn't a month like 2025-01")

    write_file("unknown", "partners A B\nspend 2025-01-01 A 1 tea\nagree 2025-01 by-income")
    expect run_command("unknown").stderr.contains("enter what A earned from 2025-01-01")
    write_file("binary", [u8(0xff)])
    expect run_command("binary").exit_code == 1
    expect run_command("missing").exit_code == 2
  })
}

test "a damaged journal is answered or refused, and never panics" (position: u16, byte: u8?) {
  var input = concat([two_months, "\nagree 2025-01..2025-02 60:40 rent"])
  at = Int(position) % input.size
  if byte is some(other) { input[at] = other } else { input.truncate(at) }
  book = journal.parse(input.utf8_lossy()) catch _ { return }
  _ = report.summary(book.preview(), book.names)
}

test "the ends of the calendar and of the amounts are refused in words" with scenarios {
  journal_of_one = "partners A B\nspend 9999-12-31 A 92233720368547758.07 tea\n"
  with_tool(() => {
    too_late = run_command("- --limit 5", input: journal_of_one)
    expect too_late.exit_code == 1 and too_late.stderr.contains("no temporary split")
    expect run_command("-", input: "{journal_of_one}settle 2025-01-01 B 0.01")
      == refused(3, "the amounts add up to more than 92233720368547758.07")
  })
}

test "a limit is read as strictly as the journal's amounts" with scenarios {
  limit = each("1.200", "3e2")
  with_tool(() => {
    expect resplit("agree 2025-01 by-income", "--limit {limit}").exit_code == 2
  })
}

// The cents that a person would read in `word`: digits, of which at most two follow a point.
fn plain_cents(word: Str) -> Int? {
  (whole, after_point) = word.cut('.')
  places = after_point else ""
  digits = try "{whole}{places}".to_u64()
  if places.size <= 2 { Int(digits) * 10.pow(2 - places.size) } else { none }
}

test "every amount in a journal is read as it's written, or else refused" {
  word = "{each("", "1", "12")}{each("", ".", ",", "e", " ", " $")}"
    + "{each("0", "05", "200", "200.125")}{each("", ".", "e1", "€", " €")}"
  text = "partners A B\nagree 2025-01 0:1\nsettle 2025-01-01 A 0.01\n"
    + each("settle 2025-01-01 A {word}", "spend 2025-01-01 A {word} rent")
  if plain_cents(word.trim()) is some(cents) {
    expect journal.parse(text).ledger.statement().debt()?.amount.units == cents + 1
  } else {
    expect journal.parse(text) fails entries.Mistake { .. }
  }
}

test "every limit is read as it's written, or else refused" with scenarios {
  word = "3{each("", ".", ",", "e")}{each("0", "05", "200")}"
  input = "partners A B\nspend 2025-01-01 A 8000 rent"
  with_tool(() => {
    ran = run_command("- --limit {word}", input: input)
    if plain_cents(word) is some(cents) {
      first_step = forecast_rows(ran.stdout)[1]
      expect first_step[0] == "2025-02" and cents_in(first_step[4]) == cents
    } else {
      expect ran.exit_code == 2
    }
  })
}
