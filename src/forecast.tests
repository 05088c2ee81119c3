// The forecast that `--limit` asks for, through the command.
import server/scenarios { CommandResult, run_command }
import ./command {
  Cents, LimitCents, bens_rent, complaint, resplit, run_lines, started, two_months, with_tool,
}
import ./printed { cents_in, forecast_rows }
import ./resplit/shares { Money }

fn how_to_follow(debtor: Str) -> Text {
  "\nEach month, {debtor} pays the Extra on top of their share of what's really spent. "
    + "The split shown is a forecast.\n"
}

fn already_counted(month: Str) -> CommandResult {
  complaint("there's no plan, since {month} is already part of the balance: start after it")
}

// Each month of the forecast for a debt of 1,000, with its extra.
fn forecast_after(lines: Str, options: Str = "") -> Text {
  printed = run_lines("{bens_rent}; {lines}", "--limit 400 {options}").stdout
  forecast_rows(printed)[1..].map(step => "{step[0]} {step[4]}").join(", ")
}

test "a limit adds a forecast, which follows the new agreement" with scenarios {
  expected = """
    Catch-up plan: Ann pays extra for 3 months
    Month    Expected       Ann     Ben   Extra  Still owed
    2025-03  2,000.00  1,500.00  500.00  300.00      400.00
    2025-04  2,000.00  1,500.00  500.00  300.00      100.00
    2025-05  2,000.00  1,300.00  700.00  100.00        0.00

    """
    + how_to_follow("Ann")
  agreement = "agree 2025-01 by-income"
  with_tool(() => {
    expect resplit(agreement, "--limit 300").stdout.ends_with(expected)
    expect resplit(agreement, "--limit 300 --from 2026-03").stdout
      .ends_with(expected.replace("2025", "2026"))
    expect resplit("", "--limit 300") == resplit("")  // They're even, so there's no forecast.
  })
}

test "the second partner's forecast is printed in the same columns" with scenarios {
  expected = """
    Catch-up plan: Ben pays extra for 2 months
    Month    Expected     Ann       Ben   Extra  Still owed
    2025-03  2,000.00  200.00  1,800.00  300.00      200.00
    2025-04  2,000.00  300.00  1,700.00  200.00        0.00

    """
    + how_to_follow("Ben")
  with_tool(() => {
    expect resplit("agree 2025-01 1:3 rent", "--limit 300").stdout.ends_with(expected)
  })
}

test "a forecast shows no rounded split that would pass the limit" with scenarios {
  with_tool(() => {
    expect run_lines(bens_rent, "--limit 310").stdout
      .contains("\n2025-02  2,000.00  1,310.00  690.00  310.00      690.00\n")
  })
}

test "a forecast ignores an adopted plan, and is printed after it" with scenarios {
  options = each("--limit 300", "--limit 300 --from 2025-06")
  with_tool(() => {
    forecast = run_lines(bens_rent, options).stdout.trim_prefix(run_lines(bens_rent).stdout)
    expect forecast.starts_with("\nCatch-up plan: Ann pays extra for 4 months\n")
    expect run_lines(started, options).stdout == run_lines(started).stdout + forecast
  })
}

test "a forecast needs the incomes of just the months that it reaches" with scenarios {
  lines = "{bens_rent}; agree 2025-03 by-income"
  expected = """
    Catch-up plan: Ann pays extra for 1 month
    Month    Expected       Ann   Ben     Extra  Still owed
    2025-02  2,000.00  2,000.00  0.00  1,000.00        0.00

    """
  with_tool(() => {
    too_long = run_lines(lines, "--limit 400")
    expect too_long.exit_code == 1 and too_long.stderr.contains("what Ann earned from 2025-03-01")
    expect run_lines(lines, "--limit 1000").stdout.ends_with(expected + how_to_follow("Ann"))
  })
}

test "one stray mark doesn't put the forecast off, but a final month does" with scenarios {
  with_tool(() => {
    expect forecast_after("final 2052-01 Ben") == "2025-02 400.00, 2025-03 400.00, 2025-04 200.00"
    expect forecast_after("final 2052-01 Ben; final 2052-01 Ann")
      == "2052-02 400.00, 2052-03 400.00, 2052-04 200.00"
  })
}

test "a lone mark leaves the forecast as it was, wherever it is" with scenarios {
  month = each("2024-12", "2025-01", "2025-02", "2025-04", "9999-12")
  mark = "final {month} {each("Ann", "Ben")}"
  with_tool(() => {
    expect forecast_after("{mark}; {mark}") == forecast_after("")
  })
}

test "a forecast may come before months that left the balance alone" with scenarios {
  lines = "settle 2025-11-01 Ann 5; settle 2025-11-02 Ben 5; gift spend 2025-12-01 Ben 200 food"
  with_tool(() => {
    expect forecast_after(lines, "--from 2025-03")
      == "2025-03 400.00, 2025-04 400.00, 2025-05 200.00"
  })
}

test "a forecast that can't work is refused" with scenarios {
  agreement = "agree 2025-01 by-income"
  with_tool(() => {
    expect resplit(agreement, "--limit 300 --from 2025-01")
      == complaint("there's no plan, since both partners have marked 2025-01 final")

    expect resplit(agreement, "--limit 1 --from 9999-01").stderr.contains("no temporary split")
    expect resplit(agreement, "--limit=-1").exit_code == 2
    expect resplit(agreement, "--from 2026-01").exit_code == 2
  })
}

test "a month isn't counted in both the balance and the forecast" with scenarios {
  // Either Ann has paid this month's extra already, or her share of its rent is in her debt.
  recorded = each("settle 2025-03-31 Ann 300", "spend 2025-03-01 Ben 2000 rent")
  input = two_months.replace("resplit", "agree 2025-01 by-income\n{recorded}")
  with_tool(() => {
    expect run_command("- --limit 300 --from 2025-03", input: input) == already_counted("2025-03")
    expect run_command("- --limit 300", input: input).stdout
      .contains("\n2025-04  2,000.00  1,500.00")
  })
}

test "a forecast doesn't repay a debt before it exists" with scenarios {
  sofa = "buy 2025-12-01 Ben 200 furniture sofa"
  with_tool(() => {
    expect run_lines(bens_rent, "--limit 400 --from 2019-01") == already_counted("2025-01")
    expect run_lines("{bens_rent}; {sofa}", "--limit 400 --from 2025-03")
      == already_counted("2025-12")
    expect forecast_after(sofa, "--from 2026-01")
      == "2026-01 400.00, 2026-02 400.00, 2026-03 300.00"
  })
}

test "a forecast is refused as final only if it starts in the final month" with scenarios {
  lines = "{bens_rent}; final 2025-01 Ann; final 2025-01 Ben"
  with_tool(() => {
    expect run_lines(lines, "--limit 400 --from 2024-12") == already_counted("2025-01")
    expect run_lines(lines, "--limit 400 --from 2025-01")
      == complaint("there's no plan, since both partners have marked 2025-01 final")
  })
}

test "a forecast says how to end exactly even, even with an odd cent" with scenarios {
  rent = "spend 2025-01-01 Ben 1000.01 rent"
  expected = """
    Catch-up plan: Ann pays extra for 2 months
    Month    Expected     Ann     Ben   Extra  Still owed
    2025-02  1,000.01  800.00  200.01  300.00      200.00
    2025-03  1,000.01  700.00  300.01  200.00        0.00

    """
  followed = "spend 2025-02-01 Ann 1000.01 rent; settle 2025-02-28 Ben 200; "
    + "spend 2025-03-01 Ann 1000.01 rent; settle 2025-03-31 Ben 300"
  with_tool(() => {
    expect run_lines(rent, "--limit 300").stdout.ends_with(expected + how_to_follow("Ann"))
    expect run_lines("{rent}; {followed}").stdout.ends_with("\nAnn and Ben are even.\n")
  })
}

test "doing as a printed forecast says ends even and within the limit, whoever spends what" (
  rent: Cents,
  limit: LimitCents,
  is_ann_debtor: Bool,
  bills: List<(Bool, Cents)>,
) with scenarios {
  (debtor, other) = if is_ann_debtor { ("Ann", "Ben") } else { ("Ben", "Ann") }
  with_tool(() => {
    var lines = "spend 2025-01-01 {other} {Money.units(rent)} rent"
    printed = run_lines(lines, "--limit {Money.units(limit)}").stdout
    expect printed.ends_with(how_to_follow(debtor))

    // Nothing else in the table can be taken for an instruction.
    rows = forecast_rows(printed)
    expect rows[0].join(" ") == "Month Expected Ann Ben Extra Still owed"

    steps = rows[1..]
    for at, step in steps {
      extra = cents_in(step[4])
      expect extra <= limit

      // What the debtor has yet to bear this month. The payer's share has the odd cent.
      var due = extra
      for index, (is_debtors, cents) in bills {
        if index % steps.size != at { continue }
        payer = if is_debtors { debtor } else { other }
        lines.add("; spend {step[0]}-01 {payer} {Money.units(cents)} rent")
        due += if is_debtors { -(cents / 2) } else { cents / 2 }
      }

      settler = if due > 0 { debtor } else { other }
      lines.add("; settle {step[0]}-28 {settler} {Money.units(due.abs())}")
    }

    expect run_lines(lines).stdout.ends_with("\nAnn and Ben are even.\n")
  })
}
