// An adopted plan, through the command.
import server/scenarios
import ./command {
  Cents, LimitCents, below_resplit, bens_rent, refused, run_lines, started, with_tool,
}
import ./printed { doing_as_told, plan_section, row_of }
import ./resplit/samples { month_of }
import ./resplit/shares { Money }

// The rows and sentences that follow who owes whom, each with single spaces.
fn adopted_section(lines: Str) -> List<Text> {
  ran = run_lines(lines)
  expect ran.exit_code == 0
  plan_section(ran.stdout)
    .filter(line => not ["", "Adopted plan", "Month Payer Owed Extra Repaid"].has(line))
}

fn still_owes(debtor: Str, other: Str, amount: Str) -> Text {
  "{debtor} would still owe {other} {amount}, which the plan doesn't cover."
}

test "an adopted plan has a row for each month until the debt is cleared" with scenarios {
  debt = each(bens_rent, "buy 2025-01-01 Ben 2000 transport car")
  with_tool(() => {
    expect adopted_section("{debt}; plan 2025-02 Ann 400") == [
      "2025-02 Ann 1,000.00 400.00 -",
      "2025-03 Ann 600.00 400.00 -",
      "2025-04 Ann 200.00 200.00 -",
      "The plan ends with 2025-04.",
    ]

    expect run_lines("{debt}; plan 2025-02 Ben 400").stdout
      == run_lines(debt).stdout
        + "\nThe plan has nothing to repay.\n{still_owes("Ann", "Ben", "1,000.00")}\n"
  })
}

test "an adopted plan says how to finish the current month" with scenarios {
  expected = """
    Ann owes Ben 700.00.

    Adopted plan
    Month    Payer      Owed   Extra  Repaid
    2025-02  Ann    1,000.00  400.00  300.00
    2025-03  Ann      600.00  400.00       -
    2025-04  Ann      200.00  200.00       -

    To finish 2025-02, Ann hands Ben 100.00.
    The plan ends with 2025-04.

    """
  without_food = "{started}; spend 2025-02-01 Ann 1800 rent; gift spend 2025-02-14 Ann 60 flowers"
  with_food = "{without_food}; spend 2025-02-20 Ben 1200.01 food"
  with_tool(() => {
    expect run_lines(with_food).stdout.ends_with(expected)
    for (lines, repaid, told) in [
      (without_food, "900.00", "To finish 2025-02, Ben hands Ann 500.00."),
      ("{with_food}; settle 2025-02-28 Ann 100", "400.00", "2025-02 is on plan."),
    ] {
      expect adopted_section(lines) == [
        "2025-02 Ann 1,000.00 400.00 {repaid}",
        "2025-03 Ann 600.00 400.00 -",
        "2025-04 Ann 200.00 200.00 -",
        told,
        "The plan ends with 2025-04.",
      ]
    }
  })
}

test "what a month fell short by is still owed" with scenarios {
  with_tool(() => {
    expect adopted_section("{started}; spend 2025-03-01 Ben 500 rent; settle 2025-04-10 Ann 50")
      == [
        "2025-02 Ann 1,000.00 400.00 0.00",
        "2025-03 Ann 1,000.00 400.00 -250.00",
        "2025-04 Ann 1,250.00 400.00 50.00",
        "2025-05 Ann 850.00 400.00 -",
        "2025-06 Ann 450.00 400.00 -",
        "2025-07 Ann 50.00 50.00 -",
        "To finish 2025-04, Ann hands Ben 350.00.",
        "The plan ends with 2025-07.",
      ]
  })
}

test "an earlier month is finished by handing over its Extra less its Repaid" with scenarios {
  (payer, repaid, settle_up) = each(("Ben", "-300.00", "Ann 700"), ("Ann", "900.00", "Ben 500"))
  food = if payer == "Ben" { 600 } else { 1800 }
  lines = "{started}; spend 2025-02-05 {payer} {food} food; spend 2025-03-01 Ben 2000 rent"
  with_tool(() => {
    before = adopted_section(lines)
    expect before[0] == "2025-02 Ann 1,000.00 400.00 {repaid}"
    expect not before.any(line => line.starts_with("To finish 2025-02"))
    expect adopted_section("{lines}; settle 2025-02-28 {settle_up}") == [
      "2025-02 Ann 1,000.00 400.00 400.00",
      "2025-03 Ann 600.00 400.00 -1,000.00",
      "2025-04 Ann 200.00 200.00 -",
      "To finish 2025-03, Ann hands Ben 1,400.00.",
      "The plan ends with 2025-04.",
    ]
  })
}

test "a later plan line pauses, resumes or replaces the earlier ones" with scenarios {
  paused = "{started}; plan 2025-03 Ann 0"
  resumed = "{paused}; plan 2025-06 Ann 500"
  with_tool(() => {
    expect adopted_section(paused)
      == ["2025-02 Ann 1,000.00 400.00 -", "The plan leaves 600.00 unpaid."]
    expect adopted_section(resumed) == [
      "2025-02 Ann 1,000.00 400.00 -",
      "2025-06 Ann 600.00 500.00 -",
      "2025-07 Ann 100.00 100.00 -",
      "The plan ends with 2025-07.",
    ]

    expect adopted_section("{resumed}; plan 2025-02 Ann 1000")
      == ["2025-02 Ann 1,000.00 1,000.00 -", "The plan ends with 2025-02."]
  })
}

test "a new debt doesn't revive a plan line, but a new line takes it on" with scenarios {
  lines = "{started}; settle 2025-02-10 Ann 1100; spend 2025-03-01 Ben 2000 rent; "
    + "spend 2025-04-01 Ben 100 food"
  with_tool(() => {
    expect run_lines(lines).stdout.contains("\nAnn owes Ben 950.00.\n")
    expect adopted_section(lines) == [
      "2025-02 Ann 1,000.00 400.00 1,100.00",
      "The plan ends with 2025-02.",
      still_owes("Ann", "Ben", "950.00"),
    ]
    expect adopted_section("{lines}; plan 2025-04 Ann 600") == [
      "2025-02 Ann 1,000.00 400.00 1,100.00",
      "2025-04 Ann 900.00 600.00 -50.00",
      "2025-05 Ann 300.00 300.00 -",
      "To finish 2025-04, Ann hands Ben 650.00.",
      "The plan ends with 2025-05.",
    ]
  })
}

test "a final month counts as it went, and no later plan line can cover it" with scenarios {
  marked = "{started}; settle 2025-02-28 Ann 150; final 2025-02 Ann"
  with_tool(() => {
    expect adopted_section("{marked}; final 2025-02 Ben") == [
      "2025-02 Ann 1,000.00 400.00 150.00",
      "2025-03 Ann 850.00 400.00 -",
      "2025-04 Ann 450.00 400.00 -",
      "2025-05 Ann 50.00 50.00 -",
      "The plan ends with 2025-05.",
    ]

    expect run_lines("{marked}; final 2025-02 Ben; plan 2025-01 Ann 100")
      == refused(7, "both partners have marked 2025-02 final")

    between_marks = "{marked}; plan 2025-02 Ann 500; final 2025-02 Ben"
    expect row_of(run_lines(between_marks).stdout, "2025-02") == "2025-02 0.00 0.00 0.00 final"
    expect adopted_section(between_marks) == [
      "2025-02 Ann 1,000.00 500.00 150.00",
      "2025-03 Ann 850.00 500.00 -",
      "2025-04 Ann 350.00 350.00 -",
      "The plan ends with 2025-04.",
    ]
  })
}

test "a bad plan line is refused with its number" with scenarios {
  (lines, number, why) = each(
    ("plan 2025-02 400", 4, "expected: plan MONTH PAYER MONTHLY-LIMIT"),
    ("plan 2025-02 Cy 400", 4, "Cy is neither Ann nor Ben"),
    ("plan 2025-02 Ann -5", 4, "an amount can't be negative"),
    ("plan 2025-02 Ann 1.200", 4, "1.200 has more than two decimal places"),
    ("plan 2025-02..2025-04 Ann 400", 4, "2025-02..2025-04 isn't a month like 2025-01"),
    ("resplit; plan 2025-02 Ann 400", 5, below_resplit),
  )
  with_tool(() => {
    expect run_lines("{started}; {lines}") == refused(number, why)
  })
}

test "a resplit lengthens an adopted plan, or does away with it" with scenarios {
  lines = "{started}; settle 2025-02-28 Ann 400; resplit; agree 2025-01"
  with_tool(() => {
    expect adopted_section("{lines} 3:1") == [
      "2025-02 Ann 1,500.00 400.00 400.00",
      "2025-03 Ann 1,100.00 400.00 -",
      "2025-04 Ann 700.00 400.00 -",
      "2025-05 Ann 300.00 300.00 -",
      "2025-02 is on plan.",
      "The plan ends with 2025-05.",
    ]

    expect run_lines("{lines} 0:1").stdout.ends_with(
      "\nBen owes Ann 400.00.\n\nThe plan has nothing to repay.\n"
        + "{still_owes("Ben", "Ann", "400.00")}\n"
    )
  })
}

test "a resplit can alter a final month's row, and bring a finished plan back" with scenarios {
  finished = "{started}; settle 2025-02-10 Ann 1000; final 2025-02 Ann; final 2025-02 Ben; "
    + "spend 2025-03-01 Ben 100 food"
  expected = """
    Ann owes Ben 550.00.

    Adopted plan
    Month    Payer      Owed   Extra    Repaid
    2025-02  Ann    1,500.00  400.00  1,000.00
    2025-03  Ann      500.00  400.00    -50.00
    2025-04  Ann      100.00  100.00         -

    To finish 2025-03, Ann hands Ben 450.00.
    The plan ends with 2025-04.

    """
  with_tool(() => {
    expect adopted_section(finished)[1..]
      == ["The plan ends with 2025-02.", still_owes("Ann", "Ben", "50.00")]
    expect run_lines("{finished}; resplit; agree 2025-01..2025-01 3:1").stdout.ends_with(expected)
  })
}

test "a plan that a correction has ended says what's still owed" with scenarios {
  lines = "{started}; settle 2025-02-28 Ann 400; cancel {bens_rent}; spend 2025-02-01 Ben 2000 rent"
  expected = """
    Ann owes Ben 600.00.

    The plan has nothing to repay.
    Ann would still owe Ben 600.00, which the plan doesn't cover.

    """
  with_tool(() => {
    expect run_lines(lines).stdout.ends_with(expected)
    expect run_lines("{lines}; plan 2025-03 Ann 400").stdout
      .ends_with(" -\n\nThe plan ends with 2025-04.\n")
  })
}

test "a plan says what it doesn't cover, whoever owes it" with scenarios {
  in_february = "The plan ends with 2025-02."
  (lines, ending, remainder) = each(
    (
      "spend 2025-02-01 Ann 2000 rent; spend 2025-03-01 Ben 2000 rent",
      in_february,
      still_owes("Ann", "Ben", "1,000.00"),
    ),
    ("plan 2025-03 Ben 0", in_february, still_owes("Ann", "Ben", "600.00")),
    (
      "settle 2025-02-28 Ann 400; resplit; agree 2025-01 0:1",
      "The plan has nothing to repay.",
      still_owes("Ben", "Ann", "400.00"),
    ),
  )
  with_tool(() => {
    expect run_lines("{started}; {lines}").stdout.ends_with("\n{ending}\n{remainder}\n")
  })
}

test "a plan that ends even, or says what it leaves unpaid, has no remainder" with scenarios {
  (lines, ending) = each(
    ("", "ends with 2025-04"),
    ("spend 2025-02-20 Ben 100 food", "ends with 2025-04"),
    ("plan 2025-03 Ann 0", "leaves 600.00 unpaid"),
  )
  with_tool(() => {
    expect run_lines("{started}; {lines}").stdout.ends_with("\nThe plan {ending}.\n")
  })
}

const end_it_now = "plan 2025-02 Ann 1000.00"
const offer = "To end the plan now instead, add the line: {end_it_now}"

test "a payer who pays off early is offered the line that ends the plan" with scenarios {
  lines = "{started}; settle 2025-02-10 Ann 1000"
  with_tool(() => {
    expect adopted_section(lines) == [
      "2025-02 Ann 1,000.00 400.00 1,000.00",
      "2025-03 Ann 600.00 400.00 -",
      "2025-04 Ann 200.00 200.00 -",
      "To finish 2025-02, Ben hands Ann 600.00.",
      "The plan ends with 2025-04.",
      offer,
    ]

    expect adopted_section("{lines}; {end_it_now}")[1..]
      == ["2025-02 is on plan.", "The plan ends with 2025-02."]
    expect adopted_section("{started}; settle 2025-02-10 Ann 999.99").last()
      == "The plan ends with 2025-04."
    expect adopted_section("{lines}; final 2025-02 Ann; final 2025-02 Ben").last()
      == "The plan ends with 2025-02."
  })
}

test "a payer whose bills overpaid the debt is offered the line that ends the plan" with scenarios {
  lines = "{started}; spend 2025-02-01 Ann 2200 rent"
  with_tool(() => {
    expect adopted_section(lines)[3..]
      == ["To finish 2025-02, Ben hands Ann 700.00.", "The plan ends with 2025-04.", offer]
    expect adopted_section("{lines}; {end_it_now}")[1..]
      == ["To finish 2025-02, Ben hands Ann 100.00.", "The plan ends with 2025-02."]
  })
}

test "the offer to end a plan comes last, even after a pause or a remainder" with scenarios {
  (line, last_sentence) = each(
    ("plan 2025-02 Ann 0", "The plan leaves 1,000.00 unpaid."),
    ("plan 2025-02 Ann 400; plan 2025-03 Ben 0", still_owes("Ann", "Ben", "600.00")),
  )
  with_tool(() => {
    expect run_lines("{bens_rent}; {line}; settle 2025-02-10 Ann 1000").stdout
      .ends_with("\n{last_sentence}\n{offer}\n")
  })
}

test "the line that's offered after a resplit has to go above it" with scenarios {
  (paid, proposal) = ("{started}; settle 2025-02-10 Ann 1500", "resplit; agree 2025-01 3:1")
  line = "plan 2025-02 Ann 1500.00"
  with_tool(() => {
    expect adopted_section("{paid}; {proposal}").last()
      == "To end the plan now instead, add the line: {line}"
    expect run_lines("{paid}; {proposal}; {line}") == refused(7, below_resplit)
    expect adopted_section("{paid}; {line}; {proposal}")[1..]
      == ["2025-02 is on plan.", "The plan ends with 2025-02."]
  })
}

type Bill = spend | buy | gift

test "making each settle-up that we're told ends even, in the month that the plan said" (
  debt: Cents,
  limits: (LimitCents, LimitCents),
  is_ann_debtor: Bool,
  is_paused: Bool,
  marks_final: Bool,
  bills: List<(Bool, Cents, Bill)>,
) with scenarios {
  (debtor, other) = if is_ann_debtor { ("Ann", "Ben") } else { ("Ben", "Ann") }
  var lines = "agree 2025-01 2:1; settle 2025-01-01 {other} {Money.units(debt)}; "
    + "plan 2025-02 {debtor} {Money.units(limits.0)}"
  if debt > limits.0 {
    if is_paused { lines.add("; plan 2025-03 {debtor} 0") }
    lines.add("; plan 2025-04 {debtor} {Money.units(limits.1)}")
  }

  with_tool(() => {
    promise = adopted_section(lines).last() else panic("there's a plan")
    end = month_of(promise.trim_prefix("The plan ends with ").trim_suffix("."))
    months = month_of("2025-02").through(end)
    for at, month in months {
      expect not run_lines(lines).stdout.contains(" are even.")

      // A month is current only once it has an entry.
      lines.add("; spend {month}-01 Ann 0.01 tea")
      for index, (is_anns, cents, bill) in bills {
        if index % months.size != at { continue }
        verb = if bill is :gift { "gift spend" } else { bill.name }
        payer = if is_anns { "Ann" } else { "Ben" }
        lines.add("; {verb} {month}-02 {payer} {Money.units(cents)} home things")
      }

      // Bills may repay the whole debt, but this couple keeps to the plan.
      section = adopted_section(lines).filter(line => not line.starts_with("To end the plan now"))
      expect section.last() == promise
      told = section[section.size - 2]
      expect told == "{month} is on plan." or told.starts_with("To finish {month}, ")
      lines.add("; {doing_as_told([told])}")
      if marks_final { lines.add("; final {month} Ann; final {month} Ben") }
    }

    expect run_lines(lines).stdout.contains("\nAnn and Ben are even.\n")
    expect adopted_section(lines).last() == promise
  })
}
